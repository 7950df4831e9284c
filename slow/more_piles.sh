#!/bin/sh
# Times more eggs of piled ink than the gate has room for. Run it from the project's top.
set -e
stet build
SITE=site/tmp/site test/piled_ink.py 24
