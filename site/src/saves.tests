// What the page has saved in the browser, for the page tests to read.
import json { Json }
import test_tabs { BrowserTab }
import ./drawer { Drawer }
import ./drawing { Drawing }
import ./sketches { own }

// The very text under each key, so that `==` tells even the two zeros apart.
pub data Saved { texts: Map<Text, Text> }

pub fn saved(tab: BrowserTab) -> Saved {
  keys = tab.stored_keys(:local)
  Saved { texts: Map.of(keys, key => (key, tab.stored(:local, key) else panic("{key} has gone"))) }
}

pub fn Saved.text(self, key: Str) -> Text { @texts.get(key) else panic("no {key} was saved") }
pub fn Saved.sheet(self) -> Drawing { decoded<Drawing>(@text("drawing")) }
pub fn Saved.drawer(self) -> List<Drawing> { decoded<Drawer>(@text("drawer")).drawings }

fn decoded<T: Json + Owned>(text: Str) -> T {
  json.decode<T>(text) catch e { panic("{e}") }
}

// What's saved for a drawer that holds these of drawings A to E, with the latest first.
pub fn drawer_of(letters: Str) -> Text {
  var drawings = List<Drawing>()
  for letter in letters.chars { drawings.push(own(letter)) }
  json.encode(Drawer { drawings })
}
