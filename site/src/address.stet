// The page's address. An egg's text goes after its `#`, since a browser sends that to no server.
import browser

fn plain() -> Text { Window.address().cut('#').0 }

// An egg's text after this makes a link to it.
pub fn link_start() -> Text { "{window.origin}{plain()}#" }
