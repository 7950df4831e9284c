// The page's address. An egg's text goes after its `#`, since a browser sends that to no server.
import browser

fn plain() -> Text { window.location.href.cut('#').0 }

// An egg's text after this makes a link to it.
pub fn link_start() -> Text { "{plain()}#" }

// What follows the `#`, just as it's written. It's "" if there's nothing.
pub fn egg_text() -> Text { window.location.href.cut('#').1 else "" }

// Makes this what a reload opens, and adds no step for Back. The router would refuse some addresses
// that the page can be at, such as one with a doubled slash.
pub fn set_egg_text(text: Str) {
  if text == egg_text() { return }
  window.history.replace_state(
    none,
    "",
    if text.is_empty() { plain() } else { link_start() + text },
  )
}
