// The page's address. An egg's text goes after its `#`, since a browser sends that to no server.
import browser
import router

fn plain() -> Text { Window.address().cut('#').0 }

// An egg's text after this makes a link to it.
pub fn link_start() -> Text { "{window.origin}{plain()}#" }

// What follows the `#`, just as it's written. It's "" if there's nothing.
pub fn egg_text() -> Text { Window.address().cut('#').1 else "" }

// Makes this what a reload opens, and adds no step for Back.
pub fn set_egg_text(text: Str) {
  if text == egg_text() { return }
  to = if text.is_empty() { plain() } else { "{plain()}#{text}" }
  router.replace(Href.on_this_site(to) else panic("the page's own address is on this site"))
}
