// How the reader has chosen to see the plant.
import json { Json }
import storage
import ./inks { Ink, Palette }
import ./visit

data Looks { ink: Ink = :herbarium, shows_family: Bool = false }
Looks is Json

live saved = storage.slot("looks", Looks {})

pub live ink = visit.visitor?.ink else @saved.value.ink
pub live shows_family = @saved.value.shows_family
pub live palette = Palette { ..@ink.palette(), shows_family: @shows_family }

pub fn pick_ink(ink: Ink) {
  if visit.is_on { visit.pick_ink(ink) } else { @saved.change(it => it.ink = ink) }
}

pub fn show_family(is_shown: Bool) { @saved.change(it => it.shows_family = is_shown) }
