// Bytes as a text that can go in a link or a file, sealed so that damage on the way shows.
import codec
import crc

// The number is the format's version.
const label = "egg1."

// A dot, and the eight digits of a checksum.
const stamp_size = 9

fn stamp(text: [u8]) -> Text { "." + codec.hex(crc.crc32(0, text).be_bytes()) }

pub fn sealed(contents: [u8]) -> Text {
  text = label + codec.base64_with(contents, codec.base64_url_safe)
  text + stamp(text)
}

pub fn unsealed(text: [u8]) -> List<u8>? {
  if text.size < stamp_size { return none }
  stamped = text[..text.size - stamp_size]
  if text[stamped.size..] != stamp(stamped).bytes { return none }
  codec.from_base64_exact(try stamped.strip_prefix(label), codec.base64_url_safe)
}

pub proof fn unseals(contents: [u8]) { claim unsealed(sealed(contents)) == some(contents) }

// Base64 has no dots, so no part of a text can end in a stamp, whatever its checksum is.
pub proof fn shows_a_cut(text: [u8], kept: Size) {
  require unsealed(text) is not none, kept < text.size

  claim unsealed(text[..kept]) is none
}

pub proof fn shows_a_change(text: [u8], at: Size, byte: u8) {
  require unsealed(text) is not none, at < text.size, byte != text[at]

  claim unsealed(text.with_item_at(at, byte)) is none

  // A change before the stamp changes the checksum, and one in the stamp doesn't.
  (changed, end) = (text.with_item_at(at, byte), text.size - stamp_size)
  if at < end {
    prove changed[..end] == text[..end].with_item_at(at, byte) and changed[end..] == text[end..]
    crc.crc32_shows_change(0, text[..end], at, byte)
  }
}
