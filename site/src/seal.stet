// Bytes as a text that can go in a link or a file, sealed so that damage on the way shows.
import codec
import crc

// A text begins with the label of its format's version.
pub table Version | label: Str {
  first           | "egg1."
  second          | "egg2."
}

// A dot, and the eight digits of a checksum.
const stamp_size = 9

fn stamp(text: [u8]) -> Text { "." + codec.hex(crc.crc32(0, text).be_bytes()) }

pub fn sealed(version: Version, contents: [u8]) -> Text {
  text = version.label + codec.base64_with(contents, codec.base64_url_safe)
  text + stamp(text)
}

pub fn unsealed(text: [u8]) -> (Version, List<u8>)? {
  if text.size < stamp_size { return none }
  stamped = text[..text.size - stamp_size]
  if text[stamped.size..] != stamp(stamped).bytes { return none }
  version = try Version.all.first_where(it => stamped.starts_with(it.label))
  (version, try codec.from_base64_exact(stamped[version.label.size..], codec.base64_url_safe))
}

pub proof fn unseals(version: Version, contents: [u8]) {
  claim unsealed(sealed(version, contents)) is some((found, bytes))
    and found == version
    and bytes == contents
}

// Base64 has no dots, so no part of a text can end in a stamp, whatever its checksum is.
pub proof fn shows_a_cut(text: [u8], kept: Size) {
  require unsealed(text) is not none, kept < text.size

  claim unsealed(text[..kept]) is none
}

pub proof fn shows_a_change(text: [u8], at: Size, byte: u8) {
  require unsealed(text) is not none, at < text.size, byte != text[at]

  claim unsealed(text.with_item_at(at, byte)) is none

  // A change before the stamp changes the checksum, and one in the stamp doesn't.
  (changed, end) = (text.with_item_at(at, byte), text.size - stamp_size)
  if at < end {
    prove changed[..end] == text[..end].with_item_at(at, byte) and changed[end..] == text[end..]
    crc.crc32_shows_change(0, text[..end], at, byte)
  }
}
