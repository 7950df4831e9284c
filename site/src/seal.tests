// These were worked out with Python's base64 and zlib.
expect sealed(:first, []) == "egg1..66121742"
expect sealed(:first, [0xfb, 0xff, 0, 'h', 'i']) == "egg1.-_8AaGk.99400b54"
expect unsealed("egg1.-_8AaGk.99400b54") == some((:first, [0xfb, 0xff, 0, 'h', 'i']))
expect sealed(:second, [0xfb, 0xff, 0, 'h', 'i']) == "egg2.-_8AaGk.a0cd3791"
expect unsealed("egg2.-_8AaGk.a0cd3791") == some((:second, [0xfb, 0xff, 0, 'h', 'i']))

test "a text is refused with anything round it, or with its checksum in capitals" {
  text = each("", " egg1.-_8AaGk.99400b54", "egg1.-_8AaGk.99400b54.", "egg1.-_8AaGk.99400B54")
  expect unsealed(text) is none
}

test "a right checksum isn't enough for another version, or for what isn't base64" {
  text = each("egg3.-_8AaGk", "-_8AaGk", "egg1.+/8AaGk", "egg1.-_8AaGk=", "egg1.-_8AaGl")
  expect unsealed(text + stamp(text)) is none
}
