const ramp = Picture { width: 2, height: 2, darkness: [255, 170, 85, 0] }

fn parse_text(file: Str) -> Picture { parse(copy file.bytes) }

test "plain, binary and 16-bit pictures are read alike" {
  expect parse_text("P2\n# made by hand\n2 2 # square\n3\n0 1\n2 3\n") == ramp
  expect parse(concat(["P5 2 2 255\n", [0, 85, 170, 255]])) == ramp
  expect parse(concat(["P5 2 2 3#note\n", [0, 1, 2, 3]])) == ramp
  expect parse(concat(["P5 2 2 65535\r", [0, 0, 0x55, 0x50, 0xAA, 0xA0, 0xFF, 0xFF]])) == ramp
}

test "every byte is a pixel, even one that looks like a space or a comment" (grays: List<u8>) {
  row = concat([" #\n", grays])
  expect parse(concat(["P5 {row.size} 1 255\n", row])).darkness == row.map(gray => 255 - gray)
}

test "each kind of damage is named" {
  expect parse_text(each("", "P", "P6 1 1 255\nrgb", "GIF89a")) fails :not_pgm
  expect parse_text(
    each("P2", "P2 0 1 9 ", "P2 1 -1 9 0", "P2 1 1 0 0", "P2 1 1 65536 0", "P2 1 1 9x0")
  ) fails :bad_header
  expect parse_text(each("P2 1 1 9 10", "P2 1 1 9 x", "P5 1 1 9 x")) fails :bad_sample
  expect parse_text(
    each("P2 2 1 9 0   ", "P5 1 1 256 x", "P5 2000000000 2000000000 255 x")
  ) fails :truncated
  expect parse_text(each("P2 1 1 9 0 0", "P5 1 1 255 xx", "P5 1 1 256 xxx")) fails :trailing_bytes
}
