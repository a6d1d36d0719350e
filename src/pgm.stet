// Reads a gray picture in Netpbm's PGM format, either binary (P5) or plain (P2).

// The file comes from outside, so every index and sum here has to be proved safe.
must not panic

pub type Side = Int where 1 <= it < 1 << 31

// `darkness` runs row by row from the top left, with 0 for white and 255 for black.
pub data Picture { width: Side, height: Side, darkness: List<u8> }
  where darkness.size == width * height

pub table Damage | message: Str {
  not_pgm        | "it isn't a PGM picture, which starts with P5 or P2"
  bad_header     | "its width, height or maximum gray is missing or impossible"
  bad_sample     | "a pixel isn't a number from 0 to the maximum gray"
  truncated      | "it ends before its last pixel"
  trailing_bytes | "there's more after its last pixel"
}

Damage is Shown {
  fn text(self) -> Text { @message }
}

type White = Int where 1 <= it <= 65_535

const space = ascii_set(" \t\n\r\u{b}\u{c}")
const line_end = ascii_set("\n\r")
const digit = ascii_set("0123456789")

type Reader { rest: [u8] }

fn Reader.skip_comment(edit self) {
  if @rest.starts_with("#") { @rest = @rest[(@rest.find_in(line_end) else @rest.size)..] }
}

fn Reader.skip_blanks(edit self) {
  loop {
    @rest = @rest[@rest.skip(0, space)..]
    if not @rest.starts_with("#") { return }
    @skip_comment()
  }
}

fn Reader.number(edit self) -> Int? {
  @skip_blanks()
  end = @rest.skip(0, digit)
  digits = @rest[..end]
  @rest = @rest[end..]
  digits.to_int()
}

pub fn parse(take file: List<u8>) -> Picture fails Damage {
  claim never panics

  is_binary = file.starts_with("P5")
  if not is_binary and not file.starts_with("P2") { fail :not_pgm }

  var reader = Reader { rest: file[2..] }
  width = Side.of(reader.number() else fail :bad_header) else fail :bad_header
  height = Side.of(reader.number() else fail :bad_header) else fail :bad_header
  white = White.of(reader.number() else fail :bad_header) else fail :bad_header

  // Exactly one space ends the header, since a binary pixel may look like another.
  reader.skip_comment()
  if not space.has(reader.rest.first() else fail :truncated) { fail :bad_header }
  samples = reader.rest[1..]

  // Each pixel takes at least a byte, so a small file can't ask for much memory.
  if width * height > samples.size { fail :truncated }
  if is_binary and white <= 255 {
    if samples.size > width * height { fail :trailing_bytes }
    header_size = file.size - samples.size
    var darkness = file
    darkness.remove_range(0, header_size)
    darken(edit darkness, white)
    return Picture { width, height, darkness }
  }

  var darkness = List.filled(width * height, u8(0))
  if is_binary {
    read_wide(samples, white, edit darkness)
  } else {
    read_plain(samples, white, edit darkness)
  }

  Picture { width, height, darkness }
}

// The usual picture has a byte for each pixel, and so can stay in the file's own memory.
fn darken(edit pixels: [u8], white: White) fails Damage {
  if white == 255 {
    for edit pixel in pixels { pixel = 255 - pixel }
  } else {
    for edit pixel in pixels { pixel = darkness_of(pixel, white) }
  }
}

fn read_wide(samples: [u8], white: White, edit darkness: [u8]) fails Damage {
  if samples.size < 2 * darkness.size { fail :truncated }
  if samples.size > 2 * darkness.size { fail :trailing_bytes }
  for i, edit pixel in darkness { pixel = darkness_of(samples.load_be16(2 * i), white) }
}

fn read_plain(samples: [u8], white: White, edit darkness: [u8]) fails Damage {
  var reader = Reader { rest: samples }
  for edit pixel in darkness {
    reader.skip_blanks()
    if reader.rest.is_empty() { fail :truncated }
    pixel = darkness_of(reader.number() else fail :bad_sample, white)
  }

  reader.skip_blanks()
  if not reader.rest.is_empty() { fail :trailing_bytes }
}

fn darkness_of(gray: Int, white: White) -> u8 fails Damage {
  if not 0 <= gray <= white { fail :bad_sample }
  u8(((white - gray) * 255 + white / 2) / white)
}
