import random

// What a reader finds by following a file's references, from its last line.
pub data FoundPage { label: Text, media_box: Text, commands: Text, image: Text, rows: List<u8> }

fn after(bytes: [u8], key: Str) -> [u8] { bytes.cut_bytes(key).1 else panic("{key} is there") }

fn between(bytes: [u8], start: Str, end: Str) -> [u8] { after(bytes, start).cut_bytes(end).0 }

fn leading_int(bytes: [u8]) -> Int {
  bytes.words().first()?.to_int() else panic("a number is there")
}

fn int_after(bytes: [u8], key: Str) -> Int { leading_int(after(bytes, key)) }

fn stream_of(object: [u8], length: Int) -> [u8] {
  rest = after(object, ">>\nstream\n")
  expect rest[length..].starts_with("\nendstream\nendobj\n")
  rest[..length]
}

// `file` is the end of a file, without its first `skipped` bytes.
fn find_objects(file: [u8], skipped: Int = 0) -> List<[u8]> {
  [.., keyword, start, last] = file.words().list() else panic("it has three lines")
  expect keyword == "startxref" and last == "%%EOF"
  index = file[leading_int(start) - skipped..]
  entries = stream_of(index, int_after(index, "/Length "))
  expect between(index, "/W [", "]") == "1 8 2" and entries.size == 11 * int_after(index, "/Size ")
  expect entries[..11] == [0, 0, 0, 0, 0, 0, 0, 0, 0, 255, 255]

  var objects: List<[u8]> = [file[..0]]
  for number in 1..entries.size / 11 {
    entry = entries.chunk(number, 11)
    expect entry[0] == 1 and entry.load_be16(9) == 0
    object = file[Int(entry.load_be64(1)) - skipped..]
    objects.push(object.strip_prefix("{number} 0 obj\n") else panic("the object starts there"))
  }

  objects
}

fn decoded_text(hex: [u8]) -> Text {
  bytes = codec.from_hex(hex) else panic("it's hex")
  expect bytes.load_be16(0) == 0xfeff
  Text.from_utf16(bytes[2..].chunks(2).map(pair => pair.load_be16(0)))
}

fn inflated(packed: [u8]) -> List<u8> {
  var decompressor = gzip.Decompressor.new(:zlib, 1 << 30)
  decompressor.push(packed)
  var bytes = List<u8>()
  loop {
    piece = decompressor.read(1 << 16)
    if piece.is_empty() { break }
    bytes.append(piece)
  }

  decompressor.finish()
  bytes
}

pub fn read_pages(file: [u8]) -> List<FoundPage> {
  objects = find_objects(file)
  root = objects[int_after(objects[objects.size - 1], "/Root ")]
  tree = objects[int_after(root, "/Pages ")]
  kids = between(tree, "/Kids [\n", "\n]").split('\n').map(leading_int)
  expect kids.size == int_after(tree, "/Count ")

  List.filled_by(kids.size, i => {
    page = objects[kids[i]]
    (commands, image) = (objects[int_after(page, "/Contents ")], objects[int_after(page, "/Ink ")])
    FoundPage {
      label: decoded_text(between(after(root, "/Nums ["), "\n{i} << /P <", ">")),
      media_box: between(page, "/MediaBox [", "]").utf8_lossy(),
      commands: stream_of(commands, int_after(commands, "/Length ")).utf8_lossy(),
      image: between(image, "/Subtype /Image ", "\n/Filter /FlateDecode").utf8_lossy(),
      rows: inflated(stream_of(image, leading_int(objects[int_after(image, "/Length ")]))),
    }
  })
}

fn written(labels: [Text], sheet: Sheet, pages: [List<u8>], rows_at_once: Size) -> List<u8> {
  var file = List<u8>(), page = 0
  write(
    labels,
    sheet,
    bytes => file.extend(bytes),
    add => {
      for rows in pages[page].chunks(rows_at_once * row_bytes(sheet.width)) { add(rows) }
      page += 1
    },
  )

  file
}

test "a page is a stencil that's painted black, at the printer's resolution" {
  file = written(["É (7)\\2"], Sheet { width: 12, height: 2, dpi: 254 }, [[0x80, 0, 0, 0x10]], 1)
  expect file.starts_with("%PDF-1.7\n") and file.contains("/PrintScaling /None")
  expect read_pages(file) == [
    FoundPage {
      label: "É (7)\\2",
      media_box: "0 0 3.401574 0.566929",
      commands: "q 0 g 3.401574 0 0 0.566929 0 0 cm /Ink Do Q",
      image: "/Width 12 /Height 2\n/ImageMask true /BitsPerComponent 1 /Decode [1 0] /Interpolate false",
      rows: [0x80, 0, 0, 0x10],
    },
  ]
}

expect text_string("A)\u{1f600}") == "<feff00410029d83dde00>"
expect "{points(1_007_874, 12_800)} {points(5669, 72)}" == "5669.291250 5669.000000"

type Side = Int where 1 <= it <= 200
type Labels = List<Text> where it.size > 0

test "any pages are read back under their labels, and the strips' height changes no byte" (
  labels: Labels,
  width: Side,
  height: Side,
  rows_at_once: Side,
  seed: u64,
) {
  var rng = random.new(seed)
  pages = labels.map(_ => List.filled_by(row_bytes(width) * height, _ => u8(85 * rng.below(4))))
  sheet = Sheet { width, height, dpi: 300 }
  file = written(labels, sheet, pages, rows_at_once)
  found = read_pages(file)
  expect found.map(page => page.label) == labels and found.map(page => page.rows) == pages
  expect file == written(labels, sheet, pages, 1)
}

test "objects are still found past 4 GB and past 10 GB" {
  skipped = each(1 << 32, 10_000_000_000, 1 << 50) - 20
  var file = List<u8>(), writer = Writer { size: skipped }
  writer.put_catalog(["A"], bytes => file.extend(bytes))
  writer.put_page_tree(1, bytes => file.extend(bytes))
  writer.put_index(bytes => file.extend(bytes))
  objects = find_objects(file, skipped)
  expect objects[1].starts_with("<< /Type /Catalog") and objects[2].starts_with("<< /Type /Pages")
}
