// Writes a PDF file from front to back, with a one-bit picture for each page.
//
// It has no date or file name in it, so the same pages always give the same bytes.
import codec
import gzip
import ./printer { Dpi }
import ./strip { Pixels, row_bytes }

// The size of every page, in the printer's pixels.
pub data Sheet { width: Pixels, height: Pixels, dpi: Dpi }

type Points = Decimal(6)

// Rounds down, so that a printer which rounds a page up to whole pixels doesn't add one.
fn points(pixels: Pixels, dpi: Dpi) -> Points {
  // It's within 0.0001 of pixels * 72 / dpi. A unit is a millionth.
  claim 0 <= pixels * 72 * 1_000_000 - result.units * dpi <= 100 * dpi

  Points.units(pixels * 72_000_000 / dpi)
}

// Objects are numbered in the order that they're written. These come first, and then each page has
// three: the page, its image, and the image's length, which isn't known until it has been written.
const catalog = 1
const page_tree = 2
const contents = 3

fn page_object(page: Size) -> Int { contents + 1 + 3 * page }

// `offsets` says where each object starts.
type Writer { size: Size = 0, offsets: List<Size> = [] }

fn Writer.put<E>(edit self, bytes: [u8], add: fn([u8]) fails E) {
  add(bytes)
  @size += bytes.size
}

fn Writer.begin<E>(edit self, object: Int, add: fn([u8]) fails E) {
  require object == @offsets.size + 1

  @offsets.push(@size)
  @put("{object} 0 obj\n", add)
}

const end_object = "\nendobj\n"
const end_stream = "\nendstream" + end_object

// Writes a page for each label. Each call of `draw` has to pass on the next page's rows, as PBM has
// them, a whole number of rows at a time.
pub fn write<E: Copy>(
  labels: [Text],
  sheet: Sheet,
  add: fn([u8]) fails E,
  draw: fn(fn([u8]) fails E) fails E,
) {
  var writer = Writer {}

  // The second line tells other programs that the file is binary.
  writer.put(concat(["%PDF-1.7\n%", [0xe2, 0xe3, 0xcf, 0xd3], "\n"]), add)
  writer.put_catalog(labels, add)
  writer.put_page_tree(labels.size, add)
  writer.put_contents(sheet, add)
  for page in 0..labels.size {
    writer.put_page(page_object(page), sheet, add)
    writer.put_image(page_object(page) + 1, sheet, add, draw)
  }

  writer.put_index(add)
}

fn Writer.put_catalog<E>(edit self, labels: [Text], add: fn([u8]) fails E) {
  @begin(catalog, add)
  @put("<< /Type /Catalog /Pages {page_tree} 0 R\n", add)
  @put("/ViewerPreferences << /PrintScaling /None >>\n/PageLabels << /Nums [\n", add)

  // With a prefix and no numbering style, the label is just the prefix.
  for page, label in labels { @put("{page} << /P {text_string(label)} >>\n", add) }
  @put("] >> >>{end_object}", add)
}

// In UTF-16 and hex, no character needs escaping.
fn text_string(text: Str) -> Text {
  var bytes: List<u8> = [0xfe, 0xff]
  for unit in text.to_utf16() { bytes.put_be16(unit) }
  "<{codec.hex(bytes)}>"
}

fn Writer.put_page_tree<E>(edit self, count: Size, add: fn([u8]) fails E) {
  @begin(page_tree, add)
  @put("<< /Type /Pages /Count {count} /Kids [\n", add)
  for page in 0..count { @put("{page_object(page)} 0 R\n", add) }
  @put("] >>{end_object}", add)
}

// Every page has these contents, which paint gray level 0 through its image, from corner to corner.
fn Writer.put_contents<E>(edit self, sheet: Sheet, add: fn([u8]) fails E) {
  (width, height) = sheet.in_points()
  commands = "q 0 g {width} 0 0 {height} 0 0 cm /Ink Do Q"
  @begin(contents, add)
  @put("<< /Length {commands.size} >>\nstream\n{commands}{end_stream}", add)
}

fn Sheet.in_points(self) -> (Points, Points) { (points(@width, @dpi), points(@height, @dpi)) }

fn Writer.put_page<E>(edit self, object: Int, sheet: Sheet, add: fn([u8]) fails E) {
  (width, height) = sheet.in_points()
  @begin(object, add)
  @put("<< /Type /Page /Parent {page_tree} 0 R /MediaBox [0 0 {width} {height}]\n", add)
  @put("/Resources << /XObject << /Ink {object + 1} 0 R >> >>\n", add)
  @put("/Contents {contents} 0 R >>{end_object}", add)
}

// The image is a stencil, which leaves the page clear where it has no ink. `Decode` makes 1 the
// ink.
fn Writer.put_image<E: Copy>(
  edit self,
  object: Int,
  sheet: Sheet,
  add: fn([u8]) fails E,
  draw: fn(fn([u8]) fails E) fails E,
) {
  @begin(object, add)
  @put("<< /Type /XObject /Subtype /Image /Width {sheet.width} /Height {sheet.height}\n", add)
  @put("/ImageMask true /BitsPerComponent 1 /Decode [1 0] /Interpolate false\n", add)
  @put("/Filter /FlateDecode /Length {object + 1} 0 R >>\nstream\n", add)

  // The compressor is given a row at a time, so the strips' height can't change what it writes.
  start = @size
  gzip.Compressor.new(:zlib).compress_to(
    packed => @put(packed, add),
    pack => {
      draw(rows => for row in rows.chunks(row_bytes(sheet.width)) { pack(row) })
    },
  )

  length = @size - start
  @put(end_stream, add)
  @begin(object + 1, add)
  @put("{length}{end_object}", add)
}

// This is a cross-reference stream, since the older table only has room for offsets under 10 GB.
fn Writer.put_index<E>(edit self, add: fn([u8]) fails E) {
  start = @size
  @begin(@offsets.size + 1, add)

  // Object 0 is always listed, as a free one.
  free = concat([[0], [u8(0); 8], [0xff, 0xff]])
  count = @offsets.size + 1
  @put("<< /Type /XRef /Size {count} /W [1 8 2] /Root {catalog} 0 R ", add)
  @put("/Length {count * free.size} >>\nstream\n", add)
  @put(free, add)
  for i in 0..@offsets.size { @put(index_entry(@offsets[i]), add) }
  @put("{end_stream}startxref\n{start}\n%%EOF\n", add)
}

// Says that an object is in use, at this offset and in its first generation.
fn index_entry(offset: Size) -> List<u8> {
  // However large the file is, no offset is cut short.
  claim result.size == 11 and result[0] == 1 and result.load_be64(1) == u64(offset)

  var entry: List<u8> = [1]
  entry.put_be64(u64(offset))
  entry.put_be16(0)
  entry
}
