import system { FakeDisk }
import ./design { Design, Page, Rosette }
import ./pdf
import ./plain
import ./pen { Pen }
import ./printer { Printer }

const seal = Design {
  printer: Printer { dpi: 100, min_line: 0.1 },
  page: Page { width: 14, height: 15 },
  rosettes: [Rosette { x: 7, y: 7, radius: 6.5 }],
}

with Fs, Disk, FileInfo, FileControl = FakeDisk.new()

const numbers: List<Text> = ["A-1", "C-3", "B-2"]

fn plain_page(number: Str) -> List<u8> {
  concat(["P4\n55 59\n", plain.drawn(plain.strokes(number, seal, Pen.new(seal)), 55, 0, 59)])
}

const plain_pages = numbers.map(plain_page)

test "each sample number has its own page, so a job's order shows" {
  expect Set.of(plain_pages).size == numbers.size
}

type Unsaved { reason: Text }

fn save(edit spool: Spool, format: Format) {
  draw_and_write(edit spool, format, "page", reason => { fail Unsaved { reason } })
}

fn expect_pages(format: Format, count: Size) {
  file = io.read("page")
  match format {
    :pbm => expect file == plain_pages[..count].flatten()
    :pdf => {
      found = pdf.read_pages(file)
      expect found.map(page => page.label) == numbers[..count]
      expect found.map(page => concat(["P4\n55 59\n", page.rows])) == plain_pages[..count]
    }
  }
}

test "however the cores take turns, the pages are whole and in order, or aren't saved" {
  (format, count) = (each(Format.all), each(1, 3))
  var spool = Spool.new(copy numbers[..count], seal, 4, core_count: each(1, 2, 5))
  is_saved = simulate(() => {
    save(edit spool, format) catch _ { return false }
    true
  })

  if is_saved or Fs.files.has("page") { expect_pages(format, count) }
}

test "with no faults a job is always saved, even if there are more cores than strips" {
  (format, count) = (each(Format.all), each(1, 3))
  var spool = Spool.new(copy numbers[..count], seal, each(1, 30, 64), core_count: each(1, 3, 20))
  save(edit spool, format)
  expect_pages(format, count)
}
