import system { FakeDisk }
import ./design { Design, Page, Printer, Rosette }
import ./plain
import ./pen { Pen }

const seal = Design {
  printer: Printer { dpi: 100, min_line: 0.1 },
  page: Page { width: 14, height: 15 },
  rosettes: [Rosette { x: 7, y: 7, radius: 6.5 }],
}

with Fs, Disk, FileInfo, FileControl = FakeDisk.new()

fn plain_page(plate: Plate) -> List<u8> {
  strokes = plain.strokes("A-1", seal, Pen.new(seal))
  concat(["P4\n55 59\n", plain.drawn(strokes, plate.width, 0, plate.height)])
}

test "however the cores take turns, the page is whole and in order, or isn't saved" {
  plate = Plate.new("A-1", seal, 4)
  core_count = each(1, 2, 5)
  is_saved = simulate(() => {
    write(plate, "page", core_count) catch _ { return false }
    true
  })

  if is_saved or Fs.files.has("page") { expect io.read("page") == plain_page(plate) }
}

test "with no faults it's always saved, even if there are more cores than strips" {
  plate = Plate.new("A-1", seal, each(1, 30, 64))
  write(plate, "page", each(1, 3, 20))
  expect io.read("page") == plain_page(plate)
}
