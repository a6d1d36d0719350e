// Makes each page's strips on several cores, and passes on the job's bytes in order.
//
// Every core draws. The first also writes, whenever the next strip is ready, so no core has to wait
// for its turn. A few strips are used over and over, and they're all of the page that's in memory.
// The other cores stop at the end of each page, which frees them to make the next page's plate.
import cores
import io
import system
import tasks
import ./cutter { StripRows }
import ./design { Design }
import ./emblem { Emblem }
import ./pdf
import ./plate { Plate }
import ./strip { Strip }
import ./tracer { Tracer }

// More cores than this would only wait for the one that writes.
const max_cores = 8
const strips_per_core = 3

// Strips are numbered from the top of the first page, and on through the other pages.
data NumberedStrip { index: Size, strip: Strip }

type Turn = draw(NumberedStrip, Frozen<Plate>) | write(NumberedStrip) | stop

// What the cores share.
pub type Desk {
  strips_per_page: Size,
  plate: Frozen<Plate>?,  // the one for the next strip to be started, once it has been made
  started: Size = 0,
  written: Size = 0,
  spare: List<Strip>,
  finished: List<NumberedStrip> = [],
}

const strip_freed = tasks.Notify.new()
const plate_used_up = tasks.Notify.new()
const work_for_writer = tasks.Notify.new()

// Returns none if there's nothing to do yet.
fn Desk.next_turn(edit self, is_writer: Bool) -> Turn? {
  if is_writer and @finished.find_where(numbered => numbered.index == @written) is some(i) {
    return :write(@finished.swap_remove(i))
  }

  plate = copy @plate else return if is_writer { none } else { :stop }
  strip = try @spare.pop()
  @started += 1
  if @started % @strips_per_page == 0 {
    @plate = none
    strip_freed.wake_all()
    plate_used_up.wake_all()
  }

  :draw(NumberedStrip { index: @started - 1, strip }, plate)
}

fn Desk.needs_plate(self) -> Bool { @plate is none }

fn Desk.mount(edit self, take plate: Frozen<Plate>) {
  @plate = plate
  work_for_writer.wake_all()
}

fn Desk.hand_in(edit self, take numbered: NumberedStrip) {
  if numbered.index == @written { work_for_writer.wake_all() }
  @finished.push(numbered)
}

fn Desk.free(edit self, take strip: Strip) {
  @written += 1
  @spare.push(strip)
  strip_freed.wake_one()
}

pub locked port Strips = Desk { next_turn, needs_plate, mount, hand_in, free }

pub type Format = pbm | pdf

// A job, which has a page for each number. To print it, provide `Strips` with its `desk`, and run
// `draw_pages` and `write_job` at the same time.
pub type Spool {
  numbers: List<Text>,
  design: Design,
  strip_rows: StripRows,
  emblem: Emblem?,
  width: Size,
  height: Size,
  strips_per_page: Size,
  crew: Int,                    // how many cores draw
  first_plate: Frozen<Plate>?,  // `desk` takes this, so that it's freed after its page
}

// This makes the first page's plate, which can take minutes, so that it's ready before any output
// is begun.
pub fn Spool.new(
  take numbers: List<Text>,
  design: Design,
  strip_rows: StripRows,
  core_count: Int,
  take emblem: Emblem? = none,
) -> Spool {
  require not numbers.is_empty()

  plate = Plate.new(numbers[0], design, strip_rows, emblem)
  Spool {
    numbers,
    design,
    strip_rows,
    emblem,
    width: plate.width,
    height: plate.height,
    strips_per_page: plate.strip_count(),
    crew: min(min(core_count, max_cores), plate.strip_count()),
    first_plate: Frozen.of(plate),
  }
}

pub fn Spool.desk(edit self) -> Desk {
  Desk {
    strips_per_page: @strips_per_page,
    plate: @first_plate.take(),
    spare: List.filled_by(@crew * strips_per_core, _ => Strip.new(@width, 0, 0)),
  }
}

// The writer works until it has passed on a page's rows, and the others until all of its strips
// have been started. Returns false if it was canceled before then.
fn Spool.work<E>(self, is_writer: Bool, add: fn([u8]) fails E, pause: fn() fails E) -> Bool {
  // A strip that was stopped partway is never handed in to be written.
  claim before Strips.hand_in(_) { last Plate.draw returned _ }

  var tracer = Tracer.new(), bytes = List<u8>()
  change = if is_writer { work_for_writer } else { strip_freed }
  while change.wait_for_item(() => Strips.next_turn(is_writer)) is :ok(turn) {
    match take turn {
      :draw(given, plate) => {
        var numbered = given
        plate.draw(numbered.index % @strips_per_page, edit numbered.strip, edit tracer, pause)
        Strips.hand_in(numbered)
      }
      :write(numbered) => {
        numbered.strip.print(edit bytes, rows => {
          add(rows)
          pause()
        })

        Strips.free(take numbered.strip)
        if (numbered.index + 1) % @strips_per_page == 0 { return true }
      }
      :stop => return true
    }
  }

  false
}

pub type Canceled {}

Canceled is Shown {
  fn text(self) -> Text { "it was canceled" }
}

// Passes on all of the job's bytes. It soon fails if it's canceled, even in the middle of a strip.
pub fn Spool.write_job(self, format: Format, add: fn([u8]) fails io.Error) {
  match format {
    :pbm => for _ in @numbers {
      add("P4\n{@width} {@height}\n")
      @write_rows(add)
    }
    :pdf => {
      sheet = pdf.Sheet { width: @width, height: @height, dpi: @design.printer.dpi }
      pdf.write(@numbers.map(label), sheet, add, add_rows => @write_rows(add_rows))
    }
  }
}

fn Spool.write_rows<E>(self, add: fn([u8]) fails E) {
  if not @work(is_writer: true, add, fail_if_canceled) { fail Canceled {} }
}

// A strip can take minutes, and the writer only learns that it's canceled when it yields.
fn fail_if_canceled() {
  if not tasks.yield_now() { fail Canceled {} }
}

// Numbers are kept as arguments are, with some characters escaped, and a label has them as typed.
fn label(number: Str) -> Text { system.raw_name_bytes(number).utf8_lossy() }

// Makes each page's plate, and has the other cores help the writer to draw it. If it's canceled,
// it still finishes the plate or the strips that it has begun, which may take minutes.
pub fn Spool.draw_pages(self) {
  for page, number in @numbers {
    // A plate can take minutes, so the writer's core is left free to notice a cancel.
    if page > 0 {
      cores.each(2, core => {
        if core == 1 {
          Strips.mount(Frozen.of(Plate.new(number, @design, @strip_rows, @emblem)))
        }
      })
    }

    cores.each(@crew, core => if core > 0 {
      _ = @work(is_writer: false, _ => {}, () => {})
    })

    if not plate_used_up.wait_until(() => Strips.needs_plate()) or tasks.is_canceled() { return }
  }
}
