// Makes each page's strips on several cores, and writes them out in order as they're finished.
//
// Every core draws. The first also writes, whenever the next strip is ready, so no core has to wait
// for its turn. A few strips are used over and over, and they're all of the page that's in memory.
// Once a page's last strip has been started, the second core makes the next page's plate.
import cores
import io
import tasks
import ./cutter { StripRows }
import ./design { Design }
import ./emblem { Emblem }
import ./plate { Plate }
import ./strip { Strip }
import ./tracer { Tracer }

// More cores than this would only wait for the one that writes.
const max_cores = 8
const strips_per_core = 3

// A plate can take minutes, so the writer never makes one. It has to be free to notice a signal.
type Role = writer | plate_maker | helper

// Strips are numbered from the top of the first page, and on through the other pages.
data Job { index: Size, strip: Strip }

type Turn = make_plate(page: Size) | draw(Job, Frozen<Plate>) | write(Job) | stop

type Desk {
  count: Size,
  strips_per_page: Size,
  plate: Frozen<Plate>?,  // the one for the next strip to be started, once it has been made
  started: Size = 0,
  written: Size = 0,
  spare: List<Strip>,
  finished: List<Job> = [],
}

const work_to_start = tasks.Notify.new()
const work_for_writer = tasks.Notify.new()

// Returns none if there's nothing to do yet.
fn Desk.next_turn(edit self, role: Role) -> Turn? {
  if role is :writer and @finished.find_where(job => job.index == @written) is some(i) {
    return :write(@finished.swap_remove(i))
  }

  if @started == @count {
    return if role is :writer { none } else { :stop }
  }

  plate = copy @plate else {
    return if role is :plate_maker { :make_plate(@started / @strips_per_page) } else { none }
  }

  strip = try @spare.pop()
  @started += 1
  if @started % @strips_per_page == 0 {
    @plate = none
    work_to_start.wake_all()
  }

  :draw(Job { index: @started - 1, strip }, plate)
}

fn Desk.mount(edit self, take plate: Frozen<Plate>) {
  @plate = plate
  work_to_start.wake_all()
  work_for_writer.wake_all()
}

fn Desk.hand_in(edit self, take job: Job) {
  if job.index == @written { work_for_writer.wake_all() }
  @finished.push(job)
}

fn Desk.free(edit self, take strip: Strip) {
  @written += 1
  @spare.push(strip)
  work_to_start.wake_one()
}

locked port Jobs = Desk { next_turn, mount, hand_in, free }

// The pages that are to be printed, one for each number.
pub type Spool {
  numbers: List<Text>,
  design: Design,
  strip_rows: StripRows,
  emblem: Emblem?,
  width: Size,
  height: Size,
  strips_per_page: Size,
  first_plate: Frozen<Plate>?,  // `write` takes this, so that it's freed after its page
}

// This makes the first page's plate, while there's no unfinished file for a signal to leave.
pub fn Spool.new(
  take numbers: List<Text>,
  design: Design,
  strip_rows: StripRows,
  take emblem: Emblem? = none,
) -> Spool {
  require not numbers.is_empty()

  plate = Plate.new(numbers[0], design, strip_rows, emblem)
  Spool {
    numbers,
    design,
    strip_rows,
    emblem,
    width: plate.width,
    height: plate.height,
    strips_per_page: plate.strip_count(),
    first_plate: Frozen.of(plate),
  }
}

// The writer works until it has passed on a page's rows, and the others until nothing is left to
// start. Returns false if it was canceled before then.
fn Spool.work(self, role: Role, add: fn([u8]) fails io.Error) -> Bool {
  var tracer = Tracer.new(), bytes = List<u8>()
  change = if role is :writer { work_for_writer } else { work_to_start }
  while change.wait_for_item(() => Jobs.next_turn(role)) is :ok(turn) {
    match take turn {
      :make_plate(page) => {
        Jobs.mount(Frozen.of(Plate.new(@numbers[page], @design, @strip_rows, @emblem)))
      }
      :draw(given, plate) => {
        var job = given
        plate.draw(job.index % @strips_per_page, edit job.strip, edit tracer)
        Jobs.hand_in(job)
      }
      :write(job) => {
        job.strip.print(edit bytes, add)
        Jobs.free(take job.strip)
        if (job.index + 1) % @strips_per_page == 0 { return true }
      }
      :stop => return true
    }
  }

  false
}

pub type Canceled {}

Canceled is Shown {
  fn text(self) -> Text { "it was canceled" }
}

fn Spool.write_pages(self, add: fn([u8]) fails io.Error) {
  for _ in @numbers {
    add("P4\n{@width} {@height}\n")
    if not @work(:writer, add) { fail Canceled {} }
  }
}

// Saves the pages as one PBM file, or prints them if there's no path.
pub fn Spool.write(edit self, out: Path?, core_count: Int) {
  plate = @first_plate.take()
  count = @numbers.size * @strips_per_page
  min_crew = if plate is none or @numbers.size > 1 { 2 } else { 1 }
  crew = max(min(min(core_count, max_cores), @strips_per_page), min_crew)
  spare = List.filled_by(crew * strips_per_core, _ => Strip.new(@width, 0, 0))
  with Jobs = Desk { count, strips_per_page: @strips_per_page, plate, spare } {
    cores.each(crew, core => {
      if core == 0 {
        io.save_or_print(out, add => @write_pages(add))
      } else {
        // These are only canceled along with the writer, or once it has failed.
        _ = @work(if core == 1 { :plate_maker } else { :helper }, _ => {})
      }
    })
  }
}
