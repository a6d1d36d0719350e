// Makes a plate's strips on several cores, and writes them out in order as they're finished.
//
// Every core draws. The first also writes, whenever the next strip is ready, so no core has to wait
// for its turn. A few strips are used over and over, and they're all of the page that's in memory.
import cores
import io
import tasks
import ./plate { Plate }
import ./strip { Strip }
import ./tracer { Tracer }

// More cores than this would only wait for the one that writes.
const max_cores = 8
const strips_per_core = 3

// Strips are numbered from the top.
data Job { index: Size, strip: Strip }

type Turn = draw(Job) | write(Job) | stop

type Desk {
  count: Size,
  started: Size = 0,
  written: Size = 0,
  spare: List<Strip>,
  finished: List<Job> = [],
}

const strip_freed = tasks.Notify.new()
const next_strip_ready = tasks.Notify.new()

// Returns none if there's nothing to do yet.
fn Desk.next_turn(edit self, is_writer: Bool) -> Turn? {
  if is_writer and @finished.find_where(job => job.index == @written) is some(i) {
    return :write(@finished.swap_remove(i))
  }

  if @started == @count {
    return if is_writer and @written < @count { none } else { :stop }
  }

  strip = try @spare.pop()
  @started += 1
  if @started == @count { strip_freed.wake_all() }
  :draw(Job { index: @started - 1, strip })
}

fn Desk.hand_in(edit self, take job: Job) {
  if job.index == @written { next_strip_ready.wake_all() }
  @finished.push(job)
}

fn Desk.free(edit self, take strip: Strip) {
  @written += 1
  @spare.push(strip)
  strip_freed.wake_one()
}

locked port Jobs = Desk { next_turn, hand_in, free }

// Returns false if it was canceled before its work was done.
fn work(plate: Plate, is_writer: Bool, add: fn([u8]) fails io.Error) -> Bool {
  var tracer = Tracer.new(), bytes = List<u8>()
  change = if is_writer { next_strip_ready } else { strip_freed }
  while change.wait_for_item(() => Jobs.next_turn(is_writer)) is :ok(turn) {
    match take turn {
      :draw(given) => {
        var job = given
        plate.draw(job.index, edit job.strip, edit tracer)
        Jobs.hand_in(job)
      }
      :write(job) => {
        job.strip.print(edit bytes, add)
        Jobs.free(take job.strip)
      }
      :stop => return true
    }
  }

  false
}

pub type Canceled {}

Canceled is Shown {
  fn text(self) -> Text { "it was canceled" }
}

// Saves the page as a PBM file, or prints it if there's no path.
pub fn write(plate: Plate, out: Path?, core_count: Int) {
  count = plate.strip_count()
  crew = min(min(core_count, max_cores), count)
  spare = List.filled_by(crew * strips_per_core, _ => Strip.new(plate.width, 0, 0))
  with Jobs = Desk { count, spare } {
    cores.each(crew, core => {
      if core == 0 {
        io.save_or_print(out, add => {
          add("P4\n{plate.width} {plate.height}\n")
          if not work(plate, is_writer: true, add) { fail Canceled {} }
        })
      } else {
        // These are only canceled along with the writer, or once it has failed.
        _ = work(plate, is_writer: false, _ => {})
      }
    })
  }
}
