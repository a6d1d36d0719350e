// Saves or prints a job, and ends the program if that fails or a signal stops it.
//
// A save starts as a hidden file, which may be gigabytes. This is why none is left behind:
// 1. A signal doesn't end the program, but cancels the job.
// 2. The job soon fails, even in the middle of a strip, just as it does if a write fails.
// 3. `io.save_or_print` removes its hidden file before it passes on any failure.
// 4. Only then does the program quit. It doesn't return to `main`, since that would first wait for
//    the other cores, which may take minutes.
import io
import sockets
import system
import tasks
import unix
import ./spool { Format, Spool, Strips }

const stop_signals: List<unix.SignalKind> = [:int, :term, :hup]

// Writes to standard output if there's no path.
pub fn write(edit spool: Spool, format: Format, out: Path?) {
  if not is_save(out) {
    return draw_and_write(edit spool, format, out, quit_unwritten)
  }

  // There's no time limit, since one could only leave the hidden file there.
  (_, received) = sockets.until_signal(stop_signals, forever, () => {
    // `until_signal` only says which signal it was when it returns, which is too late for step 4.
    // So a second listener keeps a queue of them.
    sockets.receive_signals(stop_signals, queue => {
      draw_and_write(edit spool, format, out, reason => {
        if tasks.is_canceled() { quit_by_last_signal(queue) } else { quit_unwritten(reason) }
      })
    })
  })

  // This signal came too early for the queue, or too late to stop the save.
  if received is some(signal) { Signals.exit_with_signal(signal) }
}

// A pipe or a device has nothing to clean up, and a write that's stuck on one can't be canceled.
fn is_save(out: Path?) -> Bool {
  path = out else return false
  existing = io.stat(path) catch _ { return true }  // The save will say what's wrong.
  existing is none or existing?.kind == :file
}

// If the job isn't written, `quit` is told why, once the hidden file is gone.
fn draw_and_write<E>(
  edit spool: Spool,
  format: Format,
  out: Path?,
  quit: concurrent fn(Str) fails E,
) {
  with Strips = spool.desk() {
    _ = tasks.all(
      () => spool.draw_pages(),
      () => {
        _ = tasks.sleep(0s)  // This lets the other cores be started first.
        io.save_or_print(out, add => spool.write_job(format, add)) catch e { quit("{e}") }
      },
    )
  }
}

fn quit_unwritten(reason: Str) {
  tasks.quit(io.report(3, "guilloche: the page wasn't written: {system.unquoted_line(reason)}"))
}

// The queue also has any signals that were ignored, so it's the last one that canceled the save.
fn quit_by_last_signal(queue: sockets.SignalQueue) {
  var last: unix.SignalKind? = none
  while tasks.uncanceled(1s, () => queue.next(wait: 0s)) is some(signal) { last = signal }
  if last is some(signal) {
    Signals.exit_with_signal(signal)
    tasks.quit(signal.exit_code())
  }
}
