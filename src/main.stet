// The command line, the files and the exit codes. Everything else works on plain values.
import cli
import cores
import io
import sockets
import system
import tasks
import unix
import ./cutter { StripRows }
import ./design { Design }
import ./emblem { Emblem }
import ./flaws
import ./pgm
import ./plate { Plate }
import ./register
import ./spool { Format, Spool }
import ./strip
import ./warnings

// All ink is drawn by `Plate.draw`, so its claims cover every stroke and every frame.
claim never uses strip.Strip.draw except [Plate.draw]
claim never uses strip.Strip.fill except [Plate.draw]

type LicenseNumber = Text where not it.is_blank(), "can't be blank"

// Pieces are cut to fit the strips, so strips that were thinner than this would take more memory.
const min_strip_rows = 32

const stop_signals: List<unix.SignalKind> = [:int, :term, :hup]

// Draws a certificate's guilloche, as a one-bit picture at the printer's resolution.
data Options {
  number: LicenseNumber?,  // the license number, exactly as it's written
  register: cli.File?,     // in place of NUMBER, a file with a number on each line, for a page each
  design: cli.File,        // the page's layout and the printer's limits, as JSON
  emblem: cli.File?,       // a PGM picture, over whose dark parts the lines swell
  out: cli.File?,          // where to save the pages, in place of standard output
  format: Format?,         // pdf by default if --out ends in .pdf, and otherwise pbm
  // about how many rows to make at a time, which never changes the page
  strip_rows: StripRows = 96,
} where (number is none) != (register is none), "give either a NUMBER or --register"

Options is cli.Cli {
  number as "NUMBER",
  register as "--register FILE",
  design as "-d --design FILE",
  emblem as "-e --emblem FILE",
  out as "-o --out FILE",
  format as "--format"
}

fn Options.chosen_format(self) -> Format {
  is_pdf_name = @out is some(file) and file.text().lower_ascii().ends_with(".pdf")
  @format else if is_pdf_name { :pdf } else { :pbm }
}

// Each case holds the reason, in words for the user.
type Failure = bad_input(Text) | write_failed(Text)

fn read_input(path: Path, out: Path?) -> List<u8> {
  is_overwritten = out is some(target)
    and (io.is_same_file(path, target) catch e { fail Failure.bad_input("{e}") })
  if is_overwritten {
    fail Failure.bad_input("--out would overwrite the input {path}")
  }

  io.read(path) catch e { fail Failure.bad_input("{e}") }
}

fn read_numbers(options: Options, out: Path?) -> List<Text> {
  if options.number is some(number) { return [number] }

  path = options.register?.path() else panic("the options have a number or a register")
  source = read_input(path, out)
  numbers = register.parse(source) catch e { fail Failure.bad_input("{path}: {e}") }

  // A few private-use characters are escaped in an argument, and so in the seed of NUMBER's
  // pattern. A register's numbers have to give the same patterns.
  numbers.map(number => system.decode_file_name(number))
}

fn read_design(path: Path, out: Path?) -> Design {
  source = read_input(path, out)
  flaws.parse_design(source) catch e { fail Failure.bad_input("{path}: {e}") }
}

// An emblem that was left out by mistake would be easy to miss, so both halves have to be there.
fn read_emblem(path: Path?, design: Design, out: Path?) -> Emblem? {
  file = path else {
    if design.emblem is none { return none }
    fail Failure.bad_input("the design has an emblem, so --emblem has to name its picture")
  }

  area = design.emblem else fail Failure.bad_input("the design has no area for an emblem")
  source = read_input(file, out)
  picture = pgm.parse(source) catch e { fail Failure.bad_input("{file}: {e}") }
  Emblem.new(picture, area, design.printer)
}

fn run(options: Options) {
  // Nothing is written until all of the input has been accepted.
  claim before Spool.write(_, _, _, _, _) {
    read_numbers returned _ and read_design returned _ and read_emblem returned _
  }

  out = options.out?.path()
  numbers = read_numbers(options, out)
  design = read_design(options.design.path(), out)
  emblem = read_emblem(options.emblem?.path(), design, out)
  warn_about(design)
  var spool = Spool.new(numbers, design, max(options.strip_rows, min_strip_rows), emblem)
  format = options.chosen_format()
  if not is_save(out) {
    return write_pages(edit spool, format, out, _ => {})
  }

  // A save starts as a hidden file, which may be gigabytes. So a signal first cancels the save,
  // which removes that file, and then ends the program with no message. A time limit could only
  // leave the file there.
  (failure, received) = sockets.until_signal(stop_signals, forever, () => {
    sockets.receive_signals(stop_signals, queue => {
      write_pages(edit spool, format, out, reason => quit_early(queue, reason))
    }) catch e {
      return some(e)
    }

    none
  })

  if received is some(signal) { return Signals.exit_with_signal(signal) }
  if failure is some(e) { fail e }
}

// Once a save has failed or been stopped, this ends the program without waiting for the other
// cores, which may take minutes.
fn quit_early(queue: sockets.SignalQueue, reason: Str) {
  if not tasks.is_canceled() { tasks.quit(Failure.write_failed(reason).report()) }

  // The queue also has any signals that were ignored, so it's the last one that canceled the save.
  var last: unix.SignalKind? = none
  while tasks.uncanceled(1s, () => queue.next(wait: 0s)) is some(signal) { last = signal }
  if last is some(signal) {
    Signals.exit_with_signal(signal)
    tasks.quit(signal.exit_code())
  }
}

// The pages are drawn even if these can't be written.
fn warn_about(design: Design) {
  for warning in warnings.about(design) { io.print_error("guilloche: warning: {warning}") }
}

// A pipe or a device has nothing to clean up, and a write that's stuck on one can't be canceled.
fn is_save(out: Path?) -> Bool {
  path = out else return false
  existing = io.stat(path) catch _ { return true }  // The save will say what's wrong.
  existing is none or existing?.kind == :file
}

fn write_pages(edit spool: Spool, format: Format, out: Path?, gave_up: concurrent fn(Str)) {
  spool.write(format, out, cores.count(), gave_up) catch e { fail Failure.write_failed("{e}") }
}

// Returns the exit code.
fn Failure.report(self) -> u8 {
  match self {
    :bad_input(reason) => io.report(2, "guilloche: {system.unquoted_line(reason)}")
    :write_failed(reason) =>
      io.report(3, "guilloche: the page wasn't written: {system.unquoted_line(reason)}")
  }
}

fn main() -> u8 {
  options = cli.read<Options>("guilloche", reject_repeats: true) catch e { return cli.report(e) }
  run(options) catch failure { return failure.report() }
  0
}
