// Reads the command line and the input files, and hands the job to output.stet.
import cli
import cores
import io
import system
import ./cutter { StripRows }
import ./design { Design }
import ./emblem { Emblem }
import ./flaws
import ./output
import ./pgm
import ./plate { Plate }
import ./register
import ./spool { Format, Spool }
import ./strip
import ./warnings

// Nothing else reads or writes a file.
claim never uses files except [read_input, output.write]

// All ink is drawn by `Plate.draw`, so its claims cover every stroke and every frame.
claim never uses strip.Strip.draw except [Plate.draw]
claim never uses strip.Strip.fill except [Plate.draw]

type LicenseNumber = Text where not it.is_blank(), "can't be blank"

// Pieces are cut to fit the strips, so strips that were thinner than this would take more memory.
const min_strip_rows = 32

// Draws a certificate's guilloche, as a one-bit picture at the printer's resolution.
data Options {
  number: LicenseNumber?,  // the license number, exactly as it's written
  register: cli.File?,     // in place of NUMBER, a file with a number on each line, for a page each
  design: cli.File,        // the page's layout and the printer's limits, as JSON
  emblem: cli.File?,       // a PGM picture, over whose dark parts the lines swell
  out: cli.File?,          // where to save the pages, in place of standard output
  format: Format?,         // pdf by default if --out ends in .pdf, and otherwise pbm
  // about how many rows to make at a time, which never changes the page
  strip_rows: StripRows = 96,
} where (number is none) != (register is none), "give either a NUMBER or --register"

Options is cli.Cli {
  number as "NUMBER",
  register as "--register FILE",
  design as "-d --design FILE",
  emblem as "-e --emblem FILE",
  out as "-o --out FILE",
  format as "--format"
}

fn Options.chosen_format(self) -> Format {
  is_pdf_name = @out is some(file) and file.text().lower_ascii().ends_with(".pdf")
  @format else if is_pdf_name { :pdf } else { :pbm }
}

// The reason is in words for the user.
type BadInput { reason: Text }

fn BadInput.new(take reason: Text) -> BadInput { BadInput { reason } }

fn read_input(path: Path, out: Path?) -> List<u8> {
  is_overwritten =
    out is some(target) and (io.is_same_file(path, target) catch e { fail BadInput("{e}") })
  if is_overwritten { fail BadInput("--out would overwrite the input {path}") }

  io.read(path) catch e { fail BadInput("{e}") }
}

fn read_numbers(options: Options, out: Path?) -> List<Text> {
  if options.number is some(number) { return [number] }

  path = options.register?.path() else panic("the options have a number or a register")
  source = read_input(path, out)
  numbers = register.parse(source) catch e { fail BadInput("{path}: {e}") }

  // A few private-use characters are escaped in an argument, and so in the seed of NUMBER's
  // pattern. A register's numbers have to give the same patterns.
  numbers.map(number => system.decode_file_name(number))
}

fn read_design(path: Path, out: Path?) -> Design {
  source = read_input(path, out)
  flaws.parse_design(source) catch e { fail BadInput("{path}: {e}") }
}

// An emblem that was left out by mistake would be easy to miss, so both halves have to be there.
fn read_emblem(path: Path?, design: Design, out: Path?) -> Emblem? {
  file = path else {
    if design.emblem is none { return none }
    fail BadInput("the design has an emblem, so --emblem has to name its picture")
  }

  area = design.emblem else fail BadInput("the design has no area for an emblem")
  source = read_input(file, out)
  picture = pgm.parse(source) catch e { fail BadInput("{file}: {e}") }
  Emblem.new(picture, area, design.printer)
}

fn run(options: Options) {
  // Nothing is written until all of the input has been accepted.
  claim before output.write(_, _, _) {
    read_numbers returned _ and read_design returned _ and read_emblem returned _
  }

  out = options.out?.path()
  numbers = read_numbers(options, out)
  design = read_design(options.design.path(), out)
  emblem = read_emblem(options.emblem?.path(), design, out)
  warn_about(design)
  strip_rows = max(options.strip_rows, min_strip_rows)
  var spool = Spool.new(numbers, design, strip_rows, cores.count(), emblem)
  output.write(edit spool, options.chosen_format(), out)
}

// The pages are drawn even if these can't be written.
fn warn_about(design: Design) {
  for warning in warnings.about(design) { io.print_error("guilloche: warning: {warning}") }
}

fn main() -> u8 {
  options = cli.read<Options>("guilloche", reject_repeats: true) catch e { return cli.report(e) }
  run(options) catch e {
    return io.report(2, "guilloche: {system.unquoted_line(e.reason)}")
  }

  0
}
