# Engraved certificate borders

`guilloche` gives each certificate that a licensing office issues its own guilloche, the fine, woven
linework that's seen on formal documents. It draws a border and rosettes, whose curves are derived from
the license number. The lines swell over the dark parts of an emblem, and keep out of the areas that
are reserved for text. Each page comes out as a one-bit picture at the printer's resolution.

## Printing a register
A *register* is a file with a license number on each line. From the top of this project, these two
commands build the program and print a register of three numbers as one PDF:

    stet build -o tmp/guilloche
    tmp/guilloche --register examples/register.txt -d examples/certificate.json -e examples/shield.pgm -o tmp/job.pdf

tmp/job.pdf then has an A4 page for each number. `-d` names the design, which lays out the page, and
`-e` names the emblem's picture. Each page of this example takes about 0.15 s and 4 to 5 MB of PDF.

**The example designs are edition 1. If you copy one for new certificates, add `"edition": 2` to the
copy.** [Editions](#editions) says why.

A register is UTF-8 text, with up to 100,000 numbers. Blank lines are skipped, and otherwise a number
counts exactly as it's typed, so `AB-1` and `AB-01` are two licenses. **From a spreadsheet, export one
bare column.** A heading, quotes and commas count as typed, and the two ways to spell `É` in Unicode
are different numbers.

A register is refused before anything is written if a number comes twice, has white space at either
end, or has an invisible character, as a tab, old Mac line endings or UTF-16 would give it. The message
names the line, and its first invisible character if that's the reason. The invisible characters are
U+0000–001F, U+007F–009F, U+00AD, U+200B–200F, U+2028–202E, U+2060–206F and U+FEFF.

### Printing one certificate
Give its number in place of `--register`:

    tmp/guilloche LIC-2027-0042 -d examples/certificate.json -e examples/shield.pgm -o tmp/page.pbm

That number counts exactly as it's typed too, and may have invisible characters, so that a page that
was issued with one can be reprinted. But a page that was issued from a UTF-16 register can't be
reprinted, since its number has U+0000, which a command line can't hold.

### The output
All the pages of one run are a *job*. Without `-o`, the job streams to standard output. `--format` is
`pbm` or `pdf`. Without that, an `-o` name that ends in `.pdf` means PDF, and all else means PBM.
- In PDF, each pixel is the size of one of the printer's, and the file asks to be printed without
  scaling. The ink is black and the rest is clear, so a page can be laid over the certificate's
  wording. Each page's label is its number.
- In PBM, the pages follow one another, each with its header. PBM doesn't record a resolution, so print
  it at the design's `dpi`, unscaled.

The exit code is 2 for bad input, such as an option that's given twice, and 3 if the output wasn't
written.

One Ctrl-C, SIGTERM or SIGHUP ends a job silently, and leaves the old file or the whole job, and nothing
else. After SIGQUIT, a second Ctrl-C, `kill -9` or a power cut, a hidden `.NAME.….saving~` file may be
left beside the output. The next save to that name removes it.

## The design
The design is a JSON file like [examples/certificate.json](examples/certificate.json). It places the
*ornaments*, which are a border and any number of round rosettes. Their lines run about a *pitch* apart.
Where two lines cross, one is broken, so that it seems to go under the other.

Lengths are in millimeters, to three places, from the page's top left corner. Only `printer` and `page`
are needed, and defaults are in parentheses.

| Name | Members | Meaning |
|-|-|-|
| `edition` | | It's 1 (the default) or 2. Use 2 for new designs. |
| `printer` | `dpi`, `min_line` | The resolution is from 72 to 12,800 dpi. Thinner lines are widened to `min_line`, the printer's minimum. |
| `page` | `width`, `height` | Each is up to 2,000 mm. Everything else has to fit on the page. |
| `lines` | `pitch` (0.9), `hairline` (0.07), `swell` (0.26), `gap` (0.08) | The pitch is from 0.2 to 20. A line is `hairline` wide, and `swell` wide where the emblem is black. The gap is the space beside the upper line at a crossing, and 0 turns weaving off. The widest line and a gap have to fit in half the pitch. |
| `border` | `margin`, `width` | The border is `margin` in from the page's edges, and at least 7 pitches wide. |
| `rosettes` | a list of `x`, `y`, `radius` | A radius is at least 7 pitches. Each rosette hides the border and earlier rosettes inside its circle. |
| `emblem` | `x`, `y`, `width`, `height` | This area holds the `-e` picture, which is a gray PGM (P5 or P2). It only shows where there are lines, so put it over a rosette. |
| `text` | a list of `x`, `y`, `width`, `height`, and optionally `frame` | These areas get no ink. |

### Framing a text area
A text area's `frame` rules a line around it, from 0.001 to 10 mm wide. To frame the one at the foot
of the A4 example, write it as:

    {"x": 123.5, "y": 188, "width": 50, "height": 8, "frame": 0.25}

The frame is a solid band with square corners, just outside the pixels that have any part in the
area. Its width is rounded up to whole pixels, so this one is 24 at 2,400 dpi. It's drawn over linework
and blank paper alike, isn't woven and doesn't swell, and is the same for every number.
- It may reach the page's last row or column. One that would run off the page is refused.
- Like any line, it's widened to `min_line` if it's thinner.
- It stops at any other text area that's in its way, and any part that this leaves thinner than
  `min_line` is left out too. So framed areas that overlap get one outline around them both.

### Editions
An issued certificate has to reprint exactly, so leave a design as it is once certificates have been
issued from it. Edition 2 places the breaks better, so new designs should ask for it. The editions
differ only in where breaks begin and end, so with a gap of 0 they're the same.

In edition 2, wherever a crossing has room for its gap, the line that goes under doesn't touch the one
that goes over, even at a pixel's corner. Lines may still touch:
- At a crossing that's too crowded for its gap, where the break stops three quarters of the way to the
  next crossing. That takes wide lines, a wide gap or a pitch of few pixels.
- Where wide lines pass close to each other without crossing, as where two bands meet.
- In edition 1, also at some crossings that do have room. That happens if the gap is under about 4% of
  the pitch, and at an emblem's sharp edges.

## Warnings
Each warning is one line on standard error, once for a job and in this order. The pages are still drawn.
- `too fine` means that there's an ornament and the pitch is under 10 pixels, so lines may run together.
  It gives the lowest dpi that would do. For the default pitch, that's 283.
- `too small` means that there's an ornament, but neither the border's width nor any rosette's radius
  reaches 20 pitches, so two numbers may get pages that look alike, or the very same page. It gives
  that length, which is 18 mm for the default pitch. Above it, look-alikes are rare but possible.
- `no lines` means that the emblem won't show, since its area has no part inside a rosette's circle or
  on the border's round-cornered band. Just touching one doesn't count. Only the area is checked, so
  there's no warning if the picture's dark parts miss the lines, or a text area covers them.

## What's proved, and what's only tested
`stet prove --thorough` checks the proofs, and `stet test --thorough --scripts` runs the tests. Both
cover the two editions. **No PDF viewer or printer has been tried.**

A page is made in *strips* of a few rows, and a line is drawn as short, straight *strokes*. A stroke is
*in the open* unless it's next to a text area, the page's edge or a rosette that hides it. Many tests
compare the program with a slow, *plain version* of it (src/plain.tests).

Two limits apply throughout:
- A rule about ink is proved for one strip at a time. Reading the design's measurements, putting the
  strips and pages in order under the right numbers, and compressing them for PDF are only tested.
- The proofs are about runs that don't stop on a failed check. As it runs, the program checks that
  integers don't overflow, and that no stroke or frame runs off the side of the page. It also checks
  that bands, tracks, emblems and gaps are within the bounds that floats need, and so is every stroke
  that's drawn or that a break is measured from. That valid designs pass those checks is only tested,
  at the limits of size, pitch and resolution.

### The four promises of SPEC.md
**The same number and design always give the same bits.**
- It's proved that a strip starts blank, even if it was used before, and that a stroke's ink is the same
  on any strip. Whatever the strips' height, a stroke in the open has all of its ink on each strip that
  it reaches, unless it swells by a pixel or more from end to end.
- The promise as a whole is only tested, and so is telling which strokes are next to a rosette.
  Generated designs, strokes and emblems get exactly the plain version's bits with strips of any height,
  and so do lobes and strokes at the limits. The plain version takes edition 2's breaks from the program.
  The checksums of the two examples are pinned, and that of the A4 one in edition 2.

**Every loop closes exactly.**
- It's proved that every curve returns exactly to its start, and that each of its lobes ends exactly
  where the next begins. Between two breaks, each stroke starts exactly where the one before it ends, and
  none is skipped. That leaves out strokes that aren't in the open, or that swell by a pixel or more.
- It's only tested that a printed loop has no gap but its breaks: with any gap and emblem, the pen goes
  all the way around, and only lifts to go under. So is telling which strokes are next to a rosette, and
  that no line of an accepted design reaches past the page's edge.

**No line is thinner than the printer's minimum.**
- It's proved that every stroke is drawn with a pen that's at least that wide, and that no part of a
  frame is thinner.
- It's only tested that a stroke inks every pixel under its pen, and that the printed bits have no
  thinner sliver, even where lines are cut short. That's tried on generated designs and printers.

**Ink never enters the areas reserved for text.**
- It's proved that no pixel that has any part inside a text area is inked.

### The other rules
**Ink comes only from strokes and frames.**
- It's proved that drawing removes no ink and adds no other, and that a stroke's ink stays inside its
  bounds. Each row of the page is in just one strip, which hands it on once, in order and with exactly
  its ink.

**A strip traces only the strokes that reach it.**
- Of the strokes in the open, it's proved that a strip is given every one that reaches it, and none that
  doesn't. A stroke that swells is measured at its wider end.
- For the other strokes that's only tested, and so is telling which are next to a rosette.

**Working out many points at once, in floats, changes none of them.**
- It's proved that a point and the pen's width there don't depend on the other points, that its angle is
  exact, and that the lengths that go into it are small enough for floats to hold.
- That the rest is then exact is only tested.

**Each number gets its own curves.**
- Nothing is proved about which curves a number gets, or that none is left out. Two numbers can get the
  same page, above all in a design that's `too small`.
- It's only tested that a thousand numbers give a thousand patterns on an A4 design, and that an
  ornament's rings of lines stay apart and inside it.

**Lines are woven, and swell over the emblem.**
- Nothing is proved about where the breaks fall, or where lines swell.
- It's only tested that the crossings are those that a plain search finds, and go over and under in turn.
  The breaks show in the printed bits, with the default pitch and no emblem at 600 and 1,200 dpi. Lines
  swell over the dark parts of the emblem, and not away from them.
- It's only tested that in edition 2 a crossing that has room gets its whole gap, and that its lines'
  pixels don't touch. That's tried on generated designs and emblems (src/loupe.tests). The space beside
  the upper line's path is within a pixel of the gap if there's no emblem, and nearly always within two
  over sharp specks.

**A frame is ruled as the design asks.**
- It's proved that a frame that meets no other text area is whole. On all four sides, its width is
  `frame` or `min_line`, whichever is more, rounded up to whole pixels. Every frame depends on the design
  alone, and stays inside its band and on the page.
- It's only tested how much is left of one that meets other text, and that frames don't change the
  linework. A page with frames is exactly the page without them plus the plain version's frames, on
  generated designs whose text areas crowd each other. The widest frame is tried across the widest page.

**A warning comes just when it should.**
- It's proved that a design is found too fine or too small exactly as [Warnings](#warnings) says, and
  that the dpi and the length that are worked out are the lowest that would do. An area is found to have
  no lines exactly when none of its points, in whole microns, is inside a rosette's circle or the
  border's band.
- Placing those shapes from the design's measurements is only tested, and so is that the curves keep to
  them. So are listing and writing the warnings, and that one that can't be written doesn't stop the page.

**Bad input is refused.**
- It's proved that an accepted register's numbers are just its lines that aren't blank, unchanged and in
  order. There are from 1 to 100,000, and none has white space at an end or one of the invisible
  characters above. No two have the same bytes, though two may look the same.
- It's also proved that no output is begun until the register, the design and the emblem have been
  accepted, and that no emblem or register can crash the code that reads it.
- That a good register is accepted, and which line and character a refusal names, are only tested.

**A job has each number's page, in order.**
- It's proved that a PDF page's size in points is worked out to within 0.0001, and that the file's index
  can hold any offset, however large.
- Writing those in the right places is only tested. Two readers that were written for the tests follow a
  PDF's references and unpack its pages, one of them with Python's zlib. That's tried on 100,000 pages,
  and slow/past_10_gb.sh tries it past 10 GB.
- It's only tested that each page, in either format, has the pixels that its number gives alone, in the
  register's order and under its own label, however the cores take turns. So is that a PDF is the same
  with any cores and strips.

**A save leaves the old file or the whole job.**
- It's only tested that the file that `-o` names is never part of a job, whatever fails. So is that one
  Ctrl-C, SIGTERM or SIGHUP leaves no other file behind, even in the middle of a strip that takes
  minutes, or on a slow disk.

## Time and memory
These times are for edition 1, on four cores with AVX-512, streaming PBM to a pipe:

| Design | Page | Time | Memory |
|-|-|-|-|
| examples/certificate.json, A4 at 2,400 dpi | 70 MB | 0.04 s | 8 MB |
| The same at 12,800 dpi | 2 GB | 0.4 s | 26 MB |
| examples/a3.json, A3 at 4,800 dpi with fine lines and a 4 MB emblem | 557 MB | 0.19 s | 25 MB |
| A rosette 2 m across at the finest pitch, at 600 dpi | 279 MB | 7 s | 310 MB |

Memory goes by the page's width times `--strip-rows`, the emblem's size and the length of the
linework. A job of 200 pages of the A4 example takes 16 MB.

The largest pages take minutes. On a slower machine, a 2 m page with a 571 mm border at the finest
pitch took two at 1,600 dpi, and five at 6,400. Edition 2 takes up to eight times as long on the table's
designs. On that machine, the 2 m rosette took 17 s in edition 1, and 131 s and 490 MB in edition 2.

Very wide lines over a speckled emblem are slow. With a swell of 10 mm over random black and white
pixels, a 400 mm rosette took 6 s at 2,400 dpi, 47 s at 4,800, and many minutes at 12,800.

## How it works
The modules are in src/, and a job goes through them in this order.
1. main.stet reads the input, with register.stet for the register and pgm.stet for the emblem.
   design.stet has the design's shapes, flaws.stet its refusals and warnings.stet its warnings, and
   printer.stet turns its lengths into pixels.
2. pattern.stet turns a number into rings of strands, which band.stet traces with an integer sine table.
3. weave.stet breaks the strands where crossings.stet finds that they cross. first_edition.stet or
   second_edition.stet places each break.
4. cutter.stet cuts them into pieces at the edges of the strips, and framing.stet turns frames into
   rectangles. Together those make a page's plate (plate.stet).
5. A strip traces only its own pieces (tracer.stet), and inks them (groups.stet).
6. spool.stet has up to eight cores draw strips while the first also passes them on, a page at a time,
   and pdf.stet wraps and compresses them. output.stet saves or prints the job, and handles signals.

The busy loops take sixteen points or strokes at a time, with AVX-512 or AVX2 where there is one.
Points and outlines keep their integers in floats, in ways that lose nothing (exact.stet). Where a
stroke's ink may go is worked out in integers (dots.stet). Strokes that aren't in the open are checked a
pixel at a time, in `Pen.trace`.

Most of the rules about ink are claims of `Plate.new`, `Plate.draw`, `Strip.draw` and `Strip.print`. A
module's own tests are beside it. Those in src/pages/ judge whole pages, and those in src/command/ run
the command on a simulated machine. The scripts in test/ run the built program, and issued_a4.sh and
issued_a3.sh there pin the bits of issued certificates.
