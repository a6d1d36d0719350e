# Engraved certificate borders

`guilloche` draws the fine, woven linework of a certificate: a border and rosettes that are derived
from its license number. The lines swell over the dark parts of an emblem, and keep out of the areas
reserved for text. The page comes out as a one-bit picture at the printer's resolution, in PBM or PDF.

    stet build -o tmp/guilloche
    tmp/guilloche LIC-2027-0042 -d examples/certificate.json -e examples/shield.pgm -o tmp/page.pbm

Without `-o`, the page streams to standard output. PBM doesn't record a resolution, so print it at
the design's `dpi`, unscaled. The exit code is 2 for bad input, such as an option that's given twice,
and 3 if the output wasn't written.

One Ctrl-C, SIGTERM or SIGHUP ends a job silently, and leaves the old file or the whole job, and nothing
else. After SIGQUIT, a second Ctrl-C, `kill -9` or a power cut, a hidden `.NAME.….saving~` file may be
left beside the output. The next save to that name removes it.

## Warnings
Each is one line on standard error, once for a job and in this order. The pages are still drawn.
- `too fine`: the pitch of a border or a rosette is under 10 pixels, so its lines may run together.
  It gives the lowest dpi that would do. For the default pitch, that's 283.
- `too small`: there's a border or a rosette, but neither the border's width nor any rosette's radius
  reaches 20 pitches, so two numbers may get pages that look alike, or the very same page. It gives
  that length, which is 18 mm for the default pitch. Above it, look-alikes are rare but possible.
- `no lines`: the emblem won't show, since its area has no part inside a rosette's circle or on the
  border's round-cornered band. Just touching one doesn't count. Only the area is checked, so there's
  no warning if the picture's dark parts miss the lines, or a text area covers them.

## Printing a register
    tmp/guilloche --register examples/register.txt -d examples/certificate.json -e examples/shield.pgm -o tmp/job.pdf

That gives one file for the printer, with a page for each number in
[examples/register.txt](examples/register.txt). `--register` takes the place of the number. A register
is UTF-8 text with a number on each line, and up to 100,000 of them. Blank lines are skipped, and
otherwise a number counts exactly as it's typed. One that comes twice, or has white space at either
end, is refused before anything is written, and the message names the line.

So is a number with an invisible character, as a tab, old Mac line endings or UTF-16 would give it.
Those are U+0000–001F, U+007F–009F, U+00AD, U+200B–200F, U+2028–202E, U+2060–206F and U+FEFF, and the
message names the line's first. To reprint a page that was issued with one, give it as NUMBER. That
works for all but U+0000, which a command line can't hold.

**From a spreadsheet, export one bare column.** A heading, quotes and commas count as typed, and the
two ways to spell `É` in Unicode are different numbers.

`--format` is `pbm` or `pdf`. Without it, an `-o` name that ends in `.pdf` means PDF, and all else
means PBM. Both work with a number or a register, and go to a file or down a pipe.
- In PBM, the pages follow one another, each with its header.
- In PDF, a pixel is a dot of the design's printer, and the file asks to be printed without scaling.
  The ink is black and the rest is clear, so a page can be laid over the certificate's wording. Each
  page's label is its number. The same numbers, design and emblem give the same file.

A page of the A4 example takes about 4 to 5 MB of PDF and 0.15 s, and a job of 200 takes 16 MB of
memory.

## The design
It's a JSON file like [examples/certificate.json](examples/certificate.json). Lengths are in
millimeters, to three places, from the page's top left corner. Only `printer` and `page` are needed.

| Name | Members | |
|-|-|-|
| `edition` | | 1 (the default) or 2. Use 2 for new designs. |
| `printer` | `dpi`, `min_line` | From 72 to 12,800 dpi. Thinner lines are widened to `min_line`. |
| `page` | `width`, `height` | Up to 2,000 mm each. Everything else has to fit on it. |
| `lines` | `hairline` (0.07), `swell` (0.26), `gap` (0.08), `pitch` (0.9) | A line's width over white and over black, the space beside the upper line at a crossing, and about how far apart lines run (0.2 to 20). The widest line and a gap have to fit in half the pitch. A gap of 0 turns weaving off. |
| `border` | `margin`, `width` | At least 7 pitches wide. |
| `rosettes` | a list of `x`, `y`, `radius` | A radius is at least 7 pitches. Each hides the border and earlier rosettes inside its circle. |
| `emblem` | `x`, `y`, `width`, `height` | Where the `-e` picture goes, which is a gray PGM (P5 or P2). It only shows where there are lines, so put it over a rosette. |
| `text` | a list of `x`, `y`, `width`, `height`, and optionally `frame` | Areas that get no ink. |

## Framing a text area
A text area's `frame` rules a line around it, from 0.001 to 10 mm wide. To frame the one at the foot
of the A4 example, write it as:

    {"x": 123.5, "y": 188, "width": 50, "height": 8, "frame": 0.25}

The frame is a solid band with square corners, just outside the pixels that have any part in the
area. Its width is rounded up to whole dots, so this one is 24 at 2,400 dpi. It's drawn over linework
and blank paper alike, isn't woven and doesn't swell, and is the same for every number.
- It may reach the page's last row or column. One that would run off the page is refused.
- Like any line, it's widened to `min_line` if it's thinner.
- It stops at any other text area that's in its way, and any part that this leaves thinner than
  `min_line` is left out too. So framed areas that overlap get one outline around them both.

## Editions
**Put `"edition": 2` in new designs,** and leave a design as it is once certificates have been issued
from it. The editions differ only in where breaks begin and end, so with a gap of 0 they're the same.

In edition 2, wherever a crossing has room for its gap, the line that goes under doesn't touch the one
that goes over, even at a pixel's corner. Lines may still touch:
- At a crossing that's too crowded for its gap, where the break stops three quarters of the way to the
  next crossing. That takes wide lines, a wide gap or a pitch of few pixels.
- Where wide lines pass close to each other without crossing, as where two bands meet.
- In edition 1, also at some crossings that do have room. That happens if the gap is under about 4% of
  the pitch, and at an emblem's sharp edges.

## How it works
src/pattern.stet turns the number into rings of strands, which src/band.stet traces with an integer
sine table. src/weave.stet breaks them at their crossings, with src/spacing.stet for edition 2, and
src/cutter.stet cuts them into pieces at the edges of the strips. A strip then traces only its own
pieces (src/tracer.stet), and inks them (src/groups.stet). src/spool.stet has up to eight cores draw
strips while the first also writes, a page at a time. src/framing.stet turns frames into rectangles,
src/register.stet reads a register, and src/pdf.stet wraps and compresses the pages.

The busy loops take sixteen points or strokes at a time, with AVX-512 or AVX2 where there is one.
Points and outlines keep their integers in floats, in ways that lose nothing (src/exact.stet). Where
a stroke's ink may go is worked out in integers (src/dots.stet). A stroke is *in the open* unless
it's next to a text area, a rosette above it or the page's edge. Those that aren't are checked a
pixel at a time, in `Pen.trace`. src/plain.tests has the plain version of the rest.

These are for edition 1, on four cores with AVX-512, streaming PBM to a pipe:

| Design | Page | Time | Memory |
|-|-|-|-|
| examples/certificate.json, A4 at 2,400 dpi | 70 MB | 0.04 s | 8 MB |
| The same at 12,800 dpi | 2 GB | 0.4 s | 26 MB |
| examples/a3.json, A3 at 4,800 dpi with fine lines and a 4 MB emblem | 557 MB | 0.19 s | 25 MB |
| A rosette 2 m across at the finest pitch, at 600 dpi | 279 MB | 7 s | 310 MB |

Memory goes by the page's width times `--strip-rows`, the emblem's size and the length of the
linework. The largest pages take minutes. On a slower machine, a 2 m page with a 571 mm border at the
finest pitch took two at 1,600 dpi, and five at 6,400. Edition 2 takes up to eight times as long on
the table's designs. On that machine, the 2 m rosette took 17 s in edition 1, and 131 s and 490 MB in
edition 2.

Very wide lines over a speckled emblem are slow. With a swell of 10 mm over random black and white
pixels, a 400 mm rosette took 6 s at 2,400 dpi, 47 s at 4,800, and many minutes at 12,800.

## What's proved
These hold in either edition, for runs that don't stop on a failed check. Most are claims of
`Plate.new`, `Plate.draw`, `Strip.draw` and `Strip.print`. A line is drawn as short, straight *strokes*.
- **Text.** No pixel that has any part inside a text area is inked.
- **Thin lines.** Every stroke is drawn with a pen that's at least as wide as the printer's minimum.
  That it inks every pixel under that pen is only tested.
- **Ink.** A strip starts blank, even if it was used before. Drawing removes no ink, and adds only that
  of strokes and frames. A stroke's ink stays inside its bounds, and is the same on any strip.
- **Frames.** A frame that meets no other text area is whole. On all four sides, its width is `frame`
  or `min_line`, whichever is more, rounded up to whole dots. Every frame depends on the design alone,
  stays inside its band and on the page, and is nowhere thinner than the printer's minimum. How much
  is left of one that meets other text is only tested. So is that frames don't change the linework.
- **Bytes.** Each row of the page is in just one strip, which hands it on once, in order and with
  exactly its ink.
- **Pieces.** A strip is given every stroke that reaches it, and none that doesn't. A stroke that
  swells is measured at its wider end.
- **Seams.** Whatever the strips' height, a stroke has all of its ink on each strip that it reaches.
- **Loops.** Every curve returns exactly to its start, and each of its lobes ends exactly where the
  next begins. Between two breaks, each stroke starts exactly where the one before it ends, and none
  is skipped. Where the breaks fall is only tested, and so is that a printed loop has no other gap.
- **Floats.** Points are worked out many at a time, in floats. A point and the pen's width there don't
  depend on the other points. Its angle is exact, and the lengths that go into it are small enough for
  floats to hold. That the rest is then exact is only tested.
- **Warnings.** A design is found too fine exactly when it has a border or a rosette and its pitch is
  under 10 pixels, and too small exactly when it has one but none that reaches 20 pitches. The dpi and
  the length that are worked out are the lowest that would do. An emblem's area is found to have no
  lines exactly when none of its points, in whole microns, is inside a rosette's circle or the border's
  band. Placing those shapes from the design's measurements is only tested. So are that the curves keep
  to them, and writing the warnings.
- **Registers.** If a register is accepted, its numbers are just its lines that aren't blank, unchanged
  and in order. There are from 1 to 100,000, and none has white space at an end, or one of the
  invisible characters above. No two have the same bytes, though two may look the same. No output is
  begun until the register, the design and the emblem have been accepted. That a good register is
  accepted, and which line and character a refusal names, are only tested.
- **PDF.** The page's size in points is worked out to within 0.0001, and the file's index can hold any
  offset, however large. Writing them in the right places is only tested.
- **Bad files.** No emblem or register can crash the code that reads it.

Several of those rules share these limits:
- **Pieces, Seams and Loops leave out some strokes.** They cover those that aren't next to a text area,
  the page's edge or a rosette that hides them. Telling which are next to a rosette is only tested.
  Seams and Loops also leave out a stroke that swells by a pixel or more from end to end.
- **The rules about ink are proved for one strip at a time.** Reading the design's measurements, putting
  the strips and pages in order under the right numbers, and compressing them for PDF are only tested.
  So is that a number always gives the same bits, at any strip height.
- **Nothing is proved about which curves a number gets,** or that none is left out. Two numbers
  can get the same page, above all in a design that's `too small`.

## What's checked as it runs
If one of these fails, the program stops. Tests show that valid designs pass them at the limits of
size, pitch and resolution.
- Integer arithmetic doesn't overflow, and no stroke or frame runs off the side of the page.
- Bands, tracks, emblems and gaps are within the bounds that floats need, and so is the length of
  every stroke that's drawn, or that a break is measured from.

## What's only tested
The tests of the linework try both editions.
- Generated designs, strokes and emblems get exactly the plain version's bits, with strips of any
  height. So do lobes and strokes at the limits. The plain version takes edition 2's breaks from the
  program. The checksums of the two examples are pinned, and that of the first in edition 2.
- A stroke inks every pixel under the pen, and the printed bits have no sliver thinner than the
  minimum, even where lines are cut short. That's tried on generated designs and printers too.
- With any gap and emblem, the pen goes all the way around, and only lifts to go under.
- In a design that's accepted, no line reaches past the page's edge.
- A strip is given just the pieces that reach it, next to text, a rosette or the page's edge too.
- The crossings are those that a plain search finds, and they go over and under in turn.
- The breaks show in the printed bits, with the default pitch and no emblem at 600 and 1,200 dpi.
- In edition 2, a crossing that has room gets its whole gap, and its lines' pixels don't touch. That's
  tried on generated designs and emblems (src/loupe.tests). The space beside the upper line's path is
  within a pixel of the gap if there's no emblem, and nearly always within two over sharp specks.
- A page with frames is exactly the page without them plus the plain version's frames, on generated
  designs whose text areas crowd each other. The widest frame is tried across the widest page.
- A warning that can't be written doesn't stop the page.
- Lines swell over the dark parts of the emblem, and not away from them.
- A thousand numbers give a thousand patterns on an A4 design. Bands stay apart and inside their ornament.
- Each page of a job, in either format, has the pixels that its number gives alone, in the register's
  order and under its own label.
- A PDF is the same with any cores and strips. Two readers that were written for the tests follow its
  references and unpack its pages, one of them with Python's zlib. That's tried on 100,000 pages, and
  slow/past_10_gb.sh tries it past 10 GB. No PDF viewer or printer has been tried.
- However the cores take turns, the strips are written in order. Whatever fails, the file that `-o`
  names is never part of a job.
- One Ctrl-C, SIGTERM or SIGHUP leaves no other file behind, even in the middle of a strip that takes
  minutes, or on a slow disk.
