# Engraved certificate borders

`guilloche` draws the fine, woven linework of a certificate: a border and rosettes that are derived
from its license number. The lines swell over the dark parts of an emblem, and keep out of the areas
reserved for text. The page comes out as a one-bit PBM picture at the printer's resolution.

    stet build -o tmp/guilloche
    tmp/guilloche LIC-2027-0042 -d examples/certificate.json -e examples/shield.pgm -o tmp/page.pbm

Without `-o`, the page streams to standard output. PBM doesn't record a resolution, so print it at
the design's `dpi`, unscaled. The exit code is 2 for bad input, and 3 if the page wasn't written.

## The design
It's a JSON file like [examples/certificate.json](examples/certificate.json). Lengths are in
millimeters, to three places, from the page's top left corner. Only `printer` and `page` are needed.

| Name | Members | |
|-|-|-|
| `printer` | `dpi`, `min_line` | From 72 to 12,800 dpi. Thinner lines are widened to `min_line`. |
| `page` | `width`, `height` | Up to 2,000 mm each. Everything else has to fit on it. |
| `lines` | `hairline` (0.07), `swell` (0.26), `gap` (0.08), `pitch` (0.9) | A line's width over white and over black, the space beside the upper line at a crossing, and about how far apart lines run (0.2 to 20). The widest line and a gap have to fit in half the pitch. A gap of 0 turns weaving off. |
| `border` | `margin`, `width` | At least 7 pitches wide. |
| `rosettes` | a list of `x`, `y`, `radius` | A radius is at least 7 pitches. Each hides the border and earlier rosettes inside its circle. |
| `emblem` | `x`, `y`, `width`, `height` | Where the `-e` picture goes, which is a gray PGM (P5 or P2). It only shows where there are lines, so put it over a rosette. |
| `text` | a list of `x`, `y`, `width`, `height` | Areas that get no ink. |

## How it works
src/pattern.stet turns the number into rings of strands, which src/band.stet traces with an integer
sine table. src/weave.stet breaks them at their crossings, and src/cutter.stet cuts them into pieces
at the edges of the strips. A strip then traces only its own pieces (src/tracer.stet), and inks them
(src/groups.stet). src/spool.stet has up to eight cores draw strips while the first also writes.

The busy loops take sixteen points or strokes at a time, with AVX-512 or AVX2 where there is one.
They keep their integers in floats, in ways that lose nothing (src/exact.stet), so every machine
prints the same bits. Only a stroke that's next to a text area, a rosette above it or the page's
edge is checked by itself, in `Pen.trace`. src/plain.tests has the plain version of the rest.

These are for four cores with AVX-512, streaming to a pipe:

| Design | Page | Time | Memory |
|-|-|-|-|
| examples/certificate.json, A4 at 2,400 dpi | 70 MB | 0.04 s | 8 MB |
| The same at 12,800 dpi | 2 GB | 0.4 s | 26 MB |
| examples/a3.json, A3 at 4,800 dpi with fine lines and a 4 MB emblem | 557 MB | 0.19 s | 25 MB |
| A rosette 2 m across at the finest pitch, at 600 dpi | 279 MB | 7 s | 310 MB |

Memory goes by the page's width, the emblem's size and the length of the linework.

## What's proved
- The pen is at least as wide as the printer's minimum, and the pixels that it's told to keep out of
  include every one that has any part inside a text area.
- A stroke that's checked by itself is at least that wide, and clear of those pixels. Most strokes
  aren't checked that way, so what these two rules mean for the printed page is only tested.
- Each lobe of a curve ends exactly where the next begins, and every curve returns exactly to its
  start, when its points are found one at a time. That batches have the same points, and that the
  pen follows a curve all the way around, are only tested.
- No emblem file can crash the PGM reader.

## What's only tested
- No pixel that has any part inside a text area is inked.
- Generated designs, strokes and emblems get exactly the plain version's bits, with strips of any
  height. The checksums of the two examples are pinned.
- A stroke inks every pixel under the pen, and the printed bits have no sliver thinner than the
  minimum, even where lines are cut short.
- A strip is given just the pieces that reach it.
- The crossings are those that a plain search finds, they go over and under in turn, and the breaks
  show in the printed bits.
- Lines swell over the dark parts of the emblem, and not away from them.
- Different numbers give different patterns, and bands stay apart and inside their ornament.
- However the cores take turns, the strips are written in order. A failure or a power cut leaves no
  partial file.

Integer arithmetic is checked for overflow as it runs. That the floats stay exact isn't, and is
tested against the plain version at the design's limits.
