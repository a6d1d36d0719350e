# Engraved certificate borders

`guilloche` draws the fine, woven linework of a certificate: a border and rosettes that are derived
from its license number. The lines swell over the dark parts of an emblem, and keep out of the areas
reserved for text. The page comes out as a one-bit PBM picture at the printer's resolution.

    stet build -o tmp/guilloche
    tmp/guilloche LIC-2027-0042 -d examples/certificate.json -e examples/shield.pgm -o tmp/page.pbm

Without `-o`, the page streams to standard output. PBM doesn't record a resolution, so print it at
the design's `dpi`, unscaled. The exit code is 2 for bad input, and 3 if the page wasn't written.

## The design
It's a JSON file like [examples/certificate.json](examples/certificate.json). Lengths are in
millimeters, to three places, from the page's top left corner. Only `printer` and `page` are needed.

| Name | Members | |
|-|-|-|
| `printer` | `dpi`, `min_line` | From 72 to 12,800 dpi. Thinner lines are widened to `min_line`. |
| `page` | `width`, `height` | Up to 2,000 mm each. Everything else has to fit on it. |
| `lines` | `hairline` (0.07), `swell` (0.26), `gap` (0.08), `pitch` (0.9) | A line's width over white and over black, the space beside the upper line at a crossing, and about how far apart lines run (0.2 to 20). The widest line and a gap have to fit in half the pitch. A gap of 0 turns weaving off. |
| `border` | `margin`, `width` | At least 7 pitches wide. |
| `rosettes` | a list of `x`, `y`, `radius` | A radius is at least 7 pitches. Each hides the border and earlier rosettes inside its circle. |
| `emblem` | `x`, `y`, `width`, `height` | Where the `-e` picture goes, which is a gray PGM (P5 or P2). It only shows where there are lines, so put it over a rosette. |
| `text` | a list of `x`, `y`, `width`, `height` | Areas that get no ink. |

## How it works
src/pattern.stet turns the number into rings of strands, which src/band.stet traces with an integer
sine table. src/weave.stet cuts them into pieces at their crossings, and src/plate.stet notes which
rows each piece reaches. A strip then traces only its own pieces, and eight are made at a time.

On four cores, the example (A4 at 2,400 dpi, 70 MB) takes 0.2 s and 13 MB of memory. At 12,800 dpi
(2 GB) it takes 1.1 s and 40 MB. Memory goes by the page's width and the number of crossings: a
rosette 2 m across at the finest pitch took 1.4 GB and two minutes, at 600 dpi.

## What's proved
- In every strip, no pixel that has any part inside a text area is inked. Joining the strips into a
  file is only tested.
- Every stroke that's drawn has a pen at least as wide as the printer's minimum, and drawing never
  removes ink. That a stroke inks every pixel under the pen is only tested.
- Each lobe of a curve ends exactly where the next begins, and every curve returns exactly to its
  start. That the pen follows it all the way around is only tested.
- A strip is given exactly the pieces whose recorded rows overlap its own. Recording those rows is
  only tested.
- No emblem file can crash the PGM reader.

## What's only tested
- The same number and design give the same bits, with strips of any height. The example's checksum
  is pinned.
- The printed bits have no sliver thinner than the minimum, even where lines are cut short.
- The crossings are those that a plain search finds, they go over and under in turn, and the breaks
  show in the printed bits.
- Lines swell over the dark parts of the emblem, and not away from them.
- Different numbers give different patterns, and bands stay apart and inside their ornament.
- A failure or a power cut leaves no partial file.

The drawing's arithmetic is checked for overflow as it runs, and tested at the design's limits.
