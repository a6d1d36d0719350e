# Notes

## Open questions
- **May the bits change, to mend some breaks?** A break is measured from a rough outline of the upper
  line, and only at its own ends. So some lines touch at a crossing that has room for its gap.
  Mending that would change certificates that have been issued, against rule 1, so it's left as it is.
  The choices are to keep it, to mend it for all, or to mend it only in designs that ask. It happens:
  - Where the gap is under about 2% of the pitch. Try number `A` at 2,400 dpi, with a pitch of 2, a
    hairline of 0.3, a gap of 0.03 and a rosette of radius 28.
  - At an emblem's sharp edges. With the default lines at 2,400 dpi, stripes that are 0.18 mm wide
    close about one break in a hundred, where solid black closes none.
- Should a design be refused if it's too fine for its printer? Now it's drawn with no warning, which
  allows coarse proofs. The default lines start to run together below 300 dpi, and a pitch of 0.2 at
  72 dpi gives a solid blot.

## The owner's answers
- A number counts exactly as it's typed. `AB-1` and `AB-01` may be two licenses.
- For now, the page is PBM and there's no key, so anyone with this program and the design can print
  any number's linework.
- Refusing a design that the page's edge could cut is right.
- The largest pages may take minutes, if README.md says so.

## Rules that must always hold
1. The same number and design always give the same bits, however the page is cut into strips.
2. Every loop closes exactly.
3. No line is thinner than the printer's minimum, even where it ends at a crossing or at text.
4. Ink never enters an area that's reserved for text.
5. Along a line, crossings go over and under in turn, and only the line that goes under is broken.
6. Lines swell where the emblem is dark, and nowhere else.
7. Only a few strips for each core are in memory at once, and a strip traces only the pieces that reach it.

## Other rules
- The curves depend on the number, the page, the ornaments and the pitch. Another printer, emblem,
  text area or line width leaves them as they were, so a coarse proof matches the plate.
- Rosettes of the same radius have the same pattern. Adding one doesn't change the others' curves.
- Every pixel that the pen touches is inked, so lines print about a pixel wider than asked.
- A break allows for that, and aims to be at least three pixels wide on each side of the upper line.
  The first question says where it falls short.
- Where lines are too crowded for a full gap, the break stops three quarters of the way to the next
  crossing, and the lines may touch.
- A line stops with a round end at a text area. It may come right up to it, so any margin around
  the text belongs in the area.
- The emblem keeps its proportions, in the middle of its area, and grays swell lines in proportion.
- The emblem is read at points along each line, which with the default pitch are up to about 0.13 mm
  apart at 2,400 dpi, and 0.4 mm at 300. Finer details may be missed.
- A design with an emblem area needs a picture, and a picture needs an area. The swell then has to
  be wider than both the hairline and the printer's minimum.
- A border's corners are round, so its margin and 1.75 times its width have to fit in half of the
  page's shorter side.
- `--strip-rows` below 32 counts as 32.
- The page's size is rounded to the nearest pixel. A design is refused if that edge could cut an
  ornament's widest line, with any number. An ornament that's a pixel from the edge is never refused
  for that.
- A blank number, an unknown name in the design, and an output that's also an input are refused.
