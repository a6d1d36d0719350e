# Notes

## Rules that must always hold
1. The same number and design always give the same bits, and the same numbers, design and emblem give
   the same PDF, byte for byte, whatever the date, the files' names, the cores or the strips. Issued
   certificates have to reprint exactly, so a change to the bits needs a new edition.
2. Every loop closes exactly.
3. No line is thinner than the printer's minimum, even where it ends at a crossing or at text.
4. Ink never enters an area that's reserved for text.
5. Along a line, crossings go over and under in turn, and only the line that goes under is broken. In
   edition 2, the two lines at a crossing that has room for its gap never touch.
6. Lines swell where the emblem is dark, and nowhere else.
7. The editions differ only in where breaks begin and end, and the other rules hold in both.
8. A frame is the same for every number, and only adds ink. It never moves, breaks or removes any of
   the linework. Rules 5 and 6 are about that linework: a frame isn't woven, doesn't swell, and covers
   any break that it lies on.
9. Every page of a job, in either format, has exactly the pixels that its number alone gives, in the
   register's order and under its own label.
10. No register prints a number that has one of the invisible characters that README.md lists.
11. The file that `-o` names is the whole job or is left as it was, whatever fails or stops the run.
    One Ctrl-C, SIGTERM or SIGHUP leaves no other file, however long a stalled disk takes to remove it.
12. Only a few strips for each core are in memory at once, and a strip traces only the pieces that
    reach it. Memory doesn't grow with the job, beyond the register and a small entry for each page.

## Other rules
### Curves
- The curves depend on the number, the page, the ornaments and the pitch. Another printer, emblem,
  text area or line width leaves them as they were, so a coarse proof matches the plate.
- There's no key, so anyone with this program and the design can print any number's linework.
- Rosettes of the same radius have the same pattern. Adding one doesn't change the others' curves.

### Lines and breaks
- Every pixel that the pen touches is inked, so lines print about a pixel wider than asked.
- A break allows for that, and aims to be at least three pixels wide on each side of the upper line.
  In edition 2, the space is up to a pixel wider than that. It can be wider still where an emblem has
  sharp edges, or where the upper line's own break comes close.
- Each side of a crossing has room if a break of up to three quarters of the way to the next crossing
  would leave that space. If only a shorter break would, as at a light speck in the emblem, it needs
  a pixel or two to spare.
- A line stops with a round end at a text area. It may come right up to it, so any margin around
  the text belongs in the area.

### Frames
- Where a frame meets another text area, it keeps each pixel that's in a square of the printer's
  minimum, in whole pixels, that fits in the frame and is clear of all text. Frames may overlap.
- A frame has to fit on the page at the width that it's drawn, so after any widening.

### The emblem
- A design with an emblem area needs a picture, and a picture needs an area. The swell then has to
  be wider than both the hairline and the printer's minimum.
- The emblem keeps its proportions, in the middle of its area, and grays swell lines in proportion.
- It's read at points along each line, which with the default pitch are up to about 0.13 mm apart at
  2,400 dpi, and 0.4 mm at 300. Finer details may be missed.

### The design
- A border's corners are round, so its margin and 1.75 times its width have to fit in half of the
  page's shorter side.
- The page's size is rounded to the nearest pixel. A design is refused if that edge could cut an
  ornament's widest line, with any number. An ornament that's a pixel from the edge is never refused
  for that.
- `edition` has to be written as a whole number and `frame` as a number, so an edition of `2.0` or
  `"2"` is refused, and so is a frame of `null` or `"0.25"`. Other lengths may be in quotes.
- A name that the design doesn't know is refused.

### Registers
- Zero-width characters (U+200B to U+200D, and U+2060) and a stray byte order mark are white space,
  and a line that has only white space is blank. A CR that no LF follows doesn't end a line, so it's
  white space at a number's end, and an invisible character inside it.
- A number with both white space at an end and an invisible character is refused for the white space.
- A line that isn't UTF-8, and the line of the 100,001st number, are bad lines like any other. So an
  earlier bad line is reported in their place.

### The command
- A blank NUMBER, and an output that's also an input, are refused.
- `--strip-rows` below 32 counts as 32.
- Warnings only come once the register, the design and the emblem are accepted.
- A hidden rosette or a lost frame gets no warning, and an ornament of 20 pitches stops `too small`
  even if text or other rosettes hide it.

### PDF
- A page's size is rounded down to a millionth of a point.
- If NUMBER has bytes that aren't UTF-8, its label has U+FFFD for them. A label keeps control
  characters, though a viewer may not show them, and takes U+001B to start a language code.
