# Notes

## Open questions
- Does a page that was issued from a UTF-16 register have to be reprinted? Its number has U+0000, which
  a register now can't have (rule 16) and a command line can't hold, so for now it can't be (rule 1).
  Its pattern was never its license's own.

## The owner's answers
- A number counts exactly as it's typed. `AB-1` and `AB-01` may be two licenses. Headings, quotes,
  commas and both spellings of `É` count as typed, and so do invisible characters in NUMBER.
- For now, there's no key, so anyone with this program and the design can print any number's linework.
- Refusing a design that the page's edge could cut is right.
- The largest pages may take minutes, if README.md says so.
- In a register, zero-width characters (U+200B to U+200D, and U+2060) and a stray byte order mark are
  white space.
- A frame that's under the printer's minimum is widened. A frame stops at other text, with no sliver.
- A hidden rosette or a lost frame gets no warning.
- Very wide lines over a speckled emblem may be slow, if README.md says so.

## Rules that must always hold
1. The same number and design always give the same bits, however the page is cut into strips. Issued
   certificates have to reprint exactly, so a change to the bits needs a new edition.
2. Every loop closes exactly.
3. No line is thinner than the printer's minimum, even where it ends at a crossing or at text.
4. Ink never enters an area that's reserved for text.
5. Along a line, crossings go over and under in turn, and only the line that goes under is broken.
6. Lines swell where the emblem is dark, and nowhere else.
7. Only a few strips for each core are in memory at once, and a strip traces only the pieces that reach it.
8. In edition 2, the two lines at a crossing that has room for its gap never touch.
9. The editions differ only in where breaks begin and end, and the other rules hold in both.
10. Every page of a job, in either format, has exactly the pixels that its number alone gives, in the
    register's order and under its own label.
11. The file that `-o` names is the whole job or is left as it was, whatever fails or stops the run.
    One Ctrl-C, SIGTERM or SIGHUP leaves no other file.
12. Memory doesn't grow with the job, beyond the register and a small entry for each page.
13. The same numbers, design and emblem give the same PDF, byte for byte, whatever the date, the files'
    names, the cores or `--strip-rows`.
14. A frame only adds ink. It never moves, breaks or removes any of the linework. Rules 5, 6 and 8 are
    about that linework: a frame isn't woven, doesn't swell, and covers any break that it lies on.
15. A frame is the same for every number, and at every strip height.
16. No register prints a number that has one of the invisible characters that README.md lists.

## Other rules
- The curves depend on the number, the page, the ornaments and the pitch. Another printer, emblem,
  text area or line width leaves them as they were, so a coarse proof matches the plate.
- Rosettes of the same radius have the same pattern. Adding one doesn't change the others' curves.
- Every pixel that the pen touches is inked, so lines print about a pixel wider than asked.
- A break allows for that, and aims to be at least three pixels wide on each side of the upper line.
- Each side of a crossing has room if a break of up to three quarters of the way to the next crossing
  would leave that space. If only a shorter break would, as at a light speck in the emblem, it needs
  a pixel or two to spare. With no room, the break stops at three quarters, and the lines may touch.
- In edition 2, the space is up to a pixel wider than that. It can be wider still where an emblem has
  sharp edges, or where the upper line's own break comes close.
- A line stops with a round end at a text area. It may come right up to it, so any margin around
  the text belongs in the area.
- Where a frame meets another text area, it keeps each pixel that's in a square of the printer's
  minimum, in whole dots, that fits in the frame and is clear of all text. Frames may overlap.
- A frame has to fit on the page at the width that it's drawn, so after any widening.
- A `frame` of `null` or `"0.25"` is refused, since it isn't a number. Other lengths may be in quotes.
- The emblem keeps its proportions, in the middle of its area, and grays swell lines in proportion.
- The emblem is read at points along each line, which with the default pitch are up to about 0.13 mm
  apart at 2,400 dpi, and 0.4 mm at 300. Finer details may be missed.
- A design with an emblem area needs a picture, and a picture needs an area. The swell then has to
  be wider than both the hairline and the printer's minimum.
- A border's corners are round, so its margin and 1.75 times its width have to fit in half of the
  page's shorter side.
- `--strip-rows` below 32 counts as 32.
- The page's size is rounded to the nearest pixel. A design is refused if that edge could cut an
  ornament's widest line, with any number. An ornament that's a pixel from the edge is never refused
  for that.
- Warnings only come once the register, the design and the emblem are accepted.
- An ornament of 20 pitches stops the `too small` warning even if text or other rosettes hide it.
- `"edition"` has to be written as a whole number, so `2.0` and `"2"` are refused.
- A blank number, an unknown name in the design, and an output that's also an input are refused.
- A register's line that has only white space is blank. A CR that no LF follows doesn't end a line, so
  it's white space at a number's end, and an invisible character inside it.
- A number with both white space at an end and an invisible character is refused for the white space.
- A line that isn't UTF-8, and the line of the 100,001st number, are bad lines like any other. So an
  earlier bad line is reported in their place.
- After a signal, a save waits for a stalled disk for as long as it takes to remove its hidden file.
- A PDF page's size is rounded down to a millionth of a point.
- If NUMBER has bytes that aren't UTF-8, its label has U+FFFD for them. A label keeps control
  characters, though a viewer may not show them, and takes U+001B to start a language code.
