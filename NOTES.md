# Notes

## Open questions
- The spec names no file formats. The design is JSON, the emblem is a PGM picture, and the page is
  a PBM picture. Does the office's printer need something else?
- The license number is taken exactly as it's typed, so `ab-1`, `AB-1` and `AB-01` get different
  linework. Should some spellings count as the same number?

## Rules that must always hold
1. The same number and design always give the same bits, however the page is cut into strips.
2. Every loop closes exactly.
3. No line is thinner than the printer's minimum, even where it ends at a crossing or at text.
4. Ink never enters an area that's reserved for text.
5. Along a line, crossings go over and under in turn, and only the line that goes under is broken.
6. Lines swell where the emblem is dark, and nowhere else.
7. The whole page is never held in memory, and a strip traces only the pieces that reach it.
