# Reviews

Both bugs below have been dealt with, and the owner has answered each question. README.md and NOTES.md
say what holds today.

## 2027-01-07, at c0c70e2

### Bug: two license numbers can get the very same page
With this as seal.json, a 16 mm seal at the default pitch:

    {"edition": 2, "printer": {"dpi": 2400, "min_line": 0.05}, "page": {"width": 18, "height": 18},
     "rosettes": [{"x": 9, "y": 9, "radius": 8}]}

    guilloche LIC-2027-16404 -d seal.json | sha256sum
    guilloche LIC-2027-42784 -d seal.json | sha256sum

- **Right answer:** two different pages, or else a refusal or a warning. SPEC.md wants "each certificate
  to carry its own guilloche", and README.md says that different numbers give different patterns.
- **What it did:** both sums begin 468c3162023c259c. A register of the two numbers is printed with exit
  code 0 and no message. They're also the same at 12,800 dpi, and in edition 1 at 300 to 12,800.
- **How often:** in edition 1, LIC-2027-0001 to LIC-2027-100000 have two such pairs. The other is 56952
  and 58249. With a radius of 7.5, 79400 and 80365 are a pair. There was none with a radius of 6.3,
  6.5, 7, 9, 10, 12 or 15, or with a 6.3 mm border alone.
- **Pages that only look the same are much more common.** In edition 1 at 600 dpi, the first 1,000 of
  those numbers have at least 51 pairs whose ink is everywhere within a pixel of each other's, such as
  LIC-2027-0062 and LIC-2027-0829. I found 25 pairs with a radius of 10, 9 with 12, and none with 22.

### For the owner to decide
1. **Should a register with control characters in a number be refused?** Each of these prints wrong
   certificates, with exit code 0 and no message:
   - `A\rB\rC`, with old Mac line endings, gives one page, for that whole text. NOTES.md says that a
     lone CR doesn't end a line.
   - `A-1`, `B-2` and `C-3`, saved as UTF-16 with no byte order mark, give four pages. Their numbers
     have NULs in them, so they aren't the three licenses' own.
   - A last line of just Ctrl-Z, as old DOS exports have, gets a page.
2. **Should numbers that look the same count as a repeat?** `A-1` and `A-1` followed by an invisible
   U+200E get a page each, and so do the two ways to spell `É-1` in Unicode.
3. **Should a frame that's lost to another text area get a warning?** This adds to the first question in
   NOTES.md. A framed area that's well inside a larger one gets no frame at all. Two framed areas that
   just touch, like cells of a table, get no line between them.
4. **Should an emblem that doesn't show get a warning?** Move the A4 example's emblem area to x 40 and
   y 80, at 40 by 40 mm, and the page is exactly the one with no emblem. README.md does say that it only
   shows where there are lines.
5. **Should README.md say that a speckled emblem is slow with very wide lines?** Take a rosette of radius
   199 on a 400 mm page, with a pitch of 20, a hairline and a gap of 0.001, and a swell of 9.999. Over
   2,000 by 2,000 random black and white pixels, it takes 6 s at 2,400 dpi and 47 s at 4,800, and I
   stopped it after 400 s at 12,800. Over solid black, that last takes 1.4 s. I don't count it as a bug,
   since such lines are unlikely: the A4 example with a 1 mm swell and that emblem takes 5 s at 12,800.

### What else I tried, and found right
- About 11,000 generated designs, at the edges of the limits and in both editions. Checkers of my own
  found no ink in text, no change with the strips' height, and no frame other than NOTES.md's. Where
  `min_line` was 1.5 to 12 pixels, they found no thinner ink. None panicked, nor did 2,400 larger ones.
- A 2 m border at 12,800 dpi, 9,600 rosettes, 12,000 framed areas, and 17 registers of 100,000 numbers.
- Counting the separate pieces of ink. Lines ran together only where README.md says that they may: in
  edition 1 with a gap of 0.02, and in both with a hairline of 0.37.
- Designs with repeated names, nulls, exponents and a byte order mark. Emblems that are cut short,
  doubled, 16-bit, one pixel or one row.
- `-o` through links, onto an input, to a folder, past a file size limit, and from four runs at once.
  150 signals at random moments each left the old file or the whole job, and no other. After `kill -9`,
  the next save removed the hidden file.

There was no PDF viewer to try, so PDFs were only read by test/read_pdf.py.

## 2027-01-07, a second look, at 84a68fe

The review above still stands, since the code hasn't changed. This one found one minor bug.

### Bug: a signal can leave the unfinished file behind
With this as wide.json:

    {"printer": {"dpi": 12800, "min_line": 0.05}, "page": {"width": 1000, "height": 1000},
     "lines": {"pitch": 20, "swell": 9.9}, "rosettes": [{"x": 500, "y": 500, "radius": 499}],
     "emblem": {"x": 0, "y": 0, "width": 1000, "height": 1000}}

    (echo P5 2000 2000 255; head -c 4000000 /dev/urandom) > noise.pgm
    mkdir out; echo old > out/job.pdf
    timeout 10 guilloche A -d wide.json -e noise.pgm --strip-rows 4096 -o out/job.pdf
    ls -A out

- **Right answer:** just job.pdf. README.md says that "Ctrl-C, SIGTERM and SIGHUP leave no other file
  behind", and warns of a hidden file only after `kill -9` or a power cut.
- **What it did:** it ran on for five seconds, printed `stopped: the grace period after a signal ran
  out`, and left `.job.pdf.….saving~`. That was in 7 runs of 8, and with each of those three signals.
- **Ordinary designs do it if Ctrl-C is pressed twice,** at 12,800 dpi with `--strip-rows 4096`. A
  register of the A4 example left the file, of up to 46 MB, in 2 runs of 13 with the presses 0.25 s
  apart. A 2 m page with just a 20 mm border left it in 3 of 4, with them 0.5 s apart.
- **With the default strips,** I only saw it with two presses and 10 mm lines over a speckled emblem.
  SIGQUIT (`Ctrl-\`) leaves the file on the A4 example as it is, which README.md doesn't mention.
- **The harm is small.** job.pdf was always left as it was, and the next save removed the hidden file.

### For the owner to decide
1. **Should a second `--register` be refused?** `--register a.txt --register b.txt` prints only b.txt's
   pages, with exit code 0 and no message, so a.txt's licenses get no certificates. Many commands do
   take the last of a repeated option, so I don't count it as a bug.
2. **Should a register that's a spreadsheet's export be refused?** A heading, a row of just `,,`, a
   number in quotes, and a number with a tab and a name after it each get a page, for that whole line.
   That follows from "exactly as it's typed", but the last two don't get their licenses' own patterns.
3. **Should a rosette that's wholly hidden get a warning?** List one of radius 15 and then one of 45 at
   the same center, and the page is exactly the one without the first. README.md does give the order.

### What else I tried, and found right
- **Reprints.** About 2,500 generated designs get the same bits as the builds at 94fb537, 9c558f7 and
  6f9e52f gave, and in edition 2 as those at 1ed3f3c and 1c1af38. So they do in a release build, and in
  one without AVX-512, on 1 to 8 cores. Those designs had no frames, and I had no ARM machine.
- **Emblems.** On 2,200 designs with no gap, a black rectangle swelled the lines fully, in the right
  place and nowhere else, to within a stroke and a half. A solid picture of 47,000 by 47,000 pixels
  gave the same page as one of a single pixel.
- **Rosettes.** On 3,100 designs, the top one hid all that was inside its circle, and changed nothing
  that was more than a stroke and a half clear of it.
- **Memory and time.** The A4 example took 15 MB for 6,000 pages. Wide borders at the finest pitch took
  up to 7 s on A3 and 51 s on A1, in edition 2 at 12,800 dpi.
- **Files and pipes.** Inputs that were emptied during a job, an output folder that was moved or
  removed, a pipe that stalled for 70 s, non-blocking output, closed streams, a 255-byte name, and the
  program piped into itself. Numbers such as `-5`, `help` and `null`, and `É-1` in three locales.
- **Other signals.** `nohup`, a signal while suspended, and Ctrl-C once 7 GB had been written.

There's still no PDF viewer to try. I read src/pdf.stet, and saw nothing that one should refuse.
