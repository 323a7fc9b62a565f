# Reviews

## 2027-01-09, at b10e36b: no bug found

### What was tried
All of it ran on the built program, with scripts that aren't committed. No run panicked or gave a
wrong picture, verdict or floor.
- About 15,800 random drawings on canvases up to 10 cells across and 130 long, against an exact
  solver written for this review. They mixed rules, soft and fixed cells, panels and early stops.
- About 10,000 larger drawings and words. Each that finished was run again, mirrored and turned: no
  run's floor was above another's picture, and each picture held still as printed. About 1,300 of
  them also gave the same output on one core and on four.
- About 11,000 more, mostly words at margins from 6 to 600, for panics and missed time limits.
- Solid and noisy drawings up to 1920x1080, a line of 4,300 letters, and panels from 1x1 to
  10000x10000. Pictures up to that size were read back, and needed no change.
- Empty input, CRLF, byte order marks, UTF-16, malformed options, a full or closed output, and
  Ctrl-C.

### For the owner to decide
README.md or NOTES.md names each of these gaps, so none is counted as a bug. The likeliest to hurt
is first.

1. **The time limit and Ctrl-C can be many seconds late on a short soft word.** Take ZZSY in the
   font of bench/lettering.py, with its letters one cell apart, and `--soft --margin 10`. On four
   cores, `--time 1s` took 6 s, and Ctrl-C took 4 s to answer. On one core, `--time 3s` took 21 s.
   Of 2,000 such words at margins 9 and 10, on one core, 16 took over twice their limit of 3 s. The
   picture and the verdict were right. Should a limit hold more closely?
2. **A panel can make a drawing "impossible", and the verdict doesn't say that it's the panel.**
   `examples/cool.txt --margin 3` is minimal, and with `--size 64x8` it's impossible at line 0,
   column 3. The map shows the whole margin, with nothing to mark the panel's edge, so the artist
   may redraw a letter when the trouble is the panel's height. This goes with the open question in
   NOTES.md.
3. **A huge margin isn't refused, however much memory it takes.** It's the natural way to say "use
   my whole panel", but an impossible word then prints a map of the whole margin.
   `examples/hello.txt --size 64x16 --margin 20000` printed 1.6 GB and held as much in memory.
   Without a size, `examples/cool.txt --margin 15000` took 3.6 GB, and 23 s under a limit of 10 s.
   With `--rule B1/S012345678 --margin 2000` it took 2.7 GB. A margin of 65,535 wasn't run without a
   panel or with a map, since it would take 17 GB or more.
4. **Ctrl-C during the check or the printing loses the picture.** On a single `#` with
   `--margin 5000`, a second Ctrl-C half a second after the first left no picture and no verdict.
   That's only likely on a huge canvas, where the first seems to have been ignored.
5. **A little more margin can cost "minimal", and much more memory.** `examples/hello.txt --soft` is
   minimal in 0.1 s and 25 MB at margin 3, and in 1 s at margin 4. At margins 5 and 6 it stops early
   after 10 s, with the same counts as at 4, and takes about 340 MB. The most that README.md gives
   for any run is 180 MB.
