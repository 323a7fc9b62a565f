# Reviews

## 2027-01-09, at b10e36b: no bug found

### What was tried
All of it ran on the built program, with scripts that aren't committed. No run panicked or gave a
wrong picture, verdict or floor.
- About 15,800 random drawings on canvases up to 10 cells across and 130 long, against an exact
  solver written for this review. They mixed rules, soft and fixed cells, panels and early stops.
- About 10,000 larger drawings and words. Each that finished was run again, mirrored and turned: no
  run's floor was above another's picture, and each picture held still as printed. About 1,300 of
  them also gave the same output on one core and on four.
- About 11,000 more, mostly words at margins from 6 to 600, for panics and missed time limits.
- Solid and noisy drawings up to 1920x1080, a line of 4,300 letters, and panels from 1x1 to
  10000x10000. Pictures up to that size were read back, and needed no change.
- Empty input, CRLF, byte order marks, UTF-16, malformed options, a full or closed output, and
  Ctrl-C.

### For the owner to decide
README.md or NOTES.md names each of these gaps, so none is counted as a bug. The likeliest to hurt
is first.

1. **The time limit and Ctrl-C can be many seconds late on a short soft word.** Take ZZSY in the
   font of bench/lettering.py, with its letters one cell apart, and `--soft --margin 10`. On four
   cores, `--time 1s` took 6 s, and Ctrl-C took 4 s to answer. On one core, `--time 3s` took 21 s.
   Of 2,000 such words at margins 9 and 10, on one core, 16 took over twice their limit of 3 s. The
   picture and the verdict were right. Should a limit hold more closely?
2. **A panel can make a drawing "impossible", and the verdict doesn't say that it's the panel.**
   `examples/cool.txt --margin 3` is minimal, and with `--size 64x8` it's impossible at line 0,
   column 3. The map shows the whole margin, with nothing to mark the panel's edge, so the artist
   may redraw a letter when the trouble is the panel's height. This goes with the open question in
   NOTES.md.
3. **A huge margin isn't refused, however much memory it takes.** It's the natural way to say "use
   my whole panel", but an impossible word then prints a map of the whole margin.
   `examples/hello.txt --size 64x16 --margin 20000` printed 1.6 GB and held as much in memory.
   Without a size, `examples/cool.txt --margin 15000` took 3.6 GB, and 23 s under a limit of 10 s.
   With `--rule B1/S012345678 --margin 2000` it took 2.7 GB. A margin of 65,535 wasn't run without a
   panel or with a map, since it would take 17 GB or more.
4. **Ctrl-C during the check or the printing loses the picture.** On a single `#` with
   `--margin 5000`, a second Ctrl-C half a second after the first left no picture and no verdict.
   That's only likely on a huge canvas, where the first seems to have been ignored.
5. **A little more margin can cost "minimal", and much more memory.** `examples/hello.txt --soft` is
   minimal in 0.1 s and 25 MB at margin 3, and in 1 s at margin 4. At margins 5 and 6 it stops early
   after 10 s, with the same counts as at 4, and takes about 340 MB. The most that README.md gives
   for any run is 180 MB.

## 2027-01-09, at a365852: two bugs, both minutes with no answer

In both, the verdict is truthful, but the artist gets neither a picture nor "impossible". They may
have one cause. The drawings come from this, run at the project's top, which centers a word in a
file of spaces:

```sh
word() {  # TEXT GAP WIDTH HEIGHT
  PYTHONPATH=bench python3 -B -c "from lettering import draw
rows, w, h = draw(['$1'], $2).splitlines(), $3, $4
left, top = (w - max(map(len, rows))) // 2, (h - 7) // 2
for y in range(h): print((' ' * left + rows[y - top] if 0 <= y - top < 7 else '').ljust(w))"
}
```

### Bug 1: blank space around a short word can leave it with no answer, under Life
An artist who draws in a file of the panel's size could meet this, with no options at all.

| Input | The right answer | What it did |
|-|-|-|
| `word UYU 3 64 32 \| tmp/main --time 5m` | A picture, with at most 60 cells added | Exit code 4, "no picture yet", after 5 minutes |
| `word VUS 2 64 32 \| tmp/main --time 5m` | A picture, with at most 48 cells added | The same |
| `word USL 2 64 64 \| tmp/main --time 3m` | "Impossible" | The same, after 3 minutes, and after 5 with `--margin 0` |
| `word YOYO 3 64 32 \| tmp/main` | A picture, with at most 75 cells added | The same, after 10 s and after 30 s. It had one within 3 minutes |

Those answers are the program's own, when just the same cells are open but the space comes from the
margin. `word UYU 3 21 7 | tmp/main --margin 64 --size 68x36 --time 200ms` prints the picture, and
`word USL 2 19 7 | tmp/main --margin 64 --size 68x68` says "impossible" in 10 ms. Without the space,
at margin 4, UYU, VUS and YOYO are minimal in under 0.2 s.

Of about 4,200 random words of the letters CLOSUVWYZ, in files from 64x32 to 128x64, 32 had no
answer after 2 s. Of about 37,000 such words with no space around them, at margins from 11 to 30,
none was left without one.

### Bug 2: a wider margin can lose the picture altogether, under some other rules
- **Input:** `word VI 3 13 7 | tmp/main --rule B36/S125 --margin 20 --time 5m`
- **The right answer:** a picture. At margin 4 the program finds one with 68 cells added within
  0.2 s, and that also fits in any wider margin. README.md suggests a wider margin for lettering
  that's hard.
- **What it did:** exit code 4, "no picture yet", after 5 minutes.

Under that rule, even a single T is minimal in 0.4 s at margin 5, and has no picture after 2 s at
margin 15. Runs of 5 to 20 s showed the same with other drawings under B357/S1358, B34/S34 and
B35/S236.

### What else was tried
All of it ran on the built program, with scripts that aren't committed. No run panicked, and none of
these comparisons found a wrong picture, verdict or floor.
- About 13,500 drawings from 11 to 58 cells across, made from known still pictures by opening,
  softening and spoiling cells. About 5,900 were checked against an exact solver written for this
  review, and 6,800 others against the picture that they were made from.
- About 2,400 frames, rings, mazes, blobs and bold, slanted or inverted words, under 29 well-known
  rules, at three margins each. No wider margin's floor was above a narrower one's picture.
- About 5,600 soft drawings, and 1,600 large curves, pages and words, for panics and missed limits.
  Gap 1 above also shows at smaller margins: a soft maze under B37/S23 at margin 5 took 32 s under a
  limit of 20 s, on one core.
- About 400 runs under valgrind, which has no AVX-512. Each printed just what it does without.
- Links, a folder, a slow named pipe, closed standard input and error, the program piped into
  itself, and odd or repeated values of `--time`, `--turns`, `--margin` and `--size`.

The five gaps in the review above are still for the owner to decide.
