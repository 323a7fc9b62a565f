# Notes

## Open questions about the spec
None.

## Rules that must always hold
1. One step of the rule leaves my finished picture exactly as it is, and nothing is born in the
   empty space outside its margin.
2. Every cell that I fixed as live is live, and every cell that I fixed as empty is empty.
3. Nothing is added outside my margin.
4. If I'm told that it's minimal, a completed search has shown that no picture gives up fewer cells,
   and that none that gives up as few adds fewer.
5. If I'm told that it's impossible, a completed search has shown that there's no picture, and that
   the area I'm shown can't hold still, whatever is added or given up.
6. If the search didn't complete, I'm told that it stopped early.
7. If I'm told that it takes at least so many cells, no picture adds fewer.
8. Only soft cells are ever given up. Each one that goes is shown and counted, and the picture holds
   still as it's printed.
9. If I'm told only that fewer may be added, no picture gives up fewer.
10. With a size, every picture has exactly that many rows and columns, and my drawing is in the
    middle. The rules above are about such pictures, as they're printed.
11. Without a size, no picture, map or verdict is affected by panels.
12. If an "impossible" doesn't mention the panel, no larger size would give a picture at that
    margin.
13. Every map is my canvas and one more ring, and no canvas over the limit is searched.
14. On a canvas of up to a million cells, it ends within a second of its limit or of Ctrl-C, even on
    one core, with its best so far.
15. A run that completes, or that `--turns` stops, repeats exactly.
16. Open cells around my drawing don't cost me a picture or an "impossible" that I get when the
    margin gives the same room.
17. If margin 4 gives a word a picture within a second, any wider margin up to 100 gives one within
    the default time.
18. "Minimal", "impossible", "it takes at least" and "fewer may be added" are true of all the room
    that I gave, however the run ends.

## Other rules that a user would notice
- The margin is a band of the given width around the drawing's rectangle. Cells may be added there,
  and in any cell of the drawing that the artist left open.
- With a size, nothing is added beyond the panel, and nothing may be born there: its edge doesn't
  wrap, and isn't a wall. A panel with room for the whole margin changes nothing but the dots around
  the picture.
- Whether "impossible" mentions the panel goes by the area that's shown. If it does, there may still
  be other trouble that no size would mend.
- A size's numbers may have leading zeros. One that's too small is refused before any search, even
  under a rule with B0.
- A cell's neighbors are the eight around it, as in Life, on a grid with no edge.
- Keeping one soft cell outweighs any number of additions, and a kept one isn't an addition.
- If the drawing has a soft cell, a picture's verdict counts the cells given up, even if that's 0,
  and never says "it takes at least". An early stop ends "fewer may be added" once it's known that
  no picture gives up fewer, as it always is if none is given up, and else "fewer may be given up".
- A drawing with no soft cell gets the same picture and verdict with `--soft` as without.
- After a completed search, the troublesome area is a rectangle. After an early stop with no
  picture, it's only where the work had got to. On its map, a soft cell is `!` inside the area and
  `o` outside it.
- Backtracking is one method among others, and a search also counts as completed once a lower bound
  meets the best picture.
- "Impossible" waits until the refutation has been checked, which usually takes a few milliseconds.
  A run that's stopped in between says that it stopped early, and shows the area. If the trouble
  runs across a margin of thousands, as under a rule with B1, the wait can outlast the time limit.
- `--turns` switches off the default time limit. A `--time` that's given still applies, and
  whichever comes first stops it.
- A drawing's rectangle is all of its lines by its longest line, so blank lines and trailing spaces
  make it larger. A shorter line is open from its end. Any other symbol, even a tab, is refused,
  except for a byte order mark at the very start.
- The margin is at most 65,535, and the whole canvas is held in memory, at two to four bytes a cell.
  One that's at most 28 cells high or wide may take 450 more, if it has up to two million cells.
  A canvas within the limit isn't refused, even if it's too large for the machine's memory.
- A canvas over the limit is refused after bad symbols and sizes, and even under a rule with B0.
- A rule with B0 makes every drawing impossible, since the space outside comes alive. No search is
  needed, and no area is drawn.
- An area's lines and columns are those of the drawing's file, so the margin above and to the left
  is at 0 and below.
- Only one troublesome area is shown, and which is arbitrary. It's made as small as a limited effort
  can show, so it's larger if the search is stopped while it's being narrowed.
- Checking that an area can't hold still takes up to 700 bytes for each of its cells, which only
  matters if it can't be narrowed to less than a million.
- A drawing with soft cells takes as much for each cell to find the fewest that have to go, if its
  canvas has up to about a million cells. A larger one still gets a picture, but if that gives up
  any, the verdict is usually "fewer may be given up".
- Among pictures that give up and add equally few cells, the choice is arbitrary. A run that
  completes gives the same one every time, on any number of cores.
- The time limit and Ctrl-C don't cut short setting up or the picture's check, which take seconds on
  the largest canvases. The limit starts once the drawing has been read, and Ctrl-C before that ends
  the program with no verdict.
- Printing waits for a slow reader, whatever the limit. A Ctrl-C that comes while it's printing
  gives it 0.7 s to finish, and then ends the program.
