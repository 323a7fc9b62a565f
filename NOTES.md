# Notes

## Rules that must always hold
1. My picture holds still as it's printed. One step of the rule leaves it exactly as it is, and
   nothing is born in the empty space outside its margin or its panel.
2. My picture respects my drawing. Every cell that I fixed is as I drew it, and nothing is added
   outside my margin or my panel. Only soft cells are given up, and each is shown and counted.
3. Whatever the verdict says, a completed search has shown it for all the room that I gave, however
   the run ends. If the search didn't complete, I'm told that it stopped early.
   - "Minimal": no picture gives up fewer cells, and none that gives up as few adds fewer.
   - "Impossible": there's no picture, and the area that I'm shown can't hold still, whatever is
     added or given up. Unless it mentions the panel, no larger size would help at that margin.
   - "It takes at least" so many cells: no picture adds fewer.
   - "Fewer may be added": no picture gives up fewer.
4. With a size, every picture has exactly that many rows and columns, with my drawing in the middle.
   Every map is my canvas and one more ring.
5. No canvas over the limit is searched.
6. On a canvas of up to a million cells, it ends within a second of its limit or of Ctrl-C, even on
   one core, with its best so far.
7. A run that completes, or that `--turns` stops, repeats exactly, on any number of cores.
8. Room doesn't cost me an answer. Open cells around my drawing get me any picture or "impossible"
   that I get when the margin gives the same room. If margin 4 gives a word a picture within a
   second, any wider margin up to 100 gives one within the default time.

## Other rules that a user would notice

### Input
- A drawing's rectangle is all of its lines by its longest line, so blank lines and trailing spaces
  make it larger. A shorter line is open from its end. An unknown symbol, even a tab, is refused,
  except for a byte order mark at the very start.
- A size's numbers may have leading zeros.
- A bad symbol is refused first, then a size that's too small, and then a canvas over the limit.
  All three are refused even under a rule with B0.

### The grid
- A cell's neighbors are the eight around it, as in Life, on a grid with no edge. So a panel's edge
  doesn't wrap, and isn't a wall.
- A panel with room for the whole margin changes nothing but the dots around the picture.
- A rule with B0 makes every drawing impossible, since the space outside comes alive. No search is
  needed, and no area is drawn.

### Verdicts
- Backtracking is one method among others, and a search also counts as completed once a lower bound
  meets the best picture.
- Among pictures that give up and add equally few cells, the choice is arbitrary.
- If the drawing has a soft cell, a picture's verdict counts the cells given up, even if that's 0,
  and never says "it takes at least". An early stop that gives up none ends "fewer may be added".
- "Impossible" waits until the refutation has been checked, which usually takes a few milliseconds.
  A run that's stopped in between says that it stopped early, and shows the area. If the trouble
  runs across a margin of thousands, as under a rule with B1, the wait can outlast the time limit.

### Areas
- Only one troublesome area is shown, and which is arbitrary. It's a rectangle, made as small as a
  limited effort can show, so it's larger if the search is stopped while it's being narrowed.
- If "impossible" mentions the panel, there may still be other trouble that no size would mend.
- An area's lines and columns are those of the drawing's file, so the margin above and to the left
  is at 0 and below. On its map, a soft cell outside the area is `o`.

### Time
- With both `--turns` and `--time`, whichever comes first stops it.
- The time limit and Ctrl-C don't cut short setting up or the picture's check, which take seconds on
  the largest canvases. The limit starts once the drawing has been read, and Ctrl-C before that ends
  the program with no verdict.
- Printing waits for a slow reader, whatever the limit. A Ctrl-C that comes while it's printing
  gives it 0.7 s to finish, and then ends the program.

### Memory
- The whole canvas is held in memory, at two to four bytes a cell. One that's at most 28 cells high
  or wide may take 450 more, if it has up to two million cells. A canvas within the limit isn't
  refused, even if it's too large for the machine's memory.
- Checking that an area can't hold still takes up to 700 bytes for each of its cells, which only
  matters if it can't be narrowed to less than a million.
- A drawing with soft cells takes as much for each cell to find the fewest that have to go, if its
  canvas has up to about a million cells. A larger one still gets a picture, but if that gives up
  any, the verdict is usually "fewer may be given up".
