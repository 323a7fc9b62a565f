// These tests run the real main on a simulated machine.
import server/scenarios { CommandResult, run_command }
import ./helpers { lettering }

fn with_tool(scene: fn()) {
  scenarios.run(
    main,
    autostart: false,
    files: [("corner", "##\n#\n"), ("f.txt", "#####\n#\n#\n####\n#\n#\n#\n")],
    scene,
  )
}

test "a minimal picture is printed with its margin, and can be read back" with scenarios {
  with_tool(() => {
    picture = "....\n.##.\n.#+.\n....\n"
    expect run_command("corner --margin 1")
      == CommandResult { stdout: picture, stderr: "minimal: it holds still with 1 cell added\n" }
    expect run_command("- -m 0", input: picture) == CommandResult {
      stdout: picture.replace("+", "#"),
      stderr: "minimal: it holds still with 0 cells added\n",
    }
  })
}

test "a cell that's fixed as empty stays empty" with scenarios {
  with_tool(() => {
    expect run_command("-m 0", input: "##?\n#.?\n?.?\n").exit_code == 1
    expect run_command("-m 0", input: "##?\n#.?\n???\n").stdout == "##.\n#.+\n.+.\n"
    expect run_command("- -m 0", input: "#?.\n?.?\n.?.\n") == CommandResult {
      stdout: "#+.\n+.+\n.+.\n",
      stderr: "minimal: it holds still with 4 cells added\n",
    }
  })
}

test "the rule is the artist's" with scenarios {
  with_tool(() => {
    expect run_command("-m 0 --rule B/S12", input: "###").stdout == "###\n"
    expect run_command("-m 0 --rule B3/S12", input: "###").exit_code == 1
    expect run_command("corner --rule B03/S23") == CommandResult {
      exit_code: 1,
      stderr: "impossible: under a rule with B0, the empty space outside the margin comes alive\n",
    }
  })
}

test "an impossible drawing is printed with its trouble marked" with scenarios {
  with_tool(() => {
    expect run_command("-m 0 -r B3/S12", input: "###") == CommandResult {
      exit_code: 1,
      stdout: "..!..\n.###.\n.....\n",
      stderr: "impossible: the marked area can't hold still (line 0, column 2)\n",
    }

    expect run_command("-m 1", input: " #\n###\n #") == CommandResult {
      exit_code: 1,
      stdout: ".......\n.......\n...#...\n..#X#..\n...#...\n.......\n.......\n",
      stderr: "impossible: the marked area can't hold still (line 2, column 2)\n",
    }
  })
}

test "a soft cell is given up if it has to be, and not to save additions" with scenarios {
  with_tool(() => {
    expect run_command("-m 1", input: " o\nooo\n o\n") == CommandResult {
      stdout: ".....\n..o..\n.o-o.\n..o..\n.....\n",
      stderr: "minimal: it holds still with 1 cell given up and 0 cells added\n",
    }

    expect run_command("-m 1", input: "##\n##\n   o\n") == CommandResult {
      stdout: "......\n.##.++\n.##.+.\n....o.\n....++\n",
      stderr: "minimal: it holds still with 0 cells given up and 5 cells added\n",
    }

    expect run_command("-m 0", input: "oo o\noo\n") == CommandResult {
      stdout: "oo.-\noo..\n",
      stderr: "minimal: it holds still with 1 cell given up and 0 cells added\n",
    }
  })
}

test "--soft makes every # soft, and a + stays fixed" with scenarios {
  with_tool(() => {
    expect run_command("f.txt --soft -m 1") == CommandResult {
      stdout: "...+...\n.ooooo.\n+-....+\n.o.+.+.\n+o-oo..\n.o.....\n.o.++..\n+o.++..\n.......\n",
      stderr: "minimal: it holds still with 2 cells given up and 11 cells added\n",
    }

    expect run_command("--soft -m 1", input: "#####\n+\n#\n####\n#\n#\n#\n") == CommandResult {
      stdout: "..+..+.\n.-oooo.\n+#.....\n.o.+...\n.o-oo+.\n+o....+\n.o.+++.\n.o.+...\n..+....\n",
      stderr: "minimal: it holds still with 2 cells given up and 12 cells added\n",
    }

    expect run_command("--soft -m 0", input: "++-\n+ -\n") == CommandResult {
      stdout: "##.\n#+.\n",
      stderr: "minimal: it holds still with 1 cell added\n",
    }
  })
}

test "a picture with soft cells can be read back" with scenarios {
  with_tool(() => {
    expect run_command(
      "-m 0",
      input: "...+...\n.ooooo.\n+-....+\n.o.+.+.\n+o-oo..\n.o.....\n.o.++..\n+o.++..\n.......\n",
    )
      == CommandResult {
        stdout: "...#...\n.ooooo.\n#.....#\n.o.#.#.\n#o.oo..\n.o.....\n.o.##..\n#o.##..\n.......\n",
        stderr: "minimal: it holds still with 0 cells given up and 0 cells added\n",
      }
  })
}

test "trouble that no soft cell can mend is impossible" with scenarios {
  with_tool(() => {
    expect run_command("-m 0", input: "...#  oo\n#.o.  oo\n##.#\n") == CommandResult {
      exit_code: 1,
      stdout: "..........\n....#..oo.\n.#.!...oo.\n.##!#.....\n..........\n",
      stderr: "impossible: the marked area can't hold still (lines 2 to 3, column 3)\n",
    }
  })
}

test "an empty drawing already holds still" with scenarios {
  with_tool(() => {
    expect run_command("-m 0", input: "")
      == CommandResult { stderr: "minimal: it holds still with 0 cells added\n" }
    expect run_command("-m 1", input: "") == CommandResult {
      stdout: "..\n..\n",
      stderr: "minimal: it holds still with 0 cells added\n",
    }
  })
}

test "a search that's stopped says so" with scenarios {
  with_tool(() => {
    for limit in ["--turns 0", "--time 0s"] {
      result = run_command("corner {limit}")
      expect result.exit_code == 4 and result.stderr.starts_with("stopped early: no picture yet")
    }

    expect run_command("-m 1 --turns 0", input: "##\n#\n") == CommandResult {
      exit_code: 4,
      stdout: "!!!!!!\n!!!!!!\n!!XX!!\n!!X!!!\n!!!!!!\n!!!!!!\n",
      stderr: "stopped early: no picture yet, and still working on the marked area "
        + "(lines -1 to 4, columns -1 to 4)\n",
    }

    result = run_command("--turns 2 -m 3", input: "#".repeat(60))
    expect result.exit_code == 3 and result.stderr.starts_with("stopped early: it holds still")
  })
}

test "bad input is refused" with scenarios {
  with_tool(() => {
    expect run_command("x")
      == CommandResult { exit_code: 2, stderr: "holdstill: \"x\": no such file or folder\n" }
    expect run_command("", input: "#\n#O") == CommandResult {
      exit_code: 2,
      stderr: "holdstill: line 2, column 2: draw with # (live), o (soft), . (empty) and space (either)\n",
    }

    bad_rule = run_command("-r B39/S23", input: "##\n##\n")
    expect bad_rule.exit_code == 2 and bad_rule.stdout == ""
    expect bad_rule.stderr.contains("must be a rule such as B3/S23")

    for options in ["--rule B9/S", "--margin -1", "--turns -1", "--time soon"] {
      result = run_command("corner {options}")
      expect result.exit_code == 2 and result.stdout == ""
    }
  })
}

test "with a size, the drawing is in the middle of just that many columns and rows" with scenarios {
  with_tool(() => {
    expect run_command("-m 1 --size 8x6", input: "##\n#\n") == CommandResult {
      stdout: "........\n........\n...##...\n...#+...\n........\n........\n",
      stderr: "minimal: it holds still with 1 cell added\n",
    }

    expect run_command("-m 1 --size 9x8", input: "##\n##\n   o\n") == CommandResult {
      stdout: ".........\n.........\n..##.++..\n..##.+...\n.....o...\n.....++..\n.........\n.........\n",
      stderr: "minimal: it holds still with 0 cells given up and 5 cells added\n",
    }

    expect run_command("f.txt --soft -m 1 --size 12x9") == CommandResult {
      stdout: ".....+......\n...ooooo....\n..+-....+...\n...o.+.+....\n..+o-oo.....\n"
        + "...o........\n...o.++.....\n..+o.++.....\n............\n",
      stderr: "minimal: it holds still with 2 cells given up and 11 cells added\n",
    }

    expect run_command("-m 0 --size 10x5", input: "oo o\noo\n") == CommandResult {
      stdout: "..........\n...oo.-...\n...oo.....\n..........\n..........\n",
      stderr: "minimal: it holds still with 1 cell given up and 0 cells added\n",
    }

    expect run_command("-m 1 --size 07x05", input: "##\n#.\n") == CommandResult {
      stdout: ".......\n..##...\n..#.+..\n...+...\n.......\n",
      stderr: "minimal: it holds still with 2 cells added\n",
    }

    expect run_command("-m 0 --size 3x2", input: "").stdout == "...\n...\n"
  })
}

test "a picture that's stopped early has the size too" with scenarios {
  with_tool(() => {
    result = run_command("--turns 2 -m 3 --size 71x10", input: "#".repeat(60))
    expect result.exit_code == 3 and result.stdout.lines().map(line => line.size) == [71; 10]
    expect result.stdout.lines()[4][5..65] == "#".repeat(60)
  })
}

test "a panel that's smaller than the margin cuts off no addition" with scenarios {
  with_tool(() => {
    expect run_command("corner --size 2x2")
      == CommandResult { stdout: "##\n#+\n", stderr: "minimal: it holds still with 1 cell added\n" }
    expect run_command("-m 65535 --size 2x2", input: "#") == CommandResult {
      stdout: "#+\n++\n",
      stderr: "minimal: it holds still with 3 cells added\n",
    }

    // With more room, this keeps its soft cell by adding five.
    expect run_command("-m 1 --size 4x3", input: "##\n##\n   o\n") == CommandResult {
      stdout: "##..\n##..\n...-\n",
      stderr: "minimal: it holds still with 1 cell given up and 0 cells added\n",
    }
  })
}

test "a map keeps its places, on a panel that's larger or smaller" with scenarios {
  with_tool(() => {
    expect run_command("-m 0 --size 20x9", input: "...#  oo\n#.o.  oo\n##.#\n") == CommandResult {
      exit_code: 1,
      stdout: "..........\n....#..oo.\n.#.!...oo.\n.##!#.....\n..........\n",
      stderr: "impossible: the marked area can't hold still (lines 2 to 3, column 3)\n",
    }

    expect run_command("-m 1 --size 1x1", input: "#") == CommandResult {
      exit_code: 1,
      stdout: "...\n.X.\n...\n",
      stderr: "impossible: the marked area can't hold still (line 1, column 1){panel_note}\n",
    }

    expect run_command("corner --turns 0 --size 20x9") == run_command("corner --turns 0")
    expect run_command("corner -r B0/S --size 20x9") == run_command("corner -r B0/S")
  })
}

const panel_note = ", but it's at the panel's edge, so a larger size may help"

test "trouble beside a cell that the panel cuts off is put down to the panel" with scenarios {
  with_tool(() => {
    expect run_command("-m 2 --size 12x2", input: "###\n") == CommandResult {
      exit_code: 1,
      stdout: "....!....\n...###...\n.........\n.........\n",
      stderr: "impossible: the marked area can't hold still (line 0, column 2){panel_note}\n",
    }

    result = run_command("-m 3 --size 64x8", input: lettering("COOL", 4))
    expect result.exit_code == 1 and result.stdout.lines().map(line => line.size) == [40; 10]
    expect result.stderr
      == "impossible: the marked area can't hold still (line 0, column 3){panel_note}\n"
  })
}

test "trouble clear of the panel's edge doesn't mention it, and maps end a ring beyond"
    with scenarios {
  with_tool(() => {
    expect run_command("-m 2 --size 4x3", input: "...\n.#.\n...\n") == CommandResult {
      exit_code: 1,
      stdout: "......\n......\n..X...\n......\n......\n",
      stderr: "impossible: the marked area can't hold still (line 2, column 2)\n",
    }

    expect run_command("-m 0 --size 1x1", input: "#\n") == CommandResult {
      exit_code: 1,
      stdout: "...\n.X.\n...\n",
      stderr: "impossible: the marked area can't hold still (line 1, column 1)\n",
    }

    result = run_command("corner -m 9 --size 3x2 --turns 0")
    expect result.exit_code == 4 and result.stdout.lines().map(line => line.size) == [5; 4]
    expect not result.stderr.contains("panel")
  })
}

test "a size that's malformed or too small is refused" with scenarios {
  with_tool(() => {
    for size in ["4x9", "9x2"] {
      expect run_command("--size {size}", input: "##\n##   \n\n") == CommandResult {
        exit_code: 2,
        stderr: "holdstill: the drawing is 5x3, which doesn't fit in that size\n",
      }
    }

    expect run_command("--size 999x9", input: "#".repeat(12_000)).stderr.contains(" 12000x1,")
    for size in ["12", "10001x8", "8x0", "8X6", "-8x6"] {
      result = run_command("--size {size}", input: "##\n##\n")
      expect result.exit_code == 2 and result.stdout == "" and result.stderr.contains("--size")
    }
  })
}

fn canvas_refusal(size: Str) -> CommandResult {
  CommandResult {
    exit_code: 2,
    stderr: "holdstill: the canvas is {size}, which is over the limit of 100,000,000 cells\n",
  }
}

test "a canvas of more than a hundred million cells is refused, under any rule" with scenarios {
  with_tool(() => {
    expect run_command("-m 4999 -r B03/S23", input: "## \n##\n") == canvas_refusal("10001x10000")
    expect run_command("-m 65535", input: "#\n") == canvas_refusal("131071x131071")

    // The other refusals come first.
    expect run_command("-m 65535", input: "#O").stderr.contains("line 1, column 2")
    expect run_command("-m 65535 --size 1x1", input: "##").stderr.contains("doesn't fit")
    tab = run_command("-m 65535 --size 1x1", input: "##\n##\t#\n")
    expect tab.exit_code == 2 and tab.stdout == "" and tab.stderr.contains("line 2, column 3")
  })
}

test "the widest margin works on a small panel, for a picture or a map" with scenarios {
  with_tool(() => {
    expect run_command("corner -m 65535 --size 4x4") == CommandResult {
      stdout: "....\n.##.\n.#+.\n....\n",
      stderr: "minimal: it holds still with 1 cell added\n",
    }

    expect run_command("-m 65535 --size 1x1", input: "#\n") == CommandResult {
      exit_code: 1,
      stdout: "...\n.X.\n...\n",
      stderr: "impossible: the marked area can't hold still (line 1, column 1){panel_note}\n",
    }

    map = run_command("-m 20000 --size 64x16", input: "#####\n  #\n  #\n").stdout
    expect map.lines().map(line => line.size) == [66; 18]
  })
}

test "a rule may be in small letters, with its counts in any order" with scenarios {
  with_tool(() => {
    expect run_command("-r b63/s32 -m 1", input: " ## \n#   \n##  \n") == CommandResult {
      stdout: "....+.\n..##+.\n.#....\n.##...\n......\n",
      stderr: "minimal: it holds still with 2 cells added\n",
    }
  })
}

test "a drawing may have a byte order mark and CR LF" with scenarios {
  with_tool(() => {
    expect run_command("", input: "\u{feff} #\r\n# #\r\n #\r\n") == CommandResult {
      stdout: ".......\n.......\n...#...\n..#.#..\n...#...\n.......\n.......\n",
      stderr: "minimal: it holds still with 0 cells added\n",
    }
  })
}

test "the help lists the size" with scenarios {
  with_tool(() => { expect run_command("--help").stdout.contains("--size WxH") })
}

// This much time passes whenever the clock is read, as if the machine were that slow.
type Pace { step: Duration, time: MonotonicTime }

Pace is Clock {
  fn now(self) -> Moment { panic("only the monotonic clock is read") }
  fn monotonic_micros(self) -> Int { panic("only the monotonic clock is read") }
  fn monotonic(edit self) -> MonotonicTime {
    @time += @step
    @time
  }
}

// It takes many turns.
fn long_bar() -> Drawing { Drawing.parse("#".repeat(200), 3) }

fn report_at(step: Duration, options: Options) -> Report {
  bar = long_bar()
  with Clock = Pace { step, time: Clock.monotonic() }, Signals = sockets.FakeSignals {} {
    Report.of(solve(options, bar), bar)
  }
}

test "a limit in turns gives the same answer on a slow machine" {
  options = Options { file: none, turns: 3 }
  expect report_at(6s, options) == report_at(1ms, options)
}

// Each turn takes four seconds, so the default of ten has room for two.
test "it stops at the first limit that the artist set, and at the default only if there's none" {
  (turns, seconds) = (each<Size?>(none, 0, 1, 3, 4), each<Int?>(none, 0, 5, 13))
  var options = Options { file: none, turns }
  if seconds is some(limit) { options.time = Duration.from_seconds(limit) }

  bar = long_bar()
  var solver = Solver(life, bar)
  limits = [turns, seconds.map(limit => limit / 4)].filter_map(limit => limit)
  for _ in 0..(limits.min() else 2) { solver.take_turn() }
  expect not solver.is_done() and report_at(4s, options) == Report.of(solver.outcome(), bar)
}
