// holdstill [FILE]
//
// Reads a drawing, searches until it's done or told to stop, and prints what it found.
import cli
import io
import sockets
import system
import ./drawing { Drawing }
import ./report { Report }
import ./rule { Rule, life }
import ./solver { Outcome, Solver }

// Adds as few cells as it can to a drawing, so that it holds still under a cell rule.
//
// In the drawing, # must be live, . must be empty, and a space or ? may be either.
data Options {
  file: cli.FileOrDash?,  // the drawing, or else standard input
  rule: Rule = life,      // the neighbor counts for birth and survival
  margin: u16 = 2,        // how far outside the drawing cells may be added
  time: Duration = 10s,   // stop searching after this long
  turns: Size?,           // stop after this many turns, for an answer that repeats exactly
}

Options is cli.Cli {
  file as "FILE", rule as "-r --rule RULE", margin as "-m --margin CELLS", time as "-t --time"
}

const error_code = 2

// Ctrl-C stops the search as a limit does, so the best picture so far isn't lost.
fn solve(options: Options, drawing: Drawing) -> Outcome {
  start = Clock.monotonic()
  var solver = Solver(options.rule, drawing), turns = 0
  sockets.receive_signals([:int], interrupts => {
    while not solver.is_done() and turns != options.turns {
      if Clock.monotonic() - start >= options.time { break }
      if interrupts.next(wait: 0s) is not none { break }
      solver.take_turn()
      turns += 1
    }
  })

  solver.outcome()
}

fn main() -> u8 {
  options = cli.read<Options>("holdstill") catch e { return cli.report(e) }
  input = io.reader_or_stdin(options.file?.path()).read_all() catch e {
    return io.report(error_code, "holdstill: {e}")
  }

  drawing = Drawing.parse(input.utf8_lossy(), options.margin) catch e {
    return io.report(
      error_code,
      "holdstill: line {e.line}, column {e.column}: draw with # (live), . (empty) and space (either)",
    )
  }

  report = Report.of(solve(options, drawing), drawing)
  io.with_stdout(add => add(report.picture)) catch e {
    return io.report(error_code, "holdstill: the picture is incomplete: {e}")
  }

  io.report(report.exit_code, "{system.unquoted_line(report.verdict)}")
}
