// holdstill [FILE]
//
// Reads a drawing, searches until it's done or told to stop, and prints what it found.
import cli
import io
import sockets
import system
import ./drawing { Drawing, max_canvas_cells }
import ./panel { PanelSize }
import ./report { Report }
import ./rule { Rule, life }
import ./solver { Outcome, Solver }
import ./terms

// Adds as few cells as it can to a drawing, so that it holds still under a cell rule.
//
// In the drawing, # must be live, . must be empty, and a space or ? may be either. An o should
// be live, but is given up if it has to be.
data Options {
  file: cli.FileOrDash?,    // the drawing, or else standard input
  rule: Rule = life,        // the neighbor counts for birth and survival
  margin: u16 = 2,          // how far outside the drawing cells may be added
  size: PanelSize? = none,  // print the picture W wide and H high, with the drawing in the middle
  soft: Bool = false,       // read every # as o, and give up as few as it can
  time: Duration? = none,   // stop searching after this long (10s by default, without --turns)
  turns: Size?,             // stop after this many turns, for an answer that repeats exactly
}

Options is cli.Cli {
  file as "FILE",
  rule as "-r --rule RULE",
  margin as "-m --margin CELLS",
  size as "--size WxH",
  time as "-t --time"
}

const error_code = 2
const default_time = 10s
const printing_grace = 700ms

// A limit in turns is meant to repeat exactly, so the default doesn't cut it short.
fn Options.time_limit(self) -> Duration? {
  if @time is none and @turns is none { default_time } else { @time }
}

// Ctrl-C stops the search as a limit does, so the best picture so far isn't lost.
fn solve(options: Options, drawing: Drawing) -> Outcome {
  claim result.is_true_of(options.rule, drawing)

  start = Clock.monotonic()
  sockets.receive_signals([:int], interrupts => {
    var solver = Solver(options.rule, drawing), turns = 0
    while not solver.is_done() and turns != options.turns {
      if options.time_limit() is some(limit) and Clock.monotonic() - start >= limit { break }
      if interrupts.next(wait: 0s) is not none { break }
      solver.take_turn()
      turns += 1
    }

    solver.outcome()
  })
}

fn main() -> u8 {
  // The drawing is read from the input, and searched with the artist's options.
  claim before solve(options, drawing) {
    last cli.read<Options> returned given
      and given.rule == options.rule
      and last io.Reader.read_all returned input
      and terms.is_read_as(input.utf8_lossy().lines(), given.soft, drawing)
      and drawing.margin == given.margin
      and if given.size is some(size) {
        terms.is_centered_on(size, drawing)
      } else {
        drawing.boundary is none
      }
  }

  // No canvas over the limit is searched.
  claim before solve(_, drawing) { terms.canvas_cells(drawing) <= 100_000_000 }

  // Unless the input is bad or the output is lost, it prints a true outcome of that one search.
  claim solve.calls.size <= 1
  claim cli.read failed _ or result == error_code or any solve(options, drawing) returned outcome {
    any Report.of(_, _) returned report {
      outcome.is_true_of(options.rule, drawing)
        and report.tells(outcome, drawing)
        and result == report.exit_code
        and io.printed() == report.picture
    }
  }

  // It only gives up on options, input or output that failed.
  claim if result == error_code {
    cli.read failed _
      or io.reader_or_stdin failed _
      or io.Reader.read_all failed _
      or Drawing.parse failed _
      or Drawing.center_on failed _
      or Drawing.check_canvas failed _
      or io.with_stdout failed _
  }

  options = cli.read<Options>("holdstill") catch e { return cli.report(e) }
  input = io.reader_or_stdin(options.file?.path()).read_all() catch e {
    return io.report(error_code, "holdstill: {e}")
  }

  var drawing = Drawing.parse(input.utf8_lossy(), options.margin, options.soft) catch e {
    return io.report(
      error_code,
      "holdstill: line {e.line}, column {e.column}: draw with # (live), o (soft), . (empty) and space (either)",
    )
  }

  if options.size is some(size) {
    drawing.center_on(size) catch e {
      return io.report(
        error_code,
        "holdstill: the drawing is {e.width}x{e.height}, which doesn't fit in that size",
      )
    }
  }

  drawing.check_canvas() catch e {
    limit = max_canvas_cells.with_commas()
    return io.report(
      error_code,
      "holdstill: the canvas is {e.width}x{e.height}, which is over the limit of {system.unquoted_line(limit)} cells",
    )
  }

  // Once the search is over, Ctrl-C only ends the program if the output isn't being read.
  report = sockets.ignore_signals([:int], () => Report.of(solve(options, drawing), drawing))
  (exit_code, _) = sockets.until_signal([:int], printing_grace, () => {
    io.with_stdout(add => add(report.picture)) catch e {
      return io.report(error_code, "holdstill: the picture is incomplete: {e}")
    }

    io.report(report.exit_code, "{system.unquoted_line(report.verdict)}")
  })

  exit_code
}
