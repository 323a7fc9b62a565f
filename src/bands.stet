// Finds a good picture of a drawing that's large both ways, such as a page of lettering. It sends
// beams along bands of the picture, several at a time, with all else held fixed.
//
// A round's bands are two rows apart, so that no cell sees two of them. The first round
// drafts the rows between the second's bands, and each later one tries to do better with new bands.
import parallel
import random
import ./area { Area, Point }
import ./beam { Beam, Width, changes_on }
import ./drawing { Cell, Drawing }
import ./picture { Picture }
import ./prices { Prices }
import ./rule { Rule }
import ./score { Score }
import ./strip { Strip, max_breadth }

// Cells further than this from the ink are seldom of use, so they're left to the other methods.
const max_margin = 6

// Bands run along the longer side, unless it's longer than this.
const max_length = 2048

// A band has room for a line of lettering and the space on each side, wherever it starts.
const band_rows = 20
const gap = 2

// How many rows a draft looks at on each side of those that it keeps.
const draft_reach = 8

// Every second round doubles the width of the beams, and passes messages once more.
const first_width = 320
const max_width = 4096
const first_passes = 4
const max_passes = 12

// How often to pass them again, around a place where a beam gets stuck.
const more_passes = 40

const jobs_at_once = 4

// Some rows of the area, or columns if it's turned.
data Span { first: Int, end: Int }

// A search of one band. It may look at more rows than it keeps.
type Job {
  kept: Span,
  checked: Span,  // The rows that it makes hold still.
  prices: Prices,
  widths: Width,
  beam: Beam? = none,
  changes: List<Point>? = none,
  is_over: Bool = false,
  work: Int = 0,  // That of its last turn.
}

pub type Bands {
  pub readonly picture: Picture,
  pub readonly score: Score = Score {},
  pub readonly laps: Int = 0,           // How many rounds are over.
  pub readonly stuck_at: Area? = none,  // The last cells that a beam gave up on.
  pub readonly work: Int = 0,
  area: Area,
  is_turned: Bool,
  holds: List<Bool>,  // Which rows are known to hold still, from the one above the area.
  waiting: List<Span> = [],
  jobs: List<Job> = [],
  rng: random.Rng = random.new(1),
}

// A band takes as long wherever it is, so ink that's widely scattered is quicker to mend.
pub fn is_worth_banding(drawing: Drawing) -> Bool {
  area = useful_area(drawing)
  live = drawing.rows.sum(row => row.count(cell => cell.is_drawn_live()))
  32 * live > area.width() * area.height()
}

fn useful_area(drawing: Drawing) -> Area {
  drawing.ink().grown(max_margin).within(drawing.canvas())
}

pub fn Bands.new(drawing: Drawing) -> Bands {
  area = useful_area(drawing)
  is_turned = (area.height() > area.width()) == (max(area.width(), area.height()) <= max_length)
  holds = List.filled(breadth_of(area, is_turned) + 2, false)
  var bands = Bands { picture: Picture.of(drawing), area, is_turned, holds }
  for band in bands.first_bands()[1..] {
    bands.waiting.push(Span { first: band.first - gap, end: band.first })
  }

  if bands.waiting.is_empty() { bands.start_round() }
  bands
}

fn breadth_of(area: Area, is_turned: Bool) -> Int {
  if is_turned { area.width() } else { area.height() }
}

pub fn Bands.is_still(self) -> Bool { @holds.all(holds => holds) }

// Goes on from a picture that holds still, if it's better and no band is being searched.
pub fn Bands.offer(edit self, picture: Picture, score: Score) {
  if @laps == 0 or not @jobs.is_empty() or (@is_still() and @score <= score) { return }
  (@picture, @score) = (picture, score)
  @holds.fill(true)
}

// A band that's being searched, or else the next that will be.
pub fn Bands.focus(self) -> Area? {
  (@jobs.first()?.kept else @waiting.last()).map(span => @area_of(span))
}

fn Bands.breadth(self) -> Int { @holds.size - 2 }

fn Bands.first_bands(self) -> List<Span> {
  total = @breadth() + gap
  count = if @breadth() <= max_breadth { 1 } else { total.ceil_div(band_rows + gap) }
  List.filled_by(count, i => Span { first: i * total / count, end: (i + 1) * total / count - gap })
}

fn Bands.start_round(edit self) {
  @laps += 1
  if @laps == 1 {
    @waiting = @first_bands()
    return
  }

  // Bands the other way can make changes that span these.
  if @laps > 2 and @is_still() and max(@area.width(), @area.height()) <= max_length {
    @is_turned = not @is_turned
    @holds = List.filled(breadth_of(@area, @is_turned) + 2, true)
  }

  // A band's edges are where the last round's had their middles, more or less.
  var first = 0
  var end = @rng.below(5) + if @laps / 2 % 2 == 1 { band_rows / 2 - 4 } else { band_rows - 6 }
  while first < @breadth() {
    @waiting.push(Span { first, end: min(end, @breadth()) })
    first = end + gap
    end = first + band_rows - @rng.below(5)
  }

  if not @is_still() {
    @waiting.retain(span => @holds[span.first..span.end + 2].has(false))
  }
}

// Gives each of a few bands about this much work, which is counted in states.
pub fn Bands.advance(edit self, rule: Rule, drawing: Drawing, work: Int) {
  count = min(@waiting.size, jobs_at_once - @jobs.size)
  spans = @waiting.split_off(@waiting.size - count)
  @jobs.append(parallel.map(spans, span => @job_for(rule, drawing, span)))
  @jobs.parallel_each((_, edit job) => job.advance(work))
  @work += @jobs.sum(job => job.work)

  for job in replace(edit @jobs, []) {
    if job.is_over { @conclude(drawing, job) } else { @jobs.push(job) }
  }

  if @jobs.is_empty() and @waiting.is_empty() { @start_round() }
}

fn Bands.area_of(self, span: Span) -> Area {
  if @is_turned {
    Area { ..@area, left: @area.left + span.first, right: @area.left + span.end }
  } else {
    Area { ..@area, top: @area.top + span.first, bottom: @area.top + span.end }
  }
}

fn Bands.job_for(self, rule: Rule, drawing: Drawing, kept: Span) -> Job {
  // A draft also looks at some rows on each side.
  is_draft = @laps == 0
  reach = if is_draft { draft_reach } else { 0 }
  span = Span { first: max(kept.first - reach, 0), end: min(kept.end + reach, @breadth()) }

  // Rows that are yet to be worked out can't be built on, so those beside them are let off.
  is_top_firm = span.first == 0 or @laps == 1 or @holds[span.first - 1]
  is_bottom_firm = span.end == @breadth() or @laps == 1 or @holds[span.end + 2]
  checked = Span {
    first: if is_top_firm { span.first - 1 } else { span.first + 1 },
    end: if is_bottom_firm { span.end + 1 } else { span.end - 1 },
  }

  // A beam gives up any soft cell that's dear enough, and then its whole band is refused. So in
  // some rounds those that have been kept are as good as fixed.
  is_pinning = @is_still() and @laps % 3 == 0
  (window, rows) = (@area_of(span), @area_of(checked))
  strip = Strip(
    rule,
    window,
    @is_turned,
    (x, y) => {
      is_pinned = is_pinning and drawing.at(x, y) is :soft and @picture.is_live(x, y)
      if window.has(x, y) and not is_pinned { return drawing.at(x, y) }
      if @picture.is_live(x, y) { Cell.live } else { :empty }
    },
    (x, y) => if @is_turned { rows.left <= x < rows.right } else { rows.top <= y < rows.bottom },
  )

  // A broader band has more ways to go at each column, and a draft needn't find the best.
  effort = min(@laps / 2, max_passes - first_passes)
  scale = if is_draft { 1 } else if span.end - span.first > band_rows { 6 } else { 2 }
  width = min((first_width * scale / 2) << effort, max_width)
  prices = Prices(strip, first_passes + effort)
  Job { kept, checked, prices, widths: Width { usual: width, most: 16 * width } }
}

fn Job.advance(edit self, work: Int) {
  length = @prices.strip.length()
  @work = 0
  while @work < work and not @is_over {
    if not @prices.is_settled() {
      @work += @prices.improve()
      continue
    }

    if @beam is none { @beam = Beam.from_start(@prices.strip, @widths) }
    edit beam = @beam else return
    before = beam.work
    beam.advance(@prices)
    @work += beam.work - before
    if beam.x == length {
      path = beam.path_to(@prices.strip.live_in(length)) else panic("every path ends there")
      @changes = changes_on(path, @prices.strip)
      @is_over = true
    } else if beam.is_stuck {
      if @prices.refine([beam.x], more_passes) { @beam = none } else { @is_over = true }
    }
  }
}

// Takes a job's changes, unless the band already held still with a lower score.
fn Bands.conclude(edit self, drawing: Drawing, job: Job) {
  found = job.changes else {
    @stuck_at = job.beam?.blocked_at.map(x => job.prices.strip.middles_of(x))
    return
  }

  window = @area_of(job.kept)
  changes = found.filter(point => window.has(point.x, point.y))
  (before, after) = (@picture.score_in(drawing, window), drawing.score_of(changes))
  edit holds = @holds[job.kept.first..job.kept.end + 2]
  if after > before and holds.all(row => row) { return }

  @picture.replace(drawing, window, changes)
  @score = @score.plus(after).minus(before)
  if @laps == 0 { return }
  for i, edit row in holds {
    row = job.checked.first <= job.kept.first - 1 + i < job.checked.end
  }
}
