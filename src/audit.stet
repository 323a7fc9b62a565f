// A complete search of a strip, which checks a beam's guesses.
//
// floors[x] is a guess at the least that the columns before x can cost, whatever comes after them.
// The audit goes from the last column to the first, and looks for a counterexample to every guess
// at once. At each column it takes in all the ways to start there, with that column's floor as
// credit, and it drops a state as soon as the floors ahead of it would use its credit up.
//
// Suppose that no state reaches the first column with more than s of its credit left. Then no floor
// is more than s too high, by induction from the first: a way to fill the columns before x either
// got to the end, or was dropped on the word of an earlier floor. That holds for any guesses at
// all. Close ones keep the states few, however long the strip is.
import ./branch { Limits, State, older_column }
import ./prices { Prices, barred }
import ./starts { Listing }
import ./step { Feed, Step, batch, max_depth, step_of }
import ./stint { stint_states }
import ./wave { Layer, Wave }

// How far each outlook sees. The first is the guide.
const depths = [2, 1, 3, 4]

// It keeps a few small waves to go back to, when a guess has to be changed.
const checkpoint_spacing = 16
const max_checkpoints = 4
const max_checkpoint_size = 4096

type Checkpoint { x: Int, layer: Layer, least: Int, floor: Int }

// What's needed to cross one column. There's no listing if a byte can't hold its limits.
type Crossing { step: Step<max_depth>, limits: Limits<max_depth>, listing: Listing? }

pub type Audit {
  pub readonly x: Int,  // The columns from here on have been crossed.
  pub readonly has_given_up: Bool = false,
  pub readonly work: Int = 0,
  most: Int,       // It gives up if a column has more states than this.
  least: Int = 0,  // No state costs less. A state's cost is negative, since it's after its credit.
  feed: Feed,
  crossings: List<Crossing> = [],
  wave: Wave = Wave(Layer.of([])),
  checkpoints: List<Checkpoint> = [],
}

pub fn Audit.new(length: Int, most: Int) -> Audit {
  Audit { x: length, most, least: Int.max_value(), feed: Feed.backward_from(length - 1) }
}

// It's partway across a column.
pub fn Audit.is_paused(self) -> Bool { @wave.is_paused or @is_listing() }

fn Audit.is_listing(self) -> Bool {
  @crossings.last() is some(next) and next.listing is some(listing) and not listing.is_over()
}

// Once it has crossed every column, no floor is too high by more than this.
pub fn Audit.shortfall(self) -> Int { max(-@least, 0) }

// Returns by how much a way to reach column x from the other end shows some floor to be too high,
// or none if the audit has no state that carries on from it.
pub fn Audit.shortfall_by(self, state: State) -> Int? {
  mirrored = ((state.key & older_column) << 1) | ((state.key >> 1) & older_column)
  met = try @wave.find(mirrored)
  -(Int(met.cost) + state.cost)
}

// Crosses one more column, or gives up, or does a stint of the work. floors[0] has to be 0.
pub fn Audit.advance(edit self, prices: Prices, floors: [i32], stint: Int = stint_states) {
  require @x > 0, floors[0] == 0

  // The columns of a batch are listed side by side.
  if @crossings.is_empty() {
    @prepare(prices, floors, stint.ceil_div(batch))
  } else if @is_listing() {
    @crossings.parallel_each((_, edit crossing) => {
      if edit crossing.listing is some(listing) { listing.advance(stint.ceil_div(batch)) }
    })
  }

  if @is_listing() { return }
  Crossing { step, limits, listing: listed } = @crossings[@crossings.size - 1]

  // Past `barred`, a step would leave out states that are within the limit.
  listing = listed else return @give_up()
  if listing.has_too_many or @least < limits.ahead[0] - barred { return @give_up() }
  tally = @wave.extend(step, limits, @most, listing.starts, stint)
  if tally.ending is :too_many { return @give_up() }
  if tally.ending is :paused { return }

  _ = @crossings.pop()
  @work += @wave.size() + tally.found
  @wave.merge()
  @least = tally.least
  @x -= 1

  last = @checkpoints.last()?.x else prices.strip.length()
  if last - @x >= checkpoint_spacing and @wave.size() <= max_checkpoint_size {
    if @checkpoints.size == max_checkpoints { _ = @checkpoints.remove(0) }
    @checkpoints.push(Checkpoint { x: @x, layer: @wave.layer(), least: @least, floor: floors[@x] })
  }
}

fn Audit.give_up(edit self) { @has_given_up = true }

fn Audit.prepare(edit self, prices: Prices, floors: [i32], work: Int) {
  most = @most
  @crossings = @feed.take_batch(prices, (x, columns, top) => {
    step = step_of(columns, depths, top)
    var ahead = [0; max_depth]
    for i, depth in depths { ahead[i] = -Int(floors[max(x - depth, 0)]) }
    (limits, cost) = (Limits { own: -Int(floors[x]), ahead }, -Int(floors[x + 1]))
    is_in_range = limits.own - cost <= barred and ahead.all(limit => limit - cost <= barred)
    if not is_in_range { return Crossing { step, limits, listing: none } }

    var listing = Listing(columns[0].squares, step, limits, cost, most)
    listing.advance(work)
    Crossing { step, limits, listing }
  })
}

// Goes back far enough to carry on with new floors, and room for more states. The floors from
// `unchanged` on must all have moved by one amount.
pub fn Audit.revise(edit self, floors: [i32], unchanged: Int, most: Int) {
  (@most, @has_given_up) = (most, false)
  @checkpoints.retain(checkpoint => checkpoint.x - max_depth >= unchanged)
  checkpoint = @checkpoints.last() else {
    self = Audit { ..Audit(floors.size - 1, @most), work: @work }
    return
  }

  change = checkpoint.floor - floors[checkpoint.x]
  @wave = Wave(checkpoint.layer.raised(i32(change)))
  @least = if @wave.size() == 0 { Int.max_value() } else { checkpoint.least + change }
  @x = checkpoint.x
  @feed = Feed.backward_from(@x - 1)
  @crossings.clear()
}
