// Looks for a first picture in less room, where the methods have fewer ways to go astray.
//
// A scout has a solver of its own, for part of the canvas. Its pictures fit the whole canvas too.
// Nothing else that it finds is passed on, since its floor or its trouble may be due to its room.
part of solver

// Lettering that has any picture usually has one within the first of these.
const scout_margins = [4, 5, 6]

// A scout waits for longer than an easy drawing of its size takes to get a picture.
const least_wait = 2_000_000
const wait_per_cell = 500

// About the most work that the scouts add to one turn.
const max_scouting = 1_000_000

type Scout {
  rooms: List<Area>,  // It's in the last, and moves to the one before if that has no picture.
  solver: Box<Solver>? = none,
  work: Int = 0,
}

// One scout keeps close to the ink. If the drawing has blank edges, another has just the room of a
// narrow margin, and so finds whatever a run with that margin would.
fn scouts_for(drawing: Drawing) -> List<Scout> {
  (canvas, ink) = (drawing.canvas(), drawing.ink())
  var close = scout_margins.map(margin => ink.grown(margin).within(canvas))
  narrow = drawing.rectangle().grown(scout_margins[0]).within(canvas)
  others: List<Area> = if narrow == close[0] { [] } else { [narrow] }
  close.dedup()
  [close.reversed(), others].filter_map(rooms => {
    smaller = rooms.filter(room => room != canvas)
    if smaller.is_empty() { none } else { some(Scout { rooms: smaller }) }
  })
}

fn Scout.room(self) -> Area { @rooms[@rooms.size - 1] }

// It gets a turn when the solver that sent it has done more work than this.
fn Scout.due(self) -> Int {
  least_wait + wait_per_cell * @room().width() * @room().height() + @work
}

fn Scout.has_picture(self) -> Bool { @solver is some(solver) and solver.has_picture() }

// Lets the scouts catch up, or get some of the way. Once there's a picture, only a scout that has
// one goes on, to improve it.
fn Solver.run_scouts(edit self) {
  var done = 0
  while done < max_scouting and @is_searching() {
    if @has_picture() { @scouts.retain(scout => scout.has_picture()) }
    at = @scouts.find_min_by(scout => scout.due()) else return
    if @scouts[at].due() >= @work { return }
    done += @run_scout(@scouts.remove(at))
  }
}

// Gives it a turn, keeps it if it has more to do, and returns its work.
fn Solver.run_scout(edit self, take scout: Scout) -> Int {
  var solver = scout.solver.take() else Box.of(@solver_within(scout.room()))
  before = solver.work
  solver.take_turn()
  work = solver.work - before
  if solver.has_picture() {
    @best.offer_picture(@drawing, solver.best.picture, solver.best.score)
  }

  scout.work += work
  if solver.is_searching() { scout.solver = solver } else { _ = scout.rooms.pop() }
  if not scout.rooms.is_empty() { @scouts.push(scout) }
  work
}

fn Solver.solver_within(self, room: Area) -> Solver {
  Solver { ..Solver(@rule, @drawing.confined_to(room)), scouts: [] }
}
