// The order in which a learner decides cells: first those that were most often in recent conflicts.
// It's a binary heap that knows where each cell is.
import ./lists { grow }

const absent: i32 = -1

pub type Agenda {
  heap: List<i32> = [],
  places: List<i32> = [],
  scores: List<F64> = [],
  reward: F64 = 1.0,
}

pub fn Agenda.new() -> Agenda { Agenda {} }

// Makes room for this many cells.
pub fn Agenda.grow_to(edit self, cells: Size) {
  grow(edit @places, cells, absent)
  grow(edit @scores, cells, 0.0)
}

pub fn Agenda.add(edit self, cell: Int) {
  if @places[cell] != absent { return }
  @heap.push(i32(cell))
  @lift(cell, @heap.size - 1)
}

pub fn Agenda.promote(edit self, cell: Int) {
  @scores[cell] += @reward
  if @places[cell] != absent { @lift(cell, @places[cell]) }
}

// Makes all promotions so far count for a little less than later ones.
pub fn Agenda.age(edit self) {
  @reward *= 1.06
  if @reward < 1e100 { return }
  for edit score in @scores { score /= @reward }
  @reward = 1.0
}

pub fn Agenda.pop(edit self) -> Int? {
  first = Int(try @heap.first())
  last = Int(try @heap.pop())
  @places[first] = absent
  if last == first { return first }

  var at = 0
  while 2 * at + 1 < @heap.size {
    var child = 2 * at + 1
    if child + 1 < @heap.size {
      child += Int(@scores[@heap[child + 1]] > @scores[@heap[child]])
    }

    if @scores[@heap[child]] <= @scores[last] { break }
    @put(@heap[child], at)
    at = child
  }

  @put(last, at)
  first
}

fn Agenda.lift(edit self, cell: Int, from: Int) {
  var at = from
  while at > 0 and @scores[@heap[(at - 1) / 2]] < @scores[cell] {
    @put(@heap[(at - 1) / 2], at)
    at = (at - 1) / 2
  }

  @put(cell, at)
}

inline fn Agenda.put(edit self, cell: Int, at: Int) {
  (@heap[at], @places[cell]) = (i32(cell), i32(at))
}
