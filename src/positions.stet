// Where an editor's connection keeps its place in each paper. That may take megabytes, and a task
// that holds so much is stopped when memory is short. Frozen data doesn't count as the task's, but
// an edit copies it, so the papers are spread over many small shelves.
import fnv
import ./names { PaperId }

const shelf_count = 1_024
const batch_size = 200  // A list of all the papers may not fit in a connection's memory.

// The number of the last message that was sent, for each paper that's followed.
pub type Positions {
  shelves: Map<Int, Frozen<Map<PaperId, Size>>> = Map(),
  pub readonly size: Size = 0,
}

pub fn Positions.new() -> Positions { Positions {} }

fn shelf_of(paper: PaperId) -> Int { Int(fnv.hash_32(paper)) % shelf_count }

pub fn Positions.get(self, paper: PaperId) -> Size? {
  (try @shelves.get(shelf_of(paper))).value.get(paper)
}

pub fn Positions.put(edit self, paper: PaperId, position: Size) {
  claim @get(paper) == position
  claim every other: PaperId { other == paper or @get(other) == (old self).get(other) }

  edit shelf = @shelves.get_or_insert_by(shelf_of(paper), () => Frozen.of(Map()))
  size_before = shelf.value.size
  shelf.edit_value(positions => { positions[paper] = position })
  if shelf.value.size > size_before { @size += 1 }
}

pub fn Positions.is_empty(self) -> Bool { @shelves.is_empty() }

// A walk through all the papers in a Positions, a batch at a time.
pub type Sweep { next_shelf: Size = 0, shelves_left: Size = 0 } where next_shelf < shelf_count

// A new one has nothing left to do.
pub fn Sweep.new() -> Sweep { Sweep {} }

// How many shelves come before the paper's.
pub spec fn Sweep.distance_to(self, paper: PaperId) -> Int {
  ahead = shelf_of(paper) - @next_shelf
  if ahead < 0 { ahead + shelf_count } else { ahead }
}

pub spec fn Sweep.will_reach(self, paper: PaperId) -> Bool { @distance_to(paper) < @shelves_left }

pub fn Sweep.is_done(self) -> Bool { @shelves_left == 0 }

// It goes round from where it has got to, so frequent restarts can't keep it from any paper.
pub fn Sweep.restart(edit self) { @shelves_left = shelf_count }

pub fn Sweep.add_next_batch(edit self, positions: Positions, edit papers: Set<PaperId>) {
  claim every paper in old papers { papers.has(paper) }

  // Each paper that it had yet to reach is in this batch, or has come nearer.
  claim every paper: PaperId {
    if positions.get(paper) is not none and (old self).will_reach(paper) {
      papers.has(paper)
        or (@will_reach(paper) and @distance_to(paper) < (old self).distance_to(paper))
    }
  }

  max_size = papers.size + batch_size
  while @shelves_left > 0 and papers.size < max_size {
    invariant @shelves_left < old @shelves_left
      or (@shelves_left == old @shelves_left and papers.size < max_size)
    invariant every paper: PaperId {
      if positions.get(paper) is not none and (old self).will_reach(paper) {
        papers.has(paper)
          or @shelves_left - @distance_to(paper)
            == old @shelves_left - (old self).distance_to(paper)
      }
    }

    if positions.shelves.get(@next_shelf) is some(shelf) { papers.extend(shelf.value.keys()) }
    @next_shelf = (@next_shelf + 1) % shelf_count
    @shelves_left -= 1
  }
}
