// Where a feed keeps its place in each paper.
import fnv
import ./names { PaperId }
import ./papers { Stint }

pub const shelf_count = 1_024

pub data Cursor { stint: Stint, last_sent: Size }

// A reviewer has few. An editor may have megabytes, and a task that holds so much is stopped when
// memory is short. Frozen data doesn't count as the task's, but an edit copies it, so an editor's
// are spread over many small shelves.
pub type Cursors = few(Map<PaperId, Cursor>) | many(Map<Int, Frozen<Map<PaperId, Cursor>>>)

fn shelf_of(paper: PaperId) -> Int { Int(fnv.hash_32(paper)) % shelf_count }

pub fn Cursors.get(self, paper: PaperId) -> Cursor? {
  match self {
    :few(cursors) => cursors.get(paper)
    :many(shelves) => (try shelves.get(shelf_of(paper))).value.get(paper)
  }
}

pub fn Cursors.put(edit self, paper: PaperId, cursor: Cursor) {
  claim @get(paper) == cursor
  claim every other: PaperId { other == paper or @get(other) == (old self).get(other) }
  claim (self is :few(_)) == (old self is :few(_))

  match edit self {
    :few(cursors) => cursors[paper] = cursor
    :many(shelves) => {
      edit shelf = shelves.get_or_insert_by(shelf_of(paper), () => Frozen.of(Map()))
      shelf.edit_value(cursors => { cursors[paper] = cursor })
    }
  }
}

pub fn Cursors.remove(edit self, paper: PaperId) {
  claim @get(paper) is none
  claim every other: PaperId { other == paper or @get(other) == (old self).get(other) }
  claim (self is :few(_)) == (old self is :few(_))

  match edit self {
    // Unlike `swap_remove`, this keeps their order.
    :few(cursors) => cursors.retain((other, _) => other != paper)
    :many(_) => panic("an editor is never taken off a paper")
  }
}

pub fn Cursors.is_empty(self) -> Bool {
  match self {
    :few(cursors) => cursors.is_empty()
    :many(shelves) => shelves.is_empty()
  }
}

pub fn Cursors.size(self) -> Int {
  match self {
    :few(cursors) => cursors.size
    :many(shelves) => shelves.values().sum(shelf => shelf.value.size)
  }
}

pub fn Cursors.papers_on_shelf(self, index: Int) -> List<PaperId> {
  if self is :many(shelves) and shelves.get(index) is some(shelf) { shelf.value.keys() } else { [] }
}
