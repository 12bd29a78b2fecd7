// Who reviews each paper.
import server/store
import ./names { Name, PaperId }
import ./pseudonyms { Pseudonym }
import ./rejection { Rejection }

// These quotas are far above what a journal needs, and keep each listing small.
const max_reviewers_per_paper = 100
const max_papers_per_reviewer = 1_000

// One reviewer's place on one paper.
pub data Seat { pseudonym: Pseudonym }

type SeatKey = (PaperId, Name)
data SeatIndexes { reviewer: store.Index<Name> }

SeatIndexes is store.Indexes<SeatKey, Seat> {
  fn add_keys(edit self, key: SeatKey, _seat: Seat) { @reviewer.add(key.1) }
}

pub type Papers { seats: store.Table<SeatKey, Seat, store.InMemory, SeatIndexes> = store.Table() }
pub Papers is store.Tables

pub fn Papers.new() -> Papers { Papers {} }

// ## Seats

// Returns the reviewer's pseudonym, which is the one that they have if they're already assigned.
pub fn Papers.assign(edit self, paper: PaperId, reviewer: Name, roll: Size) -> Pseudonym {
  claim if succeeds { @seats.row((paper, reviewer))?.pseudonym == result }

  // A newcomer never gets a colleague's pseudonym.
  claim if succeeds and (old self).seats.row((paper, reviewer)) is none {
    every other: Name { (old self).seats.row((paper, other))?.pseudonym != result }
  }

  if @seats.get((paper, reviewer)) is some(seat) { return seat.pseudonym }

  colleagues = @seats.all().under(paper).values()
  if colleagues.size >= max_reviewers_per_paper { fail Rejection.quota }
  if @seats.count_by(it => it.reviewer, reviewer) >= max_papers_per_reviewer {
    fail Rejection.quota
  }

  pseudonym = pseudonyms.pick(colleagues.map(seat => seat.pseudonym), roll)
  @seats.insert((paper, reviewer), Seat { pseudonym })
  pseudonym
}

// Returns each reviewer's name and seat. That shows who is behind a pseudonym, so it's
// only for editors.
pub fn Papers.roster(self, paper: PaperId) -> List<(Text, Seat)> {
  @seats.all().under(paper).map(row => (row.key().1, row.value()))
}

// Returns the id of each of the reviewer's papers, and their seat on it.
pub fn Papers.seats_of(self, reviewer: Name) -> List<(Text, Seat)> {
  @seats.all_with_key(it => it.reviewer, reviewer).map(row => (row.key().0, row.value()))
}

// ## Rules for every change

pub inline fn Papers.keeps_pseudonyms(self, before: Papers) -> Bool {
  @seats.all_changes(before.seats, (_, was, now) => was is none or now?.pseudonym == was?.pseudonym)
}
