// Who reviews each paper, and what they've written. The tables are private, so the functions here
// and in the parts under papers/ are the only way to a message.
//
// A spec function named `x_spec` says for the claims what the function `x` works out. The two are
// written apart on purpose, so that one slip can't change both.
import server/store
import ./messages { Body, Message, Number, Verdict }
import ./names { Name, PaperId }
import ./pseudonyms { Pseudonym }
import ./rejection { Rejection }

part papers/seats, papers/reading, papers/writing, papers/deciding, papers/rules, papers/secrecy

// These quotas are far above what a journal needs. The first two keep each listing small. Those on
// comments are for each reviewer and not each paper, so that nobody can use up a colleague's share.
const max_reviewers_per_paper = 100
const max_papers_per_reviewer = 1_000
const max_comments_per_seat = 1_000
const max_comment_bytes_per_reviewer = 4 << 20
const max_editor_comments_per_paper = 1_000

// Tells apart a reviewer's spells on one paper, by how many times they've been taken off it. A feed
// only lasts for one, so it stops even if they're put back before its connection has looked.
pub type Stint = Size

// One reviewer's place on one paper. It's kept while they're off the paper, so that nobody else
// gets their pseudonym, and so that coming back can't get them a second report.
pub data Seat {
  pseudonym: Pseudonym,
  report: Number? = none,  // This is none until they commit.
  comment_count: Size = 0,
  is_off: Bool = false,
  stint: Stint = 0,
}

type SeatKey = (PaperId, Name)

// A seat is found by its reviewer while they're on the paper, and by its paper while they're off.
data SeatIndexes { reviewer: store.Index<Name>, vacated: store.Index<PaperId> }

SeatIndexes is store.Indexes<SeatKey, Seat> {
  fn add_keys(edit self, key: SeatKey, seat: Seat) {
    if seat.is_off { @vacated.add(key.0) } else { @reviewer.add(key.1) }
  }
}

pub type Papers {
  seats: store.Table<SeatKey, Seat, store.InMemory, SeatIndexes> = store.Table(),
  messages: store.Table<(PaperId, Number), Message> = store.Table(),

  // There's no row for 0. The history is for `written_since`.
  latest_numbers: store.Table<PaperId, Size> = store.Table(max_history: 1_000),

  // The total size of each reviewer's comments, apart from any saved before this table was added.
  comment_bytes: store.Table<Name, Size> = store.Table(),

  editor_comment_counts: store.Table<PaperId, Size> = store.Table(),  // There's no row for 0.
}

pub Papers is store.Tables

pub fn Papers.new() -> Papers { Papers {} }

// Any change that takes more memory adds one of these rows.
pub fn Papers.row_count(self) -> Int { @seats.size() + @messages.size() }

pub spec fn Papers.latest_spec(self, paper: PaperId) -> Int { @latest_numbers.row(paper) else 0 }

// A blind reviewer mustn't know this, so theirs comes from `latest_for`.
pub fn Papers.latest(self, paper: PaperId) -> Size { @latest_numbers.get(paper) else 0 }

pub spec fn Papers.message_spec(self, paper: PaperId, number: Number) -> Message? {
  @messages.row((paper, number))
}

fn Papers.message(self, paper: PaperId, number: Number) -> Message {
  @messages.get((paper, number)) else panic("a number that was given out has a message")
}
