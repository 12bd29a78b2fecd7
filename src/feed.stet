// The papers that one connection follows, and how far it has got in each. A replay and a live
// message are the same thing here: the next one in the store. So there's no switch between them at
// which one could be lost, and a slow client needs no queue.
import ./cursors { Cursor, Cursors }
import ./names { PaperId }
import ./papers { Papers, Pass, Reader, Stint }
import ./rejection { Rejection }

pub type Feed { cursors: Cursors }

// Which papers to look at.
pub type Scope = all | only(Set<PaperId>)

pub spec fn Scope.covers(self, paper: PaperId) -> Bool {
  if self is :only(chosen) { chosen.has(paper) } else { true }
}

pub fn Feed.new() -> Feed { Feed { cursors: :few(Map()) } }

pub fn Feed.for_editor() -> Feed { Feed { cursors: :many(Map()) } }

// This is none if the paper isn't being followed.
pub spec fn Feed.cursor(self, paper: PaperId) -> Cursor? { @cursors.get(paper) }

// The number of the last message that was sent.
pub spec fn Feed.position(self, paper: PaperId) -> Size? { @cursor(paper)?.last_sent }

// Whether the paper is followed, but its reader has been taken off it since they began.
pub spec fn Feed.has_lapsed(self, papers: Papers, reader: Reader, paper: PaperId) -> Bool {
  @cursor(paper) is some(cursor) and not papers.admits(paper, reader, cursor.stint)
}

pub spec fn Feed.is_for_editor(self) -> Bool { @cursors is :many(_) }

pub fn Feed.is_empty(self) -> Bool { @cursors.is_empty() }

pub fn Feed.size(self) -> Int { @cursors.size() }

pub fn Feed.is_following(self, paper: PaperId) -> Bool { @cursors.get(paper) is not none }

pub fn Feed.papers_on_shelf(self, index: Int) -> List<PaperId> { @cursors.papers_on_shelf(index) }

// Follows a paper from its first message, unless it's already followed in this stint. That unlocks
// nothing, since `backlog` and `advance` check for the reviewer's seat and report each time.
pub fn Feed.start(edit self, paper: PaperId, stint: Stint) {
  if @cursors.get(paper)?.stint != stint { @cursors.put(paper, Cursor { stint, last_sent: 0 }) }
}

// Starts or restarts a paper's feed after the given message, and returns its latest number.
pub fn Feed.follow(edit self, papers: Papers, reader: Reader, paper: PaperId, after: Size) -> Size {
  // Before a reviewer commits, the error depends only on their own seat, whatever they ask for.
  claim if papers.bars(paper, reader) is some(reason) { fails e and e == reason }

  // Anyone else can ask for what follows any message that exists.
  claim if papers.bars(paper, reader) is none {
    if after > papers.latest(paper) {
      fails :ahead
    } else {
      succeeds and result == papers.latest(paper)
    }
  }

  claim if succeeds {
    @position(paper) == after and not @has_lapsed(papers, reader, paper)
  } else {
    identical(self, old self)
  }

  claim every other: PaperId { other == paper or @cursor(other) == (old self).cursor(other) }

  stint = papers.stint_for(paper, reader)
  latest = papers.latest_for(paper, reader, stint)
  if after > latest { fail Rejection.ahead }
  @cursors.put(paper, Cursor { stint, last_sent: after })
  latest
}

// How many calls of `advance` a paper is owed: one for each message that's waiting, or just the one
// that drops it if it has lapsed.
pub spec fn owed(papers: Papers, reader: Reader, paper: PaperId, cursor: Cursor) -> Int {
  if papers.admits(paper, reader, cursor.stint) {
    papers.latest(paper) - cursor.last_sent
  } else {
    1
  }
}

spec fn Feed.entries(self) -> List<MapEntry<PaperId, Cursor>> {
  if @cursors is :few(followed) { followed.entry_list() } else { [] }
}

// What `backlog` should return, in the order that the papers were first followed.
spec fn Feed.waiting(self, papers: Papers, reader: Reader) -> List<(PaperId, Int)> {
  @entries()
    .filter(entry => owed(papers, reader, entry.key, entry.value) > 0)
    .map(entry => (entry.key, owed(papers, reader, entry.key, entry.value)))
}

// Whether the list has all that's waiting in that scope and nothing else, and no paper twice.
spec fn Feed.is_backlog(
  self,
  list: [(PaperId, Int)],
  papers: Papers,
  reader: Reader,
  scope: Scope,
) -> Bool {
  (every paper: PaperId {
    if @cursor(paper) is some(cursor) {
      count = owed(papers, reader, paper, cursor)
      if count > 0 and scope.covers(paper) { list.has((paper, count)) }
    }
  })
    and (every (paper, count) in list {
      count > 0 and @cursor(paper) is some(cursor) and count == owed(papers, reader, paper, cursor)
    })
    and every j in 0..list.size {
      every i in 0..j { list[i].0 != list[j].0 }
    }
}

// Returns each of a reviewer's papers that's owed calls of `advance`, and how many.
pub fn Feed.backlog(self, papers: Papers, reader: Reader) -> List<(PaperId, Int)> {
  proved require not @is_for_editor()  // A list of all of theirs may not fit in memory.
  claim result == @waiting(papers, reader)
  claim @is_backlog(result, papers, reader, :all)

  :few(followed) = @cursors else return []
  list_owed(papers, reader, followed)
}

fn list_owed(
  papers: Papers,
  reader: Reader,
  followed: Map<PaperId, Cursor>,
) -> List<(PaperId, Int)> {
  var backlog = List<(PaperId, Int)>()
  for paper, cursor in followed {
    count = count_owed(papers, reader, paper, cursor)
    if count > 0 { backlog.push((paper, count)) }
  }

  backlog
}

// The same for just the chosen papers, which takes no longer however many others are followed.
pub fn Feed.backlog_of(
  self,
  papers: Papers,
  reader: Reader,
  chosen: Set<PaperId>,
) -> List<(PaperId, Int)> {
  claim @is_backlog(result, papers, reader, :only(chosen))

  var backlog = List<(PaperId, Int)>()
  for paper in chosen {
    invariant every each: PaperId {
      if chosen.has(each) and not _rest.has(each) and @cursor(each) is some(cursor) {
        due = owed(papers, reader, each, cursor)
        if due > 0 { backlog.has((each, due)) }
      }
    }

    count = count_owed(papers, reader, paper, @cursors.get(paper) else continue)
    if count > 0 { backlog.push((paper, count)) }
  }

  backlog
}

fn count_owed(papers: Papers, reader: Reader, paper: PaperId, cursor: Cursor) -> Int {
  (papers.latest_for(paper, reader, cursor.stint) - cursor.last_sent) catch _ { 1 }
}

// Returns a pass for the next message of a paper that's in the backlog, and counts it as sent. If
// the paper has lapsed, this stops following it and returns none.
pub fn Feed.advance(edit self, papers: Papers, reader: Reader, paper: PaperId) -> Pass? {
  require @is_following(paper)

  claim (result is none) == (old self).has_lapsed(papers, reader, paper)

  // It's the stored message that comes straight after the last one, and no other paper's feed
  // moves.
  claim match result {
    some(pass) => pass.paper == paper
      and (old self).position(paper) == pass.number - 1
      and @position(paper) == pass.number
      and @cursor(paper)?.stint == (old self).cursor(paper)?.stint
      and papers.stored(paper, pass.number) is not none
    none => @cursor(paper) is none
  }

  claim every other: PaperId { other == paper or @cursor(other) == (old self).cursor(other) }

  cursor = @cursors.get(paper) else panic("the paper is followed")
  number = cursor.last_sent + 1
  pass = papers.pass_for(paper, reader, cursor.stint, number) catch _ {
    @cursors.remove(paper)
    return none
  }

  @cursors.put(paper, Cursor { ..cursor, last_sent: number })
  pass
}

// Only what each paper is owed has any part in the backlog.
pub proof fn Feed.waiting_is_local(self, here: Papers, there: Papers, reader: Reader) {
  require every paper: PaperId, cursor: Cursor {
    owed(here, reader, paper, cursor) == owed(there, reader, paper, cursor)
  }

  claim @waiting(here, reader) == @waiting(there, reader)

  filter_same(
    @entries(),
    entry => owed(here, reader, entry.key, entry.value) > 0,
    entry => owed(there, reader, entry.key, entry.value) > 0,
  )
}
