// The papers that a reviewer's connection follows, and how far it has got in each. A replay and a
// live message are the same thing here: the next one in the store. So there's no switch between
// them at which one could be lost, and a slow client needs no queue.
import ./names { Name, PaperId }
import ./papers { Papers, Pass, Stint }
import ./rejection { Rejection }

pub data Cursor { stint: Stint, last_sent: Size }
pub type ReviewerFeed { cursors: Map<PaperId, Cursor> = Map() }

pub fn ReviewerFeed.new() -> ReviewerFeed { ReviewerFeed {} }

// This is none if the paper isn't being followed.
pub spec fn ReviewerFeed.cursor(self, paper: PaperId) -> Cursor? { @cursors.get(paper) }

// The number of the last message that was sent.
pub spec fn ReviewerFeed.position(self, paper: PaperId) -> Size? { @cursor(paper)?.last_sent }

// Whether the paper is followed, but its reviewer has been taken off it since they began.
pub spec fn ReviewerFeed.has_lapsed(self, papers: Papers, reviewer: Name, paper: PaperId) -> Bool {
  @cursor(paper) is some(cursor) and not papers.may_read_in_stint(paper, reviewer, cursor.stint)
}

pub fn ReviewerFeed.is_following(self, paper: PaperId) -> Bool { @cursors.has(paper) }

// Follows a paper from its first message, unless it's already followed in this stint. That unlocks
// nothing, since `backlog` and `advance` check for the reviewer's seat and report each time.
pub fn ReviewerFeed.start(edit self, paper: PaperId, stint: Stint) {
  if @cursors.get(paper)?.stint != stint { @cursors.put(paper, Cursor { stint, last_sent: 0 }) }
}

// Starts or restarts a paper's feed after the given message, and returns its latest number.
pub fn ReviewerFeed.follow(
  edit self,
  papers: Papers,
  reviewer: Name,
  paper: PaperId,
  after: Size,
) -> Size {
  // Before a reviewer commits, the error depends only on their own seat, whatever they ask for.
  claim if papers.refusal_to_read(paper, reviewer) is some(reason) { fails e and e == reason }

  // Anyone else can ask for what follows any message that exists.
  claim if papers.refusal_to_read(paper, reviewer) is none {
    if after > papers.latest_spec(paper) {
      fails :ahead
    } else {
      succeeds and result == papers.latest_spec(paper)
    }
  }

  claim if succeeds {
    @position(paper) == after and not @has_lapsed(papers, reviewer, paper)
  } else {
    identical(self, old self)
  }

  claim every other: PaperId { other == paper or @cursor(other) == (old self).cursor(other) }

  stint = papers.stint(paper, reviewer)
  latest = papers.latest_for(paper, reviewer, stint)
  if after > latest { fail Rejection.ahead }
  @cursors.put(paper, Cursor { stint, last_sent: after })
  latest
}

// How many calls of `advance` a paper is owed: one for each message that's waiting, or just the one
// that drops it if it has lapsed.
pub spec fn owed_spec(papers: Papers, reviewer: Name, paper: PaperId, cursor: Cursor) -> Int {
  if papers.may_read_in_stint(paper, reviewer, cursor.stint) {
    papers.latest_spec(paper) - cursor.last_sent
  } else {
    1
  }
}

// The papers are in the order that they were first followed.
spec fn ReviewerFeed.backlog_spec(self, papers: Papers, reviewer: Name) -> List<(PaperId, Int)> {
  @cursors.entry_list()
    .filter(entry => owed_spec(papers, reviewer, entry.key, entry.value) > 0)
    .map(entry => (entry.key, owed_spec(papers, reviewer, entry.key, entry.value)))
}

// Returns each paper that's owed calls of `advance`, and how many. It looks at them all, since a
// reviewer has at most 1,000, and mustn't be woken by what's written on any other.
pub fn ReviewerFeed.backlog(self, papers: Papers, reviewer: Name) -> List<(PaperId, Int)> {
  claim result == @backlog_spec(papers, reviewer)

  // It has all that's waiting and nothing else, and no paper twice.
  claim every paper, cursor in @cursors {
    count = owed_spec(papers, reviewer, paper, cursor)
    if count > 0 { result.has((paper, count)) }
  }

  claim every (paper, count) in result {
    count > 0
      and @cursor(paper) is some(cursor)
      and count == owed_spec(papers, reviewer, paper, cursor)
  }

  claim every j in 0..result.size {
    every i in 0..j { result[i].0 != result[j].0 }
  }

  var backlog = List<(PaperId, Int)>()
  for paper, cursor in @cursors {
    count = owed(papers, reviewer, paper, cursor)
    if count > 0 { backlog.push((paper, count)) }
  }

  backlog
}

fn owed(papers: Papers, reviewer: Name, paper: PaperId, cursor: Cursor) -> Int {
  (papers.latest_for(paper, reviewer, cursor.stint) - cursor.last_sent) catch _ { 1 }
}

// Returns a pass for the next message of a paper that's in the backlog, and counts it as sent. If
// the paper has lapsed, this stops following it and returns none.
pub fn ReviewerFeed.advance(edit self, papers: Papers, reviewer: Name, paper: PaperId) -> Pass? {
  require @is_following(paper)

  claim (result is none) == (old self).has_lapsed(papers, reviewer, paper)

  // It's the stored message that comes straight after the last one, and no other paper's feed
  // moves.
  claim match result {
    some(pass) => pass.paper == paper
      and (old self).position(paper) == pass.number - 1
      and @position(paper) == pass.number
      and @cursor(paper)?.stint == (old self).cursor(paper)?.stint
      and papers.message_spec(paper, pass.number) is not none
    none => @cursor(paper) is none
  }

  claim every other: PaperId { other == paper or @cursor(other) == (old self).cursor(other) }

  cursor = @cursors.get(paper) else panic("the paper is followed")
  number = cursor.last_sent + 1
  pass = papers.pass_for(paper, reviewer, cursor.stint, number) catch _ {
    @cursors.retain((other, _) => other != paper)  // Unlike `swap_remove`, this keeps their order.
    return none
  }

  @cursors.put(paper, Cursor { ..cursor, last_sent: number })
  pass
}

// Only what each paper is owed has any part in the backlog.
pub proof fn ReviewerFeed.backlog_is_local(self, here: Papers, there: Papers, reviewer: Name) {
  require every paper: PaperId, cursor: Cursor {
    owed_spec(here, reviewer, paper, cursor) == owed_spec(there, reviewer, paper, cursor)
  }

  claim @backlog_spec(here, reviewer) == @backlog_spec(there, reviewer)

  filter_same(
    @cursors.entry_list(),
    entry => owed_spec(here, reviewer, entry.key, entry.value) > 0,
    entry => owed_spec(there, reviewer, entry.key, entry.value) > 0,
  )
}
