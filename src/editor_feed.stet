// The papers that an editor's connection follows, and how far it has got in each. An editor may
// follow any number of them, so looking at them all after each command would take too long. This
// asks the store which ones have been written on since it last looked.
import ./names { PaperId }
import ./papers { Papers, Pass }
import ./positions { Positions, Sweep }
import ./rejection { Rejection }

pub type EditorFeed {
  positions: Positions = Positions(),
  mark: Int,                        // The store's mark at the last look.
  requested: Set<PaperId> = Set(),  // The papers that have had a FOLLOW since then.
  sweep: Sweep = Sweep(),           // This goes through them all if the store forgets what changed.
}

pub fn EditorFeed.new(papers: Papers) -> EditorFeed { EditorFeed { mark: papers.mark() } }

// The number of the last message that was sent, or none if the paper isn't being followed.
pub spec fn EditorFeed.position(self, paper: PaperId) -> Size? { @positions.get(paper) }

pub fn EditorFeed.is_empty(self) -> Bool { @positions.is_empty() }

pub fn EditorFeed.size(self) -> Size { @positions.size }

pub fn EditorFeed.is_following(self, paper: PaperId) -> Bool { @positions.get(paper) is not none }

// Starts or restarts a paper's feed after the given message, and returns its latest number.
pub fn EditorFeed.follow(edit self, papers: Papers, paper: PaperId, after: Size) -> Size {
  // An editor can ask for what follows any message that exists, and the feed starts just there.
  claim if after > papers.latest_spec(paper) {
    fails :ahead and @position(paper) == (old self).position(paper)
  } else {
    succeeds and result == papers.latest_spec(paper) and @position(paper) == after
  }

  claim every other: PaperId {
    other == paper or @position(other) == (old self).position(other)
  }

  @requested.add(paper)
  latest = papers.latest(paper)
  if after > latest { fail Rejection.ahead }
  @positions.put(paper, after)
  latest
}

// Whether there may be something to send.
pub fn EditorFeed.may_have_news(self, papers: Papers) -> Bool {
  not @is_empty() and (papers.mark() != @mark or not @sweep.is_done())
}

// Returns papers that are owed messages, each with its latest number. Any others that are owed some
// are left for the sweep's next batches.
pub fn EditorFeed.take_backlog(edit self, papers: Papers) -> List<(PaperId, Size)> {
  var due = replace(edit @requested, Set())
  match papers.written_since(@mark) {
    some(written) => for paper in take written {
      if @is_following(paper) { due.add(paper) }
    }
    none => @sweep.restart()
  }

  @mark = papers.mark()
  @sweep.add_next_batch(@positions, edit due)
  due.filter_map(paper => {
    latest = papers.latest(paper)
    if (try @positions.get(paper)) < latest { (paper, latest) } else { none }
  })
}

// Returns a pass for a followed paper's next message, and counts it as sent. Returns none once the
// message numbered `last` has been sent.
pub fn EditorFeed.advance(edit self, papers: Papers, paper: PaperId, last: Size) -> Pass? {
  require @is_following(paper)

  // It's the stored message that comes straight after the last one, and no other paper's feed
  // moves.
  claim (old self).position(paper) is some(sent) and match result {
    some(pass) => sent < last
      and pass.paper == paper
      and pass.number == sent + 1
      and @position(paper) == pass.number
      and papers.message_spec(paper, pass.number) is not none
    none => sent >= last and @position(paper) == sent
  }

  claim every other: PaperId {
    other == paper or @position(other) == (old self).position(other)
  }

  sent = @positions.get(paper) else panic("the paper is followed")
  if sent >= last { return none }
  @positions.put(paper, sent + 1)
  papers.pass_for_editor(paper, sent + 1)
}
