// The papers that an editor's connection follows, and how far it has got in each. An editor may
// follow any number of them, so looking at them all after each command would take too long. This
// asks the store which ones have been written on since it last looked.
import ./names { PaperId }
import ./papers { Papers, Pass }
import ./positions { Positions, Sweep }
import ./rejection { Rejection }

pub type EditorFeed {
  positions: Positions = Positions(),
  mark: Int,                        // The store's mark at the last look.
  requested: Set<PaperId> = Set(),  // The papers that have had a FOLLOW since then.
  sweep: Sweep = Sweep(),           // This goes through them all if the store forgets what changed.

  // The papers at the last look, and whether the store's history has been right at every look.
  pub readonly last_seen: ProofOnly<Papers>,
  pub readonly had_history: ProofOnly<Bool> = proof_only(true),
}
  claim @mark == @last_seen.mark()

pub fn EditorFeed.new(papers: Papers) -> EditorFeed {
  claim identical(result.last_seen, papers) and result.had_history and result.is_on_track()

  EditorFeed { mark: papers.mark(), last_seen: proof_only(papers) }
}

// The number of the last message that was sent, or none if the paper isn't being followed.
pub spec fn EditorFeed.position(self, paper: PaperId) -> Size? { @positions.get(paper) }

pub fn EditorFeed.is_empty(self) -> Bool { @positions.is_empty() }

pub fn EditorFeed.size(self) -> Size { @positions.size }

pub fn EditorFeed.is_following(self, paper: PaperId) -> Bool { @positions.get(paper) is not none }

// Starts or restarts a paper's feed after the given message, and returns its latest number.
pub fn EditorFeed.follow(edit self, papers: Papers, paper: PaperId, after: Size) -> Size {
  // An editor can ask for what follows any message that exists, and the feed starts just there.
  claim if after > papers.latest_spec(paper) {
    fails :ahead and @position(paper) == (old self).position(paper)
  } else {
    succeeds and result == papers.latest_spec(paper) and @position(paper) == after
  }

  claim every other: PaperId {
    other == paper or @position(other) == (old self).position(other)
  }

  claim if (old self).is_on_track() { @is_on_track() }
  claim identical(self, EditorFeed { ..old self, positions: @positions, requested: @requested })

  @requested.add(paper)
  latest = papers.latest(paper)
  if after > latest { fail Rejection.ahead }
  @positions.put(paper, after)
  latest
}

// Whether there may be something to send.
pub fn EditorFeed.may_have_news(self, papers: Papers) -> Bool {
  // A connection that has something to be sent doesn't go on waiting.
  claim every paper: PaperId {
    if @is_on_track() and @can_trust(papers) and @is_behind(papers, paper) { result }
  }

  not @is_empty() and (papers.mark() != @mark or not @requested.is_empty() or not @sweep.is_done())
}

// Returns papers that are owed messages, each with its latest number. Any others that are owed some
// are left for the sweep's next batches.
pub fn EditorFeed.take_backlog(edit self, papers: Papers) -> List<(PaperId, Size)> {
  claim every (paper, latest) in result {
    @is_behind(papers, paper) and latest == papers.latest_spec(paper)
  }

  // No paper is overlooked.
  claim every paper: PaperId {
    if (old self).is_on_track() and (old self).can_trust(papers) and @is_behind(papers, paper) {
      result.any(item => item.0 == paper) or @is_nearing(old self, paper)
    }
  }

  claim identical(@last_seen, papers) and @had_history == (old self).can_trust(papers)
  claim identical(@positions, old @positions)

  due = @take_due(papers)
  var backlog = List<(PaperId, Size)>()
  for paper in due {
    invariant every each: PaperId {
      if due.has(each) and not _rest.has(each) and @is_behind(papers, each) {
        backlog.any(item => item.0 == each)
      }
    }

    sent = @positions.get(paper) else continue
    latest = papers.latest(paper)
    if sent < latest { backlog.push((paper, latest)) }
  }

  backlog
}

// Looks at the store, and returns the papers that may be owed messages.
fn EditorFeed.take_due(edit self, papers: Papers) -> Set<PaperId> {
  claim every paper: PaperId {
    if (old self).is_on_track() and (old self).can_trust(papers) and @is_behind(papers, paper) {
      result.has(paper) or @is_nearing(old self, paper)
    }
  }

  claim identical(@last_seen, papers) and @had_history == (old self).can_trust(papers)
  claim identical(@positions, old @positions)

  var due = replace(edit @requested, Set())
  match papers.written_since(@mark) {
    some(written) => for done, paper in written {
      invariant due.has_all(old @requested)
      invariant every i in 0..done { due.has(written[i]) or not @is_following(written[i]) }

      if @is_following(paper) { due.add(paper) }
    }
    none => @sweep.restart()
  }

  @sweep.add_next_batch(@positions, edit due)
  @had_history = proof_only(@had_history and papers.has_history_since(@last_seen))
  @last_seen = proof_only(papers)
  @mark = papers.mark()
  due
}

// Returns a pass for a followed paper's next message, and counts it as sent. Returns none once the
// message numbered `last` has been sent.
pub fn EditorFeed.advance(edit self, papers: Papers, paper: PaperId, last: Size) -> Pass? {
  // It's the stored message that comes straight after the last one, and no other paper's feed
  // moves.
  claim (old self).position(paper) is some(sent) and match result {
    some(pass) => sent < last
      and pass.paper == paper
      and pass.number == sent + 1
      and @position(paper) == pass.number
      and papers.message_spec(paper, pass.number) is not none
    none => sent >= last and @position(paper) == sent
  }

  claim every other: PaperId {
    other == paper or @position(other) == (old self).position(other)
  }

  claim identical(self, EditorFeed { ..old self, positions: @positions })

  sent = @positions.get(paper) else panic("the paper is followed")
  if sent >= last { return none }
  @positions.put(paper, sent + 1)
  papers.pass_for_editor(paper, sent + 1)
}

// ## Terms for the claims

// Whether the paper is followed, and has a message that hasn't been sent.
pub spec fn EditorFeed.is_behind(self, papers: Papers, paper: PaperId) -> Bool {
  @position(paper) is some(sent) and sent < papers.latest_spec(paper)
}

// The one thing that's trusted: the store's history was right at every look, and is for this one.
pub spec fn EditorFeed.can_trust(self, papers: Papers) -> Bool {
  @had_history and papers.has_history_since(@last_seen)
}

// Whether each message that there was at the last look has been sent, or is sure to be found.
pub spec fn EditorFeed.is_on_track(self) -> Bool {
  every paper: PaperId {
    if @had_history and @is_behind(@last_seen, paper) {
      @requested.has(paper) or @sweep.will_reach(paper)
    }
  }
}

// Whether a sweep is on its way to the paper, and is nearer than it was. None is over 1,023 away.
pub spec fn EditorFeed.is_nearing(self, before: EditorFeed, paper: PaperId) -> Bool {
  @sweep.will_reach(paper) and @sweep.distance_to(paper) < before.sweep.distance_to(paper)
}

// Whether all that has changed since `start` is that some of that backlog has been sent.
pub spec fn EditorFeed.has_only_sent(self, start: EditorFeed, backlog: [(PaperId, Size)]) -> Bool {
  identical(self, EditorFeed { ..start, positions: @positions }) and every paper: PaperId {
    @position(paper) == start.position(paper)
      or (backlog.any(item => item.0 == paper)
        and @position(paper) is some(sent)
        and sent <= @last_seen.latest_spec(paper))
  }
}
