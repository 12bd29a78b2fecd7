// What a reviewer is told, and which messages they get, worked out from the state that's passed in.
// Nothing here waits. A session keeps no name: each step asks that same state whose secret this is,
// so it can't act as anyone else, and it ends as soon as the secret is replaced.
import ./accounts { Fingerprint }
import ./messages { Body }
import ./names { Name, PaperId }
import ./papers { Papers, Pass, Stint }
import ./protocol
import ./reviewer_feed { ReviewerFeed }
import ./state { State }

pub type Session {
  pub readonly fingerprint: Fingerprint,
  pub readonly feed: ReviewerFeed = ReviewerFeed(),
}

pub fn Session.new(fingerprint: Fingerprint) -> Session { Session { fingerprint } }

// Whether the session has that reviewer's current secret.
pub spec fn Session.is_for(self, state: State, reviewer: Name) -> Bool {
  state.accounts.has_secret(reviewer, @fingerprint)
}

fn Session.reviewer(self, state: State) -> Name { state.accounts.identify(@fingerprint) }

pub fn Session.is_revoked(self, state: State) -> Bool {
  claim result == not any reviewer: Name { @is_for(state, reviewer) }

  _ = @reviewer(state) catch _ { return true }
  false
}

// ## Replies

pub fn Session.greeting(self, state: State) -> Text {
  claim every reviewer: Name {
    if @is_for(state, reviewer) { succeeds and result == "OK {reviewer}\n" }
  }

  "OK {@reviewer(state)}\n"
}

pub fn Session.list_papers(self, state: State) -> Text {
  protocol.listing(state.papers.seats_of(@reviewer(state)))
}

// This and add_comment write as the owner of the secret, and refuse them only if Papers does. It
// also returns the stint that the report was made in, which may be over by the time it's on disk.
pub fn Session.commit_report(self, edit state: State, paper: PaperId, body: Body) -> (Text, Stint) {
  claim before Papers.commit_report(_, on, author, text) {
    @is_for(old state, author) and on == paper and text == body
  }

  claim every reviewer: Name {
    if @is_for(old state, reviewer) { succeeds or Papers.commit_report failed }
  }

  claim if succeeds {
    any Papers.commit_report returned number { result.0 == "OK {number}\n" }
  }

  claim every reviewer: Name {
    if succeeds and @is_for(old state, reviewer) {
      state.papers.may_read_in_stint(paper, reviewer, result.1)
    }
  }

  reviewer = @reviewer(state)
  number = state.papers.commit_report(paper, reviewer, body)
  ("OK {number}\n", state.papers.stint(paper, reviewer))
}

pub fn Session.add_comment(self, edit state: State, paper: PaperId, body: Body) -> Text {
  claim before Papers.add_comment(_, on, author, text) {
    @is_for(old state, author) and on == paper and text == body
  }

  claim every reviewer: Name {
    if @is_for(old state, reviewer) { succeeds or Papers.add_comment failed }
  }

  claim if succeeds {
    any Papers.add_comment returned number { result == "OK {number}\n" }
  }

  "OK {state.papers.add_comment(paper, @reviewer(state), body)}\n"
}

pub fn Session.follow(edit self, state: State, paper: PaperId, after: Size) -> Text {
  // A reviewer who has committed can start after any message, and the feed then starts just there.
  claim every reviewer: Name {
    if @is_for(state, reviewer)
        and state.papers.refusal_to_read(paper, reviewer) is none
        and after <= state.papers.latest_spec(paper) {
      succeeds
        and @feed.position(paper) == after
        and not @feed.has_lapsed(state.papers, reviewer, paper)
        and result == "OK {Size(state.papers.latest_spec(paper))}\n"
    }
  }

  "OK {@feed.follow(state.papers, @reviewer(state), paper, after)}\n"
}

// ## Messages

// This can't be refused, so it's safe to call after a change has been saved.
pub fn Session.start_feed(edit self, paper: PaperId, stint: Stint) { @feed.start(paper, stint) }

pub fn Session.backlog(self, state: State) -> List<(PaperId, Int)> {
  claim every reviewer: Name {
    if @is_for(state, reviewer) { succeeds }
  }

  @feed.backlog(state.papers, @reviewer(state))
}

// A rejection counts as news, since sending the backlog has to report it.
pub fn Session.has_news(self, state: State) -> Bool {
  // A connection that has something to be sent doesn't go on waiting.
  claim every paper: PaperId {
    if @feed.position(paper) is some(sent) and sent < state.papers.latest_spec(paper) { result }
  }

  // Nor does one whose secret has been replaced.
  claim result or any reviewer: Name { @is_for(state, reviewer) }

  // Any other connection does, once it has dropped its lapsed papers, and isn't kept busy.
  claim every reviewer: Name {
    if @is_for(state, reviewer) and result {
      any paper: PaperId {
        @feed.has_lapsed(state.papers, reviewer, paper)
          or (@feed.position(paper) is some(sent) and sent < state.papers.latest_spec(paper))
      }
    }
  }

  (not @backlog(state).is_empty()) catch _ { true }
}

pub fn Session.advance(edit self, state: State, paper: PaperId) -> Pass? {
  // Being taken off a paper ends that feed, and never the session.
  claim every reviewer: Name {
    if @is_for(state, reviewer) {
      succeeds and (result is none) == (old self).feed.has_lapsed(state.papers, reviewer, paper)
    }
  }

  @feed.advance(state.papers, @reviewer(state), paper)
}
