// Proves that nothing a reviewer is told depends on what they may not see, which includes their
// colleagues' names. Each proof takes one step of a session on two states, and compares what comes
// out. Nothing calls this code.
import ./delivery { part_of }
import ./messages { Number }
import ./names { Name, PaperId }
import ./papers { look_alike, Papers, Pass }
import ./protocol { Part, ReviewerCommand }
import ./rejection { Rejection }
import ./session { Session }
import ./state { State }

// A refusal can give a secret away too, so it's compared like any reply.
type Outcome<T> = replied(T) | refused(Rejection)

fn outcome<T>(step: fn() -> T fails Rejection) -> Outcome<T> {
  :replied(step() catch reason { return :refused(reason) })
}

fn reply_to(edit session: Session, edit state: State, command: ReviewerCommand) -> Text {
  match command {
    :papers => session.list_papers(state)
    :report(paper, body) => {
      (reply, stint) = session.commit_report(edit state, paper, body)
      session.start_feed(paper, stint)
      reply
    }
    :comment(paper, body) => session.add_comment(edit state, paper, body)
    :follow(paper, after) => session.follow(state, paper, after)
    :quit => ""
  }
}

// A colleague's command changes nothing that the reviewer may know, unless it's on a paper that the
// reviewer is on and has reported on. So what's written can't be copied to where they could read
// it.
pub fn writing_is_hidden(
  edit colleague: Session,
  author: Name,
  edit state: State,
  command: ReviewerCommand,
  reviewer: Name,
) -> ProofOnly<Bool> fails nothing {
  proved require colleague.is_for(state, author) and author != reviewer
  proved require if command is :report(paper, _) | :comment(paper, _) {
    state.papers.refusal_to_read(paper, reviewer) is not none
  }

  claim result

  _ = outcome(() => reply_to(edit colleague, edit state, command))
  proof_only(look_alike((old state).papers, state.papers, reviewer))
}

// No command of a reviewer's closes a paper, or adds a message that's an editor's or a decision.
pub fn reviewer_is_never_editor(edit session: Session, edit state: State, command: ReviewerCommand)
    fails nothing {
  proved require state.papers.has_no_false_editor()
  claim every paper: PaperId {
    state.papers.is_closed_spec(paper) == (old state).papers.is_closed_spec(paper)
  }

  claim every paper: PaperId, number: Number {
    if state.papers.message_spec(paper, number) is some(message)
        and (old state).papers.message_spec(paper, number) != message {
      message.author != "editor" and message.kind is :report | :comment
    }
  }

  _ = outcome(() => reply_to(edit session, edit state, command))
}

pub fn replies_are_blind(
  session: Session,
  reviewer: Name,
  edit here: State,
  edit there: State,
  command: ReviewerCommand,
) -> ProofOnly<Bool> fails nothing {
  proved require session.is_for(here, reviewer) and session.is_for(there, reviewer)
  proved require look_alike(here.papers, there.papers, reviewer)
  claim result

  // A first report on an open paper is always accepted. Its number counts the earlier messages, but
  // it's only sent once the report is on disk.
  spec is_first_report = command is :report(paper, _)
    and here.papers.refusal_to_read(paper, reviewer) == :blind
    and not here.papers.is_closed_spec(paper)

  proof listing_is_blind(reviewer, here.papers, there.papers)
  var one = copy session, other = copy session
  first = outcome(() => reply_to(edit one, edit here, command))
  second = outcome(() => reply_to(edit other, edit there, command))
  proof_only(
    identical(one, other)
      and (first == second or (is_first_report and first is :replied(_) and second is :replied(_)))
  )
}

pub fn messages_are_blind(
  session: Session,
  reviewer: Name,
  here: State,
  there: State,
  paper: PaperId,
  index: Size,
) -> Bool fails nothing {
  proved require session.is_for(here, reviewer) and session.is_for(there, reviewer)
  proved require look_alike(here.papers, there.papers, reviewer)
  claim result

  if not session.feed.is_following(paper) { return true }
  var one = copy session, other = copy session
  outcome(() => next_part(edit one, here, paper, index))
    == outcome(() => next_part(edit other, there, paper, index))
}

// Any one part of the paper's next message.
fn next_part(edit session: Session, state: State, paper: PaperId, index: Size) -> (Pass, Part)? {
  pass = try session.advance(state, paper)
  (pass, part_of(state, pass, index))
}

// Nor can what's hidden wake a connection, or change the order in which its papers are sent.
pub proof fn backlog_is_blind(session: Session, reviewer: Name, here: State, there: State) {
  require session.is_for(here, reviewer) and session.is_for(there, reviewer)
  require look_alike(here.papers, there.papers, reviewer)
  claim session.has_news(here) == session.has_news(there)
  claim if session.backlog(here) returns waiting { session.backlog(there) == waiting }

  session.feed.backlog_is_local(here.papers, there.papers, reviewer)
}

proof fn listing_is_blind(reviewer: Name, here: Papers, there: Papers) {
  require look_alike(here, there, reviewer)
  claim here.seats_of(reviewer) == there.seats_of(reviewer)

  (one, other) = (here.seats_of(reviewer), there.seats_of(reviewer))
  prove every row in one { other.has(row) }
  prove every row in other { one.has(row) }
  same_members_sorted(one, other, (a, b) => a.0 < b.0)
}
