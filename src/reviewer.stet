// A reviewer's connection. It reads their commands, and sends what session.stet makes of them.
import server/listener
import server/saved_state
import ./accounts { Fingerprint }
import ./messages { Body, max_comment_size, max_report_size }
import ./names { Name, PaperId }
import ./protocol { ReviewerCommand }
import ./rejection { Rejection }
import ./session { Session }
import ./state { database, has_saved, save, State }

const max_line_size = max_comment_size + 1_024
const max_pause_in_command = 30m

// Whether that's the latest state that was read from the disk. It has only what's been synced, so a
// report that's still being written unlocks nothing.
spec fn is_synced(state: State) -> Bool {
  last saved_state.Database<State>.state(_) returned saved and identical(saved.value, state)
}

pub fn serve(edit connection: listener.Connection, fingerprint: Fingerprint) {
  // Everything that's read or written is done with the secret that signed in.
  claim before Session.reviewer(session, _) { session.fingerprint == fingerprint }

  // Only the client can skip or repeat messages, or stop following a paper.
  claim never uses Session.follow except [answer]
  claim Session.new.calls.size <= 1

  // Nothing is sent but what these functions made, so a new kind of line has to be added here, and
  // to blindness.stet if it reads the state.
  claim before listener.Connection.send(_, bytes) {
    bytes == "BYE quit\n"
      or (last Session.greeting returned text and bytes == text)
      or (last answer returned some(text) and bytes == text)
      or (last protocol.error_line returned text and bytes == text)
      or (last protocol.delivery returned text and bytes == text)
  }

  // There's no plain `read_line`, which would go on waiting after the secret had been replaced.
  claim never uses network except [listener.Connection.send, listener.Connection.read_line_or]

  var session = Session(fingerprint)
  connection.send(session.greeting(database.state()))

  connection.read_timeout = max_pause_in_command
  loop {
    send_backlog(edit session, edit connection)
    line = wait_for_line(session, edit connection) else continue
    body: List<u8> = if protocol.has_body(line) { read_body(session, edit connection) } else { [] }
    reply = {
      command = protocol.parse_reviewer_command(line, body)
      answer(edit session, command) else return connection.send("BYE quit\n")
    } catch Rejection(reason) {
      if reason.ends_connection { fail reason }
      protocol.error_line(reason)
    }

    connection.send(reply)
  }
}

// ## Sending messages

// Sends the messages that are waiting now. Later ones are left for the next call, so that a busy
// paper can't keep this client's commands from being read.
fn send_backlog(edit session: Session, edit connection: listener.Connection) {
  // **Blind review.** A message only goes out if what's on disk has both it and a report on the
  // same paper by the reviewer whose current secret this session has.
  claim before protocol.delivery(paper, number, message) {
    last saved_state.Database<State>.state(_) returned saved
      and saved.papers.stored(paper, number) == message
      and any reviewer: Name {
        saved.accounts.has_secret(reviewer, old session.fingerprint)
          and saved.papers.blinds(paper, reviewer) is none
      }
  }

  // Each message that's counted as sent is sent, once, before the next is fetched.
  claim before Session.advance {
    listener.Connection.send.calls.size == Session.advance.calls.size
  }

  claim if succeeds {
    listener.Connection.send.calls.size == Session.advance.calls.size
  }

  claim before listener.Connection.send(_, bytes) {
    last Session.advance(_, _, paper) returned (number, message)
      and bytes == protocol.delivery(paper, number, message)
  }

  // Unless the connection ends, every paper that it follows is brought up to date.
  claim before Session.backlog(_, state) { is_synced(state) }
  claim if succeeds {
    any Session.backlog(_, state) returned _ {
      every paper: PaperId {
        if (old session).feed.position(paper) is some(before) {
          session.feed.position(paper) == max(before, state.papers.latest(paper))
        }
      }
    }
  }

  backlog = session.backlog(database.state())
  for done, (paper, count) in backlog {
    invariant every i in 0..backlog.size {
      (each, waiting) = backlog[i]
      (old session).feed.position(each) is some(before)
        and session.feed.position(each) == before + if i < done { waiting } else { 0 }
    }

    invariant every other: PaperId {
      backlog.any(item => item.0 == other)
        or session.feed.position(other) == (old session).feed.position(other)
    }

    spec start = session.feed
    for sent in 0..count {
      invariant start.position(paper) is some(before)
        and session.feed.position(paper) == before + sent
      invariant every other: PaperId {
        other == paper or session.feed.position(other) == start.position(other)
      }

      // The state is read afresh, since holding an old one while a slow client reads wastes memory.
      (number, message) = session.advance(database.state(), paper)
      connection.send(protocol.delivery(paper, number, message))
      connection.mark_idle()
    }
  }
}

// ## Reading

fn watch(test: pure fn(State) -> Bool) -> saved_state.Watch {
  database.watch(state => test(state)) catch failure {
    Log.line("can't watch for news: {failure}")
    fail listener.EndReason.aborted
  }
}

// Returns the next line, or none if there's something to send first.
fn wait_for_line(session: Session, edit connection: listener.Connection) -> List<u8>? {
  news = watch(state => session.has_news(state))
  connection.idle_timeout = forever  // A reviewer may only listen. TCP keepalive drops a dead one.
  connection.mark_idle()
  connection.read_line_or(max_line_size, news.key, () => news.is_due())
}

// Messages wait until the report has arrived, but a reset doesn't.
fn read_body(session: Session, edit connection: listener.Connection) -> List<u8> {
  connection.idle_timeout = max_pause_in_command  // `read_line_or` applies this between lines.
  var body = List<u8>(), reset = watch(state => session.is_revoked(state))
  loop {
    // The line may have a doubled dot.
    line = connection.read_line_or(max_report_size + 1, reset.key, () => reset.is_due()) else {
      if session.is_revoked(database.state()) { fail Rejection.denied }
      reset = watch(state => session.is_revoked(state))
      continue
    }

    body.extend(protocol.parse_body_line(line) else break)
    if body.size > max_report_size { fail Rejection.too_long }
    body.push('\n')
  }

  _ = body.pop()  // The last line's break isn't part of the text.
  body
}

// ## Commands

// Whether that's the result of a change that has been synced.
spec fn is_saved(reply: Text) -> Bool { saved_state.Database<State>.change<Text> returned reply }

// Runs a command and returns its reply, or none if the client is leaving.
fn answer(edit session: Session, command: ReviewerCommand) -> Text? {
  claim before Session.list_papers(_, state) { is_synced(state) }
  claim before Session.follow(_, state, paper, after) {
    is_synced(state) and command == :follow(paper, after)
  }

  // The reply is the session's own, for what was asked, and a change is on disk before its "OK".
  claim if succeeds and result is some(reply) {
    match command {
      :papers => Session.list_papers returned reply
      :report(paper, text) =>
        Session.commit_report(_, _, paper, text) returned reply and is_saved(reply)
      :comment(paper, text) =>
        Session.add_comment(_, _, paper, text) returned reply and is_saved(reply)
      :follow(paper, after) => Session.follow(_, _, paper, after) returned reply
      :quit => false
    }
  }

  claim if succeeds { (result is none) == (command is :quit) }

  // Only the session or the store can refuse a command, and what has been saved is never refused.
  claim if fails {
    match command {
      :papers => Session.list_papers failed
      :report(_, _) | :comment(_, _) => saved_state.Database<State>.change failed
      :follow(_, _) => Session.follow failed
      :quit => false
    }
  }

  claim if fails { not has_saved() }

  match command {
    :papers => session.list_papers(database.state())
    :report(paper, text) => commit_report(edit session, paper, text)
    :comment(paper, text) => save(state => session.add_comment(edit state, paper, text))
    :follow(paper, after) => session.follow(database.state(), paper, after)
    :quit => none
  }
}

fn commit_report(edit session: Session, paper: PaperId, body: Body) -> Text {
  // Committing starts the paper's feed from its first message, or leaves it where it was.
  claim if succeeds {
    session.feed.position(paper) == ((old session).feed.position(paper) else 0)
  }

  reply = save(state => session.commit_report(edit state, paper, body))
  session.start_feed(paper)
  reply
}
