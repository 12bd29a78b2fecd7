// The session of a reviewer. Each step looks up their secret again, so that the session ends as
// soon as that's replaced.
import server/listener
import server/saved_state
import ./accounts { Fingerprint }
import ./feed { Feed }
import ./messages { Body, max_comment_size, max_report_size }
import ./names { PaperId }
import ./protocol
import ./rejection { Rejection }
import ./state { database, save, State }

const max_line_size = max_comment_size + 1_024

type Session { fingerprint: Fingerprint, feed: Feed }

pub fn serve(edit connection: listener.Connection, fingerprint: Fingerprint) {
  name = database.state().accounts.identify(fingerprint)
  var session = Session { fingerprint, feed: Feed(name) }
  connection.send("OK {name}\n")

  connection.idle_timeout = forever  // A reviewer may only listen. TCP keepalive drops a dead one.
  connection.read_timeout = 30m
  loop {
    session.send_backlog(edit connection)
    line = session.wait_for_line(edit connection) else continue
    body: List<u8> = if protocol.has_body(line) { read_body(edit connection) } else { [] }
    reply = match protocol.parse_reviewer_command(line, body) {
      :papers => session.list_papers()
      :report(paper, text) => session.commit_report(paper, text)
      :comment(paper, text) => session.add_comment(paper, text)
      :follow(paper, after) => session.follow(paper, after)
      :quit => return connection.send("BYE quit\n")
    } catch Rejection(reason) {
      if reason.ends_connection { fail reason }
      protocol.error_line(reason)
    }

    connection.send(reply)
  }
}

// Returns what has been synced to disk. Everything that a reviewer is shown comes from here, and
// never from inside a change, so a report that's still being written unlocks nothing.
fn Session.synced_state(self) -> Frozen<State> {
  state = database.state()
  _ = state.accounts.identify(@fingerprint)
  state
}

// ## Sending messages

// Sends the messages that are waiting now. Later ones are left for the next call, so that a busy
// paper can't keep this client's commands from being read.
fn Session.send_backlog(edit self, edit connection: listener.Connection) {
  // **Blind review.** A message only goes out if what's on disk has both it and this reviewer's own
  // report on the same paper.
  claim before protocol.delivery(paper, number, message) {
    last saved_state.Database<State>.state(_) returned saved
      and saved.papers.blinds(paper, old @feed.reviewer) is none
      and saved.papers.stored(paper, number) == message
  }

  for (paper, count) in @feed.backlog(@synced_state().papers) {
    for _ in 0..count {
      // The state is read afresh, since holding an old one while a slow client reads wastes memory.
      (number, message) = @feed.advance(@synced_state().papers, paper)
      connection.send(protocol.delivery(paper, number, message))
      connection.mark_idle()
    }
  }
}

// Returns the next line, or none if there's something to send first.
fn Session.wait_for_line(self, edit connection: listener.Connection) -> List<u8>? {
  news = database.watch(state => @has_news(state)) catch failure {
    Log.line("can't watch for news: {failure}")
    fail listener.EndReason.aborted
  }

  connection.mark_idle()
  connection.read_line_or(max_line_size, news.key, () => news.is_due())
}

// A rejection counts as news, since send_backlog has to report it.
fn Session.has_news(self, state: State) -> Bool {
  {
    _ = state.accounts.identify(@fingerprint)
    not @feed.backlog(state.papers).is_empty()
  } catch _ {
    true
  }
}

// ## Commands

fn read_body(edit connection: listener.Connection) -> List<u8> {
  var body = List<u8>()
  loop {
    line = connection.read_line(max_report_size + 1)  // It may have a doubled dot.
    body.extend(protocol.parse_body_line(line) else break)
    if body.size > max_report_size { fail Rejection.too_long }
    body.push('\n')
  }

  _ = body.pop()  // The last line's break isn't part of the text.
  body
}

fn Session.list_papers(self) -> Text {
  state = database.state()
  protocol.listing(state.papers.seats_of(state.accounts.identify(@fingerprint)))
}

fn Session.commit_report(edit self, paper: PaperId, body: Body) -> Text {
  number = save(state => {
    state.papers.commit_report(paper, state.accounts.identify(@fingerprint), body)
  })

  if not @feed.is_following(paper) { _ = @follow(paper, after: 0) }
  "OK {number}\n"
}

fn Session.add_comment(self, paper: PaperId, body: Body) -> Text {
  number =
    save(state => state.papers.add_comment(paper, state.accounts.identify(@fingerprint), body))
  "OK {number}\n"
}

fn Session.follow(edit self, paper: PaperId, after: Size) -> Text {
  "OK {@feed.follow(@synced_state().papers, paper, after)}\n"
}
