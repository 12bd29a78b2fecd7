// The session of a reviewer. It keeps their secret's fingerprint and not their name, and looks them
// up at each step, so that it ends as soon as that secret is replaced.
import server/listener
import ./accounts { Fingerprint }
import ./messages { Body, max_report_size }
import ./names { PaperId }
import ./protocol
import ./rejection { Rejection }
import ./state { database, save }

const max_line_size = 1_024

pub fn serve(edit connection: listener.Connection, fingerprint: Fingerprint) {
  name = database.state().accounts.identify(fingerprint)
  connection.send("OK {name}\n")

  connection.idle_timeout = forever  // A reviewer may only listen. TCP keepalive drops a dead one.
  connection.read_timeout = 30m
  loop {
    line = next_line(edit connection, fingerprint)
    body: List<u8> = if protocol.has_body(line) { read_body(edit connection) } else { [] }
    reply = match protocol.parse_reviewer_command(line, body) {
      :papers => list_papers(fingerprint)
      :report(paper, text) => commit_report(fingerprint, paper, text)
      :quit => return connection.send("BYE quit\n")
    } catch Rejection(reason) {
      if reason.ends_connection { fail reason }
      protocol.error_line(reason)
    }

    connection.send(reply)
  }
}

// Waits for the reviewer's next command, and fails if their secret is replaced first.
fn next_line(edit connection: listener.Connection, fingerprint: Fingerprint) -> List<u8> {
  loop {
    _ = database.state().accounts.identify(fingerprint)
    news = database.watch(state => state.accounts.owner_of(fingerprint) is none) catch failure {
      Log.line("can't watch for news: {failure}")
      fail listener.EndReason.aborted
    }

    connection.mark_idle()
    return connection.read_line_or(max_line_size, news.key, () => news.is_due()) else continue
  }
}

fn read_body(edit connection: listener.Connection) -> List<u8> {
  var body = List<u8>()
  loop {
    line = connection.read_line(max_report_size + 1)  // It may have a doubled dot.
    body.extend(protocol.parse_body_line(line) else break)
    if body.size > max_report_size { fail listener.EndReason.too_long }
    body.push('\n')
  }

  _ = body.pop()  // The last line's break isn't part of the text.
  body
}

fn list_papers(fingerprint: Fingerprint) -> Text {
  state = database.state()
  protocol.listing(state.papers.seats_of(state.accounts.identify(fingerprint)))
}

fn commit_report(fingerprint: Fingerprint, paper: PaperId, body: Body) -> Text {
  number = save(state => {
    state.papers.commit_report(paper, state.accounts.identify(fingerprint), body)
  })

  "OK {number}\n"
}
