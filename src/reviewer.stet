// A reviewer's connection. It reads their commands, and sends what session.stet makes of them.
import server/listener
import server/saved_state
import ./accounts { Fingerprint }
import ./delivery { is_synced, part_of, send_backlog }
import ./messages { Body }
import ./names { Name, PaperId }
import ./papers { Stint }
import ./protocol { ReviewerCommand }
import ./requests { read_request, Unfinished }
import ./session { Session }
import ./state { database, has_saved, save, State }

pub fn serve(edit connection: listener.Connection, fingerprint: Fingerprint) {
  // Everything that's read or written is done with the secret that signed in.
  claim before Session.reviewer(session, _) { session.fingerprint == fingerprint }

  // Only the client can skip or repeat messages, and nothing replaces its session.
  claim never uses Session.follow except [answer]
  claim Session.new.calls.size <= 1

  // Nothing is sent but what these functions made, so a new kind of line has to be added here, and
  // to blindness.stet if it reads the state.
  claim before listener.Connection.send(_, bytes) {
    bytes == "BYE quit\n"
      or (last Session.greeting returned text and bytes == text)
      or (last answer returned some(text) and bytes == text)
      or (last protocol.error_line returned text and bytes == text)
      or (last part_of returned part and bytes == part.bytes)
  }

  // The one plain read is of a line that has arrived. Any other would go on waiting after the
  // secret had been replaced.
  claim never uses network except [
    listener.Connection.send,
    listener.Connection.flush,
    Unfinished.finish,
    listener.Connection.wait_for_input_or,
  ]

  var session = Session(fingerprint), unfinished = Unfinished()
  connection.send(session.greeting(database.state()))

  loop {
    send_backlog(edit session, edit connection)
    request = read_request(session, edit connection, edit unfinished) else continue
    is_staying = request.reply(edit connection, (_, line, text) => {
      answer(edit session, protocol.parse_reviewer_command(line, text))
    })

    if not is_staying { return }
  }
}

// Whether that's the result of a change that has been synced.
spec fn is_saved(reply: Text) -> Bool { saved_state.Database<State>.change<Text> returned reply }

// Runs a command and returns its reply, or none if the client is leaving.
fn answer(edit session: Session, command: ReviewerCommand) -> Text? {
  claim before Session.list_papers(_, state) { is_synced(state) }
  claim before Session.follow(_, state, paper, after) {
    is_synced(state) and command == :follow(paper, after)
  }

  // The reply is the session's own, for what was asked, and a change is on disk before its "OK".
  claim if succeeds and result is some(reply) {
    match command {
      :papers => Session.list_papers returned reply
      :report(paper, text) => Session.commit_report(_, _, paper, text) returned (reply, _)
        and saved_state.Database<State>.change<(Text, Stint)> returned (reply, _)
      :comment(paper, text) =>
        Session.add_comment(_, _, paper, text) returned reply and is_saved(reply)
      :follow(paper, after) => Session.follow(_, _, paper, after) returned reply
      :quit => false
    }
  }

  claim if succeeds { (result is none) == (command is :quit) }

  // Only the session or the store can refuse a command, and what has been saved is never refused.
  claim if fails {
    match command {
      :papers => Session.list_papers failed
      :report(_, _) | :comment(_, _) => saved_state.Database<State>.change failed
      :follow(_, _) => Session.follow failed
      :quit => false
    }
  }

  claim if fails { not has_saved() }

  match command {
    :papers => session.list_papers(database.state())
    :report(paper, text) => commit_report(edit session, paper, text)
    :comment(paper, text) => save(state => session.add_comment(edit state, paper, text))
    :follow(paper, after) => session.follow(database.state(), paper, after)
    :quit => none
  }
}

fn commit_report(edit session: Session, paper: PaperId, body: Body) -> Text {
  // Committing starts the paper's feed from its first message, or leaves it where it was if it's
  // already followed in this stint.
  claim if succeeds {
    any Session.commit_report returned (_, stint) {
      was = (old session).feed.cursor(paper)
      session.feed.cursor(paper)?.stint == stint
        and session.feed.position(paper) == if was?.stint == stint { was?.last_sent } else { 0 }
    }
  }

  (reply, stint) =
    save(text_size: body.size, state => session.commit_report(edit state, paper, body))
  session.start_feed(paper, stint)
  reply
}
