// Sends a connection the messages that it follows.
import server/listener
import server/saved_state
import ./editor_feed { EditorFeed }
import ./names { Name, PaperId }
import ./papers { Papers, Pass }
import ./protocol { Part }
import ./session { Session }
import ./state { database, State }

// Whether that's the latest state that was read from the disk. It has only what's been synced, so a
// report that's still being written unlocks nothing.
pub spec fn is_synced(state: State) -> Bool {
  last saved_state.Database<State>.state(_) returned saved and identical(saved.value, state)
}

// The same for that state's papers.
pub spec fn has_synced(papers: Papers) -> Bool {
  last saved_state.Database<State>.state(_) returned saved and identical(saved.papers, papers)
}

// ## To a reviewer

// How many messages have been counted as sent.
spec fn fetched() -> Int {
  Session.advance.calls.count(call => call.result is some(some(_)))
}

// Whether the paper was found to have lapsed, and so is no longer followed.
spec fn was_dropped(paper: PaperId) -> Bool { Session.advance(_, _, paper) returned none }

// Sends the messages that are waiting now. Later ones are left for the next call, so that a busy
// paper can't keep this client's commands from being read.
pub fn send_backlog(edit session: Session, edit connection: listener.Connection) {
  // **Blind review.** A message only goes out if it's on disk, and so is a report on the same paper
  // by the reviewer whose current secret the session has. They're on the paper in that same state,
  // and haven't been taken off it since this connection began following.
  claim before send_message(_, pass) {
    paper = pass.paper
    last saved_state.Database<State>.state(_) returned saved
      and saved.papers.message_spec(paper, pass.number) is not none
      and any reviewer: Name {
        saved.accounts.has_secret(reviewer, (old session).fingerprint)
          and saved.papers.refusal_to_read(paper, reviewer) is none
          and (old session).feed.cursor(paper)?.stint == saved.papers.stint_spec(paper, reviewer)
      }
  }

  // Each message that's counted as sent is sent, once, before the next is fetched.
  claim before Session.advance { send_message.calls.size == fetched() }
  claim if succeeds {
    send_message.calls.size == fetched() and send_message never failed
  }

  claim before send_message(_, pass) { last Session.advance returned some(next) and next == pass }
  claim never uses network except [send_message]

  // Unless the connection ends, every paper that it follows is brought up to date, or has lapsed.
  claim before Session.backlog(_, state) { is_synced(state) }
  claim if succeeds {
    any Session.backlog(_, state) returned _ {
      every paper: PaperId {
        if (old session).feed.position(paper) is some(before) {
          session.feed.position(paper) == max(before, state.papers.latest_spec(paper))
            or was_dropped(paper)
            or any reviewer: Name {
              (old session).is_for(state, reviewer)
                and (old session).feed.has_lapsed(state.papers, reviewer, paper)
            }
        }
      }
    }
  }

  backlog = session.backlog(database.state())
  for done, (paper, count) in backlog {
    invariant every i in 0..backlog.size {
      (each, waiting) = backlog[i]
      (i < done and was_dropped(each))
        or ((old session).feed.position(each) is some(before)
          and session.feed.position(each) == before + if i < done { waiting } else { 0 })
    }

    invariant every other: PaperId {
      backlog.any(item => item.0 == other)
        or session.feed.position(other) == (old session).feed.position(other)
    }

    invariant every other: PaperId {
      session.feed.cursor(other) is none
        or session.feed.cursor(other)?.stint == (old session).feed.cursor(other)?.stint
    }

    spec start = session.feed
    for sent in 0..count {
      invariant start.position(paper) is some(before)
        and session.feed.position(paper) == before + sent
        and session.feed.cursor(paper)?.stint == start.cursor(paper)?.stint
      invariant every other: PaperId {
        other == paper or session.feed.cursor(other) == start.cursor(other)
      }

      pass = session.advance(database.state(), paper) else break
      send_message(edit connection, pass)
    }
  }
}

// ## To an editor

// How many of an editor's messages have been counted as sent.
spec fn fetched_for_editor() -> Int {
  EditorFeed.advance.calls.count(call => call.result is some(some(_)))
}

// The same for an editor, except that a sweep may leave some papers for the next calls.
pub fn send_news(edit feed: EditorFeed, edit connection: listener.Connection) {
  proved require feed.is_on_track()

  // A message only goes out if it's on disk.
  claim before send_message(_, pass) {
    last saved_state.Database<State>.state(_) returned saved
      and saved.papers.message_spec(pass.paper, pass.number) is not none
  }

  // Each message that's counted as sent is sent, once, before the next is fetched.
  claim before EditorFeed.advance { send_message.calls.size == fetched_for_editor() }
  claim if succeeds {
    send_message.calls.size == fetched_for_editor() and send_message never failed
  }

  claim before send_message(_, pass) {
    last EditorFeed.advance returned some(next) and next == pass
  }

  claim never uses network except [send_message]

  // Unless the connection ends, every paper that it follows is brought up to date, or a sweep comes
  // nearer to it.
  claim before EditorFeed.take_backlog(_, papers) { has_synced(papers) }
  claim if succeeds {
    any EditorFeed.take_backlog(_, papers) returned _ {
      every paper: PaperId {
        if (old feed).can_trust(papers) and (old feed).position(paper) is some(before) {
          feed.position(paper) == max(before, papers.latest_spec(paper))
            or (feed.position(paper) == before and feed.is_nearing(old feed, paper))
        }
      }
    }
  }

  claim if succeeds { feed.is_on_track() }

  backlog = feed.take_backlog(database.state().papers)
  spec start = feed
  for done, (paper, latest) in backlog {
    invariant send_message.calls.size == fetched_for_editor() and send_message never failed
    invariant feed.has_only_sent(start, backlog)
    invariant every i in 0..done { feed.position(backlog[i].0) == backlog[i].1 }

    loop {
      invariant send_message.calls.size == fetched_for_editor() and send_message never failed
      invariant feed.has_only_sent(start, backlog)
      invariant every i in 0..done { feed.position(backlog[i].0) == backlog[i].1 }

      pass = feed.advance(database.state().papers, paper, latest) else break
      send_message(edit connection, pass)
    }
  }
}

// ## One message

// Sends a message a part at a time, so that a client that stops reading ties up only one part. The
// state is read afresh for each, since holding an old one would waste memory too.
fn send_message(edit connection: listener.Connection, pass: Pass) {
  // It sends that message's parts from the disk, once and in order, and stops after the last.
  claim before part_of(state, asked, index) {
    is_synced(state) and asked == pass and index == listener.Connection.send.calls.size
  }

  claim before listener.Connection.send(_, bytes) {
    last part_of(_, _, index) returned part
      and bytes == part.bytes
      and index == listener.Connection.send.calls.size
  }

  claim if succeeds {
    last part_of(_, _, index) returned part
      and part.is_last
      and listener.Connection.send.calls.size == index + 1
  }

  var index = 0
  loop {
    invariant listener.Connection.send.calls.size == index

    part = part_of(database.state(), pass, index)
    connection.send(part.bytes)
    connection.flush()
    if part.is_last { return connection.mark_idle() }
    index += 1
  }
}

// Returns one part of what's sent for a message, counting from 0.
pub fn part_of(state: State, pass: Pass, index: Size) -> Part {
  claim state.papers.message_spec(pass.paper, pass.number) is some(message)
    and result == protocol.delivery_part(pass.paper, pass.number, message, index)

  state.papers.read(
    pass,
    message => protocol.delivery_part(pass.paper, pass.number, message, index),
  )
}
