// Sends a session the messages that it follows, and reads its lines in between.
import server/listener
import server/saved_state
import ./editor_feed { EditorFeed }
import ./messages { max_comment_size }
import ./names { Name, PaperId }
import ./papers { Papers, Pass }
import ./protocol { Part }
import ./rejection { Rejection }
import ./session { Session }
import ./state { database, State }
import ./upload { Upload }

const max_line_size = max_comment_size + 1_024
const max_silence = 30m

// Whether that's the latest state that was read from the disk. It has only what's been synced, so a
// report that's still being written unlocks nothing.
pub spec fn is_synced(state: State) -> Bool {
  last saved_state.Database<State>.state(_) returned saved and identical(saved.value, state)
}

// The same for that state's papers.
pub spec fn has_synced(papers: Papers) -> Bool {
  last saved_state.Database<State>.state(_) returned saved and identical(saved.papers, papers)
}

// ## Sending messages

// How many messages have been counted as sent.
spec fn fetched() -> Int {
  Session.advance.calls.count(call => call.result is some(some(_)))
}

// Whether the paper was found to have lapsed, and so is no longer followed.
spec fn was_dropped(paper: PaperId) -> Bool { Session.advance(_, _, paper) returned none }

// Sends the messages that are waiting now. Later ones are left for the next call, so that a busy
// paper can't keep this client's commands from being read.
pub fn send_backlog(edit session: Session, edit connection: listener.Connection) {
  // **Blind review.** A message only goes out if it's on disk, and so is a report on the same paper
  // by the reviewer whose current secret the session has. They're on the paper in that same state,
  // and haven't been taken off it since this connection began following.
  claim before send_message(_, pass) {
    paper = pass.paper
    last saved_state.Database<State>.state(_) returned saved
      and saved.papers.stored(paper, pass.number) is not none
      and any reviewer: Name {
        saved.accounts.has_secret(reviewer, (old session).fingerprint)
          and saved.papers.blinds(paper, reviewer) is none
          and (old session).feed.cursor(paper)?.stint == saved.papers.stint(paper, reviewer)
      }
  }

  // Each message that's counted as sent is sent, once, before the next is fetched.
  claim before Session.advance { send_message.calls.size == fetched() }
  claim if succeeds {
    send_message.calls.size == fetched() and send_message never failed
  }

  claim before send_message(_, pass) { last Session.advance returned some(next) and next == pass }
  claim never uses network except [send_message]

  // Unless the connection ends, every paper that it follows is brought up to date, or has lapsed.
  claim before Session.backlog(_, state) { is_synced(state) }
  claim if succeeds {
    any Session.backlog(_, state) returned _ {
      every paper: PaperId {
        if (old session).feed.position(paper) is some(before) {
          session.feed.position(paper) == max(before, state.papers.latest(paper))
            or was_dropped(paper)
            or any reviewer: Name {
              (old session).is_for(state, reviewer)
                and (old session).feed.has_lapsed(state.papers, reviewer, paper)
            }
        }
      }
    }
  }

  backlog = session.backlog(database.state())
  for done, (paper, count) in backlog {
    invariant every i in 0..backlog.size {
      (each, waiting) = backlog[i]
      (i < done and was_dropped(each))
        or ((old session).feed.position(each) is some(before)
          and session.feed.position(each) == before + if i < done { waiting } else { 0 })
    }

    invariant every other: PaperId {
      backlog.any(item => item.0 == other)
        or session.feed.position(other) == (old session).feed.position(other)
    }

    invariant every other: PaperId {
      session.feed.cursor(other) is none
        or session.feed.cursor(other)?.stint == (old session).feed.cursor(other)?.stint
    }

    spec start = session.feed
    for sent in 0..count {
      invariant start.position(paper) is some(before)
        and session.feed.position(paper) == before + sent
        and session.feed.cursor(paper)?.stint == start.cursor(paper)?.stint
      invariant every other: PaperId {
        other == paper or session.feed.cursor(other) == start.cursor(other)
      }

      pass = session.advance(database.state(), paper) else break
      send_message(edit connection, pass)
    }
  }
}

// How many of an editor's messages have been counted as sent.
spec fn fetched_for_editor() -> Int {
  EditorFeed.advance.calls.count(call => call.result is some(some(_)))
}

// The same for an editor, except that a sweep may leave some papers for the next calls.
pub fn send_news(edit feed: EditorFeed, edit connection: listener.Connection) {
  // A message only goes out if it's on disk.
  claim before send_message(_, pass) {
    last saved_state.Database<State>.state(_) returned saved
      and saved.papers.stored(pass.paper, pass.number) is not none
  }

  // Each message that's counted as sent is sent, once, before the next is fetched.
  claim before EditorFeed.advance { send_message.calls.size == fetched_for_editor() }
  claim if succeeds {
    send_message.calls.size == fetched_for_editor() and send_message never failed
  }

  claim before send_message(_, pass) {
    last EditorFeed.advance returned some(next) and next == pass
  }

  claim never uses network except [send_message]

  // Unless the connection ends, every paper in the backlog is brought up to date.
  claim before EditorFeed.take_backlog(_, papers) { has_synced(papers) }
  claim if succeeds {
    any EditorFeed.take_backlog returned backlog {
      every (paper, latest) in backlog { feed.position(paper) is some(sent) and sent >= latest }
    }
  }

  backlog = feed.take_backlog(database.state().papers)
  for (paper, latest) in backlog {
    loop {
      pass = feed.advance(database.state().papers, paper, latest) else break
      send_message(edit connection, pass)
    }
  }
}

// Sends a message a part at a time, so that a client that stops reading ties up only one part. The
// state is read afresh for each, since holding an old one would waste memory too.
fn send_message(edit connection: listener.Connection, pass: Pass) {
  // It sends that message's parts from the disk, once and in order, and stops after the last.
  claim before part_of(state, asked, index) {
    is_synced(state) and asked == pass and index == listener.Connection.send.calls.size
  }

  claim before listener.Connection.send(_, bytes) {
    last part_of(_, _, index) returned part
      and bytes == part.bytes
      and index == listener.Connection.send.calls.size
  }

  claim if succeeds {
    last part_of(_, _, index) returned part
      and part.is_last
      and listener.Connection.send.calls.size == index + 1
  }

  var index = 0
  loop {
    invariant listener.Connection.send.calls.size == index

    part = part_of(database.state(), pass, index)
    connection.send(part.bytes)
    connection.flush()
    if part.is_last { return connection.mark_idle() }
    index += 1
  }
}

// Returns one part of what's sent for a message, counting from 0.
pub fn part_of(state: State, pass: Pass, index: Size) -> Part {
  claim state.papers.stored(pass.paper, pass.number) is some(message)
    and result == protocol.delivery_part(pass.paper, pass.number, message, index)

  state.papers.read(
    pass,
    message => protocol.delivery_part(pass.paper, pass.number, message, index),
  )
}

// ## Reading

// What a wait for input needs to know about whoever has signed in.
pub trait Client {
  // Whether they may stay silent between commands for ever. TCP keepalive drops a dead connection.
  may_only_listen(self) -> Bool uses nothing

  // Whether there may be something to send them.
  should_wake(self, state: State) -> Bool uses nothing

  is_shut_out(self, state: State) -> Bool uses nothing
}

pub Session is Client {
  fn may_only_listen(self) -> Bool { true }
  fn should_wake(self, state: State) -> Bool { @has_news(state) }
  fn is_shut_out(self, state: State) -> Bool { @is_revoked(state) }
}

pub EditorFeed is Client {
  fn may_only_listen(self) -> Bool { not @is_empty() }
  fn should_wake(self, state: State) -> Bool { @may_have_news(state.papers) }

  // The editors' secrets only change when the server restarts.
  fn is_shut_out(self, _state: State) -> Bool { false }
}

fn watch(test: pure fn(State) -> Bool) -> saved_state.Watch {
  database.watch(state => test(state)) catch failure {
    Log.line("can't watch for news: {failure}")
    fail listener.EndReason.aborted
  }
}

// Returns false if the watch comes due first.
fn wait_for_input(
  edit connection: listener.Connection,
  watched: saved_state.Watch,
  timeout: Duration,
) -> Bool {
  match connection.wait_for_input_or(watched.key, timeout, () => watched.is_due()) {
    :input => true
    :condition_met => false
    :timed_out => fail listener.EndReason.idle
  }
}

// The start of a line whose end hasn't arrived. Input is always taken as it comes, since when
// memory is short the listener drops clients who pause in one of its own reads.
pub type Unfinished { bytes: List<u8> = [], deadline: MonotonicTime? = none }

pub fn Unfinished.new() -> Unfinished { Unfinished {} }

fn Unfinished.take_input(edit self, edit connection: listener.Connection) {
  size = connection.buffered_size()
  if size == 0 { return }

  // The last byte may be the CR of a CR LF.
  if @bytes.size + size > max_line_size + 1 { fail listener.EndReason.too_long }
  @bytes.extend(connection.buffered())
  connection.skip(size)
  @deadline = Clock.monotonic() + max_silence
}

// The line's break has to have arrived.
fn Unfinished.finish(edit self, edit connection: listener.Connection) -> List<u8> {
  var line = replace(edit self, Unfinished()).bytes
  line.extend(connection.read_until('\n', max_line_size + 1))
  if line.ends_with("\r") { _ = line.pop() }
  if line.size > max_line_size { fail listener.EndReason.too_long }
  line
}

// Returns the next line, or none if there may be something to send first.
pub fn wait_for_line(
  client: any Client,
  edit connection: listener.Connection,
  edit unfinished: Unfinished,
) -> List<u8>? {
  connection.flush()  // Replies that were held back would take up memory too.
  if unfinished.bytes.is_empty() { connection.mark_idle() }
  while not connection.buffered().has('\n') {
    unfinished.take_input(edit connection)
    timeout = match unfinished.deadline {
      some(deadline) => deadline - Clock.monotonic()
      none => if client.may_only_listen() { forever } else { max_silence }
    }

    news = watch(state => client.should_wake(state))
    if not wait_for_input(edit connection, news, timeout) { return none }
  }

  unfinished.finish(edit connection)
}

// Messages wait until the report or letter has arrived, but a reset doesn't.
pub fn read_body(client: any Client, edit connection: listener.Connection) -> Upload {
  var upload = Upload()
  loop {
    connection.skip(upload.add(connection.buffered()))
    if upload.is_whole { return upload }

    reset = watch(state => client.is_shut_out(state))
    if not wait_for_input(edit connection, reset, max_silence) {
      if client.is_shut_out(database.state()) { fail Rejection.denied }
    }
  }
}
