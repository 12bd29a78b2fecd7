// Reads each command of a client who has signed in, with any report or letter that follows it, and
// sends the reply.
import server/listener
import server/saved_state
import ./editor_feed { EditorFeed }
import ./memory { HeldText }
import ./messages { max_comment_size, max_report_size }
import ./protocol
import ./rejection { Rejection }
import ./session { Session }
import ./state { database, State }

const max_line_size = max_comment_size + 1_024
const max_silence = 30m

// How reading differs between a reviewer and an editor.
pub trait Client {
  // Whether a report or a letter follows that line.
  starts_text(self, line: [u8]) -> Bool uses nothing

  // Whether they may stay silent between commands for ever. TCP keepalive drops a dead connection.
  may_only_listen(self) -> Bool uses nothing

  // Whether there may be something to send them.
  should_wake(self, state: State) -> Bool uses nothing

  is_shut_out(self, state: State) -> Bool uses nothing
}

pub Session is Client {
  fn starts_text(self, line: [u8]) -> Bool { protocol.starts_report(line) }
  fn may_only_listen(self) -> Bool { true }
  fn should_wake(self, state: State) -> Bool { @has_news(state) }
  fn is_shut_out(self, state: State) -> Bool { @is_revoked(state) }
}

pub EditorFeed is Client {
  fn starts_text(self, line: [u8]) -> Bool { protocol.starts_letter(line) }
  fn may_only_listen(self) -> Bool { not @is_empty() }

  fn should_wake(self, state: State) -> Bool {
    claim result == @may_have_news(state.papers)

    @may_have_news(state.papers)
  }

  // The editors' secrets only change when the server restarts.
  fn is_shut_out(self, _state: State) -> Bool { false }
}

// ## From a line to its reply

// A command that has arrived whole.
pub type Request { line: List<u8>, upload: Upload? }

// Returns the next command, or none if there may be something to send first.
pub fn read_request(
  client: any Client,
  edit connection: listener.Connection,
  edit unfinished: Unfinished,
) -> Request? {
  line = try wait_for_line(client, edit connection, edit unfinished)
  upload = if client.starts_text(line) { read_text(client, edit connection) } else { none }
  Request { line, upload }
}

// Passes the line and any text to `run`, and sends its reply or its refusal. `run` returns none if
// the client is leaving, and this then returns false.
pub fn Request.reply(
  self,
  edit connection: listener.Connection,
  run: fn(edit listener.Connection, [u8], [u8]) -> Text? fails Rejection | listener.EndReason,
) -> Bool {
  reply = match @upload {
    some(upload) => upload.run(text => run(edit connection, @line, text))
    none => run(edit connection, @line, "")
  } catch Rejection(reason) {
    if reason.ends_connection { fail reason }
    protocol.error_line(reason)
  }

  connection.send(reply else "BYE quit\n")
  reply is not none
}

// ## Lines

// The start of a line whose end hasn't arrived. Input is always taken as it comes, since when
// memory is short the listener drops clients who pause in one of its own reads.
pub type Unfinished { bytes: List<u8> = [], deadline: MonotonicTime? = none }

pub fn Unfinished.new() -> Unfinished { Unfinished {} }

fn Unfinished.take_input(edit self, edit connection: listener.Connection) {
  size = connection.buffered_size()
  if size == 0 { return }

  // The last byte may be the CR of a CR LF.
  if @bytes.size + size > max_line_size + 1 { fail listener.EndReason.too_long }
  @bytes.extend(connection.buffered())
  connection.skip(size)
  @deadline = Clock.monotonic() + max_silence
}

// The line's break has to have arrived.
fn Unfinished.finish(edit self, edit connection: listener.Connection) -> List<u8> {
  var line = replace(edit self, Unfinished()).bytes
  line.extend(connection.read_until('\n', max_line_size + 1))
  if line.ends_with("\r") { _ = line.pop() }
  if line.size > max_line_size { fail listener.EndReason.too_long }
  line
}

fn wait_for_line(
  client: any Client,
  edit connection: listener.Connection,
  edit unfinished: Unfinished,
) -> List<u8>? {
  connection.flush()  // Replies that were held back would take up memory too.
  if unfinished.bytes.is_empty() { connection.mark_idle() }
  while not connection.buffered().has('\n') {
    unfinished.take_input(edit connection)
    timeout = match unfinished.deadline {
      some(deadline) => deadline - Clock.monotonic()
      none => if client.may_only_listen() { forever } else { max_silence }
    }

    news = watch(state => client.should_wake(state))
    if not wait_for_input(edit connection, news, timeout) { return none }
  }

  unfinished.finish(edit connection)
}

// ## Reports and letters

// Messages wait until the report or letter has arrived, but a reset doesn't.
fn read_text(client: any Client, edit connection: listener.Connection) -> Upload {
  var upload = Upload {}
  loop {
    connection.skip(upload.add(connection.buffered()))
    if upload.is_whole { return upload }

    reset = watch(state => client.is_shut_out(state))
    if not wait_for_input(edit connection, reset, max_silence) {
      if client.is_shut_out(database.state()) { fail Rejection.denied }
    }
  }
}

// Collects a text from whatever pieces it arrives in. If there's no memory for it, it's still read
// to its end, so that the session can go on.
unique type Upload {
  text: HeldText = :small([]),  // It ends with its last line's break, which isn't part of it.
  size: Size = 0,  // What the size of `text` would be if it hadn't been dropped.
  undecided: List<u8> = [],  // The last few bytes, which may be a closing dot or part of a CR LF.
  is_mid_line: Bool = false,
  is_whole: Bool = false,
}

// Takes input up to the end of the closing dot's line, and returns how many bytes that was.
fn Upload.add(edit self, input: [u8]) -> Int {
  var taken = 0
  while taken < input.size and not @is_whole {
    (piece, rest) = input[taken..].cut('\n')
    line = concat([@undecided, piece])
    if rest is none { @pause_line(line) } else { @end_line(line) }
    taken += piece.size + if rest is none { 0 } else { 1 }
  }

  taken
}

fn Upload.pause_line(edit self, line: [u8]) {
  // It takes two bytes to tell what a dot at the start of a line means.
  decided = if line.size > 2 { line.size - 1 } else { 0 }
  if decided > 0 { @extend_line(line[..decided]) }
  @undecided = copy line[decided..]
}

fn Upload.end_line(edit self, line: [u8]) {
  @extend_line(line.strip_suffix("\r") else line)
  @undecided.clear()
  @is_mid_line = false
  if not @is_whole { @keep("\n") }
}

fn Upload.extend_line(edit self, bytes: [u8]) {
  text = (if @is_mid_line { some(bytes) } else { protocol.parse_body_line(bytes) }) else {
    @is_whole = true
    return
  }

  if @size + text.size > max_report_size { fail Rejection.too_long }
  @keep(text)
  @is_mid_line = true
}

fn Upload.keep(edit self, bytes: [u8]) {
  @size += bytes.size
  @text.extend(bytes)
}

// Passes the whole text to `command`, or refuses if memory is short.
fn Upload.run<R: Owned, E>(self, command: fn([u8]) -> R fails E | Rejection) -> R {
  @text.run(lines => command(lines.strip_suffix("\n") else lines))
}

// ## Waiting

fn watch(test: pure fn(State) -> Bool) -> saved_state.Watch {
  database.watch(state => test(state)) catch failure {
    Log.line("can't watch for news: {failure}")
    fail listener.EndReason.aborted
  }
}

// Returns false if the watch comes due first.
fn wait_for_input(
  edit connection: listener.Connection,
  watched: saved_state.Watch,
  timeout: Duration,
) -> Bool {
  match connection.wait_for_input_or(watched.key, timeout, () => watched.is_due()) {
    :input => true
    :condition_met => false
    :timed_out => fail listener.EndReason.idle
  }
}
