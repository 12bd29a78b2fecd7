// Collects the text of a report or a letter, from whatever pieces it arrives in. If there's no
// memory for it, it's still read to its end, so that the session can go on.
import runtime { Reservation }
import server/slots
import ./memory
import ./messages { max_comment_size, max_report_size }
import ./protocol
import ./rejection { Rejection }

// Any connection has room for a text as long as a comment.
type Storage = small | large(Reservation) | dropped

pub unique type Upload {
  text: List<u8> = [],
  size: Size = 0,  // What the size of `text` would be if it hadn't been dropped.
  storage: Storage = :small,
  undecided: List<u8> = [],  // The last few bytes, which may be a closing dot or part of a CR LF.
  is_mid_line: Bool = false,
  pub readonly is_whole: Bool = false,
}

pub fn Upload.new() -> Upload { Upload {} }

// Takes input up to the end of the closing dot's line, and returns how many bytes that was.
pub fn Upload.add(edit self, input: [u8]) -> Int {
  var taken = 0
  while taken < input.size and not @is_whole {
    (piece, rest) = input[taken..].cut('\n')
    line = concat([@undecided, piece])
    if rest is none { @pause_line(line) } else { @end_line(line) }
    taken += piece.size + if rest is none { 0 } else { 1 }
  }

  taken
}

fn Upload.pause_line(edit self, line: [u8]) {
  // It takes two bytes to tell what a dot at the start of a line means.
  decided = if line.size > 2 { line.size - 1 } else { 0 }
  if decided > 0 { @extend_line(line[..decided]) }
  @undecided = copy line[decided..]
}

fn Upload.end_line(edit self, line: [u8]) {
  @extend_line(line.strip_suffix("\r") else line)
  @undecided.clear()
  @is_mid_line = false

  // The last line's break isn't part of the text.
  if @is_whole { _ = @text.pop() } else { @keep("\n") }
}

fn Upload.extend_line(edit self, bytes: [u8]) {
  text = (if @is_mid_line { some(bytes) } else { protocol.parse_body_line(bytes) }) else {
    @is_whole = true
    return
  }

  if @size + text.size > max_report_size { fail Rejection.too_long }
  @keep(text)
  @is_mid_line = true
}

fn Upload.keep(edit self, bytes: [u8]) {
  @size += bytes.size
  if @storage is :small and @size > max_comment_size {
    if memory.reserve_for_upload() is some(room) {
      @storage = :large(room)
      @text.reserve(max_report_size + 1 - @text.size)  // Growing would take twice as much.
    } else {
      @storage = :dropped
      @text = []
    }
  }

  if @storage is not :dropped { @text.extend(bytes) }
}

// Passes the text to `command`, or refuses if memory is short. Checking and saving a text makes
// several copies of it, so large ones take turns. A turn never waits for a client.
pub fn Upload.run<R: Owned, E>(self, command: fn([u8]) -> R fails E | Rejection) -> R {
  match @storage {
    :small => command(@text)
    :dropped => fail Rejection.try_later
    :large(_) => slots.run_when_free("large texts", () => 1, forever, () => {
      if not memory.has_room_to_check_upload() { fail Rejection.try_later }
      command(@text)
    }) else fail Rejection.try_later
  }
}
