// Collects the text of a report or a letter, from whatever pieces it arrives in. If there's no
// memory for it, it's still read to its end, so that the session can go on.
import ./memory { HeldText }
import ./messages { max_report_size }
import ./protocol
import ./rejection { Rejection }

pub unique type Upload {
  text: HeldText = :small([]),  // It ends with its last line's break, which isn't part of it.
  size: Size = 0,  // What the size of `text` would be if it hadn't been dropped.
  undecided: List<u8> = [],  // The last few bytes, which may be a closing dot or part of a CR LF.
  is_mid_line: Bool = false,
  pub readonly is_whole: Bool = false,
}

pub fn Upload.new() -> Upload { Upload {} }

// Takes input up to the end of the closing dot's line, and returns how many bytes that was.
pub fn Upload.add(edit self, input: [u8]) -> Int {
  var taken = 0
  while taken < input.size and not @is_whole {
    (piece, rest) = input[taken..].cut('\n')
    line = concat([@undecided, piece])
    if rest is none { @pause_line(line) } else { @end_line(line) }
    taken += piece.size + if rest is none { 0 } else { 1 }
  }

  taken
}

fn Upload.pause_line(edit self, line: [u8]) {
  // It takes two bytes to tell what a dot at the start of a line means.
  decided = if line.size > 2 { line.size - 1 } else { 0 }
  if decided > 0 { @extend_line(line[..decided]) }
  @undecided = copy line[decided..]
}

fn Upload.end_line(edit self, line: [u8]) {
  @extend_line(line.strip_suffix("\r") else line)
  @undecided.clear()
  @is_mid_line = false
  if not @is_whole { @keep("\n") }
}

fn Upload.extend_line(edit self, bytes: [u8]) {
  text = (if @is_mid_line { some(bytes) } else { protocol.parse_body_line(bytes) }) else {
    @is_whole = true
    return
  }

  if @size + text.size > max_report_size { fail Rejection.too_long }
  @keep(text)
  @is_mid_line = true
}

fn Upload.keep(edit self, bytes: [u8]) {
  @size += bytes.size
  @text.extend(bytes)
}

// Passes the whole text to `command`, or refuses if memory is short.
pub fn Upload.run<R: Owned, E>(self, command: fn([u8]) -> R fails E | Rejection) -> R {
  @text.run(lines => command(lines.strip_suffix("\n") else lines))
}
