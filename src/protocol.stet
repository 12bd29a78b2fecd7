// Parses lines into commands, and writes the server's lines. README.md describes both.
import unicode
import ./messages { Body, max_comment_size, Message, Number, Verdict }
import ./names { Name, PaperId }
import ./papers { Progress, Seat }
import ./rejection { Rejection }

const max_editor_line_size = 1_024  // A comment has its own limit.
const part_size = 16 << 10  // Of a message's text. With the bars, a part can be three times that.

// The first line of a connection.
pub type SignIn = editor(secret: Text) | reviewer(secret: Text)

pub type EditorCommand =
  | enroll(Name)
  | reset(Name)
  | assign(PaperId, Name)
  | unassign(PaperId, Name)
  | roster(PaperId)
  | papers
  | follow(PaperId, after: Size)
  | comment(PaperId, Body)
  | decide(PaperId, last_read: Size, Verdict, letter: Body)
  | quit

pub type ReviewerCommand =
  | papers
  | report(PaperId, Body)
  | comment(PaperId, Body)
  | follow(PaperId, after: Size)
  | quit

pub fn parse_sign_in(line: [u8]) -> SignIn {
  match line.utf8_lossy().words().list() {
    ["EDITOR", secret] => :editor(secret)
    ["REVIEWER", secret] => :reviewer(secret)
    else => fail Rejection.unknown
  }
}

pub fn parse_editor_command(line: [u8], body: [u8]) -> EditorCommand {
  if parse_comment(line) is some((paper, text)) { return :comment(paper, text) }
  if line.size > max_editor_line_size { fail Rejection.too_long }
  match line.utf8_lossy().words().list() {
    ["ENROLL", name] => :enroll(parse_name(name))
    ["RESET", name] => :reset(parse_name(name))
    ["ASSIGN", paper, name] => :assign(parse_paper(paper), parse_name(name))
    ["UNASSIGN", paper, name] => :unassign(parse_paper(paper), parse_name(name))
    ["ROSTER", paper] => :roster(parse_paper(paper))
    ["PAPERS"] => :papers
    ["FOLLOW", paper, after] => :follow(parse_paper(paper), parse_number(after))
    ["DECIDE", paper, last_read, verdict] =>
      :decide(parse_paper(paper), parse_number(last_read), parse_verdict(verdict), parse_body(body))
    ["QUIT"] => :quit
    [
      "ENROLL" | "RESET" | "ASSIGN" | "UNASSIGN" | "ROSTER" | "PAPERS" | "FOLLOW" | "COMMENT"
        | "DECIDE" | "QUIT",
      ..,
    ] => fail Rejection.bad
    else => fail Rejection.unknown
  }
}

// A body follows each of these lines. That's so even if its arguments are wrong, because the lines
// of a report or a letter must never be run as commands.
pub fn starts_report(line: [u8]) -> Bool { line.words().first() is some(word) and word == "REPORT" }

pub fn starts_letter(line: [u8]) -> Bool { line.words().first() is some(word) and word == "DECIDE" }

// Returns the text of one line of a body, or none for the lone dot that ends it.
pub fn parse_body_line(line: [u8]) -> [u8]? {
  if line == "." { none } else if line.starts_with("..") { line[1..] } else { line }
}

pub fn parse_reviewer_command(line: [u8], body: [u8]) -> ReviewerCommand {
  if parse_comment(line) is some((paper, text)) { return :comment(paper, text) }

  match line.utf8_lossy().words().list() {
    ["PAPERS"] => :papers
    ["REPORT", paper] => :report(parse_paper(paper), parse_body(body))
    ["FOLLOW", paper, after] => :follow(parse_paper(paper), parse_number(after))
    ["QUIT"] => :quit
    ["PAPERS" | "REPORT" | "COMMENT" | "FOLLOW" | "QUIT", ..] => fail Rejection.bad
    else => fail Rejection.unknown
  }
}

// Returns none for any other command. The text is the rest of the line, with its spaces as they
// are.
fn parse_comment(line: [u8]) -> (PaperId, Body)? {
  arguments = try line.strip_prefix("COMMENT ")
  (paper, rest) = arguments.cut(' ')
  text = rest else fail Rejection.bad
  if text.size > max_comment_size { fail Rejection.too_long }
  (parse_paper(paper.utf8_lossy()), parse_body(text))
}

fn parse_name(word: Str) -> Name { Name.of(word) else fail Rejection.bad }

fn parse_paper(word: Str) -> PaperId { PaperId.of(word) else fail Rejection.bad }

fn parse_number(word: Str) -> Size {
  number = word.parse_digits(10) else fail Rejection.bad
  Size.of(number) else fail Rejection.bad
}

fn parse_verdict(word: Str) -> Verdict { Verdict.from_name(word) else fail Rejection.bad }

fn parse_body(bytes: [u8]) -> Body {
  text = bytes.utf8() else fail Rejection.text
  if not text.chars.any(is_visible) { fail Rejection.text }
  Body.of(text) else fail Rejection.text
}

// This isn't part of Body's own rule, which every message that's already saved has to meet.
fn is_visible(c: Char) -> Bool { not c.is_space() and not unicode.is_default_ignorable(c) }

pub fn error_line(reason: Rejection) -> Text { "ERR {reason.name}\n" }

pub fn roster(seats: [(Text, Seat)]) -> Text {
  var reply = "OK {seats.size}\n"
  for (name, seat) in seats { reply.add("| {name} {seat.pseudonym} {status(seat)}\n") }
  reply
}

// A reviewer's own papers.
pub fn listing(seats: [(PaperId, Seat, Bool)]) -> Text {
  var reply = "OK {seats.size}\n"
  for (paper, seat, is_closed) in seats {
    reply.add("| {paper} {seat.pseudonym} {status(seat)}{if is_closed { " closed" } else { "" }}\n")
  }

  reply
}

fn status(seat: Seat) -> Str {
  if seat.report is none { "pending" } else { "committed" }
}

pub fn progress_line(progress: Progress) -> Text {
  "| {progress.paper} {progress.reviewers} {progress.reports} {progress.latest}\n"
}

// Some of the bytes that are sent for a message. It may end in the middle of a line or a character.
pub data Part { bytes: List<u8>, is_last: Bool }

// Returns one part of a message, counting from 0. Each line begins with a bar, so that no text can
// pass for a line of the server's.
pub fn delivery_part(paper: PaperId, number: Number, message: Message, index: Size) -> Part {
  rest = message.body.bytes[index * part_size..]
  is_last = rest.size <= part_size
  start = if index == 0 { "{heading(paper, number, message)}| " } else { "" }
  text = rest.first_items(part_size).replace("\n", "\n| ")
  Part { bytes: concat([start, text, if is_last { "\n" } else { "" }]), is_last }
}

// The count of lines tells a client when it has the whole message.
fn heading(paper: PaperId, number: Number, message: Message) -> Text {
  kind = match message.kind {
    :report => "report"
    :comment => "comment"
    :decision(verdict) => verdict.name
  }

  "MESSAGE {paper} {number} {message.author} {kind} {message.body.count("\n") + 1}\n"
}
