// Parses lines into commands. README.md lists them.
import ./names { Name }
import ./rejection { Rejection }

// The first line of a connection.
pub type SignIn = editor(secret: Text) | reviewer(secret: Text)

pub type EditorCommand = enroll(Name) | reset(Name) | quit

pub type ReviewerCommand = | quit

pub fn parse_sign_in(line: [u8]) -> SignIn {
  match line.utf8_lossy().words().list() {
    ["EDITOR", secret] => :editor(secret)
    ["REVIEWER", secret] => :reviewer(secret)
    else => fail Rejection.unknown
  }
}

pub fn parse_editor_command(line: [u8]) -> EditorCommand {
  match line.utf8_lossy().words().list() {
    ["ENROLL", name] => :enroll(parse_name(name))
    ["RESET", name] => :reset(parse_name(name))
    ["QUIT"] => :quit
    ["ENROLL" | "RESET" | "QUIT", ..] => fail Rejection.bad
    else => fail Rejection.unknown
  }
}

pub fn parse_reviewer_command(line: [u8]) -> ReviewerCommand {
  match line.utf8_lossy().words().list() {
    ["QUIT"] => :quit
    ["QUIT", ..] => fail Rejection.bad
    else => fail Rejection.unknown
  }
}

fn parse_name(word: Str) -> Name { Name.of(word) else fail Rejection.bad }

pub fn error_line(reason: Rejection) -> Text { "ERR {reason.name}\n" }
