// Helpers for the tests that run the real main on a simulated network, disk and clock.
import server/scenarios { close, kill, power_loss, start, write_bytes }

pub const editor_secret = "0123456789abcdef0123456789abcdef"
pub const settings: List<Str> = ["--listen", "127.0.0.1:8090", "EDITORS=eve:{editor_secret}"]

// Sends text on the named connection, and returns all that comes back. That ends in "[closed]" if
// the server hung up, and the next use of the name then opens a new connection.
pub fn send_raw(connection: Str, bytes: [u8]) -> Text {
  reply = write_bytes(connection, bytes, 2s)
  "{reply.bytes().utf8_lossy()}{if reply.is_closed() { "[closed]" } else { "" }}"
}

pub fn send(connection: Str, request: Str) -> Text { send_raw(connection, "{request}\n") }

// Returns what the server has sent without being asked.
pub fn receive(connection: Str) -> Text { send_raw(connection, "") }

// Returns what follows "OK" in a reply of one line.
pub fn value_of(reply: Str) -> Text {
  reply.strip_prefix("OK ")?.strip_suffix("\n") else panic("the reply was {reply}")
}

pub fn sign_in_editor(connection: Str = "editor") {
  expect send(connection, "EDITOR {editor_secret}") == "OK\n"
}

// Returns the new reviewer's secret.
pub fn enroll(name: Str) -> Text { value_of(send("editor", "ENROLL {name}")) }

// Signs in on a connection that has the reviewer's name.
pub fn sign_in(name: Str, secret: Str) { expect send(name, "REVIEWER {secret}") == "OK {name}\n" }

pub fn reconnect(name: Str, secret: Str) {
  close(name)
  sign_in(name, secret)
}

// This and `lose_power` start the server again, and sign the editor back in. Only a loss of power
// loses what wasn't synced.
pub fn crash() {
  kill()
  restart([])
}

pub fn lose_power(arguments: List<Text> = []) {
  power_loss()
  restart(arguments)
}

fn restart(arguments: List<Text>) {
  start(arguments)
  close("editor")
  sign_in_editor()
}

// Returns the reviewer's pseudonym.
pub fn assign(paper: Str, name: Str) -> Text { value_of(send("editor", "ASSIGN {paper} {name}")) }

pub fn report(connection: Str, paper: Str, text: Str) -> Text {
  send(connection, "REPORT {paper}\n{text}\n.")
}

// The arguments are the paper, the last message that was read and the verdict.
pub fn decide(connection: Str, arguments: Str, letter: Str) -> Text {
  send(connection, "DECIDE {arguments}\n{letter}\n.")
}

pub fn unassign(paper: Str, name: Str) {
  expect send("editor", "UNASSIGN {paper} {name}") == "OK\n"
}

// What a follower is sent for a message of one line.
pub fn message(paper: Str, number: Int, author: Str, kind: Str, text: Str) -> Text {
  "MESSAGE {paper} {number} {author} {kind} 1\n| {text}\n"
}

pub fn without_messages(text: Str) -> Text {
  text.lines()
    .filter(line => not line.starts_with("MESSAGE ") and not line.starts_with("| "))
    .join("\n")
}

pub fn without_replies(text: Str) -> Text {
  text.lines().filter(line => not line.starts_with("OK ")).map(line => "{line}\n").join("")
}
