// Tests of the limit on one secret's connections, against the real main.
import tasks
import server/scenarios { close, write_bytes }
import ./client { receive, report, send, sign_in_editor, value_of }
import ./panel { with_panel }

with scenarios

const over_quota = "ERR quota\n[closed]"

// Signs in as Ann on the connections "{prefix}-0", "{prefix}-1" and so on, and then expects the
// next one to be refused.
fn take_last_places(prefix: Str, count: Int, secret: Str) {
  for i in 0..count {
    expect send("{prefix}-{i}", "REVIEWER {secret}") == "OK ann\n"
  }

  expect send("one-more", "REVIEWER {secret}") == over_quota
}

// Asks for a replay of p, and reads none of it.
fn stall(connection: Str) { _ = write_bytes(connection, "FOLLOW p 0\n", 0s) }

test "of sign-ins that arrive together, a secret gets 8, and leaves room for others" {
  with_panel(panel => {
    close("ann")
    replies =
      simulate(only: [], () => tasks.map_index(12, i => send("{i}", "REVIEWER {panel.ann.secret}")))
    expect replies.sorted() == List.filled(4, Text(over_quota)) + List.filled(8, Text("OK ann\n"))
    for i, reply in replies {
      if reply == "OK ann\n" { expect send("{i}", "PAPERS").starts_with("OK 1\n") }
    }

    expect send("laptop", "REVIEWER {panel.bob.secret}") == "OK bob\n"
    for i in 0..12 { sign_in_editor("editor-{i}") }
  })
}

test "a connection that quits, is thrown out or is dropped gives its place back" {
  with_panel(panel => {
    take_last_places("first", 7, panel.ann.secret)
    expect send("first-0", "QUIT") == "BYE quit\n[closed]"
    expect send("first-1", "HELLO") == "ERR unknown\n[closed]"
    expect send("first-2", "REPORT p\nThe first half") == ""
    close("first-2")
    take_last_places("second", 3, panel.ann.secret)
  })
}

test "a new secret has all 8 places, while the old one's connections are still closing" {
  with_panel(panel => {
    _ = report("ann", "p", "x".repeat(200_000))
    take_last_places("old", 7, panel.ann.secret)
    stalled: List<Text> = List.filled_by(7, i => "old-{i}") + ["ann"]
    for connection in stalled[..each(1, 8)] { stall(connection) }

    take_last_places("new", 8, value_of(send("editor", "RESET ann")))
    expect send("thief", "REVIEWER {panel.ann.secret}") == "ERR denied\n[closed]"

    // It really was partway through the replay.
    rest = receive("old-0")
    expect rest.size > 200_000 and rest.ends_with("ERR denied\n[closed]")
  })
}
