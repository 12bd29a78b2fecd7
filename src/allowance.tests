// Tests of the limit on the total size of one reviewer's comments, against the real main.
import tasks
import server/scenarios { set_disk_fault }
import ./client { assign, crash, lose_power, receive, reconnect, report, send, value_of }
import ./panel { first_line, with_panel }

with scenarios

// Sends that many comments from Ann, each of that size, and returns the last one's reply.
fn comment(paper: Str, count: Int, size: Int) -> Text {
  var reply = ""
  for _ in 0..count {
    reply = first_line(send("ann", "COMMENT {paper} {"x".repeat(size)}"))
  }

  reply
}

// Ann is on p, q, r and s. She reports on the first two, and leaves one byte of her 4 MiB unused.
fn leave_one_byte() {
  for paper in ["q", "r", "s"] { _ = assign(paper, "ann") }
  for paper in ["p", "q"] { _ = report("ann", paper, "Yes.") }
  expect comment("p", 200, 16_384) == "OK 201"
  expect comment("q", 55, 16_384) == "OK 56"
  expect comment("q", 1, 16_383) == "OK 57"
}

fn use_up_allowance() {
  leave_one_byte()
  expect send("ann", "COMMENT q é") == "ERR quota\n"
  expect first_line(send("ann", "COMMENT q x")) == "OK 58"
  expect send("ann", "COMMENT p x") == "ERR quota\n"
}

test "a reviewer's comments may total 4 MiB, and that stops nothing else and nobody else" {
  with_panel(panel => {
    use_up_allowance()
    expect send("ann", "COMMENT r x") == "ERR blind\n"
    expect send("ann", "COMMENT other x") == "ERR unassigned\n"
    expect send("ann", "COMMENT p \r\r") == "ERR text\n"
    expect send("ann", "COMMENT P x") == "ERR bad\n"
    expect first_line(report("ann", "s", "x".repeat(256 << 10))) == "OK 1"

    expect first_line(report("bob", "p", "No.")) == "OK 202"
    expect first_line(send("bob", "COMMENT p Why?")) == "OK 203"
    expect receive("ann") == panel.bob.reported(202, "No.") + panel.bob.commented(203, "Why?")
    expect comment("p", 1, 16_385) == "ERR too_long"
  })
}

test "the total outlasts a new secret and a restart" {
  with_panel(_ => {
    use_up_allowance()
    secret = value_of(send("editor", "RESET ann"))
    crash()
    reconnect("ann", secret)
    expect send("ann", "COMMENT p x") == "ERR quota\n"

    replay = send("ann", "FOLLOW q 0")
    expect first_line(replay) == "OK 58" and replay.count("\nMESSAGE q ") == 58
  })
}

test "a comment that doesn't fit on the disk uses nothing up" {
  with_panel(_ => {
    leave_one_byte()
    set_disk_fault(:full)
    expect send("ann", "COMMENT q x") == "ERR try_later\n"
    set_disk_fault(:ok)
    expect comment("q", 1, 1) == "OK 58"
  })
}

test "whatever fails, two comments can't share the last byte, and it's only gone if one is saved" {
  set_time_limit(120s)
  with_panel(panel => {
    leave_one_byte()
    expect send("laptop", "REVIEWER {panel.ann.secret}") == "OK ann\n"
    replies = simulate(() => tasks.map(["ann", "laptop"], on => send(on, "COMMENT q x")))

    lose_power()
    reconnect("ann", panel.ann.secret)
    expect send("ann", "FOLLOW q 59") == "ERR ahead\n"
    if send("ann", "FOLLOW q 58") == "OK 58\n" {
      expect send("ann", "COMMENT p x") == "ERR quota\n"
    } else {
      expect replies.all(reply => not reply.contains("OK") and not reply.contains("ERR quota"))
      expect send("ann", "COMMENT p x") == "OK 202\n"
    }
  })
}
