// Tests of the real main with a client that has fallen behind or stopped reading.
import server/scenarios { set_disk_fault, wait }
import ./client { assign, message, receive, report, send, sign_in, unassign, without_replies }
import ./panel { Member, with_panel }

with scenarios

const long_comment = "x".repeat(16_000)

// Has Ann write far more than fits in the buffers of Bob's connection, which he doesn't read.
// Returns the messages that he's owed.
fn leave_bob_behind(ann: Member) -> Text {
  _ = report("ann", "p", "Yes.")
  _ = report("bob", "p", "No.")
  _ = receive("ann")

  var owed = ""
  for number in 3..15 {
    comment = ann.commented(number, long_comment)
    expect send("ann", "COMMENT p {long_comment}") == "OK {number}\n{comment}"
    owed.add(comment)
  }

  owed
}

test "a slow client holds up nobody, and misses nothing" {
  with_panel(panel => {
    owed = leave_bob_behind(panel.ann)
    expect receive("bob") == owed
  })
}

test "a client that stops reading is dropped, and can ask for the rest" {
  with_panel(panel => {
    owed = leave_bob_behind(panel.ann)
    wait(2m)
    arrived = receive("bob").strip_suffix("[closed]") else panic("it wasn't dropped")
    expect owed.starts_with(arrived) and arrived.size < owed.size

    whole_messages = arrived.count("x\n")
    sign_in("bob", panel.bob.secret)
    rest = without_replies(send("bob", "FOLLOW p {2 + whole_messages}"))
    expect owed.ends_with(rest) and rest.count("x\n") == 12 - whole_messages
  })
}

test "replacing a secret stops a backlog that's being sent" {
  with_panel(panel => {
    owed = leave_bob_behind(panel.ann)
    _ = send("editor", "RESET bob")
    arrived = receive("bob").strip_suffix("ERR denied\n[closed]") else panic("it wasn't refused")
    expect owed.starts_with(arrived) and arrived.size < owed.size
  })
}

test "a message that's partway out when its reader is taken off or reset still arrives whole" {
  with_panel(panel => {
    text = "x".repeat(250_000)
    _ = report("bob", "p", "No.")
    _ = report("ann", "p", text)
    (command, ending) = each(("UNASSIGN p bob", ""), ("RESET bob", "ERR denied\n[closed]"))
    expect send("editor", command).starts_with("OK")
    _ = send("ann", "COMMENT p Bob has left.")
    expect receive("bob") == panel.ann.reported(2, text) + ending
  })
}

test "being taken off stops a backlog after a whole message, and the next paper's is still sent" {
  with_panel(panel => {
    _ = leave_bob_behind(panel.ann)
    _ = receive("bob")
    pseudonym = assign("q", "bob")
    on_q = message("q", 1, pseudonym, "report", "Fine.")
    expect report("bob", "q", "Fine.") == "OK 1\n{on_q}"

    // The slow disk holds the replay back until Bob has stopped reading.
    set_disk_fault(:slow(10s))
    expect send("bob", "COMMENT q Also.\nFOLLOW p 2\nFOLLOW q 0").is_empty()
    set_disk_fault(:ok)
    wait(20s)
    unassign("p", "bob")
    _ = send("ann", "COMMENT p Bob has left.")
    if each(false, true) { _ = assign("p", "bob") }

    arrived = receive("bob")
    count = arrived.count("MESSAGE p ")
    replay = List.filled_by(count, i => panel.ann.commented(3 + i, long_comment)).join("")
    also = message("q", 2, pseudonym, "comment", "Also.")
    expect 0 < count < 12 and arrived == "OK 2\n{also}OK 14\n{replay}OK 2\n{on_q}{also}"
  })
}
