// Tests of the real main with a bad disk, crashes, races and slow clients.
import runtime
import tasks
import server/scenarios { checkpoint, set_disk_fault, wait }
import ./client {
  assign, decide, lose_power, message, receive, reconnect, report, send, sign_in, sign_in_editor,
  unassign,
}
import ./panel { editor_commented, first_line, has_committed, Member, with_panel }

with scenarios

test "a report that's still being synced unlocks nothing, on any connection" {
  with_panel(panel => {
    _ = report("ann", "p", "Yes.")
    for on in ["laptop", "phone"] { _ = send(on, "REVIEWER {panel.bob.secret}") }

    set_disk_fault(:slow(30s))
    expect report("bob", "p", "No.") == ""
    expect report("phone", "p", "No.") == ""  // The repeat isn't confirmed ahead of the original.
    expect send("laptop", "FOLLOW p 0") == "ERR blind\n"
    expect receive("ann") == ""

    set_disk_fault(:ok)
    wait(1m)
    (first, second) = (panel.ann.reported(1, "Yes."), panel.bob.reported(2, "No."))
    for on in ["bob", "phone"] { expect receive(on) == "OK 2\n{first}{second}" }
    expect receive("ann") == second
  })
}

test "a report that doesn't fit on the disk unlocks nothing" {
  with_panel(_ => {
    _ = report("ann", "p", "Yes.")
    set_disk_fault(:full)
    expect report("bob", "p", "No.") == "ERR try_later\n"
    expect send("bob", "FOLLOW p 0") == "ERR blind\n" and receive("ann") == ""

    set_disk_fault(:ok)
    expect first_line(report("bob", "p", "On second thought, yes.")) == "OK 2"
  })
}

// This runs many times, each with a different fault inside `simulate`: a crash, a power loss, a
// full disk or a failed sync, at each write and sync in turn.
test "whatever fails, whoever saw a colleague's report can't then commit a different one" {
  with_panel(panel => {
    _ = report("ann", "p", "Yes.")
    (first, second) = (panel.ann.reported(1, "Yes."), panel.bob.reported(2, "No."))
    _ = send("laptop", "REVIEWER {panel.bob.secret}")
    (reply, peek, pushed) = simulate(
      () => tasks.all(
        () => report("bob", "p", "No."),
        () => send("laptop", "FOLLOW p 0") + send("laptop", "FOLLOW p 0"),
        () => receive("ann"),
      )
    )

    lose_power()
    reconnect("bob", panel.bob.secret)
    if has_committed("bob") {
      expect report("bob", "p", "Yes.") == "ERR final\n"
      expect send("bob", "FOLLOW p 0") == "OK 2\n{first}{second}"
    } else {
      expect [reply, peek, pushed].all(
        seen => not seen.contains("OK") and not seen.contains("MESSAGE")
      )
      expect send("bob", "FOLLOW p 0") == "ERR blind\n"
    }
  })
}

test "whatever fails, a comment that was confirmed or shown keeps its number, and leaves no gap" {
  with_panel(panel => {
    _ = report("ann", "p", "Yes.")
    _ = report("bob", "p", "No.")
    _ = receive("ann")
    seen = simulate(() => send("ann", "COMMENT p Why?") + receive("bob"))

    reconnect("cy", panel.cy.secret)
    reply = first_line(report("cy", "p", "Maybe."))
    lose_power()
    reconnect("bob", panel.bob.secret)
    replay = send("bob", "FOLLOW p 2")
    if reply == "OK 4" {
      expect replay == "OK 4\n{panel.ann.commented(3, "Why?")}{panel.cy.reported(4, "Maybe.")}"
    } else {
      expect reply == "OK 3" and replay == "OK 3\n{panel.cy.reported(3, "Maybe.")}"
      expect not seen.contains("OK") and not seen.contains("MESSAGE")
    }
  })
}

test "whatever fails, a report that's confirmed on its second try is on disk" {
  with_panel(panel => {
    _ = report("ann", "p", "Yes.")
    seen = simulate(() => {
      first_try = report("bob", "p", "No.")
      first_try
        + send("laptop", "REVIEWER {panel.bob.secret}\nREPORT p\nNo.\n.").trim_prefix("OK bob\n")
    })

    lose_power()
    expect has_committed("bob") or not (seen.contains("OK") or seen.contains("MESSAGE"))
  })
}

test "whatever fails, a report that's refused isn't committed, unless the reply was `uncertain`" {
  with_panel(_ => {
    reply = simulate(() => report("bob", "p", "No."))

    lose_power()
    if reply.starts_with("ERR") and not reply.starts_with("ERR uncertain\n") {
      expect not has_committed("bob")
    }
  })
}

test "whatever fails, an editor's comment that was confirmed or shown is kept" {
  with_panel(_ => {
    _ = report("ann", "p", "Yes.")
    seen = simulate(() => send("editor", "COMMENT p Why?") + receive("ann"))

    lose_power()
    replay = send("editor", "FOLLOW p 1")
    if replay == "OK 1\n" {
      expect not seen.contains("OK") and not seen.contains("MESSAGE")
    } else {
      expect replay == "OK 2\n{editor_commented(2, "Why?")}"
    }
  })
}

test "whatever fails, a paper that anyone was told is closed stays closed, with nothing after it" {
  with_panel(panel => {
    _ = report("ann", "p", "Yes.")
    (reply, late, pushed) = simulate(
      () => tasks.all(
        () => decide("editor", "p 1 accept", "Well done."),
        () => report("bob", "p", "No.") + send("bob", "PAPERS"),
        () => receive("ann"),
      )
    )

    lose_power()
    replay = send("editor", "FOLLOW p 1")
    if replay == "OK 2\nMESSAGE p 2 editor accept 1\n| Well done.\n" {
      expect not reply.starts_with("ERR") or reply.starts_with("ERR uncertain\n")
      expect not has_committed("bob") and not late.contains("MESSAGE")
    } else {
      expect replay == "OK 1\n" or replay == "OK 2\n{panel.bob.reported(2, "No.")}"
      expect not reply.contains("OK") and not pushed.contains("editor")
      expect not late.contains("ERR closed") and not late.contains(" closed\n")
    }
  })
}

test "a decision that's still being synced isn't confirmed, shown or given as a reason" {
  with_panel(panel => {
    _ = report("ann", "p", "Yes.")
    for on in ["same", "other"] { sign_in_editor(on) }

    set_disk_fault(:slow(30s))
    for on in ["editor", "same"] { expect decide(on, "p 1 accept", "Well done.") == "" }
    expect decide("other", "p 1 reject", "No.") == "" and report("bob", "p", "No.") == ""
    expect send("cy", "PAPERS") == "OK 1\n| p {panel.cy.pseudonym} pending\n"
    expect receive("ann") == ""

    set_disk_fault(:ok)
    wait(1m)
    for on in ["editor", "same"] { expect receive(on) == "OK 2\n" }
    expect receive("other") == "ERR final\n" and receive("bob") == "ERR closed\n"
    expect receive("ann") == "MESSAGE p 2 editor accept 1\n| Well done.\n"
  })
}

test "a decision that doesn't fit on the disk closes nothing" {
  with_panel(_ => {
    set_disk_fault(:full)
    expect decide("editor", "p 0 reject", "No.") == "ERR try_later\n"
    set_disk_fault(:ok)
    expect first_line(report("ann", "p", "Yes.")) == "OK 1"
  })
}

test "of two decisions, a report and a comment that race, a decision only wins alone" {
  with_panel(_ => {
    _ = report("ann", "p", "Yes.")
    sign_in_editor("other")
    (one, other, late, comment) = simulate(
      only: [],
      () => tasks.all(
        () => first_line(decide("editor", "p 1 accept", "Yes.")),
        () => first_line(decide("other", "p 1 reject", "No.")),
        () => first_line(report("bob", "p", "No.")),
        () => without_messages(send("ann", "COMMENT p Wait.")),
      ),
    )

    (decisions, posts) = ([one, other].sorted(), [late, comment].sorted())
    expect (decisions == ["ERR final", "OK 2"] and posts == ["ERR closed", "ERR closed"])
      or (decisions == ["ERR stale", "ERR stale"] and posts == ["OK 2", "OK 3"])
  })
}

fn without_messages(text: Str) -> Text {
  text.lines()
    .filter(line => not line.starts_with("MESSAGE ") and not line.starts_with("| "))
    .join("\n")
}

test "a full memory only refuses what would add to it" {
  with_panel(panel => {
    long = "x".repeat(20_000)
    _ = report("ann", "p", long)

    runtime.simulate_memory_shortage(true)
    for request in ["ENROLL di", "ASSIGN q ann", "COMMENT p Why?", "DECIDE p 1 accept\n{long}\n."] {
      expect send("editor", request) == "ERR try_later\n"
    }

    expect report("bob", "p", each("No.", long)) == "ERR try_later\n"
    expect report("ann", "p", long) == "OK 1\n" and report("ann", "p", "No.") == "ERR final\n"
    expect assign("p", "ann") == panel.ann.pseudonym
    unassign("p", "cy")
    expect send("editor", "RESET cy").starts_with("OK ")

    runtime.simulate_memory_shortage(false)
    expect first_line(report("bob", "p", "Yes.")) == "OK 2"
  })
}

test "with no memory to spare, an editor can follow 100 papers, and goes on hearing from those" {
  with_panel(_ => {
    for i in 1..=100 { _ = assign("q{i}", "ann") }

    runtime.simulate_memory_shortage(true)
    for i in 1..=100 { expect send("editor", "FOLLOW q{i} 0") == "OK 0\n" }
    expect send("editor", "FOLLOW p 0") == "ERR try_later\n"
    expect send("editor", "FOLLOW nowhere 0") == "ERR missing\n"
    expect send("editor", "FOLLOW q1 0") == "OK 0\n"

    runtime.simulate_memory_shortage(false)
    expect send("editor", "COMMENT p Hi.") == "OK 1\n"
    expect send("editor", "COMMENT q1 Hi.") == "OK 1\nMESSAGE q1 1 editor comment 1\n| Hi.\n"
    expect send("editor", "FOLLOW p 1") == "OK 1\n"
  })
}

test "a change whose sync fails is `uncertain`" {
  with_panel(_ => {
    set_disk_fault(:error)
    expect report("bob", "p", "No.") == "ERR uncertain\n"
  })
}

test "whatever fails, a pseudonym that an editor was told stays the reviewer's" {
  with_panel(_ => {
    replies = simulate(() => send("editor", "ASSIGN q ann\nASSIGN q ann"))

    lose_power()
    pseudonym = assign("q", "ann")
    expect replies.lines().all(line => not line.starts_with("OK") or line == "OK {pseudonym}")
  })
}

test "whatever fails, a secret that an editor was told is replaced stays dead" {
  with_panel(panel => {
    reply = simulate(() => send("editor", "RESET ann"))

    lose_power()
    if reply.starts_with("OK") {
      expect send("thief", "REVIEWER {panel.ann.secret}") == "ERR denied\n[closed]"
      expect send("laptop", "REVIEWER {first_line(reply).trim_prefix("OK ")}") == "OK ann\n"
    }
  })
}

test "a comment that races a reset is either confirmed and kept, or refused and never shown" {
  with_panel(panel => {
    _ = report("ann", "p", "Yes.")
    _ = report("bob", "p", "No.")
    _ = receive("ann")
    (reply, _) = simulate(
      only: [],
      () => tasks.all(
        () => send("ann", "COMMENT p Forged.") + receive("ann"),
        () => send("editor", "RESET ann"),
      ),
    )

    expect reply.contains("ERR denied\n[closed]")
    expect receive("bob")
      == if reply.starts_with("OK 3\n") { panel.ann.commented(3, "Forged.") } else { "" }
  })
}

test "a report that's saved along with a reset is confirmed before its session ends" {
  with_panel(_ => {
    // While Ann's report is being synced, Bob's and the reset wait, and are then synced together.
    set_disk_fault(:slow(30s))
    expect report("ann", "p", "Yes.") == ""
    expect report("bob", "p", "No.") == ""
    expect send("editor", "RESET bob") == ""

    set_disk_fault(:ok)
    wait(1m)
    expect receive("editor").starts_with("OK ") and has_committed("bob")
    expect receive("bob") == "OK 2\nERR denied\n[closed]"
  })
}

fn without_replies(text: Str) -> Text {
  text.lines().filter(line => not line.starts_with("OK ")).map(line => "{line}\n").join("")
}

test "reviewers who all write at once, during each other's replays, see one order" {
  with_panel(panel => {
    names = ["ann", "bob", "cy"]
    transcripts = simulate(only: [], () => tasks.map(names, name => {
      send(name, "REPORT p\nFrom {name}.\n.\nCOMMENT p One.\nCOMMENT p Two.") + receive(name)
    }))

    reconnect("ann", panel.ann.secret)
    replay = without_replies(send("ann", "FOLLOW p 0"))
    numbers =
      replay.lines().filter_map(line => line.strip_prefix("MESSAGE p ")?.cut(' ').0.to_int())
    expect numbers == List.filled_by(9, i => i + 1)
    for transcript in transcripts { expect without_replies(transcript) == replay }
  })
}

const long_comment = "x".repeat(16_000)

// Has Ann write far more than fits in the buffers of Bob's connection, which he doesn't read.
// Returns the messages that he's owed.
fn leave_bob_behind(ann: Member) -> Text {
  _ = report("ann", "p", "Yes.")
  _ = report("bob", "p", "No.")
  _ = receive("ann")

  var owed = ""
  for number in 3..15 {
    comment = ann.commented(number, long_comment)
    expect send("ann", "COMMENT p {long_comment}") == "OK {number}\n{comment}"
    owed.add(comment)
  }

  owed
}

test "a slow client holds up nobody, and misses nothing" {
  with_panel(panel => {
    owed = leave_bob_behind(panel.ann)
    expect receive("bob") == owed
  })
}

test "a client that stops reading is dropped, and can ask for the rest" {
  with_panel(panel => {
    owed = leave_bob_behind(panel.ann)
    wait(2m)
    arrived = receive("bob").strip_suffix("[closed]") else panic("it wasn't dropped")
    expect owed.starts_with(arrived) and arrived.size < owed.size

    whole_messages = arrived.count("x\n")
    sign_in("bob", panel.bob.secret)
    rest = without_replies(send("bob", "FOLLOW p {2 + whole_messages}"))
    expect owed.ends_with(rest) and rest.count("x\n") == 12 - whole_messages
  })
}

test "replacing a secret stops a backlog that's being sent" {
  with_panel(panel => {
    owed = leave_bob_behind(panel.ann)
    _ = send("editor", "RESET bob")
    arrived = receive("bob").strip_suffix("ERR denied\n[closed]") else panic("it wasn't refused")
    expect owed.starts_with(arrived) and arrived.size < owed.size
  })
}

test "a message that's partway out when its reader is taken off or reset still arrives whole" {
  with_panel(panel => {
    text = "x".repeat(250_000)
    _ = report("bob", "p", "No.")
    _ = report("ann", "p", text)
    (command, ending) = each(("UNASSIGN p bob", ""), ("RESET bob", "ERR denied\n[closed]"))
    expect send("editor", command).starts_with("OK")
    _ = send("ann", "COMMENT p Bob has left.")
    expect receive("bob") == panel.ann.reported(2, text) + ending
  })
}

test "being taken off stops a backlog after a whole message, and the next paper's is still sent" {
  with_panel(panel => {
    _ = leave_bob_behind(panel.ann)
    _ = receive("bob")
    pseudonym = assign("q", "bob")
    on_q = message("q", 1, pseudonym, "report", "Fine.")
    expect report("bob", "q", "Fine.") == "OK 1\n{on_q}"

    // The slow disk holds the replay back until Bob has stopped reading.
    set_disk_fault(:slow(10s))
    expect send("bob", "COMMENT q Also.\nFOLLOW p 2\nFOLLOW q 0").is_empty()
    set_disk_fault(:ok)
    wait(20s)
    unassign("p", "bob")
    _ = send("ann", "COMMENT p Bob has left.")
    if each(false, true) { _ = assign("p", "bob") }

    arrived = receive("bob")
    count = arrived.count("MESSAGE p ")
    replay = List.filled_by(count, i => panel.ann.commented(3 + i, long_comment)).join("")
    also = message("q", 2, pseudonym, "comment", "Also.")
    expect 0 < count < 12 and arrived == "OK 2\n{also}OK 14\n{replay}OK 2\n{on_q}{also}"
  })
}

test "a connection that was busy while its reviewer was off and back doesn't go on following" {
  with_panel(_ => {
    on_q = assign("q", "ann")
    _ = report("ann", "p", "Yes.")
    expect send("ann", "REPORT q\nFine.") == ""

    unassign("p", "ann")
    _ = report("bob", "p", "No.")
    _ = assign("p", "ann")
    expect send("ann", ".") == "OK 1\n" + message("q", 1, on_q, "report", "Fine.")
    _ = send("bob", "COMMENT p Ann?")
    expect receive("ann") == ""
  })
}

test "a report that's saved along with its reviewer's removal is confirmed, and starts no feed" {
  with_panel(panel => {
    sign_in_editor("other")
    is_put_back = each(false, true)

    // While Ann's report is being synced, the rest wait, and are then synced together.
    set_disk_fault(:slow(30s))
    expect report("ann", "p", "Yes.") == "" and report("bob", "p", "No.") == ""
    expect send("editor", "UNASSIGN p bob") == "" and report("cy", "p", "Maybe.") == ""
    if is_put_back { expect send("other", "ASSIGN p bob") == "" }

    set_disk_fault(:ok)
    wait(1m)
    expect receive("editor") == "OK\n" and receive("bob") == "OK 2\n"
    expect receive("other") == if is_put_back { "OK {panel.bob.pseudonym}\n" } else { "" }
  })
}

test "a removal that's still being synced isn't confirmed, but what's sent after it comes after it" {
  with_panel(panel => {
    _ = report("ann", "p", "Yes.")
    _ = report("bob", "p", "No.")
    _ = receive("ann")
    _ = send("laptop", "REVIEWER {panel.ann.secret}\nFOLLOW p 2")
    sign_in_editor("other")

    set_disk_fault(:slow(30s))
    for on in ["editor", "other"] { expect send(on, "UNASSIGN p ann") == "" }
    for on in ["ann", "bob"] { expect send(on, "COMMENT p From {on}.") == "" }

    set_disk_fault(:ok)
    wait(1m)
    expect receive("editor") == "OK\n" and receive("other") == "ERR unassigned\n"
    expect receive("ann") == "ERR unassigned\n" and receive("laptop") == ""
    expect receive("bob") == "OK 3\n{panel.bob.commented(3, "From bob.")}"
  })
}

test "of the comments that race a removal, the reviewer neither adds nor gets one that follows it" {
  with_panel(panel => {
    _ = report("ann", "p", "Yes.")
    _ = report("bob", "p", "No.")
    _ = receive("ann")
    (seen, _, _) = simulate(
      only: [],
      () => tasks.all(
        () => send("ann", "COMMENT p Mine.\nCOMMENT p Mine.\nFOLLOW p 0") + receive("ann"),
        () => send("bob", "COMMENT p One.\nCOMMENT p Two."),
        () => send("editor", "UNASSIGN p ann\nCOMMENT p Gone."),
      ),
    )

    (before, after) = send("editor", "FOLLOW p 2").cut_text("| Gone.\n")
    expect after is some(rest) and not rest.contains(panel.ann.pseudonym)
    replies = without_messages(seen).lines()
    expect replies.size == 3 and not seen.contains("[closed]")
    expect replies[..2].count(reply => reply.starts_with("OK ")) == before.count("| Mine.\n")
    expect not seen.contains("Gone.")
    for text in ["One.", "Two."] { expect before.contains(text) or not seen.contains(text) }
  })
}

test "whatever fails, a reviewer who anyone was told is off a paper stays off" {
  with_panel(panel => {
    (reply, peek) = simulate(
      () => tasks.all(
        () => send("editor", "UNASSIGN p ann"),
        () => send("ann", "PAPERS") + report("ann", "p", "Yes."),
      )
    )

    lose_power()
    reconnect("ann", panel.ann.secret)
    if send("ann", "PAPERS") == "OK 0\n" {
      expect not reply.starts_with("ERR") or reply.starts_with("ERR uncertain\n")
    } else {
      expect not reply.contains("OK") and not peek.contains("OK 0\n")
      expect not peek.contains("ERR unassigned")
    }
  })
}

test "the log has no secret and nothing that a reviewer wrote" {
  with_panel(panel => {
    since = checkpoint()
    reconnect("ann", panel.ann.secret)
    set_disk_fault(:full)
    expect report("ann", "p", "Confidential.") == "ERR try_later\n"
    expect since.was_logged("can't save")
    for text in [panel.ann.secret, "Confidential"] { expect not since.was_logged(text) }
  })
}
