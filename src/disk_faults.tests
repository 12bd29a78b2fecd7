// Tests of the real main with a full or failing disk, crashes and power cuts.
import tasks
import server/scenarios { checkpoint, set_disk_fault }
import ./client { assign, decide, lose_power, receive, reconnect, report, send }
import ./panel { editor_commented, first_line, has_committed, with_panel }

with scenarios

test "a report that doesn't fit on the disk unlocks nothing" {
  with_panel(_ => {
    _ = report("ann", "p", "Yes.")
    set_disk_fault(:full)
    expect report("bob", "p", "No.") == "ERR try_later\n"
    expect send("bob", "FOLLOW p 0") == "ERR blind\n" and receive("ann") == ""

    set_disk_fault(:ok)
    expect first_line(report("bob", "p", "On second thought, yes.")) == "OK 2"
  })
}

// This runs many times, each with a different fault inside `simulate`: a crash, a power loss, a
// full disk or a failed sync, at each write and sync in turn.
test "whatever fails, whoever saw a colleague's report can't then commit a different one" {
  with_panel(panel => {
    _ = report("ann", "p", "Yes.")
    (first, second) = (panel.ann.reported(1, "Yes."), panel.bob.reported(2, "No."))
    _ = send("laptop", "REVIEWER {panel.bob.secret}")
    (reply, peek, pushed) = simulate(
      () => tasks.all(
        () => report("bob", "p", "No."),
        () => send("laptop", "FOLLOW p 0") + send("laptop", "FOLLOW p 0"),
        () => receive("ann"),
      )
    )

    lose_power()
    reconnect("bob", panel.bob.secret)
    if has_committed("bob") {
      expect report("bob", "p", "Yes.") == "ERR final\n"
      expect send("bob", "FOLLOW p 0") == "OK 2\n{first}{second}"
    } else {
      expect [reply, peek, pushed].all(
        seen => not seen.contains("OK") and not seen.contains("MESSAGE")
      )
      expect send("bob", "FOLLOW p 0") == "ERR blind\n"
    }
  })
}

test "whatever fails, a comment that was confirmed or shown keeps its number, and leaves no gap" {
  with_panel(panel => {
    _ = report("ann", "p", "Yes.")
    _ = report("bob", "p", "No.")
    _ = receive("ann")
    seen = simulate(() => send("ann", "COMMENT p Why?") + receive("bob"))

    reconnect("cy", panel.cy.secret)
    reply = first_line(report("cy", "p", "Maybe."))
    lose_power()
    reconnect("bob", panel.bob.secret)
    replay = send("bob", "FOLLOW p 2")
    if reply == "OK 4" {
      expect replay == "OK 4\n{panel.ann.commented(3, "Why?")}{panel.cy.reported(4, "Maybe.")}"
    } else {
      expect reply == "OK 3" and replay == "OK 3\n{panel.cy.reported(3, "Maybe.")}"
      expect not seen.contains("OK") and not seen.contains("MESSAGE")
    }
  })
}

test "whatever fails, a report that's confirmed on its second try is on disk" {
  with_panel(panel => {
    _ = report("ann", "p", "Yes.")
    seen = simulate(() => {
      first_try = report("bob", "p", "No.")
      first_try
        + send("laptop", "REVIEWER {panel.bob.secret}\nREPORT p\nNo.\n.").trim_prefix("OK bob\n")
    })

    lose_power()
    expect has_committed("bob") or not (seen.contains("OK") or seen.contains("MESSAGE"))
  })
}

test "whatever fails, a report that's refused isn't committed, unless the reply was `uncertain`" {
  with_panel(_ => {
    reply = simulate(() => report("bob", "p", "No."))

    lose_power()
    if reply.starts_with("ERR") and not reply.starts_with("ERR uncertain\n") {
      expect not has_committed("bob")
    }
  })
}

test "whatever fails, an editor's comment that was confirmed or shown is kept" {
  with_panel(_ => {
    _ = report("ann", "p", "Yes.")
    seen = simulate(() => send("editor", "COMMENT p Why?") + receive("ann"))

    lose_power()
    replay = send("editor", "FOLLOW p 1")
    if replay == "OK 1\n" {
      expect not seen.contains("OK") and not seen.contains("MESSAGE")
    } else {
      expect replay == "OK 2\n{editor_commented(2, "Why?")}"
    }
  })
}

test "whatever fails, a paper that anyone was told is closed stays closed, with nothing after it" {
  with_panel(panel => {
    _ = report("ann", "p", "Yes.")
    (reply, late, pushed) = simulate(
      () => tasks.all(
        () => decide("editor", "p 1 accept", "Well done."),
        () => report("bob", "p", "No.") + send("bob", "PAPERS"),
        () => receive("ann"),
      )
    )

    lose_power()
    replay = send("editor", "FOLLOW p 1")
    if replay == "OK 2\nMESSAGE p 2 editor accept 1\n| Well done.\n" {
      expect not reply.starts_with("ERR") or reply.starts_with("ERR uncertain\n")
      expect not has_committed("bob") and not late.contains("MESSAGE")
    } else {
      expect replay == "OK 1\n" or replay == "OK 2\n{panel.bob.reported(2, "No.")}"
      expect not reply.contains("OK") and not pushed.contains("editor")
      expect not late.contains("ERR closed") and not late.contains(" closed\n")
    }
  })
}

test "a decision that doesn't fit on the disk closes nothing" {
  with_panel(_ => {
    set_disk_fault(:full)
    expect decide("editor", "p 0 reject", "No.") == "ERR try_later\n"
    set_disk_fault(:ok)
    expect first_line(report("ann", "p", "Yes.")) == "OK 1"
  })
}

test "a full disk refuses RESET and UNASSIGN, while reading goes on" {
  with_panel(panel => {
    _ = report("ann", "p", "Yes.")
    set_disk_fault(:full)
    for request in ["RESET ann", "UNASSIGN p ann"] {
      expect send("editor", request) == "ERR try_later\n"
    }

    expect send("ann", "FOLLOW p 0") == "OK 1\n{panel.ann.reported(1, "Yes.")}"

    set_disk_fault(:ok)
    expect send("editor", "UNASSIGN p ann") == "OK\n"
    expect send("ann", "FOLLOW p 0") == "ERR unassigned\n"
  })
}

test "a change whose sync fails is `uncertain`" {
  with_panel(_ => {
    set_disk_fault(:error)
    expect report("bob", "p", "No.") == "ERR uncertain\n"
  })
}

test "whatever fails, a pseudonym that an editor was told stays the reviewer's" {
  with_panel(_ => {
    replies = simulate(() => send("editor", "ASSIGN q ann\nASSIGN q ann"))

    lose_power()
    pseudonym = assign("q", "ann")
    expect replies.lines().all(line => not line.starts_with("OK") or line == "OK {pseudonym}")
  })
}

test "whatever fails, a secret that an editor was told is replaced stays dead" {
  with_panel(panel => {
    reply = simulate(() => send("editor", "RESET ann"))

    lose_power()
    if reply.starts_with("OK") {
      expect send("thief", "REVIEWER {panel.ann.secret}") == "ERR denied\n[closed]"
      expect send("laptop", "REVIEWER {first_line(reply).trim_prefix("OK ")}") == "OK ann\n"
    }
  })
}

test "whatever fails, a reviewer who anyone was told is off a paper stays off" {
  with_panel(panel => {
    (reply, peek) = simulate(
      () => tasks.all(
        () => send("editor", "UNASSIGN p ann"),
        () => send("ann", "PAPERS") + report("ann", "p", "Yes."),
      )
    )

    lose_power()
    reconnect("ann", panel.ann.secret)
    if send("ann", "PAPERS") == "OK 0\n" {
      expect not reply.starts_with("ERR") or reply.starts_with("ERR uncertain\n")
    } else {
      expect not reply.contains("OK") and not peek.contains("OK 0\n")
      expect not peek.contains("ERR unassigned")
    }
  })
}

test "the log has no secret and nothing that a reviewer wrote" {
  with_panel(panel => {
    since = checkpoint()
    reconnect("ann", panel.ann.secret)
    set_disk_fault(:full)
    expect report("ann", "p", "Confidential.") == "ERR try_later\n"
    expect since.was_logged("can't save")
    for text in [panel.ann.secret, "Confidential"] { expect not since.was_logged(text) }
  })
}
