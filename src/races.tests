// Tests of the real main with commands that race, or that arrive while a change is being synced.
import tasks
import server/scenarios { set_disk_fault, wait }
import ./client {
  assign, decide, message, receive, reconnect, report, send, sign_in_editor, unassign,
  without_messages, without_replies,
}
import ./panel { first_line, has_committed, with_panel }

with scenarios

test "a report that's still being synced unlocks nothing, on any connection" {
  with_panel(panel => {
    _ = report("ann", "p", "Yes.")
    for on in ["laptop", "phone"] { _ = send(on, "REVIEWER {panel.bob.secret}") }

    set_disk_fault(:slow(30s))
    expect report("bob", "p", "No.") == ""
    expect report("phone", "p", "No.") == ""  // The repeat isn't confirmed ahead of the original.
    expect send("laptop", "FOLLOW p 0") == "ERR blind\n"
    expect receive("ann") == ""

    set_disk_fault(:ok)
    wait(1m)
    (first, second) = (panel.ann.reported(1, "Yes."), panel.bob.reported(2, "No."))
    for on in ["bob", "phone"] { expect receive(on) == "OK 2\n{first}{second}" }
    expect receive("ann") == second
  })
}

test "a decision that's still being synced isn't confirmed, shown or given as a reason" {
  with_panel(panel => {
    _ = report("ann", "p", "Yes.")
    for on in ["same", "other"] { sign_in_editor(on) }

    set_disk_fault(:slow(30s))
    for on in ["editor", "same"] { expect decide(on, "p 1 accept", "Well done.") == "" }
    expect decide("other", "p 1 reject", "No.") == "" and report("bob", "p", "No.") == ""
    expect send("cy", "PAPERS") == "OK 1\n| p {panel.cy.pseudonym} pending\n"
    expect receive("ann") == ""

    set_disk_fault(:ok)
    wait(1m)
    for on in ["editor", "same"] { expect receive(on) == "OK 2\n" }
    expect receive("other") == "ERR final\n" and receive("bob") == "ERR closed\n"
    expect receive("ann") == "MESSAGE p 2 editor accept 1\n| Well done.\n"
  })
}

test "of two decisions, a report and a comment that race, a decision only wins alone" {
  with_panel(_ => {
    _ = report("ann", "p", "Yes.")
    sign_in_editor("other")
    (one, other, late, comment) = simulate(
      only: [],
      () => tasks.all(
        () => first_line(decide("editor", "p 1 accept", "Yes.")),
        () => first_line(decide("other", "p 1 reject", "No.")),
        () => first_line(report("bob", "p", "No.")),
        () => without_messages(send("ann", "COMMENT p Wait.")),
      ),
    )

    (decisions, posts) = ([one, other].sorted(), [late, comment].sorted())
    expect (decisions == ["ERR final", "OK 2"] and posts == ["ERR closed", "ERR closed"])
      or (decisions == ["ERR stale", "ERR stale"] and posts == ["OK 2", "OK 3"])
  })
}

test "a comment that races a reset is either confirmed and kept, or refused and never shown" {
  with_panel(panel => {
    _ = report("ann", "p", "Yes.")
    _ = report("bob", "p", "No.")
    _ = receive("ann")
    (reply, _) = simulate(
      only: [],
      () => tasks.all(
        () => send("ann", "COMMENT p Forged.") + receive("ann"),
        () => send("editor", "RESET ann"),
      ),
    )

    expect reply.contains("ERR denied\n[closed]")
    expect receive("bob")
      == if reply.starts_with("OK 3\n") { panel.ann.commented(3, "Forged.") } else { "" }
  })
}

test "a report that's saved along with a reset is confirmed before its session ends" {
  with_panel(_ => {
    // While Ann's report is being synced, Bob's and the reset wait, and are then synced together.
    set_disk_fault(:slow(30s))
    expect report("ann", "p", "Yes.") == ""
    expect report("bob", "p", "No.") == ""
    expect send("editor", "RESET bob") == ""

    set_disk_fault(:ok)
    wait(1m)
    expect receive("editor").starts_with("OK ") and has_committed("bob")
    expect receive("bob") == "OK 2\nERR denied\n[closed]"
  })
}

test "reviewers who all write at once, during each other's replays, see one order" {
  with_panel(panel => {
    names = ["ann", "bob", "cy"]
    transcripts = simulate(only: [], () => tasks.map(names, name => {
      send(name, "REPORT p\nFrom {name}.\n.\nCOMMENT p One.\nCOMMENT p Two.") + receive(name)
    }))

    reconnect("ann", panel.ann.secret)
    replay = without_replies(send("ann", "FOLLOW p 0"))
    numbers =
      replay.lines().filter_map(line => line.strip_prefix("MESSAGE p ")?.cut(' ').0.to_int())
    expect numbers == List.filled_by(9, i => i + 1)
    for transcript in transcripts { expect without_replies(transcript) == replay }
  })
}

test "a connection that was busy while its reviewer was off and back doesn't go on following" {
  with_panel(_ => {
    on_q = assign("q", "ann")
    _ = report("ann", "p", "Yes.")
    expect send("ann", "REPORT q\nFine.") == ""

    unassign("p", "ann")
    _ = report("bob", "p", "No.")
    _ = assign("p", "ann")
    expect send("ann", ".") == "OK 1\n" + message("q", 1, on_q, "report", "Fine.")
    _ = send("bob", "COMMENT p Ann?")
    expect receive("ann") == ""
  })
}

test "a report that's saved along with its reviewer's removal is confirmed, and starts no feed" {
  with_panel(panel => {
    sign_in_editor("other")
    is_put_back = each(false, true)

    // While Ann's report is being synced, the rest wait, and are then synced together.
    set_disk_fault(:slow(30s))
    expect report("ann", "p", "Yes.") == "" and report("bob", "p", "No.") == ""
    expect send("editor", "UNASSIGN p bob") == "" and report("cy", "p", "Maybe.") == ""
    if is_put_back { expect send("other", "ASSIGN p bob") == "" }

    set_disk_fault(:ok)
    wait(1m)
    expect receive("editor") == "OK\n" and receive("bob") == "OK 2\n"
    expect receive("other") == if is_put_back { "OK {panel.bob.pseudonym}\n" } else { "" }
  })
}

test "a removal that's still being synced isn't confirmed, but what's sent after it comes after it" {
  with_panel(panel => {
    _ = report("ann", "p", "Yes.")
    _ = report("bob", "p", "No.")
    _ = receive("ann")
    _ = send("laptop", "REVIEWER {panel.ann.secret}\nFOLLOW p 2")
    sign_in_editor("other")

    set_disk_fault(:slow(30s))
    for on in ["editor", "other"] { expect send(on, "UNASSIGN p ann") == "" }
    for on in ["ann", "bob"] { expect send(on, "COMMENT p From {on}.") == "" }

    set_disk_fault(:ok)
    wait(1m)
    expect receive("editor") == "OK\n" and receive("other") == "ERR unassigned\n"
    expect receive("ann") == "ERR unassigned\n" and receive("laptop") == ""
    expect receive("bob") == "OK 3\n{panel.bob.commented(3, "From bob.")}"
  })
}

test "of the comments that race a removal, the reviewer neither adds nor gets one that follows it" {
  with_panel(panel => {
    _ = report("ann", "p", "Yes.")
    _ = report("bob", "p", "No.")
    _ = receive("ann")
    (seen, _, _) = simulate(
      only: [],
      () => tasks.all(
        () => send("ann", "COMMENT p Mine.\nCOMMENT p Mine.\nFOLLOW p 0") + receive("ann"),
        () => send("bob", "COMMENT p One.\nCOMMENT p Two."),
        () => send("editor", "UNASSIGN p ann\nCOMMENT p Gone."),
      ),
    )

    (before, after) = send("editor", "FOLLOW p 2").cut_text("| Gone.\n")
    expect after is some(rest) and not rest.contains(panel.ann.pseudonym)
    replies = without_messages(seen).lines()
    expect replies.size == 3 and not seen.contains("[closed]")
    expect replies[..2].count(reply => reply.starts_with("OK ")) == before.count("| Mine.\n")
    expect not seen.contains("Gone.")
    for text in ["One.", "Two."] { expect before.contains(text) or not seen.contains(text) }
  })
}
