// Tests of how an editor decides a paper, and of what that closes, against the real main.
import server/scenarios { close }
import ./client {
  assign, crash, decide, enroll, receive, reconnect, report, send, send_raw, sign_in,
  sign_in_editor,
}
import ./panel { editor_commented, Panel, with_panel }

with scenarios

const letter = "Add a control.\n..and resubmit."
const decision = "MESSAGE p 4 editor revise 2\n| Add a control.\n| .and resubmit.\n"

// Leaves p with three messages, which all but Cy have read. Di is only enrolled.
fn discuss() {
  sign_in("di", enroll("di"))
  _ = send("editor", "FOLLOW p 0")
  _ = report("ann", "p", "Yes.")
  _ = send("editor", "COMMENT p Is the sample enough?")
  _ = report("bob", "p", "No.")
  for on in ["ann", "editor"] { _ = receive(on) }
}

fn with_closed_paper(scenario: fn(Panel)) {
  with_panel(panel => {
    discuss()
    expect decide("editor", "p 3 revise", letter) == "OK 4\n{decision}"
    for on in ["ann", "bob"] { expect receive(on) == decision }
    scenario(panel)
  })
}

test "a decision has to name the latest message" {
  with_panel(_ => {
    discuss()
    for last in [0, 2] {
      expect decide("editor", "p {last} revise", letter) == "ERR stale\n"
    }

    expect decide("editor", "p 4 revise", letter) == "ERR ahead\n"
    expect receive("ann") == "" and send("editor", "PAPERS") == "OK 1\n| p 3 2 3\n"

    expect decide("editor", "p 3 revise", letter) == "OK 4\n{decision}"
    expect send("editor", "PAPERS") == "OK 0\n"
  })
}

test "a report that arrives while the letter is being written makes it stale" {
  with_panel(panel => {
    expect send("editor", "FOLLOW p 0\nDECIDE p 0 reject\nNobody replied.") == "OK 0\n"
    _ = report("ann", "p", "Yes.")
    expect send("editor", ".") == "ERR stale\n{panel.ann.reported(1, "Yes.")}"
  })
}

test "a closed paper stays closed after a restart, and only repeats and replays work" {
  with_closed_paper(panel => {
    crash()
    reconnect("ann", panel.ann.secret)

    for last in [3, 0, 9] {
      expect decide("editor", "p {last} revise", letter) == "OK 4\n"
    }

    for last in [3, 4, 9] {
      expect decide("editor", "p {last} accept", letter) == "ERR final\n"
      expect decide("editor", "p {last} revise", "{letter} ") == "ERR final\n"
    }

    for on in ["ann", "editor"] { expect send(on, "COMMENT p x") == "ERR closed\n" }
    expect send("editor", "ASSIGN p di") == "ERR closed\n"
    expect assign("p", "cy") == panel.cy.pseudonym

    expect send("ann", "PAPERS") == "OK 1\n| p {panel.ann.pseudonym} committed closed\n"

    (third, first) = (panel.bob.reported(3, "No."), panel.ann.reported(1, "Yes."))
    for on in ["ann", "editor"] { expect send(on, "FOLLOW p 2") == "OK 4\n{third}{decision}" }
    expect report("ann", "p", "Yes.") == "OK 1\n" and report("ann", "p", "No.") == "ERR final\n"
    expect send("ann", "FOLLOW p 0")
      == "OK 4\n{first}{editor_commented(2, "Is the sample enough?")}{third}{decision}"
  })
}

test "a reviewer who hadn't committed stays blind for good" {
  with_closed_paper(panel => {
    expect send("cy", "PAPERS") == "OK 1\n| p {panel.cy.pseudonym} pending closed\n"
    expect send("editor", "ROSTER p").ends_with("| cy {panel.cy.pseudonym} pending\n")
    expect report("cy", "p", "Maybe.") == "ERR closed\n"
    for request in ["FOLLOW p 0", "FOLLOW p 99", "COMMENT p x"] {
      expect send("cy", request) == "ERR blind\n"
    }

    expect report("di", "p", "Maybe.") == "ERR unassigned\n"
  })
}

test "a closed paper counts towards its reviewer's 1,000 for good" {
  set_time_limit(120s)
  with_panel(_ => {
    for i in 1..=999 { _ = assign("q{i}", "ann") }
    expect decide("editor", "p 0 reject", "No.") == "OK 1\n"
    expect send("editor", "ASSIGN r ann") == "ERR quota\n"
    expect send("editor", "UNASSIGN p ann") == "ERR closed\n"
    expect send("editor", "ROSTER r") == "ERR missing\n"
  })
}

test "a malformed command on a closed paper is refused for that" {
  with_closed_paper(_ => {
    for on in ["ann", "editor"] {
      expect send(on, "COMMENT p\nCOMMENT p \u{200b}") == "ERR bad\nERR text\n"
    }

    expect report("cy", "p", " ") == "ERR text\n"
    expect decide("editor", "p 3 revise", " ") == "ERR text\n"
    expect decide("editor", "p x revise", letter) == "ERR bad\n"
    expect send("editor", "ASSIGN p nobody") == "ERR missing\n"
    expect send("di", "COMMENT p x") == "ERR unassigned\n"
  })
}

test "a refused decision closes nothing, and its letter isn't run as commands" {
  with_panel(_ => {
    for arguments in [
      "p 0 maybe", "p 0 Accept", "p 0 report", "p -1 accept", "P 0 accept", "p 0", "p 0 accept x",
      "",
    ] {
      expect decide("editor", arguments, "ENROLL zed") == "ERR bad\n"
    }

    expect decide("editor", "p9 0 reject", "ENROLL zed") == "ERR missing\n"
    for text in ["", " ", "a\rb"] { expect decide("editor", "p 0 reject", text) == "ERR text\n" }
    expect decide("ann", "p 0 accept", "Yes.") == "ERR unknown\n[closed]"

    expect send_raw("editor", "DECIDE p 0 reject\nThe first half\n.") == ""
    close("editor")
    sign_in_editor()
    expect send("editor", "PAPERS") == "OK 1\n| p 3 0 0\n"
    _ = enroll("zed")
  })
}

test "a letter may have 256 KiB, and deciding starts no feed" {
  with_panel(_ => {
    longest = "x".repeat(256 << 10)
    expect decide("editor", "p 0 reject", "{longest}x") == "ERR too_long\n[closed]"
    sign_in_editor()
    expect decide("editor", "p 0 reject", longest) == "OK 1\n"
    expect send("editor", "FOLLOW p 0") == "OK 1\nMESSAGE p 1 editor reject 1\n| {longest}\n"
  })
}
