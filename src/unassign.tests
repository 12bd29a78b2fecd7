// Tests of how an editor takes a reviewer off a paper and puts them back, against the real main.
import server/scenarios
import ./client {
  assign, crash, decide, enroll, message, receive, reconnect, report, send, unassign,
}
import ./panel { editor_commented, first_line, with_panel }

with scenarios

test "a reviewer who is taken off is refused and unlisted, also after a restart" {
  with_panel(panel => {
    unassign("p", "cy")
    if each(false, true) {
      crash()
      reconnect("cy", panel.cy.secret)
    }

    expect send("cy", "PAPERS") == "OK 0\n"
    expect report("cy", "p", "Maybe.") == "ERR unassigned\n"
    for request in ["FOLLOW p 0", "COMMENT p x"] {
      expect send("cy", request) == "ERR unassigned\n"
    }

    expect send("editor", "ROSTER p")
      == "OK 2\n| ann {panel.ann.pseudonym} pending\n| bob {panel.bob.pseudonym} pending\n"
    expect send("editor", "PAPERS") == "OK 1\n| p 2 0 0\n"
  })
}

test "their connections go on with their other papers, and what they wrote stays" {
  with_panel(panel => {
    _ = assign("q", "ann")
    bob_on_q = assign("q", "bob")
    for name in ["ann", "bob"] {
      for paper in ["p", "q"] { _ = report(name, paper, "From {name}.") }
    }

    _ = send("laptop", "REVIEWER {panel.ann.secret}\nFOLLOW p 0\nFOLLOW q 0")
    _ = receive("ann")

    unassign("p", "ann")
    for on in ["ann", "laptop", "bob", "cy"] { expect receive(on) == "" }
    expect first_line(send("bob", "COMMENT p x")) == "OK 3"
    expect first_line(send("bob", "COMMENT q y")) == "OK 3"
    for on in ["ann", "laptop"] {
      expect receive(on) == message("q", 3, bob_on_q, "comment", "y")
    }

    expect send("editor", "PAPERS") == "OK 2\n| p 2 1 3\n| q 2 2 3\n"
    expect report("cy", "p", "Maybe.")
      == "OK 4\n"
        + panel.ann.reported(1, "From ann.")
        + panel.bob.reported(2, "From bob.")
        + panel.bob.commented(3, "x")
        + panel.cy.reported(4, "Maybe.")
  })
}

test "the refusals come in order, and only a reviewer's attempt ends a session" {
  with_panel(_ => {
    _ = enroll("di")
    for arguments in ["", "p", "p ann x", "P zed", "p9 Ann"] {
      expect send("editor", "UNASSIGN {arguments}") == "ERR bad\n"
    }

    expect send("editor", "UNASSIGN p zed\nUNASSIGN p9 ann") == "ERR missing\n".repeat(2)
    expect send("editor", "UNASSIGN p cy\nUNASSIGN p cy") == "OK\nERR unassigned\n"
    expect send("ann", "UNASSIGN p bob") == "ERR unknown\n[closed]"

    expect decide("editor", "p 0 reject", "No.") == "OK 1\n"
    expect send("editor", "UNASSIGN p bob") == "ERR closed\n"
    expect send("editor", "UNASSIGN p di\nUNASSIGN p cy") == "ERR unassigned\n".repeat(2)
    expect send("editor", "UNASSIGN p zed") == "ERR missing\n"

    // Someone who was off by then can't come back, and isn't told of the decision.
    expect send("editor", "ASSIGN p cy") == "ERR closed\n"
    expect send("cy", "PAPERS") == "OK 0\n" and report("cy", "p", "Maybe.") == "ERR unassigned\n"
  })
}

test "a paper still exists when its last reviewer goes" {
  with_panel(panel => {
    _ = report("ann", "p", "Yes.")
    for name in ["ann", "bob", "cy"] { unassign("p", name) }
    expect send("editor", "ROSTER p") == "OK 0\n"
    expect send("editor", "PAPERS") == "OK 1\n| p 0 0 1\n"
    expect send("editor", "UNASSIGN p ann") == "ERR unassigned\n"
    expect send("editor", "FOLLOW p 0") == "OK 1\n{panel.ann.reported(1, "Yes.")}"
    expect send("editor", "COMMENT p x") == "OK 2\n{editor_commented(2, "x")}"
    expect decide("editor", "p 2 reject", "No.") == "OK 3\nMESSAGE p 3 editor reject 1\n| No.\n"
    expect receive("ann") == ""
  })
}

test "a report isn't committed if its reviewer is taken off while it arrives" {
  with_panel(_ => {
    expect send("cy", "REPORT p\nMaybe.") == ""
    unassign("p", "cy")
    expect send("cy", ".") == "ERR unassigned\n"
    expect send("cy", "PAPERS") == "OK 0\n"
    expect send("editor", "PAPERS") == "OK 1\n| p 2 0 0\n"
  })
}

test "a reviewer who is put back has their seat as it was, and has to follow the paper again" {
  with_panel(panel => {
    (first, second) = (panel.ann.reported(1, "Yes."), panel.bob.reported(2, "No."))
    _ = report("ann", "p", "Yes.")
    for name in ["ann", "cy"] { unassign("p", name) }
    _ = report("bob", "p", "No.")

    expect assign("p", "ann") == panel.ann.pseudonym and assign("p", "cy") == panel.cy.pseudonym
    expect send("editor", "PAPERS") == "OK 1\n| p 3 2 2\n"
    expect send("cy", "FOLLOW p 0") == "ERR blind\n"
    expect send("ann", "PAPERS") == "OK 1\n| p {panel.ann.pseudonym} committed\n"
    expect report("ann", "p", "No.") == "ERR final\n"
    if each(false, true) {
      expect send("ann", "FOLLOW p 1") == "OK 2\n{second}"
    } else {
      expect report("ann", "p", "Yes.") == "OK 1\n{first}{second}"
    }
  })
}
