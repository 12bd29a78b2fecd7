// Tests of the reviewer's commands, against the real main.
import tasks
import server/scenarios { close, wait }
import ./client { assign, receive, report, send, send_raw, sign_in }
import ./panel { first_line, has_committed, with_panel }

with scenarios

test "a reviewer gets nothing until they commit, and then gets earlier and live reports" {
  with_panel(panel => {
    (first, second, third) =
      (panel.ann.reported(1, "Yes."), panel.bob.reported(2, "No."), panel.cy.reported(3, "Maybe."))
    expect report("ann", "p", "Yes.") == "OK 1\n{first}"
    expect receive("bob") == ""

    expect report("bob", "p", "No.") == "OK 2\n{first}{second}"
    expect receive("ann") == second and receive("cy") == ""

    expect report("cy", "p", "Maybe.") == "OK 3\n{first}{second}{third}"
    expect receive("ann") == third and receive("bob") == third
  })
}

test "a reviewer who hasn't committed can't tell whether colleagues have written anything" {
  with_panel(_ => {
    _ = assign("hidden", "ann")
    probes = "PAPERS\nCOMMENT p Hello?\nFOLLOW p 0\nFOLLOW p 1\nFOLLOW p 99\nFOLLOW hidden 0\nFOLLOW nowhere 0"
    before = send("cy", probes)
    expect before.ends_with("ERR blind\n".repeat(4) + "ERR unassigned\n".repeat(2))

    for paper in ["p", "hidden"] { expect report("ann", paper, "Yes.").starts_with("OK 1\n") }
    expect send("ann", "COMMENT p Anyone?").starts_with("OK 2\n")
    expect send("cy", probes) == before
  })
}

test "a report on one paper unlocks no other" {
  with_panel(_ => {
    pseudonym = assign("q", "bob")
    _ = report("ann", "p", "Yes.")
    expect report("bob", "q", "No.") == "OK 1\nMESSAGE q 1 {pseudonym} report 1\n| No.\n"
    expect send("bob", "FOLLOW p 0") == "ERR blind\n" and receive("ann") == ""
  })
}

test "a reviewer who reconnects gets everything after the last message that they saw" {
  with_panel(panel => {
    _ = report("ann", "p", "Yes.")
    close("ann")
    _ = report("bob", "p", "No.")

    sign_in("ann", panel.ann.secret)
    expect send("ann", "FOLLOW p 3") == "ERR ahead\n"
    for number in ["-1", "x", "9".repeat(18), "9".repeat(30), ""] {
      expect send("ann", "FOLLOW p {number}") == "ERR bad\n"
    }

    expect send("ann", "FOLLOW p 1") == "OK 2\n{panel.bob.reported(2, "No.")}"
    _ = report("cy", "p", "Maybe.")
    third = panel.cy.reported(3, "Maybe.")
    expect receive("ann") == third

    // A replay is sent in full before the next command is run.
    expect send("ann", "FOLLOW p 2\nQUIT") == "OK 3\n{third}BYE quit\n[closed]"
  })
}

test "a report keeps its lines, and none of them can pass for the server's" {
  with_panel(panel => {
    expect report("ann", "p", "Très bien.\r\n\n..\n.05\t… \nMESSAGE p 2 x report 1\n") == """
      OK 1
      MESSAGE p 1 {panel.ann.pseudonym} report 6
      | Très bien.
      |{" "}
      | .
      | .05\t…{" "}
      | MESSAGE p 2 x report 1
      |{" "}

      """
  })
}

test "a pasted report ends at a lone dot, for good, and a leading ellipsis loses a dot" {
  with_panel(panel => {
    expect send("ann", "REPORT p\n... and so on\n.\nthe rest")
      == "OK 1\n{panel.ann.reported(1, ".. and so on")}ERR unknown\n[closed]"
    sign_in("ann", panel.ann.secret)
    expect report("ann", "p", "... and so on\n..\nthe rest") == "ERR final\n"
  })
}

test "a report can't hold a form feed, or U+10FE80 to U+10FEFF" {
  with_panel(panel => {
    for c in ['\u{c}', '\u{10fe80}', '\u{10feff}'] {
      expect report("ann", "p", "a{c}b") == "ERR text\n"
    }

    text = "a\u{10fe7f}\u{10ff00}b"
    expect report("ann", "p", text) == "OK 1\n{panel.ann.reported(1, text)}"
  })
}

test "a report is final, and only the same one can be sent again" {
  with_panel(panel => {
    expect report("ann", "p", "Accept.") == "OK 1\n{panel.ann.reported(1, "Accept.")}"
    expect report("ann", "p", "Reject.") == "ERR final\n"
    expect report("ann", "p", "Accept.") == "OK 1\n"
    expect send("ann", "PAPERS") == "OK 1\n| p {panel.ann.pseudonym} committed\n"
    expect send("bob", "PAPERS") == "OK 1\n| p {panel.bob.pseudonym} pending\n"
  })
}

test "of two reports that one reviewer sends at once, just one is committed" {
  with_panel(panel => {
    expect send("laptop", "REVIEWER {panel.ann.secret}") == "OK ann\n"
    replies = simulate(only: [], () => tasks.map(["ann", "laptop"], on => report(on, "p", on)))
    expect replies.map(reply => first_line(reply)).sorted() == ["ERR final", "OK 1"]
  })
}

test "a refused report commits nothing, and its lines aren't run as commands" {
  with_panel(_ => {
    expect report("ann", "other", "QUIT") == "ERR unassigned\n"
    for paper in ["", "P", "p extra"] { expect report("ann", paper, "QUIT") == "ERR bad\n" }
    for text in ["", " \n\u{a0}", "a\rb", "\u{1b}[2J", "a\u{2028}b"] {
      expect report("ann", "p", text) == "ERR text\n"
    }

    expect send_raw("ann", concat(["REPORT p\n", [0xff], "\n.\n"])) == "ERR text\n"
    expect not has_committed("ann")
  })
}

// Some editors save an empty file as just a byte order mark.
test "an empty file isn't a report, and unlocks nothing" {
  with_panel(_ => {
    _ = report("ann", "p", "Yes.")
    expect report("bob", "p", "\u{feff}") == "ERR text\n"
    expect not has_committed("bob")
    expect first_line(report("bob", "p", "\u{feff}No.")) == "OK 2"
  })
}

test "a report that's cut off isn't committed" {
  with_panel(_ => {
    expect send_raw("ann", "REPORT p\nThe first half\n.") == ""
    close("ann")
    expect not has_committed("ann")
  })
}

test "a report isn't committed if the secret is replaced while it arrives" {
  with_panel(_ => {
    expect send("ann", "REPORT p\nForged.") == ""
    _ = send("editor", "RESET ann")
    expect send("ann", ".") == "ERR denied\n[closed]"
    expect not has_committed("ann")
  })
}

test "replacing a secret ends a session that's partway through a report" {
  with_panel(_ => {
    expect send("ann", "REPORT p\nForged.") == ""
    _ = send("editor", "RESET ann")
    expect receive("ann") == "ERR denied\n[closed]"
  })
}

const conversation = "PAPERS\nREPORT p\nYes.\n\n..\n.\nCOMMENT p Why?\nFOLLOW p 0\n"

// Has Ann stop after any byte of a conversation, and returns whether that's inside a command.
fn stop_anywhere() -> Bool {
  sent = conversation[..each(0..=conversation.size)]
  _ = send_raw("ann", sent)
  is_in_report = sent.contains("REPORT") and not sent.contains("\n.\n")
  is_in_report or not (sent.is_empty() or sent.ends_with("\n"))
}

test "wherever a reviewer has got to, a reset ends their session at once, and nobody else's" {
  with_panel(_ => {
    _ = stop_anywhere()
    _ = send("editor", "RESET bob")
    expect receive("ann") == ""
    _ = send("editor", "RESET ann")
    expect receive("ann") == "ERR denied\n[closed]"
  })
}

test "a silent reviewer is dropped after 30 minutes, but only from inside a command" {
  with_panel(_ => {
    is_in_command = stop_anywhere()
    wait(29m, jumps: 2)
    expect receive("ann") == ""
    wait(2m, jumps: 2)
    expect receive("ann") == if is_in_command { "BYE idle\n[closed]" } else { "" }
  })
}

test "a command can pause at any byte, and messages still arrive meanwhile" {
  with_panel(panel => {
    _ = report("ann", "p", "Yes.")
    request = "FOLLOW p 2\r\n"
    at = each(1..request.size)
    expect send_raw("ann", request[..at]) == ""
    _ = report("bob", "p", "No.")
    expect receive("ann") == panel.bob.reported(2, "No.")
    expect send_raw("ann", "{request[at..]}QUIT\n") == "OK 2\nBYE quit\n[closed]"
  })
}

test "a message doesn't give a silent reviewer longer to finish a command" {
  with_panel(panel => {
    _ = report("ann", "p", "Yes.")
    expect send_raw("ann", "PAP") == ""
    wait(20m, jumps: 2)
    _ = report("bob", "p", "No.")
    wait(11m, jumps: 2)
    expect receive("ann") == "{panel.bob.reported(2, "No.")}BYE idle\n[closed]"
  })
}

test "a line's limit is the same wherever it pauses, and doesn't count its CR" {
  with_panel(_ => {
    (size, reply) = each((17_408, "ERR blind\n"), (17_409, "ERR too_long\n[closed]"))
    request = "FOLLOW p 0".pad_end(size) + each("\n", "\r\n")
    at = each(0, 9_000, 17_409)
    early = send_raw("ann", request.first_bytes(at))
    expect early + send_raw("ann", request[min(at, request.size)..]) == reply
  })
}

test "a report may have 256 KiB, counting the breaks between its lines" {
  with_panel(panel => {
    half = "x".repeat(128 << 10)
    expect report("ann", "p", "{half}\n{half}") == "ERR too_long\n[closed]"
    expect not has_committed("ann")
    expect report("bob", "p", "{half}\n{half[1..]}")
      == "OK 1\nMESSAGE p 1 {panel.bob.pseudonym} report 2\n| {half}\n| {half[1..]}\n"
  })
}

test "comments reach those who have committed at once, and the others when they do" {
  with_panel(panel => {
    _ = report("ann", "p", "Yes.")
    _ = report("bob", "p", "No.")
    _ = receive("ann")

    comment = panel.ann.commented(3, "Why  not? ")
    expect send("ann", "COMMENT p Why  not? ") == "OK 3\n{comment}"
    expect receive("bob") == comment and receive("cy") == ""
    expect report("cy", "p", "Maybe.").ends_with("{comment}{panel.cy.reported(4, "Maybe.")}")
  })
}

test "a comment has to be text, of up to 16 KiB" {
  with_panel(panel => {
    _ = report("ann", "p", "Yes.")
    for request in ["COMMENT", "COMMENT p", "COMMENT P text"] {
      expect send("ann", request) == "ERR bad\n"
    }

    for text in ["", " ", "a\rb"] { expect send("ann", "COMMENT p {text}") == "ERR text\n" }
    expect send_raw("ann", concat(["COMMENT p ", [0xff], "\n"])) == "ERR text\n"

    longest = "x".repeat(16 << 10)
    expect send("ann", "COMMENT p {longest}") == "OK 2\n{panel.ann.commented(2, longest)}"
    expect send("ann", "COMMENT p {longest}x") == "ERR too_long\n[closed]"
  })
}
