// Tests of the reviewer's commands, against the real main.
import tasks
import server/scenarios { close }
import ./client { assign, enroll, receive, report, send, send_raw, sign_in, sign_in_editor }
import ./main

with scenarios

data Member { secret: Text, pseudonym: Text }
data Panel { ann: Member, bob: Member, cy: Member }

fn join(name: Str) -> Member {
  secret = enroll(name)
  sign_in(name, secret)
  Member { secret, pseudonym: assign("p", name) }
}

// Starts the server with three reviewers who are assigned to the paper p, and signed in.
fn with_panel(scenario: fn(Panel)) {
  scenarios.run(main.main, settings: client.settings, () => {
    sign_in_editor()
    scenario(Panel { ann: join("ann"), bob: join("bob"), cy: join("cy") })
  })
}

fn has_committed(name: Str) -> Bool {
  send("editor", "ROSTER p")
    .lines()
    .any(line => line.contains(" {name} ") and line.ends_with("committed"))
}

test "a report is final, and only the same one can be sent again" {
  with_panel(panel => {
    expect report("ann", "p", "Accept.") == "OK 1\n"
    expect report("ann", "p", "Reject.") == "ERR final\n"
    expect report("ann", "p", "Accept.") == "OK 1\n"
    expect send("ann", "PAPERS") == "OK 1\n| p {panel.ann.pseudonym} committed\n"
    expect send("bob", "PAPERS") == "OK 1\n| p {panel.bob.pseudonym} pending\n"
  })
}

test "of two reports that one reviewer sends at once, just one is committed" {
  with_panel(panel => {
    expect send("laptop", "REVIEWER {panel.ann.secret}") == "OK ann\n"
    replies = simulate(only: [], () => tasks.map(["ann", "laptop"], on => report(on, "p", on)))
    expect replies.sorted() == ["ERR final\n", "OK 1\n"]
  })
}

test "a refused report commits nothing, and its lines aren't run as commands" {
  with_panel(_ => {
    expect report("ann", "other", "QUIT") == "ERR unassigned\n"
    for paper in ["", "P", "p extra"] { expect report("ann", paper, "QUIT") == "ERR bad\n" }
    for text in ["", " \n\u{a0}", "a\rb", "\u{1b}[2J", "a\u{2028}b"] {
      expect report("ann", "p", text) == "ERR text\n"
    }

    expect send_raw("ann", concat(["REPORT p\n", [0xff], "\n.\n"])) == "ERR text\n"
    expect not has_committed("ann")
  })
}

test "a report that's cut off isn't committed" {
  with_panel(_ => {
    expect send_raw("ann", "REPORT p\nThe first half\n.") == ""
    close("ann")
    expect not has_committed("ann")
  })
}

test "a report isn't committed if the secret is replaced while it arrives" {
  with_panel(_ => {
    expect send("ann", "REPORT p\nForged.") == ""
    _ = send("editor", "RESET ann")
    expect send("ann", ".") == "ERR denied\n[closed]"
    expect not has_committed("ann")
  })
}

test "a report may have 256 KiB, counting the breaks between its lines" {
  with_panel(_ => {
    half = "x".repeat(128 << 10)
    expect report("ann", "p", "{half}\n{half}") == "ERR too_long\n[closed]"
    expect not has_committed("ann")
    expect report("bob", "p", "{half}\n{half[1..]}") == "OK 1\n"
  })
}
