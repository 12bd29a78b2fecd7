// Tests of how an editor reads and joins a discussion, against the real main.
import server/scenarios { send_sigterm, set_disk_fault, wait }
import ./client {
  assign, decide, enroll, receive, report, send, send_raw, sign_in_editor, unassign,
}
import ./panel { editor_commented, with_panel }

with scenarios

test "an editor's listing counts each paper's reviewers, reports and messages, in order of id" {
  with_panel(_ => {
    for paper in ["p_", "p1", "o", "p-"] { _ = assign(paper, "cy") }
    _ = report("ann", "p", "Yes.")
    _ = report("bob", "p", "No.")
    _ = send("ann", "COMMENT p Why?")
    _ = report("cy", "p1", "Maybe.")
    expect send("editor", "PAPERS")
      == "OK 5\n| o 1 0 0\n| p 3 2 3\n| p- 1 0 0\n| p1 1 1 1\n| p_ 1 0 0\n"
    expect send("editor", "PAPERS p") == "ERR bad\n"
  })
}

test "a listing that's read slowly shows the papers as they were when it began" {
  set_time_limit(120s)
  with_panel(_ => {
    ids = List.filled_by(2_000, i => "q{i.zero_pad(63)}")
    for i, id in ids { _ = assign(id, ["ann", "bob", "cy"][i % 3]) }

    // The slow disk holds the listings back until this client has stopped reading.
    sign_in_editor("slow")
    set_disk_fault(:slow(10s))
    expect send("slow", "ENROLL di\nPAPERS\nPAPERS") == ""
    set_disk_fault(:ok)
    wait(20s)

    _ = assign("z", "cy")
    lines = "| p 3 0 0\n" + ids.map(id => "| {id} 1 0 0\n").join("")
    expect receive("slow").cut('\n').1 == "OK 2001\n{lines}OK 2002\n{lines}| z 1 0 0\n"
  })
}

test "an editor follows a paper without reporting, and gets what its reviewers get" {
  with_panel(panel => {
    (first, second) = (panel.ann.reported(1, "Yes."), panel.bob.reported(2, "No."))
    expect send("editor", "FOLLOW p 0") == "OK 0\n"
    _ = report("ann", "p", "Yes.")
    expect receive("editor") == first

    sign_in_editor("other")
    _ = report("bob", "p", "No.")
    expect receive("editor") == second and receive("other") == ""
    expect send("other", "FOLLOW p 3") == "ERR ahead\n"
    expect send("other", "FOLLOW p 1") == "OK 2\n{second}"
    expect send("other", "FOLLOW p9 0") == "ERR missing\n"
    expect send("other", "FOLLOW p") == "ERR bad\n"
  })
}

test "a paper has a roster once it has had a reviewer, even if they've left and it's closed" {
  with_panel(_ => {
    expect send("editor", "ROSTER p9") == "ERR missing\n"
    pseudonym = assign("p9", "ann")
    expect send("editor", "ROSTER p9") == "OK 1\n| ann {pseudonym} pending\n"
    unassign("p9", "ann")
    expect send("editor", "ROSTER p9") == "OK 0\n"
    expect decide("editor", "p9 0 reject", "No.") == "OK 1\n"
    expect send("editor", "ROSTER p9") == "OK 0\n"
  })
}

test "a paper that has never had a reviewer is missing for every command but ASSIGN" {
  with_panel(_ => {
    _ = assign("ms-10", "ann")
    for paper in ["ms-1", "ms-100", "a", "z"] {
      for request in [
        "ROSTER {paper}",
        "UNASSIGN {paper} ann",
        "FOLLOW {paper} 0",
        "COMMENT {paper} Hello?",
        "DECIDE {paper} 0 reject\nNo.\n.",
      ] {
        expect send("editor", request) == "ERR missing\n"
      }
    }
  })
}

test "a silent editor is dropped after 30 minutes, unless they follow a paper between commands" {
  with_panel(_ => {
    for on in ["refused", "partway", "writing"] { sign_in_editor(on) }
    expect send("editor", "FOLLOW p 0") == "OK 0\n"
    expect send("refused", "FOLLOW p 1") == "ERR ahead\n"
    expect send_raw("partway", "FOLLOW p 0\nPAP") == "OK 0\n"
    expect send("writing", "FOLLOW p 0\nDECIDE p 0 accept\nDear author,") == "OK 0\n"

    wait(29m, jumps: 2)
    for on in ["refused", "partway", "writing"] { expect receive(on) == "" }
    wait(2m, jumps: 2)
    for on in ["refused", "partway", "writing"] { expect receive(on) == "BYE idle\n[closed]" }
    wait(48h)
    send_sigterm()
    expect receive("editor") == "BYE shutdown\n[closed]"
  })
}

test "an editor's command may have 1,024 bytes" {
  with_panel(_ => {
    expect send("editor", "ROSTER q".pad_end(1_024)) == "ERR missing\n"
    expect send("editor", "ROSTER q".pad_end(1_025)) == "ERR too_long\n[closed]"
  })
}

test "an editor's comment reaches those who have committed at once, and the others when they do" {
  with_panel(panel => {
    (first, third) = (panel.ann.reported(1, "Yes."), panel.bob.reported(3, "No."))
    second = editor_commented(2, "Is the sample enough?")
    expect send("editor", "FOLLOW p 0") == "OK 0\n"
    expect report("ann", "p", "Yes.") == "OK 1\n{first}" and receive("editor") == first

    expect send("editor", "COMMENT p Is the sample enough?") == "OK 2\n{second}"
    expect receive("ann") == second and receive("bob") == ""

    expect report("bob", "p", "No.") == "OK 3\n{first}{second}{third}"
    expect receive("editor") == third
    expect send("editor", "PAPERS") == "OK 1\n| p 3 2 3\n"
  })
}

test "an editor's comment has a reviewer's rules for text and size, and starts no feed" {
  with_panel(_ => {
    for request in ["COMMENT", "COMMENT p", "COMMENT P text"] {
      expect send("editor", request) == "ERR bad\n"
    }

    for text in ["", "\u{200b}", "a\rb"] {
      expect send("editor", "COMMENT p {text}") == "ERR text\n"
    }

    expect send("editor", "COMMENT p9 x") == "ERR missing\n"

    longest = "x".repeat(16 << 10)
    expect send("editor", "COMMENT p {longest}") == "OK 1\n"
    expect send("editor", "FOLLOW p 0") == "OK 1\n{editor_commented(1, longest)}"
    expect send("editor", "COMMENT p {longest}x") == "ERR too_long\n[closed]"
  })
}

test "a reviewer whose name is editor still writes under a pseudonym" {
  with_panel(_ => {
    expect send("impostor", "REVIEWER {enroll("editor")}") == "OK editor\n"
    pseudonym = assign("p", "editor")
    forged = "MESSAGE p 2 editor accept 1"
    _ = report("impostor", "p", "Yes.")
    expect send("impostor", "COMMENT p {forged}")
      == "OK 2\nMESSAGE p 2 {pseudonym} comment 1\n| {forged}\n"
    expect pseudonym != "editor"
  })
}
