// Tests of how an editor reads and joins a discussion, against the real main.
import server/scenarios { set_disk_fault, wait }
import ./client { assign, receive, report, send, sign_in_editor }
import ./panel { with_panel }

with scenarios

test "an editor's listing counts each paper's reviewers, reports and messages, in order of id" {
  with_panel(_ => {
    for paper in ["p_", "p1", "o", "p-"] { _ = assign(paper, "cy") }
    _ = report("ann", "p", "Yes.")
    _ = report("bob", "p", "No.")
    _ = send("ann", "COMMENT p Why?")
    _ = report("cy", "p1", "Maybe.")
    expect send("editor", "PAPERS")
      == "OK 5\n| o 1 0 0\n| p 3 2 3\n| p- 1 0 0\n| p1 1 1 1\n| p_ 1 0 0\n"
    expect send("editor", "PAPERS p") == "ERR bad\n"
  })
}

test "a listing that's read slowly shows the papers as they were when it began" {
  set_time_limit(120s)
  with_panel(_ => {
    ids = List.filled_by(2_000, i => "q{i.zero_pad(63)}")
    for i, id in ids { _ = assign(id, ["ann", "bob", "cy"][i % 3]) }

    // The slow disk holds the listings back until this client has stopped reading.
    sign_in_editor("slow")
    set_disk_fault(:slow(10s))
    expect send("slow", "ENROLL di\nPAPERS\nPAPERS") == ""
    set_disk_fault(:ok)
    wait(20s)

    _ = assign("z", "cy")
    lines = "| p 3 0 0\n" + ids.map(id => "| {id} 1 0 0\n").join("")
    expect receive("slow").cut('\n').1 == "OK 2001\n{lines}OK 2002\n{lines}| z 1 0 0\n"
  })
}
