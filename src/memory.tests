// Tests of the real main with no memory to spare.
import runtime
import server/scenarios
import ./client { assign, report, send, unassign }
import ./panel { first_line, with_panel }

with scenarios

test "a full memory only refuses what would add to it" {
  with_panel(panel => {
    long = "x".repeat(20_000)
    _ = report("ann", "p", long)

    runtime.simulate_memory_shortage(true)
    for request in ["ENROLL di", "ASSIGN q ann", "COMMENT p Why?", "DECIDE p 1 accept\n{long}\n."] {
      expect send("editor", request) == "ERR try_later\n"
    }

    expect report("bob", "p", each("No.", long)) == "ERR try_later\n"
    expect report("ann", "p", long) == "OK 1\n" and report("ann", "p", "No.") == "ERR final\n"
    expect assign("p", "ann") == panel.ann.pseudonym
    unassign("p", "cy")
    expect send("editor", "RESET cy").starts_with("OK ")

    runtime.simulate_memory_shortage(false)
    expect first_line(report("bob", "p", "Yes.")) == "OK 2"
  })
}

test "with no memory to spare, an editor can follow 100 papers, and goes on hearing from those" {
  with_panel(_ => {
    for i in 1..=100 { _ = assign("q{i}", "ann") }

    runtime.simulate_memory_shortage(true)
    for i in 1..=100 { expect send("editor", "FOLLOW q{i} 0") == "OK 0\n" }
    for after in [0, 5] {
      expect send("editor", "FOLLOW p {after}") == "ERR try_later\n"
    }

    expect send("editor", "FOLLOW q1 5") == "ERR ahead\n"
    expect send("editor", "FOLLOW P 0") == "ERR bad\n"
    expect send("editor", "FOLLOW nowhere 0") == "ERR missing\n"
    expect send("editor", "FOLLOW q1 0") == "OK 0\n"

    runtime.simulate_memory_shortage(false)
    expect send("editor", "COMMENT p Hi.") == "OK 1\n"
    expect send("editor", "COMMENT q1 Hi.") == "OK 1\nMESSAGE q1 1 editor comment 1\n| Hi.\n"
    expect send("editor", "FOLLOW p 1") == "OK 1\n"
  })
}
