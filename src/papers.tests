import server/saved_state
import ./state { State }

test "reviewers of one paper get different pseudonyms, even from the same roll" {
  var papers = Papers()
  given = List.filled_by(100, i => papers.assign("p", "r{i}", 7))
  expect Set.of(given).size == 100

  expect papers.assign("p", "one-more", 7) fails :quota
  expect papers.assign("p", "r5", 8) == given[5]
}

test "a pseudonym doesn't depend on who gets it, or on their other papers" (
  first_roll: Size,
  roll: Size,
) {
  var with_ann = Papers()
  _ = with_ann.assign("p", "ann", first_roll)
  var with_bob = copy with_ann
  expect with_ann.assign("q", "ann", roll) == with_bob.assign("q", "bob", roll)
  expect with_ann.assign("r", "ann", first_roll) == with_bob.assign("r", "bob", first_roll)
}

test "a reviewer has at most 1,000 papers" {
  var papers = Papers()
  for i in 0..1_000 { _ = papers.assign("p{i}", "ann", i) }
  expect papers.assign("one-more", "ann", 0) fails :quota
  expect papers.seats_of("ann").size == 1_000
}

test "a reviewer who is put back has the same pseudonym, report, comment count and allowance" {
  var papers = Papers()
  pseudonym = papers.assign("p", "ann", 0)
  _ = papers.commit_report("p", "ann", "Accept.")
  for _ in 0..1_000 { _ = papers.add_comment("p", "ann", "And another thing.") }

  papers.unassign("p", "ann")
  expect papers.commit_report("p", "ann", "Accept.") fails :unassigned
  expect papers.assign("p", "bob", 0) != pseudonym

  expect papers.assign("p", "ann", 5) == pseudonym
  expect papers.commit_report("p", "ann", "Reject.") fails :final
  expect papers.commit_report("p", "ann", "Accept.") == 1
  expect papers.add_comment("p", "ann", "One more.") fails :quota
  expect papers.comment_bytes.get("ann") == 18_000
}

test "a reviewer who is off leaves room on a full paper, and needs room to come back" {
  var papers = Papers()
  given = List.filled_by(100, i => papers.assign("p", "r{i}", 7))
  papers.unassign("p", "r0")
  expect not given.has(papers.assign("p", "one-more", 7))
  expect papers.assign("p", "r0", 7) fails :quota

  papers.unassign("p", "r1")
  expect papers.assign("p", "r0", 7) == given[0] and papers.roster("p").size == 100
}

test "a paper that a reviewer is off isn't one of their 1,000, and needs room to come back" {
  var papers = Papers()
  for i in 0..1_000 { _ = papers.assign("p{i}", "ann", i) }
  papers.unassign("p0", "ann")
  _ = papers.assign("one-more", "ann", 0)
  expect papers.assign("p0", "ann", 0) fails :quota
  expect papers.seats_of("ann").size == 1_000
}

test "a paper can go through more reviewers than there are plain pseudonyms" {
  var papers = Papers(), given = Set<Pseudonym>()
  for i in 0..1_100 {
    expect given.add(papers.assign("p", "r{i}", 7))
    papers.unassign("p", "r{i}")
  }
}

// Returns whether the store's rules allow this edit, on a paper that Ann has reported on.
fn is_allowed(make_edit: fn(edit Papers) fails Rejection) -> Bool {
  var before = State {}
  _ = before.papers.assign("p", "ann", 0)
  _ = before.papers.commit_report("p", "ann", "Accept.")

  var after = copy before, tx = saved_state.fake_tx("", Moment.epoch())
  make_edit(edit after.papers)
  saved_state.run_rules(before, after, edit tx)
  tx.broken_rule is none
}

test "the store refuses to change or remove a pseudonym" {
  expect is_allowed(papers => { _ = papers.assign("p", "bob", 0) })
  expect not is_allowed(papers => {
    _ = papers.seats.update(("p", "ann"), seat => { seat.pseudonym = "teal-wren" })
  })

  expect not is_allowed(papers => papers.seats.remove(("p", "ann")))
}

test "the store refuses to take back, change or remove a report" {
  expect not is_allowed(papers => {
    _ = papers.seats.update(("p", "ann"), seat => { seat.report = none })
  })

  expect not is_allowed(papers => {
    _ = papers.messages.update(("p", 1), message => { message.body = "Reject." })
  })

  expect not is_allowed(papers => papers.messages.remove(("p", 1)))
}

test "a reviewer who uses up their comments doesn't silence a colleague" {
  var papers = Papers()
  for name in [Name("ann"), "bob"] {
    _ = papers.assign("p", name, 0)
    _ = papers.commit_report("p", name, "Accept.")
  }

  for _ in 0..1_000 { _ = papers.add_comment("p", "ann", "And another thing.") }
  expect papers.add_comment("p", "ann", "One more.") fails :quota
  expect papers.add_comment("p", "bob", "Enough.") == 1_003
}

test "editors have 1,000 comments on each paper, apart from its reviewers'" {
  var papers = Papers()
  for paper in [PaperId("p"), "q"] { _ = papers.assign(paper, "ann", 0) }
  _ = papers.commit_report("p", "ann", "Accept.")
  _ = papers.add_comment("p", "ann", "Before.")

  for _ in 0..1_000 { _ = papers.add_editor_comment("p", "And another thing.") }
  expect papers.add_editor_comment("p", "One more.") fails :quota
  expect papers.add_comment("p", "ann", "After.") == 1_003
  expect papers.add_editor_comment("q", "Elsewhere.") == 1
}

test "a closed paper is refused as closed, whatever quota has been used up" {
  var papers = Papers()
  for i in 0..100 { _ = papers.assign("p", "r{i}", i) }
  _ = papers.commit_report("p", "r0", "Accept.")
  for _ in 0..1_000 {
    _ = papers.add_comment("p", "r0", "And another thing.")
    _ = papers.add_editor_comment("p", "Go on.")
  }

  expect papers.decide("p", 2_001, :accept, "Enough.") == 2_002
  expect papers.assign("p", "one-more", 0) fails :closed
  expect papers.add_comment("p", "r0", "One more.") fails :closed
  expect papers.add_editor_comment("p", "One more.") fails :closed
}

test "the store refuses to add a message to a closed paper, or to change its seats" {
  var before = State {}
  _ = before.papers.assign("p", "ann", 0)
  _ = before.papers.decide("p", 0, :reject, "Out of scope.")

  var after = copy before, tx = saved_state.fake_tx("", Moment.epoch())
  match each(0..3) {
    0 => {
      _ = after.papers.append("p", Message { author: "editor", kind: :comment, body: "PS" })
    }
    1 => after.papers.seats.insert(("p", "bob"), Seat { pseudonym: "teal-wren" })
    else => {
      _ = after.papers.seats.update(("p", "ann"), seat => { seat.report = 1 })
    }
  }

  saved_state.run_rules(before, after, edit tx)
  expect tx.broken_rule is some(failure) and "{failure}".contains("a closed paper never changes")
}
