// Ann has reported on p, q and r, and her feed has yet to send any of them.
fn follow_three() -> (Papers, ReviewerFeed) {
  var papers = Papers(), feed = ReviewerFeed()
  for paper in [PaperId("p"), "q", "r"] {
    _ = papers.assign(paper, "ann", 0)
    _ = papers.commit_report(paper, "ann", "Accept.")
    _ = feed.follow(papers, "ann", paper, 0)
  }

  (papers, feed)
}

test "a feed drops a paper that its reviewer was taken off, even if they're back, and no other" {
  var (papers, feed) = follow_three()
  papers.unassign("p", "ann")
  _ = papers.add_editor_comment("p", "Ann has left.")
  if each(false, true) { _ = papers.assign("p", "ann", 0) }

  expect feed.backlog(papers, "ann") == [("p", 1), ("q", 1), ("r", 1)]
  expect feed.advance(papers, "ann", "p") is none
  expect feed.backlog(papers, "ann") == [("q", 1), ("r", 1)]
  expect feed.advance(papers, "ann", "q")?.number == 1
}

test "a paper that has lapsed is started afresh in a new stint, whether or not it was dropped" {
  var (papers, feed) = follow_three()
  _ = feed.advance(papers, "ann", "p")
  papers.unassign("p", "ann")
  _ = papers.assign("p", "ann", 0)
  if each(false, true) { _ = feed.advance(papers, "ann", "p") }

  feed.start("p", papers.stint("p", "ann"))
  expect feed.advance(papers, "ann", "p")?.number == 1
}
