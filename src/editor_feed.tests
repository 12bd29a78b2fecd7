// Tests that an editor's connection finds every new message.
import tasks
import server/scenarios
import ./client { assign, receive, send, sign_in_editor }
import ./panel { with_panel }

with scenarios

// The numbers of that paper's messages, in the order that they arrived.
fn numbers_in(received: Str, paper: Str) -> List<Int> {
  received.lines()
    .filter_map(line => (try line.strip_prefix("MESSAGE {paper} ")).cut(' ').0.to_int())
}

fn one_to(last: Int) -> List<Int> { List.filled_by(last, i => i + 1) }

test "an editor misses nothing while writing a letter, even if the store forgets what changed" {
  set_time_limit(120s)
  with_panel(_ => {
    for paper in ["q", "unfollowed"] { _ = assign(paper, "ann") }
    sign_in_editor("follower")
    expect send("follower", "FOLLOW p 0\nFOLLOW q 0\nDECIDE p 0 accept\nYes.") == "OK 0\nOK 0\n"

    between = "COMMENT unfollowed x\n".repeat(each(1, 998, 999))
    var replies = send("editor", "COMMENT p x\n{between}COMMENT q x\nQUIT")
    while not replies.ends_with("[closed]") { replies = receive("editor") }

    received = send("follower", ".")
    expect received.starts_with("ERR stale\n") and received.count("MESSAGE") == 2
    expect numbers_in(received, "p") == [1] and numbers_in(received, "q") == [1]
    expect numbers_in(send("follower", "COMMENT q x"), "q") == [2]
  })
}

test "an editor who follows papers while others write gets each message once, in order" {
  with_panel(_ => {
    _ = assign("q", "ann")
    comments = "COMMENT p x\nCOMMENT q x\nCOMMENT p x"
    requests = [
      ("one", comments),
      ("editor", "COMMENT q x\nFOLLOW p 0\nFOLLOW q 0"),
      ("two", comments),
    ]
    for on in ["one", "two"] { sign_in_editor(on) }

    replies = simulate(only: [], () => tasks.map(requests, ((on, request)) => send(on, request)))
    received = replies[1] + receive("editor")
    expect numbers_in(received, "p") == one_to(4) and numbers_in(received, "q") == one_to(3)
  })
}

test "when the store forgets what changed, the news comes in small batches and misses no paper" {
  followed = List.filled_by(600, i => PaperId("p{i}"))
  var papers = Papers(), feed = EditorFeed(papers)
  for paper in followed {
    _ = papers.assign(paper, "ann", 0)
    _ = feed.follow(papers, paper, 0)
  }

  expect feed.take_backlog(papers).is_empty()
  for paper in followed { _ = papers.add_editor_comment(paper, "Hello?") }
  feed.sweep.restart()

  var found = Set<PaperId>()
  while feed.may_have_news(papers) {
    batch = feed.take_backlog(papers)
    expect batch.size < 250
    for (paper, _) in batch { found.add(paper) }
  }

  expect found == Set.of(followed)
}
