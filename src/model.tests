// Runs generated actions on the real main and on a plain model, which is written from the spec and
// the README, and compares every byte that each reviewer and the editor is sent.
import server/scenarios { close }
import ./client { assign, enroll, lose_power, receive, send, sign_in, sign_in_editor, value_of }
import ./main

type Person = ann | bob | cy
type Paper = p | q
type Words = yes | no | accent
type Outcome = accept | revise | reject
type Offset = Int where -1 <= it <= 1
type Position = Int where 0 <= it <= 4
type Spare = Int where 0 <= it <= 8

table text_of(words: Words) -> Str {
  :yes    => "yes"
  :no     => "no"
  :accent => "é"
}

type Action =
  | assign(Person, Paper)
  | unassign(Person, Paper)
  | report(Person, Paper, Words)
  | comment(Person, Paper, Words)
  | follow(Person, Paper, Position)
  | editor_follows(Paper, Position)
  | editor_comments(Paper, Words)
  | decide(Paper, Offset, Outcome, Words)  // The offset is from the latest message's number.
  | reconnect(Person)
  | reset(Person)
  | lose_power

type Actions = List<Action> where it.size <= 24

// The text is frozen so that megabytes of it aren't copied with each list of posts. An editor's
// post has no person.
data Post { person: Person?, paper: Paper, kind: Text, text: Frozen<Text> }

type Model {
  secrets: Map<Person, Text> = Map(),
  replaced_secrets: List<Text> = [],
  pseudonyms: Map<(Person, Paper), Text> = Map(),  // For everyone who has ever been assigned.
  assigned: Set<(Person, Paper)> = Set(),
  posts: List<Post> = [],
  seen: Map<(Person, Paper), Int> = Map(),  // For each paper that a person is following.
  seen_by_editor: Map<Paper, Int> = Map(),
}

fn Model.discussion(self, paper: Paper) -> List<Post> { @posts.filter(post => post.paper == paper) }

fn Model.decision_on(self, paper: Paper) -> Int? {
  @discussion(paper).find_where(post => Outcome.from_name(post.kind) is not none)
}

fn Model.is_closed(self, paper: Paper) -> Bool { @decision_on(paper) is not none }

// Returns the position of the person's report, if they've made one.
fn Model.report_of(self, person: Person, paper: Paper) -> Int? {
  @discussion(paper).find_where(post => post.person == person and post.kind == "report")
}

fn Model.refusal(self, person: Person, paper: Paper) -> Text? {
  if not @assigned.has((person, paper)) { return "ERR unassigned\n" }
  if @report_of(person, paper) is none { "ERR blind\n" } else { none }
}

// How many more bytes of comments the person may write.
fn Model.allowance(self, person: Person) -> Int {
  comments = @posts.filter(post => post.person == person and post.kind == "comment")
  4_194_304 - comments.sum(post => post.text.value.size)
}

fn Model.report(edit self, person: Person, paper: Paper, text: Str) -> Text {
  if not @assigned.has((person, paper)) { return "ERR unassigned\n" }
  if @report_of(person, paper) is none {
    if @is_closed(paper) { return "ERR closed\n" }
    @posts.push(Post { person, paper, kind: "report", text: Frozen.of(Text(text)) })
  }

  at = @report_of(person, paper) else panic("it was just added")
  if @discussion(paper)[at].text.value != text { return "ERR final\n" }
  if not @seen.has((person, paper)) { @seen[(person, paper)] = 0 }
  "OK {at + 1}\n"
}

fn Model.comment(edit self, person: Person, paper: Paper, text: Str) -> Text {
  if @refusal(person, paper) is some(reply) { return reply }
  if @is_closed(paper) { return "ERR closed\n" }
  if text.size > @allowance(person) { return "ERR quota\n" }
  @posts.push(Post { person, paper, kind: "comment", text: Frozen.of(Text(text)) })
  "OK {@discussion(paper).size}\n"
}

fn Model.follow(edit self, person: Person, paper: Paper, after: Int) -> Text {
  if @refusal(person, paper) is some(reply) { return reply }
  if after > @discussion(paper).size { return "ERR ahead\n" }
  @seen[(person, paper)] = after
  "OK {@discussion(paper).size}\n"
}

fn Model.exists(self, paper: Paper) -> Bool { @pseudonyms.any((key, _) => key.1 == paper) }

fn Model.unassign(edit self, person: Person, paper: Paper) -> Text {
  if not @exists(paper) { return "ERR missing\n" }
  if not @assigned.has((person, paper)) { return "ERR unassigned\n" }
  if @is_closed(paper) { return "ERR closed\n" }
  @assigned.swap_remove((person, paper))
  @seen.swap_remove((person, paper))
  "OK\n"
}

fn Model.follow_as_editor(edit self, paper: Paper, after: Int) -> Text {
  if not @exists(paper) { return "ERR missing\n" }
  if after > @discussion(paper).size { return "ERR ahead\n" }
  @seen_by_editor[paper] = after
  "OK {@discussion(paper).size}\n"
}

fn Model.comment_as_editor(edit self, paper: Paper, text: Str) -> Text {
  if not @exists(paper) { return "ERR missing\n" }
  if @is_closed(paper) { return "ERR closed\n" }
  @posts.push(Post { person: none, paper, kind: "comment", text: Frozen.of(Text(text)) })
  "OK {@discussion(paper).size}\n"
}

fn Model.decide(edit self, paper: Paper, last_read: Int, verdict: Str, letter: Str) -> Text {
  if last_read < 0 { return "ERR bad\n" }
  if not @exists(paper) { return "ERR missing\n" }
  posts = @discussion(paper)
  if @decision_on(paper) is some(at) {
    is_same = posts[at].kind == verdict and posts[at].text.value == letter
    return if is_same { "OK {at + 1}\n" } else { "ERR final\n" }
  }

  if posts.size > last_read { return "ERR stale\n" }
  if last_read > posts.size { return "ERR ahead\n" }
  @posts.push(Post { person: none, paper, kind: verdict, text: Frozen.of(Text(letter)) })
  "OK {posts.size + 1}\n"
}

// Lists those of the seats that exist, each under its label.
fn Model.listing(self, seats: [(Text, Person, Paper)], if_closed: Str) -> Text {
  var lines = List<Text>()
  for (label, person, paper) in seats {
    if not @assigned.has((person, paper)) { continue }
    pseudonym = @pseudonyms[(person, paper)]
    status = if @report_of(person, paper) is none { "pending" } else { "committed" }
    lines.push("| {label} {pseudonym} {status}{if @is_closed(paper) { if_closed } else { "" }}\n")
  }

  "OK {lines.size}\n{lines.join("")}"
}

fn Model.papers(self, person: Person) -> Text {
  @listing(Paper.all.map(paper => (Text(paper.name), person, paper)), " closed")
}

fn Model.roster(self, paper: Paper) -> Text {
  if not @exists(paper) { return "ERR missing\n" }
  @listing(Person.all.map(person => (Text(person.name), person, paper)), "")
}

fn Model.open_papers(self) -> Text {
  var lines = List<Text>()
  for paper in Paper.all {
    reviewers = Person.all.filter(person => @assigned.has((person, paper)))
    reports = reviewers.count(person => @report_of(person, paper) is not none)
    if @exists(paper) and not @is_closed(paper) {
      lines.push("| {paper.name} {reviewers.size} {reports} {@discussion(paper).size}\n")
    }
  }

  "OK {lines.size}\n{lines.join("")}"
}

fn Model.messages_after(self, paper: Paper, seen: Int) -> Text {
  var text = ""
  discussion = @discussion(paper)
  for at in seen..discussion.size {
    post = discussion[at]
    author = if post.person is some(person) { @pseudonyms[(person, paper)] } else { "editor" }
    text.add("MESSAGE {paper.name} {at + 1} {author} {post.kind} 1\n| {post.text.value}\n")
  }

  text
}

fn Model.take_unseen(edit self, person: Person) -> Text {
  var text = ""
  for paper in Paper.all {
    seen = @seen.get((person, paper)) else continue
    text.add(@messages_after(paper, seen))
    @seen[(person, paper)] = @discussion(paper).size
  }

  text
}

fn Model.take_unseen_by_editor(edit self) -> Text {
  var text = ""
  for paper in Paper.all {
    seen = @seen_by_editor.get(paper) else continue
    text.add(@messages_after(paper, seen))
    @seen_by_editor[paper] = @discussion(paper).size
  }

  text
}

fn expect_editor_reply(edit model: Model, request: Str, reply: Str) {
  expect send("editor", request) == "{reply}{model.take_unseen_by_editor()}"
}

fn expect_reply(edit model: Model, person: Person, request: Str, reply: Str) {
  expect send(person.name, request) == "{reply}{model.take_unseen(person)}"
}

fn comment(edit model: Model, person: Person, paper: Paper, text: Str) {
  reply = model.comment(person, paper, text)
  expect_reply(edit model, person, "COMMENT {paper.name} {text}", reply)
}

// Has Ann comment on q until only that many bytes of her allowance are left.
fn spend_all_but(edit model: Model, spare: Spare) {
  perform(edit model, :report(:ann, :q, :yes))
  while model.allowance(:ann) > spare {
    comment(edit model, :ann, :q, "x".repeat(min(16_384, model.allowance(:ann) - spare)))
  }
}

fn reconnect(edit model: Model, person: Person) {
  close(person.name)
  connect(edit model, person)
}

fn connect(edit model: Model, person: Person) {
  sign_in(person.name, model.secrets[person])
  model.seen.retain((key, _) => key.0 != person)
}

fn perform(edit model: Model, action: Action) {
  match action {
    :assign(person, paper) if model.is_closed(paper) and not model.assigned.has((person, paper)) =>
      expect_editor_reply(edit model, "ASSIGN {paper.name} {person.name}", "ERR closed\n")
    :assign(person, paper) => {
      pseudonym = assign(paper.name, person.name)
      expect model.pseudonyms.get_or_insert((person, paper), pseudonym) == pseudonym
      model.assigned.add((person, paper))
    }
    :unassign(person, paper) => {
      reply = model.unassign(person, paper)
      expect_editor_reply(edit model, "UNASSIGN {paper.name} {person.name}", reply)
    }
    :report(person, paper, words) => {
      reply = model.report(person, paper, text_of(words))
      expect_reply(edit model, person, "REPORT {paper.name}\n{text_of(words)}\n.", reply)
    }
    :comment(person, paper, words) => comment(edit model, person, paper, text_of(words))
    :follow(person, paper, after) => {
      reply = model.follow(person, paper, after)
      expect_reply(edit model, person, "FOLLOW {paper.name} {after}", reply)
    }
    :editor_follows(paper, after) => {
      reply = model.follow_as_editor(paper, after)
      expect_editor_reply(edit model, "FOLLOW {paper.name} {after}", reply)
    }
    :editor_comments(paper, words) => {
      reply = model.comment_as_editor(paper, text_of(words))
      expect_editor_reply(edit model, "COMMENT {paper.name} {text_of(words)}", reply)
    }
    :decide(paper, offset, outcome, words) => {
      last_read = model.discussion(paper).size + offset
      reply = model.decide(paper, last_read, outcome.name, text_of(words))
      request = "DECIDE {paper.name} {last_read} {outcome.name}\n{text_of(words)}\n."
      expect_editor_reply(edit model, request, reply)
    }
    :reconnect(person) => reconnect(edit model, person)
    :reset(person) => {
      model.replaced_secrets.push(model.secrets[person])
      model.secrets[person] = value_of(send("editor", "RESET {person.name}"))
      expect receive(person.name) == "ERR denied\n[closed]"
      connect(edit model, person)
    }
    :lose_power => {
      lose_power()
      model.seen_by_editor.clear()
      for person in Person.all { reconnect(edit model, person) }
    }
  }
}

// Every run begins with these, so that few of its actions are refused for want of a seat.
const opening: List<Action> = [
  :assign(:ann, :p),
  :assign(:bob, :p),
  :assign(:cy, :p),
  :assign(:ann, :q),
  :assign(:bob, :q),
  :report(:ann, :p, :yes),
]

fn take_turns(edit model: Model, actions: [Action]) {
  for action in actions {
    perform(edit model, action)
    for person in Person.all {
      expect receive(person.name) == model.take_unseen(person)
      expect send(person.name, "PAPERS") == model.papers(person)
    }

    expect receive("editor") == model.take_unseen_by_editor()
    expect send("editor", "PAPERS") == model.open_papers()
  }
}

fn compare_with_model(actions: [Action], spare: Spare? = none) {
  scenarios.run(main.main, settings: client.settings, () => {
    sign_in_editor()
    var model = Model {}
    for person in Person.all {
      model.secrets[person] = enroll(person.name)
      connect(edit model, person)
    }

    expect send("editor", "ROSTER p") == model.roster(:p)
    take_turns(edit model, opening)
    if spare is some(bytes) { spend_all_but(edit model, bytes) }
    take_turns(edit model, actions)

    for paper in Paper.all {
      expect send("editor", "ROSTER {paper.name}") == model.roster(paper)
    }

    for secret in model.replaced_secrets {
      expect send("thief", "REVIEWER {secret}") == "ERR denied\n[closed]"
    }
  })
}

test "the server agrees with a plain list of posts" (actions: Actions) with scenarios {
  set_time_limit(120s)
  compare_with_model(actions)
}

// Each run ends with comments that find out how much Ann really has left.
test "it still agrees when a reviewer has nearly used up their allowance" (
  spare: Spare,
  actions: Actions,
) with scenarios {
  set_time_limit(120s)
  start: List<Action> = [:report(:bob, :p, :no)]
  end: List<Action> = [:comment(:bob, :p, :yes), :comment(:ann, :q, :yes)]
  compare_with_model(
    start + actions + end + List.filled(4, Action.comment(:ann, :p, :accent)),
    spare,
  )
}

// Generated runs seldom get past a paper's first few messages.
test "it still agrees when a long discussion goes on without one reviewer" with scenarios {
  set_time_limit(120s)
  round: List<Action> = [
    :comment(:ann, :p, :yes),
    :comment(:bob, :p, :no),
    :follow(:cy, :p, 4),
    :comment(:cy, :p, :no),
    :comment(:bob, :q, :yes),
  ]

  start: List<Action> = [:report(:bob, :p, :no), :report(:bob, :q, :no)]
  end: List<Action> = [:reset(:ann), :lose_power, :report(:cy, :p, :yes), :follow(:ann, :p, 4)]
  compare_with_model(start + List.filled(20, round).join([]) + end)
}

test "it still agrees once a paper is closed on a reviewer who hasn't reported" (actions: Actions)
    with scenarios {
  set_time_limit(120s)
  start: List<Action> = [
    :editor_follows(:p, 0),
    :editor_comments(:p, :no),
    :report(:bob, :p, :no),
    :decide(:p, 0, :revise, :yes),
  ]

  compare_with_model(start + actions)
}

test "it still agrees once a reviewer has been taken off a paper and put back" (actions: Actions)
    with scenarios {
  set_time_limit(120s)
  start: List<Action> = [
    :report(:ann, :q, :no),
    :report(:bob, :p, :no),
    :unassign(:ann, :p),
    :comment(:bob, :p, :yes),
    :assign(:ann, :p),
  ]

  compare_with_model(start + actions)
}
