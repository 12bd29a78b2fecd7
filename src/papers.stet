// Who reviews each paper, and what they've written. The tables are private, so the functions here
// are the only way to a message.
//
// A spec function named `x_spec` says for the claims what the function `x` works out. The two are
// written apart on purpose, so that one slip can't change both.
import server/store
import ./messages { Body, Message, Number, Verdict }
import ./names { Name, PaperId }
import ./pseudonyms { Pseudonym }
import ./rejection { Rejection }

// These quotas are far above what a journal needs. The first two keep each listing small. Those on
// comments are for each reviewer and not each paper, so that nobody can use up a colleague's share.
const max_reviewers_per_paper = 100
const max_papers_per_reviewer = 1_000
const max_comments_per_seat = 1_000
const max_comment_bytes_per_reviewer = 4 << 20
const max_editor_comments_per_paper = 1_000

// Tells apart a reviewer's spells on one paper, by how many times they've been taken off it. A feed
// only lasts for one, so it stops even if they're put back before its connection has looked.
pub type Stint = Size

// One reviewer's place on one paper. It's kept while they're off the paper, so that nobody else
// gets their pseudonym, and so that coming back can't get them a second report.
pub data Seat {
  pseudonym: Pseudonym,
  report: Number? = none,  // This is none until they commit.
  comment_count: Size = 0,
  is_off: Bool = false,
  stint: Stint = 0,
}

type SeatKey = (PaperId, Name)

// A seat is found by its reviewer while they're on the paper, and by its paper while they're off.
data SeatIndexes { reviewer: store.Index<Name>, vacated: store.Index<PaperId> }

SeatIndexes is store.Indexes<SeatKey, Seat> {
  fn add_keys(edit self, key: SeatKey, seat: Seat) {
    if seat.is_off { @vacated.add(key.0) } else { @reviewer.add(key.1) }
  }
}

pub type Papers {
  seats: store.Table<SeatKey, Seat, store.InMemory, SeatIndexes> = store.Table(),
  messages: store.Table<(PaperId, Number), Message> = store.Table(),

  // There's no row for 0. The history is for `written_since`.
  latest_numbers: store.Table<PaperId, Size> = store.Table(max_history: 1_000),

  // The total size of each reviewer's comments, apart from any saved before this table was added.
  comment_bytes: store.Table<Name, Size> = store.Table(),

  editor_comment_counts: store.Table<PaperId, Size> = store.Table(),  // There's no row for 0.
}

pub Papers is store.Tables

pub fn Papers.new() -> Papers { Papers {} }

// Any change that takes more memory adds one of these rows.
pub fn Papers.row_count(self) -> Int { @seats.size() + @messages.size() }

// ## Seats

// Returns the reviewer's pseudonym, which is the same as before if they've ever had one here.
pub fn Papers.assign(edit self, paper: PaperId, reviewer: Name, roll: Size) -> Pseudonym {
  claim if succeeds { @seat_spec(paper, reviewer)?.pseudonym == result }

  // Only someone who isn't on the paper is ever refused, and only if it's closed or over one of the
  // two quotas.
  claim if fails {
    (old self).seat_spec(paper, reviewer) is none
      and ((old self).is_closed_spec(paper)
        or (old self).reviewer_count_spec(paper) >= 100
        or (old @seats).rows_with(it => it.reviewer, reviewer).size() >= 1_000)
  }

  claim if (old self).seat_spec(paper, reviewer) is none and (old self).is_closed_spec(paper) {
    fails :closed
  }

  // Someone who is put back finds their seat as they left it.
  claim if succeeds and (old @seats).row((paper, reviewer)) is some(seat) {
    @seat_spec(paper, reviewer) == Seat { ..seat, is_off: false }
  }

  // A newcomer never gets a colleague's pseudonym, even that of one who was taken off.
  claim if succeeds and (old self).seats.row((paper, reviewer)) is none {
    every other: Name { (old self).seats.row((paper, other))?.pseudonym != result }
  }

  // Only the roll and the colleagues' pseudonyms go into the choice.
  claim if succeeds and (old self).seats.row((paper, reviewer)) is none {
    result == pseudonyms.pick((old self).pseudonyms_on(paper), roll)
  }

  earlier = @seats.get((paper, reviewer))
  if earlier is some(seat) and not seat.is_off { return seat.pseudonym }

  @check_open(paper)
  if @reviewer_count(paper) >= max_reviewers_per_paper { fail Rejection.quota }
  if @seats.count_by(it => it.reviewer, reviewer) >= max_papers_per_reviewer {
    fail Rejection.quota
  }

  seat = earlier else Seat { pseudonym: pseudonyms.pick(@pseudonyms_on(paper), roll) }
  @seats.put((paper, reviewer), Seat { ..seat, is_off: false })
  seat.pseudonym
}

pub fn Papers.unassign(edit self, paper: PaperId, reviewer: Name) {
  claim if not (old self).exists(paper) {
    fails :missing
  } else if (old self).seat_spec(paper, reviewer) is none {
    fails :unassigned
  } else if (old self).is_closed_spec(paper) {
    fails :closed
  } else {
    succeeds and @refusal_to_read(paper, reviewer) == :unassigned and @exists(paper)
  }

  // Nothing changes but that one seat, so their other papers and their allowance are as they were.
  claim identical(self, Papers { ..old self, seats: @seats })
  claim @seats.differs_only_at(old @seats, (paper, reviewer))

  // No colleague can tell.
  claim every other: Name { other == reviewer or look_alike(old self, self, other) }

  @check_exists(paper)
  seat = @seat(paper, reviewer)
  @check_open(paper)
  @seats.put((paper, reviewer), Seat { ..seat, is_off: true, stint: seat.stint + 1 })
}

// How many reviewers are on the paper now.
spec fn Papers.reviewer_count_spec(self, paper: PaperId) -> Int {
  @seats.count_in(:under(paper)) - @seats.rows_with(it => it.vacated, paper).size()
}

fn Papers.reviewer_count(self, paper: PaperId) -> Int {
  @seats.count_under(paper) - @seats.count_by(it => it.vacated, paper)
}

fn Papers.pseudonyms_on(self, paper: PaperId) -> List<Pseudonym> {
  claim every pseudonym: Pseudonym { result.has(pseudonym) == @is_taken(paper, pseudonym) }

  rows = @seats.all().under(paper).to_list()
  prove every (key, seat) in rows { key.0 == paper and @seats.row((paper, key.1)) == seat }
  rows.map(row => row.1.pseudonym)
}

spec fn Papers.is_taken(self, paper: PaperId, pseudonym: Pseudonym) -> Bool {
  any reviewer: Name { @seats.row((paper, reviewer))?.pseudonym == pseudonym }
}

// Take any two newcomers, to any two papers, on any two servers. If the same pseudonyms are taken
// there, the same roll gives them the same one. So it says nothing of who they are, or of their
// other papers. Nothing calls this: it's here to be proved.
pub fn pseudonym_gives_no_clue(
  edit here: Papers,
  edit there: Papers,
  one: SeatKey,
  other: SeatKey,
  roll: Size,
) -> Bool fails nothing {
  proved require here.seats.row(one) is none and there.seats.row(other) is none
  proved require every pseudonym: Pseudonym {
    here.is_taken(one.0, pseudonym) == there.is_taken(other.0, pseudonym)
  }

  claim result

  proof pseudonyms.pick_ignores_order(here.pseudonyms_on(one.0), there.pseudonyms_on(other.0), roll)
  {
    here.assign(one.0, one.1, roll) == there.assign(other.0, other.1, roll)
  } catch _ {
    true
  }
}

// Returns each reviewer's name and seat. That shows who is behind a pseudonym, so it's
// only for editors.
pub fn Papers.roster(self, paper: PaperId) -> List<(Text, Seat)> {
  claim if @exists(paper) { succeeds } else { fails :missing }

  @check_exists(paper)
  var roster = List<(Text, Seat)>()
  for row in @seats.all().under(paper) {
    seat = row.value()
    if not seat.is_off { roster.push((row.key().1, seat)) }
  }

  roster
}

// Returns the id of each of the reviewer's papers, their seat on it, and whether it's closed.
pub fn Papers.seats_of(self, reviewer: Name) -> List<(PaperId, Seat, Bool)> {
  // It has just their own seats, and all of them, in order of id.
  claim every (paper, seat, is_closed) in result {
    @seat_spec(paper, reviewer) == seat and is_closed == @is_closed_spec(paper)
  }

  claim every paper: PaperId {
    if @seat_spec(paper, reviewer) is some(seat) {
      result.has((paper, seat, @is_closed_spec(paper)))
    }
  }

  claim every i in 1..result.size { result[i - 1].0 < result[i].0 }

  @seats
    .all_with_key(it => it.reviewer, reviewer)
    .to_list()
    .map(row => (row.0.0, row.1, @is_closed(row.0.0)))
}

// How far a paper's review has got.
pub data Progress { paper: PaperId, reviewers: Size, reports: Size, latest: Size }

// Visits each open paper in order of id. There may be too many to put in a list. A blind reviewer
// mustn't know how much has been written, so it's only for editors.
pub inline fn Papers.each_open<E>(self, visit: fn(Progress) fails E) {
  var previous: PaperId? = none
  while @paper_after(previous) is some(paper) {
    if not @is_closed(paper) { visit(@progress(paper)) }
    previous = paper
  }
}

fn Papers.paper_after(self, previous: PaperId?) -> PaperId? {
  row = try @seats.all().after(previous).first()
  row.key().0
}

// There's no limit on a paper's vacated seats, so this doesn't make a list of them.
fn Papers.progress(self, paper: PaperId) -> Progress {
  var progress = Progress { paper, reviewers: 0, reports: 0, latest: @latest(paper) }
  for row in @seats.all().under(paper) {
    seat = row.value()
    if seat.is_off { continue }
    progress.reviewers += 1
    if seat.report is not none { progress.reports += 1 }
  }

  progress
}

// The reviewer's seat, if they're on the paper now.
pub spec fn Papers.seat_spec(self, paper: PaperId, reviewer: Name) -> Seat? {
  seat = @seats.row((paper, reviewer)) else return none
  if seat.is_off { none } else { seat }
}

fn Papers.seat(self, paper: PaperId, reviewer: Name) -> Seat {
  seat = @seats.get((paper, reviewer)) else fail Rejection.unassigned
  if seat.is_off { fail Rejection.unassigned }
  seat
}

// Whether the paper has ever had a reviewer.
pub spec fn Papers.exists(self, paper: PaperId) -> Bool { @seats.count_in(:under(paper)) > 0 }

// A reviewer mustn't learn which other papers exist, so this is only for editors.
pub fn Papers.check_exists(self, paper: PaperId) {
  claim if @exists(paper) { succeeds } else { fails :missing }

  if @seats.count_under(paper) == 0 { fail Rejection.missing }
}

// ## Reading

// Why the reviewer may not see the paper's discussion, or none if they may. Nothing that a
// colleague does has any part in it.
pub spec fn Papers.refusal_to_read(self, paper: PaperId, reviewer: Name) -> Rejection? {
  seat = @seat_spec(paper, reviewer) else return :unassigned
  if seat.report is none { :blind } else { none }
}

pub spec fn Papers.stint_spec(self, paper: PaperId, reviewer: Name) -> Stint {
  @seats.row((paper, reviewer))?.stint else 0
}

// Whether they may see it, and haven't been taken off the paper since that stint began.
pub spec fn Papers.may_read_in_stint(self, paper: PaperId, reviewer: Name, stint: Stint) -> Bool {
  @refusal_to_read(paper, reviewer) is none and @stint_spec(paper, reviewer) == stint
}

pub spec fn Papers.message_spec(self, paper: PaperId, number: Number) -> Message? {
  @messages.row((paper, number))
}

pub spec fn Papers.latest_spec(self, paper: PaperId) -> Int { @latest_numbers.row(paper) else 0 }

// Whether two stores agree on all that the reviewer may know: their own seats and allowance, which
// of their papers are closed, and the discussion of each of those that they've reported on.
// Anything else may differ, in any way, including all of a paper that they've been taken off.
pub spec fn look_alike(here: Papers, there: Papers, reviewer: Name) -> Bool {
  here.spent(reviewer) == there.spent(reviewer) and every paper: PaperId {
    seat = here.seat_spec(paper, reviewer)
    there.seat_spec(paper, reviewer) == seat
      and (seat is none or here.is_closed_spec(paper) == there.is_closed_spec(paper))
      and (seat?.report is none or have_same_discussion(here, there, paper))
  }
}

spec fn have_same_discussion(here: Papers, there: Papers, paper: PaperId) -> Bool {
  here.latest_spec(paper) == there.latest_spec(paper) and every number: Number {
    here.message_spec(paper, number) == there.message_spec(paper, number)
  }
}

fn Papers.committed_seat(self, paper: PaperId, reviewer: Name) -> Seat {
  seat = @seat(paper, reviewer)
  if seat.report is none { fail Rejection.blind }
  seat
}

// Returns the stint that the reviewer is in, which they need in order to read anything.
pub fn Papers.stint(self, paper: PaperId, reviewer: Name) -> Stint {
  claim match @refusal_to_read(paper, reviewer) {
    some(reason) => fails e and e == reason
    none => succeeds and result == @stint_spec(paper, reviewer)
  }

  @committed_seat(paper, reviewer).stint
}

fn Papers.check_may_read_in_stint(self, paper: PaperId, reviewer: Name, stint: Stint) {
  if @stint(paper, reviewer) != stint { fail Rejection.unassigned }
}

// Returns the number of the paper's latest message.
pub fn Papers.latest_for(self, paper: PaperId, reviewer: Name, stint: Stint) -> Size {
  claim if @may_read_in_stint(paper, reviewer, stint) {
    succeeds and result == @latest_spec(paper)
  } else {
    fails
  }

  @check_may_read_in_stint(paper, reviewer, stint)
  @latest(paper)
}

// Changes whenever a message is saved, on any paper. A blind reviewer mustn't know of that, so this
// and `written_since` are only for editors.
pub fn Papers.mark(self) -> Int { @latest_numbers.watch_position() }

// Returns the paper of each message since that mark, or none if there were too many to remember.
pub fn Papers.written_since(self, mark: Int) -> List<PaperId>? {
  var written = List<PaperId>()
  is_complete = @latest_numbers.edits_since(mark, (paper, _) => written.push(paper))
  if is_complete { written } else { none }
}

// Lets its holder read one message, which a slow client is sent a part at a time. It outlasts a
// removal or a reset, so that a message that's on its way arrives whole.
pub type Pass { pub readonly paper: PaperId, pub readonly number: Number }

// The number has to be from 1 to what `latest_for` returned.
pub fn Papers.pass_for(self, paper: PaperId, reviewer: Name, stint: Stint, number: Number) -> Pass {
  claim if @may_read_in_stint(paper, reviewer, stint) {
    succeeds
      and result.paper == paper
      and result.number == number
      and @message_spec(paper, number) is not none
  } else {
    fails
  }

  @check_may_read_in_stint(paper, reviewer, stint)
  @pass(paper, number)
}

// Nothing is hidden from an editor.
pub fn Papers.pass_for_editor(self, paper: PaperId, number: Number) -> Pass { @pass(paper, number) }

fn Papers.pass(self, paper: PaperId, number: Number) -> Pass {
  if not @messages.has((paper, number)) { panic("a number that was given out has a message") }
  Pass { paper, number }
}

// Shows `view` the message where it's stored, without copying it.
pub inline fn Papers.read<R: Owned>(self, pass: Pass, view: fn(Message) -> R) -> R {
  @messages.read((pass.paper, pass.number), message => view(message))
    else panic("a message is never removed")
}

// ## Writing

// Returns the report's number. The same report can be sent again, in case the reply was lost.
pub fn Papers.commit_report(edit self, paper: PaperId, reviewer: Name, body: Body) -> Number {
  // An assigned reviewer can commit their first report until the paper is closed, and it's stored
  // as they wrote it.
  claim match (old self).seat_spec(paper, reviewer) {
    none => fails :unassigned
    some(seat) => if seat.report is none {
      if (old self).is_closed_spec(paper) {
        fails :closed
      } else {
        succeeds
          and @messages.row((paper, result))
            == Message { author: seat.pseudonym, kind: :report, body }
      }
    }
  }

  // After that, the same text is confirmed again and any other is refused.
  claim if (old self).seat_spec(paper, reviewer)?.report is some(number) {
    if @message_spec(paper, number)?.body == body {
      succeeds and result == number
    } else {
      fails :final
    }
  }

  // Success is only ever reported for the text that stands as their report.
  claim if succeeds {
    @seats.row((paper, reviewer))?.report == result and @messages.row((paper, result))?.body == body
  }

  seat = @seat(paper, reviewer)
  if seat.report is some(number) {
    if @message(paper, number).body != body { fail Rejection.final }
    return number
  }

  @check_open(paper)
  number = @append(paper, Message { author: seat.pseudonym, kind: :report, body })
  @seats.put((paper, reviewer), Seat { ..seat, report: number })
  number
}

// How much of their allowance for comments the reviewer has used.
pub spec fn Papers.spent(self, reviewer: Name) -> Int { @comment_bytes.row(reviewer) else 0 }

// Returns the comment's number.
pub fn Papers.add_comment(edit self, paper: PaperId, reviewer: Name, body: Body) -> Number {
  claim if (old self).refusal_to_read(paper, reviewer) is some(reason) { fails e and e == reason }

  // A reviewer who has committed can always comment, until the paper is closed, they've done so
  // 1,000 times on it, or this comment would take them over 4 MiB in all.
  claim if (old self).seat_spec(paper, reviewer) is some(seat) and seat.report is not none {
    if (old self).is_closed_spec(paper) {
      fails :closed
    } else if seat.comment_count >= 1_000 or (old self).spent(reviewer) + body.size > 4_194_304 {
      fails :quota
    } else {
      succeeds
        and result == (old self).latest_spec(paper) + 1
        and @seats.row((paper, reviewer))?.comment_count == seat.comment_count + 1
    }
  }

  // A comment is stored as it was written, under its author's own pseudonym.
  claim if succeeds {
    @seats.row((paper, reviewer)) is some(seat)
      and @message_spec(paper, result) == Message { author: seat.pseudonym, kind: :comment, body }
  }

  seat = @committed_seat(paper, reviewer)
  @check_open(paper)
  if seat.comment_count >= max_comments_per_seat { fail Rejection.quota }
  total = (@comment_bytes.get(reviewer) else 0) + body.size
  if total > max_comment_bytes_per_reviewer { fail Rejection.quota }

  @comment_bytes.put(reviewer, total)
  @seats.put((paper, reviewer), Seat { ..seat, comment_count: seat.comment_count + 1 })
  @append(paper, Message { author: seat.pseudonym, kind: :comment, body })
}

spec fn Papers.editor_comments_on(self, paper: PaperId) -> Int {
  @editor_comment_counts.row(paper) else 0
}

// Returns the comment's number.
pub fn Papers.add_editor_comment(edit self, paper: PaperId, body: Body) -> Number {
  // Editors can always comment on a paper that's open, until they've done so 1,000 times.
  claim if not (old self).exists(paper) {
    fails :missing
  } else if (old self).is_closed_spec(paper) {
    fails :closed
  } else if (old self).editor_comments_on(paper) >= 1_000 {
    fails :quota
  } else {
    succeeds
      and result == (old self).latest_spec(paper) + 1
      and @message_spec(paper, result) == Message { author: "editor", kind: :comment, body }
      and @editor_comments_on(paper) == (old self).editor_comments_on(paper) + 1
  }

  // Nothing changes for a reviewer who hasn't reported on the paper.
  claim every reviewer: Name {
    if (old self).refusal_to_read(paper, reviewer) is not none {
      look_alike(old self, self, reviewer)
    }
  }

  // Editors use up nothing of any reviewer's.
  claim identical(@seats, old @seats) and identical(@comment_bytes, old @comment_bytes)

  @check_exists(paper)
  @check_open(paper)
  count = @editor_comment_counts.get(paper) else 0
  if count >= max_editor_comments_per_paper { fail Rejection.quota }

  @editor_comment_counts.put(paper, count + 1)
  @append(paper, Message { author: pseudonyms.editor, kind: :comment, body })
}

fn Papers.append(edit self, paper: PaperId, take message: Message) -> Number {
  number = @latest(paper) + 1
  @messages.insert((paper, number), message)
  @latest_numbers.put(paper, number)
  number
}

// A blind reviewer mustn't know this, so theirs comes from `latest_for`.
pub fn Papers.latest(self, paper: PaperId) -> Size { @latest_numbers.get(paper) else 0 }

fn Papers.message(self, paper: PaperId, number: Number) -> Message {
  @messages.get((paper, number)) else panic("a number that was given out has a message")
}

// ## Deciding

// Whether the paper's latest message is a decision. Nothing else records that it's closed.
pub spec fn Papers.is_closed_spec(self, paper: PaperId) -> Bool {
  @message_spec(paper, @latest_spec(paper)) is some(message) and message.kind is :decision(_)
}

fn Papers.is_closed(self, paper: PaperId) -> Bool {
  claim result == @is_closed_spec(paper)

  @messages.read((paper, @latest(paper)), message => message.kind is :decision(_)) else false
}

fn Papers.check_open(self, paper: PaperId) {
  if @is_closed(paper) { fail Rejection.closed }
}

// Returns the decision's number. `last_read` is the latest message that the editor has read. The
// same decision can be sent again, in case the reply was lost.
pub fn Papers.decide(
  edit self,
  paper: PaperId,
  last_read: Size,
  verdict: Verdict,
  letter: Body,
) -> Number {
  spec latest = (old self).latest_spec(paper)
  spec wanted = Message { author: "editor", kind: :decision(verdict), body: letter }
  claim if not (old self).exists(paper) { fails :missing }

  // A first decision comes directly after the message that its editor named, or isn't made.
  claim if (old self).exists(paper) and not (old self).is_closed_spec(paper) {
    if last_read < latest {
      fails :stale
    } else if last_read > latest {
      fails :ahead
    } else {
      succeeds and result == last_read + 1
    }
  }

  // After that, the same one is confirmed again and any other is refused.
  claim if (old self).exists(paper) and (old self).is_closed_spec(paper) {
    if (old self).message_spec(paper, latest) == wanted {
      succeeds and result == latest
    } else {
      fails :final
    }
  }

  // Success is only ever reported for the decision that closes the paper.
  claim if succeeds {
    @message_spec(paper, result) == wanted and result == @latest_spec(paper)
  }

  @check_exists(paper)
  decision = Message { author: pseudonyms.editor, kind: :decision(verdict), body: letter }
  number = @latest(paper)
  if @is_closed(paper) {
    if @message(paper, number) != decision { fail Rejection.final }
    return number
  }

  if last_read < number { fail Rejection.stale }
  if last_read > number { fail Rejection.ahead }
  @append(paper, decision)
}

// Any two decisions look the same to a reviewer who hasn't reported on the paper, whatever the
// verdicts, the letters and what came before. Nothing calls this: it's here to be proved.
pub fn decision_is_hidden(
  edit here: Papers,
  edit there: Papers,
  paper: PaperId,
  one: (Size, Verdict, Body),
  other: (Size, Verdict, Body),
  reviewer: Name,
) -> ProofOnly<Bool> fails Rejection {
  proved require look_alike(here, there, reviewer)
    and here.refusal_to_read(paper, reviewer) is not none
  claim if succeeds { result }

  _ = here.decide(paper, one.0, one.1, one.2)
  _ = there.decide(paper, other.0, other.1, other.2)
  proof_only(look_alike(here, there, reviewer))
}

// ## Rules for every change

pub inline fn Papers.keeps_pseudonyms(self, before: Papers) -> Bool {
  @seats.all_changes(before.seats, (_, was, now) => was is none or now?.pseudonym == was?.pseudonym)
}

pub inline fn Papers.keeps_reports(self, before: Papers) -> Bool {
  @seats.all_changes(
    before.seats,
    (_, was, now) => was?.report is none or now?.report == was?.report,
  )
}

pub inline fn Papers.keeps_messages(self, before: Papers) -> Bool {
  @messages.all_old_rows(before.messages, _ => false)
}

// With its seats fixed too, whoever was blind on a closed paper stays blind.
pub inline fn Papers.keeps_closed_papers(self, before: Papers) -> Bool {
  @messages.all_changes(before.messages, (key, _, _) => not before.is_closed(key.0))
    and @seats.all_changes(before.seats, (key, _, _) => not before.is_closed(key.0))
}

// A decision is an editor's, and is its paper's last message.
pub spec fn Papers.ends_at_decisions(self) -> Bool {
  every paper: PaperId, number: Number {
    if @message_spec(paper, number) is some(message) and message.kind is :decision(_) {
      message.author == "editor" and number == @latest_spec(paper)
    }
  }
}

// Each paper's messages are numbered from 1 to its latest number, with none missing.
pub spec fn Papers.has_no_gaps(self) -> Bool {
  every paper: PaperId, number: Number {
    (@messages.row((paper, number)) is not none) == (1 <= number <= @latest_spec(paper))
  }
}

// A seat only counts as committed if a report is stored under its pseudonym.
pub spec fn Papers.has_every_report(self) -> Bool {
  every paper: PaperId, reviewer: Name {
    if @seats.row((paper, reviewer)) is some(seat) and seat.report is some(number) {
      @messages.row((paper, number)) is some(message)
        and message.kind is :report
        and message.author == seat.pseudonym
    }
  }
}

pub spec fn Papers.has_distinct_pseudonyms(self) -> Bool {
  every paper: PaperId, one: Name, other: Name {
    if one != other and @seats.row((paper, one)) is some(seat) {
      @seats.row((paper, other))?.pseudonym != seat.pseudonym
    }
  }
}

pub spec fn Papers.has_no_false_editor(self) -> Bool {
  every paper: PaperId, reviewer: Name { @seats.row((paper, reviewer))?.pseudonym != "editor" }
}

// No change adds a message by someone who was off the paper when it began.
pub spec fn Papers.shuts_out_those_off(self, before: Papers) -> Bool {
  every paper: PaperId, reviewer: Name, number: Number {
    if before.seats.row((paper, reviewer)) is some(seat) and seat.is_off {
      @message_spec(paper, number)?.author != seat.pseudonym
        or before.message_spec(paper, number) is not none
    }
  }
}

// A stint ends just when its reviewer is taken off the paper, and never comes round again.
pub spec fn Papers.counts_stints(self, before: Papers) -> Bool {
  every paper: PaperId, name: Name {
    has_left = before.seat_spec(paper, name) is not none and @seat_spec(paper, name) is none
    @stint_spec(paper, name) == before.stint_spec(paper, name) + if has_left { 1 } else { 0 }
  }
}

pub spec fn Papers.is_within_allowances(self) -> Bool {
  every reviewer: Name { @spent(reviewer) <= 4_194_304 }
}

// The size of that message if it's a comment by the reviewer that `before` didn't have, or else 0.
spec fn Papers.added_by(
  self,
  before: Papers,
  reviewer: Name,
  paper: PaperId,
  number: Number,
) -> Int {
  message = @message_spec(paper, number) else return 0
  is_theirs = @seats.row((paper, reviewer))?.pseudonym == message.author
  is_new = before.message_spec(paper, number) is none
  if is_theirs and is_new and message.kind is :comment { message.body.size } else { 0 }
}

// A reviewer's total grows by the size of the comment that they've added, and in no other way. A
// change adds at most one message, so none can go in free beside another.
pub spec fn Papers.charges_for_comments(self, before: Papers) -> Bool {
  (every reviewer: Name, paper: PaperId, number: Number {
    size = @added_by(before, reviewer, paper, number)
    size == 0 or @spent(reviewer) == before.spent(reviewer) + size
  })
    and (every reviewer: Name {
      @spent(reviewer) == before.spent(reviewer)
        or any paper: PaperId { @added_by(before, reviewer, paper, @latest_spec(paper)) > 0 }
    })
    and @messages.count_in(:all) <= before.messages.count_in(:all) + 1
}
