// What every change has to keep true. state.stet applies these.
part of papers

pub inline fn Papers.keeps_pseudonyms(self, before: Papers) -> Bool {
  @seats.all_changes(before.seats, (_, was, now) => was is none or now?.pseudonym == was?.pseudonym)
}

pub inline fn Papers.keeps_reports(self, before: Papers) -> Bool {
  @seats.all_changes(
    before.seats,
    (_, was, now) => was?.report is none or now?.report == was?.report,
  )
}

pub inline fn Papers.keeps_messages(self, before: Papers) -> Bool {
  @messages.all_old_rows(before.messages, _ => false)
}

// With its seats fixed too, whoever was blind on a closed paper stays blind.
pub inline fn Papers.keeps_closed_papers(self, before: Papers) -> Bool {
  @messages.all_changes(before.messages, (key, _, _) => not before.is_closed(key.0))
    and @seats.all_changes(before.seats, (key, _, _) => not before.is_closed(key.0))
}

// A decision is an editor's, and is its paper's last message.
pub spec fn Papers.ends_at_decisions(self) -> Bool {
  every paper: PaperId, number: Number {
    if @message_spec(paper, number) is some(message) and message.kind is :decision(_) {
      message.author == "editor" and number == @latest_spec(paper)
    }
  }
}

// Each paper's messages are numbered from 1 to its latest number, with none missing.
pub spec fn Papers.has_no_gaps(self) -> Bool {
  every paper: PaperId, number: Number {
    (@messages.row((paper, number)) is not none) == (1 <= number <= @latest_spec(paper))
  }
}

// A seat only counts as committed if a report is stored under its pseudonym.
pub spec fn Papers.has_every_report(self) -> Bool {
  every paper: PaperId, reviewer: Name {
    if @seats.row((paper, reviewer)) is some(seat) and seat.report is some(number) {
      @messages.row((paper, number)) is some(message)
        and message.kind is :report
        and message.author == seat.pseudonym
    }
  }
}

pub spec fn Papers.has_distinct_pseudonyms(self) -> Bool {
  every paper: PaperId, one: Name, other: Name {
    if one != other and @seats.row((paper, one)) is some(seat) {
      @seats.row((paper, other))?.pseudonym != seat.pseudonym
    }
  }
}

pub spec fn Papers.has_no_false_editor(self) -> Bool {
  every paper: PaperId, reviewer: Name { @seats.row((paper, reviewer))?.pseudonym != "editor" }
}

// No change adds a message by someone who was off the paper when it began.
pub spec fn Papers.shuts_out_those_off(self, before: Papers) -> Bool {
  every paper: PaperId, reviewer: Name, number: Number {
    if before.seats.row((paper, reviewer)) is some(seat) and seat.is_off {
      @message_spec(paper, number)?.author != seat.pseudonym
        or before.message_spec(paper, number) is not none
    }
  }
}

// A stint ends just when its reviewer is taken off the paper, and never comes round again.
pub spec fn Papers.counts_stints(self, before: Papers) -> Bool {
  every paper: PaperId, name: Name {
    has_left = before.seat_spec(paper, name) is not none and @seat_spec(paper, name) is none
    @stint_spec(paper, name) == before.stint_spec(paper, name) + if has_left { 1 } else { 0 }
  }
}

pub spec fn Papers.is_within_allowances(self) -> Bool {
  every reviewer: Name { @spent(reviewer) <= 4_194_304 }
}

// The size of that message if it's a comment by the reviewer that `before` didn't have, or else 0.
spec fn Papers.added_by(
  self,
  before: Papers,
  reviewer: Name,
  paper: PaperId,
  number: Number,
) -> Int {
  message = @message_spec(paper, number) else return 0
  is_theirs = @seats.row((paper, reviewer))?.pseudonym == message.author
  is_new = before.message_spec(paper, number) is none
  if is_theirs and is_new and message.kind is :comment { message.body.size } else { 0 }
}

// A reviewer's total grows by the size of the comment that they've added, and in no other way. A
// change adds at most one message, so none can go in free beside another.
pub spec fn Papers.charges_for_comments(self, before: Papers) -> Bool {
  (every reviewer: Name, paper: PaperId, number: Number {
    size = @added_by(before, reviewer, paper, number)
    size == 0 or @spent(reviewer) == before.spent(reviewer) + size
  })
    and (every reviewer: Name {
      @spent(reviewer) == before.spent(reviewer)
        or any paper: PaperId { @added_by(before, reviewer, paper, @latest_spec(paper)) > 0 }
    })
    and @messages.count_in(:all) <= before.messages.count_in(:all) + 1
}
