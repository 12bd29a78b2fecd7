// Reports and comments.
part of papers

// Returns the report's number. The same report can be sent again, in case the reply was lost.
pub fn Papers.commit_report(edit self, paper: PaperId, reviewer: Name, body: Body) -> Number {
  // An assigned reviewer can commit their first report until the paper is closed, and it's stored
  // as they wrote it.
  claim match (old self).seat_spec(paper, reviewer) {
    none => fails :unassigned
    some(seat) => if seat.report is none {
      if (old self).is_closed_spec(paper) {
        fails :closed
      } else {
        succeeds
          and @messages.row((paper, result))
            == Message { author: seat.pseudonym, kind: :report, body }
      }
    }
  }

  // After that, the same text is confirmed again and any other is refused.
  claim if (old self).seat_spec(paper, reviewer)?.report is some(number) {
    if @message_spec(paper, number)?.body == body {
      succeeds and result == number
    } else {
      fails :final
    }
  }

  // Success is only ever reported for the text that stands as their report.
  claim if succeeds {
    @seats.row((paper, reviewer))?.report == result and @messages.row((paper, result))?.body == body
  }

  seat = @seat(paper, reviewer)
  if seat.report is some(number) {
    if @message(paper, number).body != body { fail Rejection.final }
    return number
  }

  @check_open(paper)
  number = @append(paper, Message { author: seat.pseudonym, kind: :report, body })
  @seats.put((paper, reviewer), Seat { ..seat, report: number })
  number
}

// How much of their allowance for comments the reviewer has used.
pub spec fn Papers.spent(self, reviewer: Name) -> Int { @comment_bytes.row(reviewer) else 0 }

// Returns the comment's number.
pub fn Papers.add_comment(edit self, paper: PaperId, reviewer: Name, body: Body) -> Number {
  claim if (old self).refusal_to_read(paper, reviewer) is some(reason) { fails e and e == reason }

  // A reviewer who has committed can always comment, until the paper is closed, they've done so
  // 1,000 times on it, or this comment would take them over 4 MiB in all.
  claim if (old self).seat_spec(paper, reviewer) is some(seat) and seat.report is not none {
    if (old self).is_closed_spec(paper) {
      fails :closed
    } else if seat.comment_count >= 1_000 or (old self).spent(reviewer) + body.size > 4_194_304 {
      fails :quota
    } else {
      succeeds
        and result == (old self).latest_spec(paper) + 1
        and @seats.row((paper, reviewer))?.comment_count == seat.comment_count + 1
    }
  }

  // A comment is stored as it was written, under its author's own pseudonym.
  claim if succeeds {
    @seats.row((paper, reviewer)) is some(seat)
      and @message_spec(paper, result) == Message { author: seat.pseudonym, kind: :comment, body }
  }

  seat = @committed_seat(paper, reviewer)
  @check_open(paper)
  if seat.comment_count >= max_comments_per_seat { fail Rejection.quota }
  total = (@comment_bytes.get(reviewer) else 0) + body.size
  if total > max_comment_bytes_per_reviewer { fail Rejection.quota }

  @comment_bytes.put(reviewer, total)
  @seats.put((paper, reviewer), Seat { ..seat, comment_count: seat.comment_count + 1 })
  @append(paper, Message { author: seat.pseudonym, kind: :comment, body })
}

spec fn Papers.editor_comments_on(self, paper: PaperId) -> Int {
  @editor_comment_counts.row(paper) else 0
}

// Returns the comment's number.
pub fn Papers.add_editor_comment(edit self, paper: PaperId, body: Body) -> Number {
  // Editors can always comment on a paper that's open, until they've done so 1,000 times.
  claim if not (old self).exists(paper) {
    fails :missing
  } else if (old self).is_closed_spec(paper) {
    fails :closed
  } else if (old self).editor_comments_on(paper) >= 1_000 {
    fails :quota
  } else {
    succeeds
      and result == (old self).latest_spec(paper) + 1
      and @message_spec(paper, result) == Message { author: "editor", kind: :comment, body }
      and @editor_comments_on(paper) == (old self).editor_comments_on(paper) + 1
  }

  // Nothing changes for a reviewer who hasn't reported on the paper.
  claim every reviewer: Name {
    if (old self).refusal_to_read(paper, reviewer) is not none {
      look_alike(old self, self, reviewer)
    }
  }

  // Editors use up nothing of any reviewer's.
  claim identical(@seats, old @seats) and identical(@comment_bytes, old @comment_bytes)

  @check_exists(paper)
  @check_open(paper)
  count = @editor_comment_counts.get(paper) else 0
  if count >= max_editor_comments_per_paper { fail Rejection.quota }

  @editor_comment_counts.put(paper, count + 1)
  @append(paper, Message { author: pseudonyms.editor, kind: :comment, body })
}

fn Papers.append(edit self, paper: PaperId, take message: Message) -> Number {
  number = @latest(paper) + 1
  @messages.insert((paper, number), message)
  @latest_numbers.put(paper, number)
  number
}
