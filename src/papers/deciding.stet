// The decision that closes a paper.
part of papers

// Whether the paper's latest message is a decision. Nothing else records that it's closed.
pub spec fn Papers.is_closed_spec(self, paper: PaperId) -> Bool {
  @message_spec(paper, @latest_spec(paper)) is some(message) and message.kind is :decision(_)
}

fn Papers.is_closed(self, paper: PaperId) -> Bool {
  claim result == @is_closed_spec(paper)

  @messages.read((paper, @latest(paper)), message => message.kind is :decision(_)) else false
}

fn Papers.check_open(self, paper: PaperId) {
  if @is_closed(paper) { fail Rejection.closed }
}

// Returns the decision's number. `last_read` is the latest message that the editor has read. The
// same decision can be sent again, in case the reply was lost.
pub fn Papers.decide(
  edit self,
  paper: PaperId,
  last_read: Size,
  verdict: Verdict,
  letter: Body,
) -> Number {
  spec latest = (old self).latest_spec(paper)
  spec wanted = Message { author: "editor", kind: :decision(verdict), body: letter }
  claim if not (old self).exists(paper) { fails :missing }

  // A first decision comes directly after the message that its editor named, or isn't made.
  claim if (old self).exists(paper) and not (old self).is_closed_spec(paper) {
    if last_read < latest {
      fails :stale
    } else if last_read > latest {
      fails :ahead
    } else {
      succeeds and result == last_read + 1
    }
  }

  // After that, the same one is confirmed again and any other is refused.
  claim if (old self).exists(paper) and (old self).is_closed_spec(paper) {
    if (old self).message_spec(paper, latest) == wanted {
      succeeds and result == latest
    } else {
      fails :final
    }
  }

  // Success is only ever reported for the decision that closes the paper.
  claim if succeeds {
    @message_spec(paper, result) == wanted and result == @latest_spec(paper)
  }

  @check_exists(paper)
  decision = Message { author: pseudonyms.editor, kind: :decision(verdict), body: letter }
  number = @latest(paper)
  if @is_closed(paper) {
    if @message(paper, number) != decision { fail Rejection.final }
    return number
  }

  if last_read < number { fail Rejection.stale }
  if last_read > number { fail Rejection.ahead }
  @append(paper, decision)
}
