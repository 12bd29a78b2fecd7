// Proves that a pseudonym or a decision gives nothing away. None of this ever runs. It's here and
// not in blindness.stet because it uses what only editors may.
part of papers

// Whether two stores agree on all that the reviewer may know: their own seats and allowance, which
// of their papers are closed, and the discussion of each of those that they've reported on.
// Anything else may differ, in any way, including all of a paper that they've been taken off.
pub spec fn look_alike(here: Papers, there: Papers, reviewer: Name) -> Bool {
  here.spent(reviewer) == there.spent(reviewer) and every paper: PaperId {
    seat = here.seat_spec(paper, reviewer)
    there.seat_spec(paper, reviewer) == seat
      and (seat is none or here.is_closed_spec(paper) == there.is_closed_spec(paper))
      and (seat?.report is none or have_same_discussion(here, there, paper))
  }
}

spec fn have_same_discussion(here: Papers, there: Papers, paper: PaperId) -> Bool {
  here.latest_spec(paper) == there.latest_spec(paper) and every number: Number {
    here.message_spec(paper, number) == there.message_spec(paper, number)
  }
}

// Take any two newcomers, to any two papers, on any two servers. If the same pseudonyms are taken
// there, the same roll gives them the same one. So it says nothing of who they are, or of their
// other papers.
pub fn pseudonym_gives_no_clue(
  edit here: Papers,
  edit there: Papers,
  one: SeatKey,
  other: SeatKey,
  roll: Size,
) -> Bool fails nothing {
  proved require here.seats.row(one) is none and there.seats.row(other) is none
  proved require every pseudonym: Pseudonym {
    here.is_taken(one.0, pseudonym) == there.is_taken(other.0, pseudonym)
  }

  claim result

  proof pseudonyms.pick_ignores_order(here.pseudonyms_on(one.0), there.pseudonyms_on(other.0), roll)
  {
    here.assign(one.0, one.1, roll) == there.assign(other.0, other.1, roll)
  } catch _ {
    true
  }
}

// Any two decisions look the same to a reviewer who hasn't reported on the paper, whatever the
// verdicts, the letters and what came before.
pub fn decision_is_hidden(
  edit here: Papers,
  edit there: Papers,
  paper: PaperId,
  one: (Size, Verdict, Body),
  other: (Size, Verdict, Body),
  reviewer: Name,
) -> ProofOnly<Bool> fails Rejection {
  proved require look_alike(here, there, reviewer)
    and here.refusal_to_read(paper, reviewer) is not none
  claim if succeeds { result }

  _ = here.decide(paper, one.0, one.1, one.2)
  _ = there.decide(paper, other.0, other.1, other.2)
  proof_only(look_alike(here, there, reviewer))
}
