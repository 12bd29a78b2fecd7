// Who may read a paper's messages, and how they get them.
part of papers

// Why the reviewer may not see the paper's discussion, or none if they may. Nothing that a
// colleague does has any part in it.
pub spec fn Papers.refusal_to_read(self, paper: PaperId, reviewer: Name) -> Rejection? {
  seat = @seat_spec(paper, reviewer) else return :unassigned
  if seat.report is none { :blind } else { none }
}

fn Papers.committed_seat(self, paper: PaperId, reviewer: Name) -> Seat {
  seat = @seat(paper, reviewer)
  if seat.report is none { fail Rejection.blind }
  seat
}

pub spec fn Papers.stint_spec(self, paper: PaperId, reviewer: Name) -> Stint {
  @seats.row((paper, reviewer))?.stint else 0
}

// Returns the stint that the reviewer is in, which they need in order to read anything.
pub fn Papers.stint(self, paper: PaperId, reviewer: Name) -> Stint {
  claim match @refusal_to_read(paper, reviewer) {
    some(reason) => fails e and e == reason
    none => succeeds and result == @stint_spec(paper, reviewer)
  }

  @committed_seat(paper, reviewer).stint
}

// Whether they may see it, and haven't been taken off the paper since that stint began.
pub spec fn Papers.may_read_in_stint(self, paper: PaperId, reviewer: Name, stint: Stint) -> Bool {
  @refusal_to_read(paper, reviewer) is none and @stint_spec(paper, reviewer) == stint
}

fn Papers.check_may_read_in_stint(self, paper: PaperId, reviewer: Name, stint: Stint) {
  if @stint(paper, reviewer) != stint { fail Rejection.unassigned }
}

// Returns the number of the paper's latest message.
pub fn Papers.latest_for(self, paper: PaperId, reviewer: Name, stint: Stint) -> Size {
  claim if @may_read_in_stint(paper, reviewer, stint) {
    succeeds and result == @latest_spec(paper)
  } else {
    fails
  }

  @check_may_read_in_stint(paper, reviewer, stint)
  @latest(paper)
}

// Lets its holder read one message, which a slow client is sent a part at a time. It outlasts a
// removal or a reset, so that a message that's on its way arrives whole.
pub type Pass { pub readonly paper: PaperId, pub readonly number: Number }

// The number has to be from 1 to what `latest_for` returned.
pub fn Papers.pass_for(self, paper: PaperId, reviewer: Name, stint: Stint, number: Number) -> Pass {
  claim if @may_read_in_stint(paper, reviewer, stint) {
    succeeds
      and result.paper == paper
      and result.number == number
      and @message_spec(paper, number) is not none
  } else {
    fails
  }

  @check_may_read_in_stint(paper, reviewer, stint)
  @pass(paper, number)
}

// Nothing is hidden from an editor.
pub fn Papers.pass_for_editor(self, paper: PaperId, number: Number) -> Pass { @pass(paper, number) }

fn Papers.pass(self, paper: PaperId, number: Number) -> Pass {
  if not @messages.has((paper, number)) { panic("a number that was given out has a message") }
  Pass { paper, number }
}

// Shows `view` the message where it's stored, without copying it.
pub inline fn Papers.read<R: Owned>(self, pass: Pass, view: fn(Message) -> R) -> R {
  @messages.read((pass.paper, pass.number), message => view(message))
    else panic("a message is never removed")
}

// Changes whenever a message is saved, on any paper. A blind reviewer mustn't know of that, so this
// and `written_since` are only for editors.
pub fn Papers.mark(self) -> Int { @latest_numbers.watch_position() }

// Returns the paper of each message since that mark, or none if there were too many to remember.
pub fn Papers.written_since(self, mark: Int) -> List<PaperId>? {
  var written = List<PaperId>()
  is_complete = @latest_numbers.edits_since(mark, (paper, _) => written.push(paper))
  if is_complete { written } else { none }
}

// What the proofs trust of the store's history, given a state that it showed earlier. If a paper
// has been written on since, the mark has changed, and any list that's remembered has that paper.
pub spec fn Papers.has_history_since(self, earlier: Papers) -> Bool {
  earlier.mark() returns _
    and @mark() returns _
    and @written_since(earlier.mark()) returns _
    and every paper: PaperId {
      if @latest_spec(paper) != earlier.latest_spec(paper) {
        @mark() != earlier.mark()
          and if @written_since(earlier.mark()) is some(written) { written.has(paper) }
      }
    }
}
