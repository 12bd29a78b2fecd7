// Who is on each paper, and the listings of that.
part of papers

// Returns the reviewer's pseudonym, which is the same as before if they've ever had one here.
pub fn Papers.assign(edit self, paper: PaperId, reviewer: Name, roll: Size) -> Pseudonym {
  claim if succeeds { @seat_spec(paper, reviewer)?.pseudonym == result }

  // Only someone who isn't on the paper is ever refused, and only if it's closed or over one of the
  // two quotas.
  claim if fails {
    (old self).seat_spec(paper, reviewer) is none
      and ((old self).is_closed_spec(paper)
        or (old self).reviewer_count_spec(paper) >= 100
        or (old @seats).rows_with(it => it.reviewer, reviewer).size() >= 1_000)
  }

  claim if (old self).seat_spec(paper, reviewer) is none and (old self).is_closed_spec(paper) {
    fails :closed
  }

  // Someone who is put back finds their seat as they left it.
  claim if succeeds and (old @seats).row((paper, reviewer)) is some(seat) {
    @seat_spec(paper, reviewer) == Seat { ..seat, is_off: false }
  }

  // A newcomer never gets a colleague's pseudonym, even that of one who was taken off.
  claim if succeeds and (old self).seats.row((paper, reviewer)) is none {
    every other: Name { (old self).seats.row((paper, other))?.pseudonym != result }
  }

  // Only the roll and the colleagues' pseudonyms go into the choice.
  claim if succeeds and (old self).seats.row((paper, reviewer)) is none {
    result == pseudonyms.pick((old self).pseudonyms_on(paper), roll)
  }

  earlier = @seats.get((paper, reviewer))
  if earlier is some(seat) and not seat.is_off { return seat.pseudonym }

  @check_open(paper)
  if @reviewer_count(paper) >= max_reviewers_per_paper { fail Rejection.quota }
  if @seats.count_by(it => it.reviewer, reviewer) >= max_papers_per_reviewer {
    fail Rejection.quota
  }

  seat = earlier else Seat { pseudonym: pseudonyms.pick(@pseudonyms_on(paper), roll) }
  @seats.put((paper, reviewer), Seat { ..seat, is_off: false })
  seat.pseudonym
}

pub fn Papers.unassign(edit self, paper: PaperId, reviewer: Name) {
  claim if not (old self).exists(paper) {
    fails :missing
  } else if (old self).seat_spec(paper, reviewer) is none {
    fails :unassigned
  } else if (old self).is_closed_spec(paper) {
    fails :closed
  } else {
    succeeds and @refusal_to_read(paper, reviewer) == :unassigned and @exists(paper)
  }

  // Nothing changes but that one seat, so their other papers and their allowance are as they were.
  claim identical(self, Papers { ..old self, seats: @seats })
  claim @seats.differs_only_at(old @seats, (paper, reviewer))

  // No colleague can tell.
  claim every other: Name { other == reviewer or look_alike(old self, self, other) }

  @check_exists(paper)
  seat = @seat(paper, reviewer)
  @check_open(paper)
  @seats.put((paper, reviewer), Seat { ..seat, is_off: true, stint: seat.stint + 1 })
}

// How many reviewers are on the paper now.
spec fn Papers.reviewer_count_spec(self, paper: PaperId) -> Int {
  @seats.count_in(:under(paper)) - @seats.rows_with(it => it.vacated, paper).size()
}

fn Papers.reviewer_count(self, paper: PaperId) -> Int {
  @seats.count_under(paper) - @seats.count_by(it => it.vacated, paper)
}

fn Papers.pseudonyms_on(self, paper: PaperId) -> List<Pseudonym> {
  claim every pseudonym: Pseudonym { result.has(pseudonym) == @is_taken(paper, pseudonym) }

  rows = @seats.all().under(paper).to_list()
  prove every (key, seat) in rows { key.0 == paper and @seats.row((paper, key.1)) == seat }
  rows.map(row => row.1.pseudonym)
}

spec fn Papers.is_taken(self, paper: PaperId, pseudonym: Pseudonym) -> Bool {
  any reviewer: Name { @seats.row((paper, reviewer))?.pseudonym == pseudonym }
}

// Returns each reviewer's name and seat. That shows who is behind a pseudonym, so it's
// only for editors.
pub fn Papers.roster(self, paper: PaperId) -> List<(Text, Seat)> {
  claim if @exists(paper) { succeeds } else { fails :missing }

  @check_exists(paper)
  var roster = List<(Text, Seat)>()
  for row in @seats.all().under(paper) {
    seat = row.value()
    if not seat.is_off { roster.push((row.key().1, seat)) }
  }

  roster
}

// Returns the id of each of the reviewer's papers, their seat on it, and whether it's closed.
pub fn Papers.seats_of(self, reviewer: Name) -> List<(PaperId, Seat, Bool)> {
  // It has just their own seats, and all of them, in order of id.
  claim every (paper, seat, is_closed) in result {
    @seat_spec(paper, reviewer) == seat and is_closed == @is_closed_spec(paper)
  }

  claim every paper: PaperId {
    if @seat_spec(paper, reviewer) is some(seat) {
      result.has((paper, seat, @is_closed_spec(paper)))
    }
  }

  claim every i in 1..result.size { result[i - 1].0 < result[i].0 }

  @seats
    .all_with_key(it => it.reviewer, reviewer)
    .to_list()
    .map(row => (row.0.0, row.1, @is_closed(row.0.0)))
}

// How far a paper's review has got.
pub data Progress { paper: PaperId, reviewers: Size, reports: Size, latest: Size }

// Visits each open paper in order of id. There may be too many to put in a list. A blind reviewer
// mustn't know how much has been written, so it's only for editors.
pub inline fn Papers.each_open<E>(self, visit: fn(Progress) fails E) {
  var previous: PaperId? = none
  while @paper_after(previous) is some(paper) {
    if not @is_closed(paper) { visit(@progress(paper)) }
    previous = paper
  }
}

fn Papers.paper_after(self, previous: PaperId?) -> PaperId? {
  row = try @seats.all().after(previous).first()
  row.key().0
}

// There's no limit on a paper's vacated seats, so this doesn't make a list of them.
fn Papers.progress(self, paper: PaperId) -> Progress {
  var progress = Progress { paper, reviewers: 0, reports: 0, latest: @latest(paper) }
  for row in @seats.all().under(paper) {
    seat = row.value()
    if seat.is_off { continue }
    progress.reviewers += 1
    if seat.report is not none { progress.reports += 1 }
  }

  progress
}

// The reviewer's seat, if they're on the paper now.
pub spec fn Papers.seat_spec(self, paper: PaperId, reviewer: Name) -> Seat? {
  seat = @seats.row((paper, reviewer)) else return none
  if seat.is_off { none } else { seat }
}

fn Papers.seat(self, paper: PaperId, reviewer: Name) -> Seat {
  seat = @seats.get((paper, reviewer)) else fail Rejection.unassigned
  if seat.is_off { fail Rejection.unassigned }
  seat
}

// Whether the paper has ever had a reviewer.
pub spec fn Papers.exists(self, paper: PaperId) -> Bool { @seats.count_in(:under(paper)) > 0 }

// A reviewer mustn't learn which other papers exist, so this is only for editors.
pub fn Papers.check_exists(self, paper: PaperId) {
  claim if @exists(paper) { succeeds } else { fails :missing }

  if @seats.count_under(paper) == 0 { fail Rejection.missing }
}
