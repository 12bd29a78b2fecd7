// Everything that's saved, and the one way to change it.
import error
import server/rules
import server/saved_state
import server/store
import ./accounts { Accounts }
import ./memory
import ./papers { Papers }
import ./rejection { Rejection }

pub type State { pub accounts: Accounts = Accounts(), pub papers: Papers = Papers() }
pub State is store.Tables

pub const database = saved_state.Database<State>.new()

pub State is saved_state.Stored {
  // This runs after every change, and nothing is saved if a rule is broken.
  fn rules(before: State, after: State, edit tx: saved_state.Tx) {
    kept_pseudonyms =
      tx.keeps_rule("a pseudonym never changes", after.papers.keeps_pseudonyms(before.papers))
    proved require kept_pseudonyms

    kept_reports = tx.keeps_rule("a report is final", after.papers.keeps_reports(before.papers))
    proved require kept_reports

    kept_messages =
      tx.keeps_rule("a message never changes", after.papers.keeps_messages(before.papers))
    proved require kept_messages

    kept_closed =
      tx.keeps_rule("a closed paper never changes", after.papers.keeps_closed_papers(before.papers))
    proved require kept_closed

    if not tx.skips_proof {
      proved require if before.is_valid() { after.is_valid() }
      proved require if before.is_valid() { after.papers.charges_for_comments(before.papers) }
      proved require if before.is_valid() { after.papers.shuts_out_those_off(before.papers) }
      proved require after.papers.counts_stints(before.papers)
    }
  }
}

spec fn State.is_valid(self) -> Bool {
  @papers.has_no_gaps()
    and @papers.has_every_report()
    and @papers.has_distinct_pseudonyms()
    and @papers.has_no_false_editor()
    and @papers.ends_at_decisions()
    and @papers.is_within_allowances()
}

pub proof fn new_state_is_valid() { claim State {}.is_valid() }

// Whether the store has confirmed a change, of any kind.
pub spec fn has_saved() -> Bool { saved_state.Database<State>.change returned _ }

fn State.row_count(self) -> Int { @accounts.row_count() + @papers.row_count() }

// Makes a change, and returns its result once it's on disk. If `change` fails, nothing is saved.
// `text_size` is the size of any report or letter in it. When memory is short, the rules still
// answer first, and a change that adds nothing still works.
pub inline fn save<T: Copy + Owned>(
  text_size: Size = 0,
  change: pure fn(edit State) -> T fails Rejection,
) -> T {
  room = memory.room_to_save(text_size)
  database.change(rules.no_caller(), (state, _) => {
    row_count = state.row_count()
    outcome = change(edit state)
    if not room.may_add and state.row_count() > row_count {
      Log.line("can't save a change: memory is short")
      fail Rejection.try_later
    }

    outcome
  }) catch error.Error(failure) {
    Log.line("can't save a change: {failure}")
    fail if failure.had_no_effect() { Rejection.try_later } else { Rejection.uncertain }
  }
}
