// Everything that's saved, and the one way to change it.
import error
import server/rules
import server/saved_state
import server/store
import ./accounts { Accounts }
import ./rejection { Rejection }

pub type State { pub accounts: Accounts = Accounts() }
pub State is store.Tables

pub const database = saved_state.Database<State>.new()

pub State is saved_state.Stored {
  fn rules(_before: State, _after: State, edit _tx: saved_state.Tx) {}
}

// Makes a change, and returns its result once it's on disk. If `change` fails, nothing is saved.
pub fn save<T: Copy + Owned>(change: pure fn(edit State) -> T fails Rejection) -> T {
  database.change(rules.no_caller(), (state, _) => change(edit state)) catch error.Error(failure) {
    Log.line("can't save a change: {failure}")
    fail if failure.had_no_effect() { Rejection.try_later } else { Rejection.uncertain }
  }
}
