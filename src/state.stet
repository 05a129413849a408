// The stored data, and the rules that every change to it follows.
import server/saved_state { Tx }
import server/store
import ./hunt { Hunt }

pub type State { pub hunts: store.Table<Text, Hunt> = store.Table() }

pub State is store.Tables

pub const database = saved_state.Database<State>.new()

pub State is saved_state.Stored {
  fn rules(before: State, after: State, edit tx: Tx) {
    State { hunts } = after

    hunts_are_fixed = hunts.all_old_rows(before.hunts, _ => false)
    kept_hunts = tx.keeps_rule("a hunt is never changed or removed", hunts_are_fixed)
    proved require kept_hunts
  }
}
