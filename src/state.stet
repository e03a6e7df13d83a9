// The stored data, and the rules that every change to it has to pass.
import server/saved_state { Tx }
import server/store
import ./game/rig { Rig }

pub type State {
  pub rigs: store.Table<Text, Rig> = store.Table(),  // by owner
}

pub State is store.Tables

pub const database = saved_state.Database<State>.new()

pub fn State.remove_member(edit self, edit _tx: Tx, owner: Str) {
  State { rigs: _ } = self  // A new table won't compile until it's listed here.
  @rigs.remove(owner)
}

pub State is saved_state.Stored {
  keeps_members = true

  fn rules(_before: State, after: State, edit _tx: Tx) {
    // A new table won't compile until it's listed here. Give it a rule, or write `name: _`.
    State { rigs: _ } = after
  }
}
