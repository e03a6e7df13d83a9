// Who may see what. A rig is its owner's alone, so handlers find it through this module, by the
// caller, and no route takes a rig's id.
import error
import server/http { SignedIn }
import server/saved_state { Tx }
import ./game/rig { Rig }
import ./state { State }

// The key of the rig that a change may give orders to.
pub fn rig_to_order(state: State, tx: Tx) -> Text {
  if not state.rigs.has(tx.user_id) { fail no_rig() }
  tx.user_id
}

// The key of the caller's rig, and of its history.
pub fn rig_owner(state: State, caller: SignedIn<Text>) -> Text {
  if not state.rigs.has(caller.id) { fail no_rig() }
  caller.id
}

pub fn own_rig(state: State, caller: SignedIn<Text>) -> Rig {
  state.rigs.get(caller.id) else fail no_rig()
}

fn no_rig() -> error.Error { error.new(404, "You have no rig yet.", code: "no_rig") }
