// Who may see what. A rig is its owner's alone, so handlers find it through this module, by the
// caller, and no route takes a rig's id.
import error
import server/http { SignedIn }
import server/saved_state { Tx }
import server/store
import ./game/rig { Rig }
import ./state { History, State }

// The key of the rig that a change may give orders to.
pub fn rig_to_order(state: State, tx: Tx) -> Text {
  if not state.rigs.has(tx.user_id) { fail no_rig() }
  tx.user_id
}

pub fn own_rig(state: State, caller: SignedIn<Text>) -> Rig {
  state.rigs.get(caller.id) else fail no_rig()
}

// One page of the caller's own rows in a history, newest first.
pub fn own_page<Row: Copy + Owned>(
  caller: SignedIn<Text>,
  history: History<Row>,
  cursor: Str,
  limit: Int,
) -> store.Page<Row> {
  claim every shown in result.items {
    any key: (Text, Int) {
      key.0 == caller.id and history.row(key) is some(own) and identical(own, shown)
    }
  }

  history.all().under(caller.id).reversed().page<Row>(cursor, limit, (_, row) => row)
}

fn no_rig() -> error.Error { error.new(404, "You have no rig yet.", code: "no_rig") }
