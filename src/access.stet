// Who may see what. A rig is its owner's alone, so handlers find it through this module, by the
// caller, and no route takes a rig's id.
import error
import server/http { SignedIn }
import ./game/rig { Rig }
import ./state { State }

pub fn own_rig(state: State, caller: SignedIn<Text>) -> Rig {
  state.rigs.get(caller.id) else fail error.new(404, "You have no rig yet.", code: "no_rig")
}
