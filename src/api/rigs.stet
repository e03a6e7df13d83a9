// The routes for a player's own rig.
import error
import json { Json }
import unicode
import server/http { Created, Reply, Request, Response, SignedIn }
import server/verbs { Verbs }
import ../access
import ../game/rig { Rig }
import ../state { database }

pub fn add_routes(edit router: http.Router<Text>) {
  router.write("POST /rig", create)
  router.read("GET /rig", show)
}

data RigView is Json { name: Text }

type RigName = Text
  where it.char_count() <= 80 and not unicode.trim(it).is_empty(), "must have 1 to 80 characters"

data NewRig is Json { name: RigName }

fn create(caller: SignedIn<Text>, request: Request, new: NewRig) -> Response {
  database.write(request, caller, (state, _) => {
    if state.rigs.has(caller.id) {
      fail error.conflict("You already run a rig.", code: "has_rig")
    }

    state.rigs.insert(caller.id, Rig(new.name, state.game().minute))
    Created(RigView { name: new.name }).respond()
  })
}

fn show(caller: SignedIn<Text>, request: Request) -> RigView {
  database.read(request, state => RigView { name: access.own_rig(state, caller).name })
}
