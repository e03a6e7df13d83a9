// The routes that show what all players share.
import json { Json }
import time { Timestamp }
import server/http { Anyone, Request, SignedIn }
import server/verbs { Verbs }
import ../game/atlas { Place, Road }
import ../game/clock { stamp }
import ../game/delays
import ../game/freight { Dollars }
import ../state { State, database }
import ../world
import ./names { ShownName }

pub fn add_routes(edit router: http.Router<Text>) {
  router.read("GET /map", show_map)
  router.read("GET /lots", show_lots)
  router.read("GET /standings", show_standings)
}

data PlaceView { id: Place, name: Text, has_docks: Bool, spaces: Int, usual_crowd: Int }
data RoadView { between: List<Place>, miles: Int, slow_minutes: Int }
data MapView is Json { home: Place, places: List<PlaceView>, roads: List<RoadView> }

fn show_map(_: Anyone) -> MapView {
  places = Place.all.map(id => PlaceView {
    id,
    name: id.title,
    has_docks: id.is_town,
    spaces: id.spaces,
    usual_crowd: id.crowd,
  })

  roads = atlas.roads.map(((from, to, miles)) => RoadView {
    between: [from, to],
    miles,
    slow_minutes: delays.slow_minutes(Road { from, to, miles }),
  })

  MapView { home: atlas.home, places, roads }
}

pub data LotView { place: Place, spaces: Int, free: Int, regulars: Int }
pub data LotsView is Json { now: Timestamp, lots: List<LotView> }

fn show_lots(_: Anyone, request: Request) -> LotsView {
  database.read(request, state => lots_view(state))
}

pub fn lots_view(state: State) -> LotsView {
  lots = Place.all.map(place => {
    lot = world.lot_now(state, place)
    LotView { place, spaces: lot.spaces, free: lot.free_spaces(), regulars: lot.rigs }
  })

  LotsView { now: stamp(state.game().minute), lots }
}

// This is all that a player is shown of another's rig.
pub data Standing { name: ShownName, balance: Dollars, deliveries: Int }
pub data StandingsView is Json { rigs: List<Standing> }

const standings_size = 100

fn show_standings(_: SignedIn<Text>, request: Request) -> StandingsView {
  database.read(request, state => standings_view(state))
}

pub fn standings_view(state: State) -> StandingsView {
  leaders = state.rigs.all_by(it => it.balance).reversed().limit(standings_size).values()
  StandingsView {
    rigs: leaders.map(rig => Standing {
      name: names.shown(rig.name),
      balance: rig.balance,
      deliveries: rig.deliveries,
    }),
  }
}
