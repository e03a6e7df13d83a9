// The routes that show what all players share.
import json { Json }
import server/http { Anyone }
import server/verbs { Verbs }
import ../game/atlas { Place }

pub fn add_routes(edit router: http.Router<Text>) { router.read("GET /map", show_map) }

data PlaceView { id: Place, name: Text, has_docks: Bool, spaces: Int, usual_crowd: Int }
data RoadView { between: List<Place>, miles: Int }
data MapView is Json { home: Place, places: List<PlaceView>, roads: List<RoadView> }

fn show_map(_: Anyone) -> MapView {
  places = Place.all.map(id => PlaceView {
    id,
    name: id.title,
    has_docks: id.is_town,
    spaces: id.spaces,
    usual_crowd: id.crowd,
  })

  roads = atlas.roads.map(((one, other, miles)) => RoadView { between: [one, other], miles })
  MapView { home: atlas.home, places, roads }
}
