// The map: its places, their lots, and the roads between them.
import graph

// `crowd` is how many passing trucks want the lot on an average night. A town has docks.
pub table Place | title: Str         | is_town: Bool | spaces: Size | crowd: Int {
  juniper       | "Juniper Junction" | false         | 12           | 9
  port_ansel    | "Port Ansel"       | true          | 3            | 4
  marrow_city   | "Marrow City"      | true          | 3            | 5
  cinder_bay    | "Cinder Bay"       | true          | 3            | 4
  ironvale      | "Ironvale"         | true          | 3            | 3
  tolliver      | "Tolliver"         | true          | 3            | 3
  saltgrass     | "Saltgrass"        | true          | 3            | 2
  dots_diner    | "Dot's Diner"      | false         | 6            | 6
  owl_creek     | "Owl Creek"        | false         | 4            | 2
  three_pines   | "Three Pines"      | false         | 6            | 7
  twin_silos    | "Twin Silos"       | false         | 7            | 5
  big_als       | "Big Al's"         | false         | 10           | 11
  lantern_hill  | "Lantern Hill"     | false         | 6            | 4
  heron_marsh   | "Heron Marsh"      | false         | 4            | 4
  windy_gap     | "Windy Gap"        | false         | 4            | 1
  summit_house  | "Summit House"     | false         | 4            | 4
  coldwater     | "Coldwater"        | false         | 7            | 6
  moose_lodge   | "Moose Lodge"      | false         | 5            | 3
  red_mesa      | "Red Mesa"         | false         | 5            | 5
  last_chance   | "Last Chance"      | false         | 3            | 1
  dry_wells     | "Dry Wells"        | false         | 5            | 4
  cotton_gin    | "Cotton Gin"       | false         | 6            | 5
}

// The truck stop where the players are regulars, and where each new rig starts.
pub const home = Place.juniper

// Every road runs both ways.
pub const roads: List<(Place, Place, u32)> = [
  (:port_ansel, :dots_diner, 40),
  (:dots_diner, :owl_creek, 95),
  (:owl_creek, :three_pines, 45),
  (:three_pines, :juniper, 110),
  (:juniper, :twin_silos, 90),
  (:twin_silos, :marrow_city, 35),
  (:marrow_city, :big_als, 40),
  (:big_als, :lantern_hill, 120),
  (:lantern_hill, :heron_marsh, 50),
  (:heron_marsh, :cinder_bay, 35),
  // The north loop
  (:three_pines, :windy_gap, 100),
  (:windy_gap, :summit_house, 55),
  (:summit_house, :ironvale, 40),
  (:ironvale, :coldwater, 45),
  (:coldwater, :twin_silos, 140),
  (:coldwater, :moose_lodge, 130),
  (:moose_lodge, :tolliver, 40),
  (:tolliver, :lantern_hill, 150),
  // The south loop
  (:juniper, :red_mesa, 115),
  (:red_mesa, :last_chance, 50),
  (:last_chance, :dry_wells, 120),
  (:dry_wells, :saltgrass, 35),
  (:dry_wells, :cotton_gin, 160),
  (:cotton_gin, :big_als, 130),
]

// A road, in the direction that it's driven.
pub data Road { from: Place, to: Place, miles: Int }

const paths_to: List<graph.ShortestPaths> = find_paths()

fn find_paths() -> List<graph.ShortestPaths> {
  ends = roads.map(((one, other, _)) => (Int(one), Int(other)))
  network = graph.Network.undirected(Place.all.size, ends) else panic("roads join known places")
  lengths = roads.map(((_, _, miles)) => miles)
  Place.all.map(place => network.shortest_paths([Int(place)], lengths))
}

pub fn miles_between(from: Place, to: Place) -> Int {
  paths_to[Int(to)].cost(Int(from)) else panic("the map is connected")
}

// The first road of the shortest way to `goal`.
pub fn next_road(from: Place, goal: Place) -> Road {
  require from != goal

  (next, road) = paths_to[Int(goal)].last_step(Int(from)) else panic("the map is connected")
  Road { from, to: Place.all[Int(next)], miles: roads[Int(road)].2 }
}
