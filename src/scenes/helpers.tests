// A scene runs the real server on a simulated network, disk and clock, from 09:00 on Monday
// 1 March 2027. These are the helpers that scenes in several files share.
import json
import time
import server/scenarios { Reply, TestClient, anonymous, as_user, day, move_clock, wait }
import ../main

pub fn with_server(scenario: fn()) { scenarios.run(main.main, scenario) }

fn password_of(name: Str) -> Text { "{name} password" }

// Sends a player's name and password to /join or /login.
pub fn send_login(path: Str, name: Str) -> Reply {
  anonymous().post(path, "name={name}&password={password_of(name).replace(" ", "+")}", :form)
}

pub fn sign_up(name: Str) -> TestClient { as_user(name).with_login(send_login("/join", name)) }

pub fn log_in(name: Str) -> TestClient { as_user(name).with_login(send_login("/login", name)) }

pub fn leave(player: TestClient) -> Reply {
  player.call("DELETE", "/me", json.object().put("password", password_of(player.name)).finish())
}

pub fn add_rig(player: TestClient, name: Str) -> Reply {
  player.post("/rig", json.object().put("name", name).finish())
}

// Signs a player up, and names their rig.
pub fn trucker(name: Str, rig_name: Str = "Mule") -> TestClient {
  player = sign_up(name)
  expect add_rig(player, rig_name).status() == 201
  player
}

pub fn truckers(names: [Str]) -> List<TestClient> { names.map(name => trucker(name)) }

// Four players set out a minute apart for the three spaces in Marrow City. Ann is last.
pub fn race_to_town() -> List<TestClient> {
  players = truckers(["ann", "bo", "cy", "di"])
  for player in reverse players {
    _ = player.put("/rig/route", night_in_town)
    wait(1m)
  }

  players
}

pub fn moment(text: Str) -> Moment { time.parse(text) else panic("it's a time") }

pub fn game_time() -> Text { anonymous().get("/lots").text_at("now") }

// Moves the clock on, and gives the game time to catch up.
pub fn skip(time_away: Duration) {
  move_clock(time_away)
  wait(3s)
}

// Moves the clock to the start of a minute, and gives the game time to get there.
pub fn skip_to(minute: Moment) {
  move_clock(minute - Clock.now() - 1m)
  wait(1m + 3s)
  expect time.parse(game_time()) == minute
}

pub fn newest_load() -> Int {
  board = anonymous().get("/loads")
  board.int_at("loads.{board.int_at("loads.size") - 1}.id")
}

// The load whose pickup closes last, which a rig can reach from anywhere.
pub fn latest_load(player: TestClient) -> Int {
  board = player.get("/loads")
  places = List.filled_by(board.int_at("loads.size"), it => "loads.{it}")
  latest = places.max_by(it => board.text_at("{it}.pickup.closes")) else panic("there are loads")
  board.int_at("{latest}.id")
}

pub fn book(player: TestClient, id: Int) -> Reply {
  player.post("/rig/loads", json.object().put("id", id).finish())
}

// Books the load that was posted last, and returns its id and when its pickup closes.
pub fn book_newest(player: TestClient) -> (Int, Moment) {
  load = book(player, newest_load())
  (load.int_at("id"), moment(load.text_at("pickup.closes")))
}

pub fn route_of(steps: [Text]) -> Text { `{"route":[` + steps.join(",") + "]}" }

// The same orders with a margin, which is given as JSON.
pub fn with_margin(orders: Str, margin: Str) -> Text { `{"margin":` + margin + "," + orders[1..] }

pub fn go(place: Str) -> Text { json.object().put("go", place).finish() }

pub fn pick_up(load: Int) -> Text { json.object().put("pick_up", load).finish() }

pub fn deliver(load: Int) -> Text { json.object().put("deliver", load).finish() }

// So many trips across the map and back. Each is two steps.
pub fn laps(count: Size) -> List<Text> {
  List.filled_by(2 * count, it => go(if it % 2 == 0 { "port_ansel" } else { "cinder_bay" }))
}

pub const town_or_silos = `{"rest":{"at":"marrow_city","fallbacks":["twin_silos"]}}`

pub const night_in_town = route_of([town_or_silos])

// If they leave at 00:25, these steps reach Marrow City at one, when its lot is always full.
pub fn late_arrival(leaves: Moment, rest: Str = `{"rest":{"at":"marrow_city"}}`) -> List<Text> {
  wait_at_silos =
    `{"rest":{"at":"twin_silos","until":"LEAVES"}}`.replace("LEAVES", time.format(leaves))
  [go("twin_silos"), wait_at_silos, rest]
}

// The first such time in a scene.
pub const first_night = moment("2027-03-02T00:25:00Z")

// Moves the clock so far that catching up takes more turns than the server plays in one change.
pub fn fall_far_behind() {
  for name in ["ed", "flo", "gus"] {
    expect trucker(name, "Roamer").put("/rig/route", route_of(laps(20) + [go("juniper")])).status()
      == 200
  }

  wait(3s)
  move_clock(day * 25)
}
