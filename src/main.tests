// These tests run the real server on a simulated network, disk and clock.
import json
import server/scenarios {
  Reply, TestClient, anonymous, day, kill, move_clock, start, stored_rows, wait,
}
import ./scenes/helpers {
  add_rig, book, fall_far_behind, first_night, game_time, go, late_arrival, leave, moment,
  newest_load, night_in_town, race_to_town, route_of, sign_up, skip, skip_to, town_or_silos,
  trucker, with_margin, with_server,
}

test "anyone can read the map" with scenarios {
  with_server(() => {
    map = anonymous().get("/map")
    expect map.text_at("home") == "juniper" and map.int_at("places.size") == 22
    expect [0, 4, 5, 17].map(index => map.json_at("roads.{index}")) == [
      `{"between":["port_ansel","dots_diner"],"miles":40,"slow_minutes":60}`,
      `{"between":["juniper","twin_silos"],"miles":90,"slow_minutes":94}`,
      `{"between":["twin_silos","marrow_city"],"miles":35,"slow_minutes":52}`,
      `{"between":["tolliver","lantern_hill"],"miles":150,"slow_minutes":225}`,
    ]
  })
}

test "the board keeps up with the clock, at any pace, and never goes back" with scenarios {
  with_server(() => {
    first = anonymous().get("/loads")
    expect first.text_at("now") == "2027-03-01T09:00:00Z" and first.int_at("loads.size") > 20

    skip(day)
    next_day = anonymous().get("/loads")
    expect next_day.text_at("now") == "2027-03-02T09:00:00Z"
    expect not next_day.contains("{first.int_at("loads.0.id")}")

    kill()
    start(["PACE=60"])
    wait(10500ms)
    expect anonymous().get("/loads").text_at("now") == "2027-03-02T09:10:00Z"

    move_clock(-1h)
    wait(10s)
    expect anonymous().get("/loads").text_at("now") == "2027-03-02T09:10:00Z"
  })
}

test "a game that's restarted at a slower pace waits no longer than the clock was set back"
    with scenarios {
  scenarios.run(main, settings: ["PACE=60"], () => {
    wait(10500ms)
    kill()
    move_clock(-10m)
    start(["PACE=1"])
    wait(10m)
    expect game_time() == "2027-03-01T09:10:00Z"
    wait(5m)
    expect game_time() == "2027-03-01T09:15:00Z"
  })
}

test "a game that's restarted at a faster pace doesn't leap ahead when a slow clock is put right"
    with scenarios {
  with_server(() => {
    kill()
    move_clock(-24h)
    start(["PACE=60"])
    move_clock(24h)
    wait(10500ms)
    expect game_time() == "2027-03-01T09:10:00Z"
  })
}

test "a player comes back to an account of where their driver stopped short" with scenarios {
  with_server(() => {
    ann = trucker("ann")
    far_and_back = route_of([go("cinder_bay"), go("juniper")])
    _ = ann.put("/rig/route", with_margin(far_and_back, "180"))
    skip(11h)

    nights = ann.get("/rig/nights")
    expect nights.int_at("nights.size") == 1 and nights.json_at("nights.0.stopped_short") == "true"
    expect nights.text_at("nights.0.story").contains("You stopped short with ")
    expect nights.text_at("nights.0.parked") == ann.get("/rig").text_at("doing.from")
  })
}

test "the fourth rig into a lot of three comes back to its logbook, its bills and the story"
    with scenarios {
  with_server(() => {
    players = race_to_town()

    // It all happens while the server is down.
    kill()
    move_clock(6h)
    start([])
    wait(3s)
    expect players.map(player => player.get("/rig/nights").int_at("nights.size")) == [1, 0, 0, 0]

    ann = players[0]
    story = ann.get("/rig/nights").text_at("nights.0.story")
    expect ann.get("/rig/nights").json_at("nights.0.stopped_short") == "false"
    expect story.contains("had gone 1 min earlier") and story.ends_with("a space at Twin Silos.")
    earnings = ann.get("/rig/earnings")
    expect earnings.int_at("balance") == -160
    expect earnings.text_at("payments.0.remark") == "Fuel for 160 miles."

    newest = ann.get("/rig/logbook?limit=3")
    oldest = ann.get("/rig/logbook?cursor={newest.text_at("next")}")
    expect newest.text_at("entries.0.duty") == "driving" and oldest.int_at("entries.size") == 1
    driven = [0, 1, 2].sum(i => newest.int_at("entries.{i}.minutes"))
    expect oldest.int_at("entries.0.minutes") + driven + newest.int_at("current.minutes") == 364
  })
}

fn on_first_day(time_of_day: Str) -> Moment { moment("2027-03-01T{time_of_day}:00Z") }

test "the newest account loses a tie for the last space, though the clock was set back for it"
    with scenarios {
  restarts = each(false, true)
  with_server(() => {
    skip_to(on_first_day("10:00"))
    var players = List.filled_by(7, it => sign_up("p{it + 1}"))
    if restarts { kill() }
    move_clock(-1m)
    if restarts { start([]) }
    players.push(sign_up("p8"))
    for player in reverse players { _ = add_rig(player, "Mule") }

    skip_to(on_first_day("10:10"))
    for player in reverse players {
      _ = player.put("/rig/route", route_of([`{"rest":{"at":"twin_silos"}}`]))
    }

    skip_to(on_first_day("11:44"))
    expect players.map(player => player.get("/rig").int_at("balance"))
      == [-90, -90, -90, -90, -90, -90, -90, -340]
    expect players[7].get("/rig").text_at("doing.remark")
      == "Parked on the ramp outside Twin Silos."
    expect players[7].get("/rig/nights")
      .text_at("nights.0.story")
      .starts_with(
        "You tried the lot at Twin Silos at 11:44, and watched the truck ahead take the last space."
      )
  })
}

type Seconds = Int where -1800 <= it <= 1800

// What happens just before a player joins, and where they come in naming rigs and sending routes.
data Newcomer { clock_moves: Seconds, restarts: Bool, another_leaves: Bool, place_in_line: u8 }

test "a tie goes to whoever joined first, whatever else has happened" (newcomers: [Newcomer; 5])
    with scenarios {
  with_server(() => {
    guests = List.filled_by(5, it => sign_up("guest{it}"))
    var players = List<TestClient>()
    for index, newcomer in newcomers {
      if newcomer.another_leaves { expect leave(guests[index]).status() == 204 }
      if newcomer.restarts { kill() }
      move_clock(1s * newcomer.clock_moves)
      if newcomer.restarts { start([]) }
      players.push(sign_up("p{index}"))
    }

    skip_to(on_first_day("12:00"))
    line = List.filled_by(5, it => it).sorted_by(it => newcomers[it].place_in_line)
    for index in line { _ = add_rig(players[index], "Mule") }
    for index in line {
      _ = players[index].put("/rig/route", route_of([go("marrow_city")]))
    }

    skip_to(on_first_day("15:59"))
    expect players.map(player => player.get("/rig/nights").int_at("nights.size")) == [0, 0, 0, 1, 1]
  })
}

test "everyone sees how full the lots are, and who has earned most" with scenarios {
  with_server(() => {
    (ann, bo) = (trucker("ann"), trucker("bo", "Dozer"))
    _ = ann.put("/rig/route", night_in_town)
    wait(5h, jumps: 10)
    expect anonymous().get("/lots").json_at("lots.2")
      == `{"place":"marrow_city","spaces":3,"free":2,"regulars":1}`
    wait(11h, jumps: 10)
    expect anonymous().get("/lots").int_at("lots.2.regulars") == 0

    standings = bo.get("/standings")
    expect standings.text_at("rigs.0.name") == "Dozer"
    expect standings.json_at("rigs.1") == `{"name":"Mule","balance":-125,"deliveries":0}`
  })
}

test "whatever fails, acknowledged orders are kept, and nothing is charged twice" with scenarios {
  set_time_limit(120s)
  with_server(() => {
    ann = trucker("ann")
    load = book(ann, newest_load()).int_at("id")
    retrying = ann.with_header("idempotency-key", "cancel")
    orders = simulate(() => {
      _ = retrying.delete("/rig/loads/{load}")
      reply = ann.put("/rig/route", night_in_town)
      skip(4h)
      reply
    })

    expect retrying.delete("/rig/loads/{load}").status() == 204
    if orders.end is not :status(200) {
      expect ann.put("/rig/route", night_in_town).status() == 200
    }

    move_clock(day)
    wait(70s)
    expect ann.get("/rig").text_at("doing.remark") == "Parked in the yard at Marrow City."
    earnings = ann.get("/rig/earnings")
    expect earnings.int_at("balance") == -150 - 125 and earnings.int_at("payments.size") == 2
  })
}

// Each request that changes a rig.
type Order = create | set_route | book | cancel

// Ann has a rig and has booked `held`, Bo has no rig yet, and `on_offer` is on the board.
data Players { ann: TestClient, bo: TestClient, held: Int, on_offer: Int }

fn Players.new() -> Players {
  (ann, bo) = (trucker("ann"), sign_up("bo"))
  held = book(ann, newest_load()).int_at("id")
  Players { ann, bo, held, on_offer: newest_load() }
}

fn Players.send(self, order: Order) -> Reply {
  match order {
    :create => add_rig(@bo, "Dozer")
    :set_route => @ann.put("/rig/route", night_in_town)
    :book => book(@ann, @on_offer)
    :cancel => @ann.delete("/rig/loads/{@held}")
  }
}

test "an order takes effect now, even if the game's own tick hasn't come yet" with scenarios {
  order = each(Order.all)
  with_server(() => {
    players = Players()
    wait(3s)
    move_clock(day)
    expect anonymous().get("/lots").text_at("now") == "2027-03-01T09:00:00Z"

    (reply, now) = (players.send(order), "2027-03-02T09:00:00Z")
    match order {
      :create | :set_route => expect reply.text_at("doing.from") == now
      :book => expect reply.text_at("error") == "not_on_board"  // Its pickup has closed.
      :cancel => expect reply.text_at("error") == "not_booked"  // So has this one's.
    }
  })
}

test "a cancellation's fee is dated now, even if the game's own tick hasn't come yet"
    with scenarios {
  with_server(() => {
    players = Players()
    wait(3s)
    move_clock(4h)
    expect game_time() == "2027-03-01T09:00:00Z"
    expect players.send(:cancel).status() == 204
    expect players.ann.get("/rig/earnings").text_at("payments.0.at") == "2027-03-01T13:00:00Z"
  })
}

test "an order is refused until the game has caught up, and reads show how far it has got"
    with scenarios {
  order = each(Order.all)
  with_server(() => {
    players = Players()
    fall_far_behind()
    before = players.ann.get("/rig")
    refusal = players.send(order)
    expect refusal.status() == 503 and refusal.text_at("error") == "catching_up"
    expect players.ann.get("/rig").body == before.body and players.bo.get("/rig").status() == 404

    wait(3s)
    expect players.send(order).status() == match order {
      :create => 201
      :set_route => 200
      :book => 409
      :cancel => 404
    }
  })
}

test "a start that fails because its port is taken doesn't change the game's pace" with scenarios {
  with_server(() => {
    start(["DATA=another_game"])
    refusal = scenarios.run_command("DATA=data PACE=1440")
    expect refusal.exit_code == 1 and refusal.stderr.contains("already in use")

    move_clock(1h)
    start(["DATA=data"])
    wait(3s)
    expect game_time() == "2027-03-01T10:00:00Z"
  })
}

// Each of a player's lists, and the name of its lines in a reply and in the store.
table Records | lines: Str {
  logbook     | "entries"
  earnings    | "payments"
  nights      | "nights"
}

// Follows each reply's `next` to the end of a list, and returns each page's lines. The game goes on
// for `pause` between pages.
fn pages(player: TestClient, list: Records, limit: Int, pause: Duration = 0s) -> List<List<Text>> {
  var found = List<List<Text>>(), cursor = ""
  loop {
    reply = player.get("/rig/{list.name}?limit={limit}&cursor={cursor}")
    found.push(
      List.filled_by(reply.int_at("{list.lines}.size"), it => reply.json_at("{list.lines}.{it}"))
    )
    expect found.size <= 50
    cursor = json.parse(reply.body).at("next").opt_text() else return found
    skip(pause)
  }
}

// One field of each of some lines.
fn texts_at(lines: [Text], field: Str) -> List<Text> {
  lines.map(line => json.parse(line).at(field).text())
}

test "a player can page through all of their records, newest first" with scenarios {
  with_server(() => {
    ann = trucker("ann")

    // She finds Marrow City full three times, and on the second night falls back to Twin Silos.
    steps = late_arrival(first_night)
      + late_arrival(first_night + day, town_or_silos)
      + late_arrival(first_night + day * 2)
    _ = ann.put("/rig/route", route_of(steps))
    skip(day * 4)

    earnings = pages(ann, :earnings, 2)
    payments = earnings.flat_map(page => page)
    expect earnings.map(page => page.size) == [2, 2, 2, 1]
    expect texts_at(payments, "kind")
      == ["ticket", "fuel", "fuel", "fuel", "ticket", "fuel", "fuel"]
    expect texts_at(payments, "at").reversed().is_sorted() and Set.of(payments).size == 7
    expect payments.sum(line => json.parse(line).at("amount").int())
      == ann.get("/rig").int_at("balance")

    nights = pages(ann, :nights, 2)
    expect nights.map(page => page.size) == [2, 1]
    expect texts_at(nights.flat_map(page => page), "parked")
      == ["2027-03-04T01:00:00Z", "2027-03-03T01:35:00Z", "2027-03-02T01:00:00Z"]

    // Each line of the logbook ends where the one above it begins, back to the rig's first minute.
    entries = pages(ann, :logbook, 2).flat_map(page => page)
    expect [ann.get("/rig").text_at("doing.from")] + texts_at(entries, "from")
      == texts_at(entries, "to") + ["2027-03-01T09:00:00Z"]
  })
}

type Days = Int where 0 <= it <= 5
type Limit = Int where 1 <= it <= 6

test "pages of any size give each line once, though more are written meanwhile" (
  list: Records,
  days: Days,
  limit: Limit,
) with scenarios {
  with_server(() => {
    (ann, bo) = (trucker("ann"), trucker("bo"))
    steps = List.filled_by(8, it => late_arrival(first_night + day * it)).flat_map(night => night)
    for player in [ann, bo] { _ = player.put("/rig/route", route_of(steps)) }

    skip(day * days)
    [whole] = pages(ann, list, 500) else panic("it fits on one page")
    expect whole.size + pages(bo, list, 500)[0].size == stored_rows(list.lines).size

    in_pages = pages(ann, list, limit, pause: 12h)
    expect in_pages.flat_map(page => page) == whole
    expect in_pages.size == max(whole.size.ceil_div(limit), 1)
  })
}
