// What all the players share: the map, the standings and the lots, and who wins a tie for a space.
import server/scenarios { TestClient, anonymous, kill, move_clock, start, wait }
import ./helpers {
  add_rig, book, go, leave, moment, newest_load, night_in_town, route_of, sign_up, skip_to, trucker,
  with_server,
}

test "anyone can read the map" with scenarios {
  with_server(() => {
    map = anonymous().get("/map")
    expect map.text_at("home") == "juniper" and map.int_at("places.size") == 22
    expect [0, 4, 5, 17].map(index => map.json_at("roads.{index}")) == [
      `{"between":["port_ansel","dots_diner"],"miles":40,"slow_minutes":60}`,
      `{"between":["juniper","twin_silos"],"miles":90,"slow_minutes":94}`,
      `{"between":["twin_silos","marrow_city"],"miles":35,"slow_minutes":52}`,
      `{"between":["tolliver","lantern_hill"],"miles":150,"slow_minutes":225}`,
    ]
  })
}

test "everyone sees how full the lots are, and who has earned most" with scenarios {
  with_server(() => {
    (ann, bo) = (trucker("ann"), trucker("bo", "Dozer"))
    _ = ann.put("/rig/route", night_in_town)
    wait(5h, jumps: 10)
    expect anonymous().get("/lots").json_at("lots.2")
      == `{"place":"marrow_city","spaces":3,"free":2,"regulars":1}`
    wait(11h, jumps: 10)
    expect anonymous().get("/lots").int_at("lots.2.regulars") == 0

    standings = bo.get("/standings")
    expect standings.text_at("rigs.0.name") == "Dozer"
    expect standings.json_at("rigs.1") == `{"name":"Mule","balance":-125,"deliveries":0}`
  })
}

test "the standings list the hundred richest rigs, and only to players" with scenarios {
  with_server(() => {
    ann = trucker("ann", "Debtor")
    for number in 0..100 { _ = trucker("p{number}") }
    expect ann.delete("/rig/loads/{book(ann, newest_load()).int_at("id")}").status() == 204
    expect ann.get("/rig").int_at("balance") == -150

    standings = ann.get("/standings")
    expect standings.int_at("rigs.size") == 100 and not standings.contains("Debtor")
    expect anonymous().get("/standings").status() == 401
  })
}

fn on_first_day(time_of_day: Str) -> Moment { moment("2027-03-01T{time_of_day}:00Z") }

test "the newest account loses a tie for the last space, though the clock was set back for it"
    with scenarios {
  restarts = each(false, true)
  with_server(() => {
    skip_to(on_first_day("10:00"))
    var players = List.filled_by(7, it => sign_up("p{it + 1}"))
    if restarts { kill() }
    move_clock(-1m)
    if restarts { start([]) }
    players.push(sign_up("p8"))
    for player in reverse players { _ = add_rig(player, "Mule") }

    skip_to(on_first_day("10:10"))
    for player in reverse players {
      _ = player.put("/rig/route", route_of([`{"rest":{"at":"twin_silos"}}`]))
    }

    skip_to(on_first_day("11:44"))
    expect players.map(player => player.get("/rig").int_at("balance"))
      == [-90, -90, -90, -90, -90, -90, -90, -340]
    expect players[7].get("/rig").text_at("doing.remark")
      == "Parked on the ramp outside Twin Silos."
    expect players[7].get("/rig/nights")
      .text_at("nights.0.story")
      .starts_with(
        "You tried the lot at Twin Silos at 11:44, and watched the truck ahead take the last space."
      )
  })
}

type Seconds = Int where -1800 <= it <= 1800

// What happens just before a player joins, and where they come in naming rigs and sending routes.
data Newcomer { clock_moves: Seconds, restarts: Bool, another_leaves: Bool, place_in_line: u8 }

test "a tie goes to whoever joined first, whatever else has happened" (newcomers: [Newcomer; 5])
    with scenarios {
  with_server(() => {
    guests = List.filled_by(5, it => sign_up("guest{it}"))
    var players = List<TestClient>()
    for index, newcomer in newcomers {
      if newcomer.another_leaves { expect leave(guests[index]).status() == 204 }
      if newcomer.restarts { kill() }
      move_clock(1s * newcomer.clock_moves)
      if newcomer.restarts { start([]) }
      players.push(sign_up("p{index}"))
    }

    skip_to(on_first_day("12:00"))
    line = List.filled_by(5, it => it).sorted_by(it => newcomers[it].place_in_line)
    for index in line { _ = add_rig(players[index], "Mule") }
    for index in line {
      _ = players[index].put("/rig/route", route_of([go("marrow_city")]))
    }

    skip_to(on_first_day("15:59"))
    expect players.map(player => player.get("/rig/nights").int_at("nights.size")) == [0, 0, 0, 1, 1]
  })
}
