// Deleting an account, even while the game is behind or the disk is full.
import server/scenarios {
  TestClient, anonymous, becomes_true, day, kill, move_clock, start, stored_rows, wait,
}
import ./helpers {
  book, book_newest, fall_far_behind, game_time, go, laps, leave, log_in, newest_load,
  night_in_town, route_of, send_login, sign_up, skip, trucker, truckers, with_server,
}

test "an old session needs the password to delete the account" with scenarios {
  with_server(() => {
    ann = sign_up("ann")
    wait(day)
    expect ann.delete("/me").status() == 403
    expect leave(ann).status() == 204
  })
}

test "a player who leaves gives back their space and their booked loads" with scenarios {
  with_server(() => {
    ann = trucker("ann")
    _ = ann.put("/rig/route", night_in_town)
    wait(5h, jumps: 10)
    load = book(ann, newest_load()).int_at("id")
    expect leave(ann).status() == 204
    expect becomes_true(10s, () => newest_load() == load)
    expect anonymous().get("/lots").int_at("lots.2.free") == 3
  })
}

// Ann, Bo and Cy take the three spaces in Marrow City. Di gets there at about 13:20.
fn fill_the_city() -> (TestClient, TestClient) {
  players = truckers(["ann", "bo", "cy", "di"])
  for player in players[..3] { _ = player.put("/rig/route", night_in_town) }
  wait(2h, jumps: 4)
  _ = players[3].put("/rig/route", route_of([go("marrow_city")]))
  wait(1h, jumps: 2)
  (players[0], players[3])
}

test "a player who leaves doesn't free their space in the game's past" with scenarios {
  (is_far_behind, crashes) = (each(false, true), each(false, true))
  with_server(() => {
    (ann, di) = fill_the_city()
    if is_far_behind { fall_far_behind() } else { move_clock(3h) }
    expect leave(ann).status() == 204
    if crashes {
      kill()
      start([])
    }

    wait(10s)
    expect di.get("/rig/nights").text_at("nights.0.berth") == "ramp"
    expect stored_rows("rigs").size == if is_far_behind { 6 } else { 3 }
  })
}

test "a player doesn't hold their space through an outage that begins as they leave"
    with scenarios {
  with_server(() => {
    (ann, di) = fill_the_city()
    expect leave(ann).status() == 204
    kill()
    move_clock(3h)
    start([])
    wait(10s)
    expect di.get("/rig").text_at("doing.remark") == "Parked in the lot at Marrow City."
  })
}

// As many steps as a route may have. They take about 120 days, and fill ten logbook lines a day.
fn longest_route() -> Text { route_of(laps(50)) }

// Gives each of these players a rig, and drives them all for 110 days.
fn drive_for_a_season(names: [Text]) {
  for name in names {
    expect trucker(name, "Roamer").put("/rig/route", longest_route()).status() == 200
  }

  move_clock(day * 110)
  wait(5s)
}

fn set_free_bytes(bytes: Int) {
  scenarios.main_host().edit_disk(disk => { disk.free_bytes = bytes })
}

// Leaves the store only its reserve, which `set_disk_fault(:full)` wouldn't let it use. The
// player's orders take up what's left of the journal's file.
fn fill_the_disk(player: TestClient) {
  set_free_bytes(0)
  var status = 200
  while status == 200 { status = player.put("/rig/route", longest_route()).status() }
  expect status == 507
}

fn rows_of(id: Str) -> Int { stored_rows().count(row => row.key.contains(id)) }

fn id_of(name: Str) -> Text { send_login("/login", name).text_at("id") }

test "players can leave while the disk is full, and their rigs and records go once there's room"
    with scenarios {
  set_time_limit(120s)
  days_behind = each(1, 0)
  with_server(() => {
    _ = trucker("bo", "Dozer")
    drive_for_a_season(["ann"] + List.filled_by(8, it => "p{it}"))
    leavers = ["bo", "ann"].map(name => (id_of(name), log_in(name)))
    expect stored_rows("entries").count(row => row.key.contains(leavers[1].0)) >= 1000

    fill_the_disk(log_in("p0"))
    stopped_at = game_time()
    skip(day * days_behind)
    expect game_time() == stopped_at
    for (_, player) in leavers {
      expect leave(player).status() == 204
      expect player.get("/rig").status() == 401
    }

    set_free_bytes(1 << 30)
    wait(10s)
    expect leavers.all(((id, _)) => rows_of(id) == 0) and stored_rows("rigs").size == 8
  })
}

// Their histories would take more than the store's whole reserve to delete.
test "every player can leave a full disk, whatever they hold and however far behind the game is"
    with scenarios {
  set_time_limit(5m)
  behind = each(0s, 1m, day * 20)
  with_server(() => {
    names = List.filled_by(30, it => "p{it}") + ["ann"]
    drive_for_a_season(names[..30])

    // Ann goes last, with a space, three bookings and as many sessions as there can be.
    ann = trucker("ann")
    _ = ann.put("/rig/route", night_in_town)
    skip(4h)
    expect ann.get("/rig").text_at("doing.remark") == "Parked in the lot at Marrow City."
    for _ in 0..3 { _ = book_newest(ann) }
    for _ in 0..20 { _ = log_in("ann") }

    players = names.map(log_in)
    fill_the_disk(players[0])
    move_clock(behind)
    for player in players {
      wait(1s)
      expect leave(player).status() == 204
    }

    // What's left to do outlasts a crash, and a start on the full disk.
    kill()
    start([])
    wait(5s)
    set_free_bytes(1 << 30)
    wait(10s)
    tables = stored_rows().map(row => row.table).filter(it => not it.starts_with("kit_"))
    expect Set.of(tables.filter(it => it != "bookings"))
      == Set.of(["games", "lots", "last_join_number"])

    // A load that was missed while the rig played on stays off the board.
    expect stored_rows("bookings").size == if behind > day { 3 } else { 0 }
  })
}
