// Scenes of starting the server, and of how its game follows the clock. The rest are in scenes/.
import server/scenarios { anonymous, day, kill, move_clock, start, wait }
import ./scenes/helpers { game_time, skip, with_server }

test "the board keeps up with the clock, at any pace, and never goes back" with scenarios {
  with_server(() => {
    first = anonymous().get("/loads")
    expect first.text_at("now") == "2027-03-01T09:00:00Z" and first.int_at("loads.size") > 20

    skip(day)
    next_day = anonymous().get("/loads")
    expect next_day.text_at("now") == "2027-03-02T09:00:00Z"
    expect not next_day.contains("{first.int_at("loads.0.id")}")

    kill()
    start(["PACE=60"])
    wait(10500ms)
    expect anonymous().get("/loads").text_at("now") == "2027-03-02T09:10:00Z"

    move_clock(-1h)
    wait(10s)
    expect anonymous().get("/loads").text_at("now") == "2027-03-02T09:10:00Z"
  })
}

test "a game that's restarted at a slower pace waits no longer than the clock was set back"
    with scenarios {
  scenarios.run(main, settings: ["PACE=60"], () => {
    wait(10500ms)
    kill()
    move_clock(-10m)
    start(["PACE=1"])
    wait(10m)
    expect game_time() == "2027-03-01T09:10:00Z"
    wait(5m)
    expect game_time() == "2027-03-01T09:15:00Z"
  })
}

test "a game that's restarted at a faster pace doesn't leap ahead when a slow clock is put right"
    with scenarios {
  with_server(() => {
    kill()
    move_clock(-24h)
    start(["PACE=60"])
    move_clock(24h)
    wait(10500ms)
    expect game_time() == "2027-03-01T09:10:00Z"
  })
}

test "a start that fails because its port is taken doesn't change the game's pace" with scenarios {
  with_server(() => {
    start(["DATA=another_game"])
    refusal = scenarios.run_command("DATA=data PACE=1440")
    expect refusal.exit_code == 1 and refusal.stderr.contains("already in use")

    move_clock(1h)
    start(["DATA=data"])
    wait(3s)
    expect game_time() == "2027-03-01T10:00:00Z"
  })
}
