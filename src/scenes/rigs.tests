// Naming a rig, sending it routes and margins, and asking for forecasts.
import tasks
import server/scenarios { TestClient, day, kill, start, wait }
import ./helpers {
  add_rig, book, deliver, go, log_in, moment, newest_load, night_in_town, pick_up, race_to_town,
  route_of, sign_up, skip, skip_to, town_or_silos, trucker, with_margin, with_server,
}

test "a player runs one rig, which survives a crash" with scenarios {
  with_server(() => {
    ann = sign_up("ann")
    expect ann.get("/rig").text_at("error") == "no_rig"
    expect add_rig(ann, " ").status() == 400
    expect add_rig(ann, "x".repeat(81)).status() == 400
    statuses = simulate(only: [], () => tasks.map_index(2, _ => add_rig(ann, "Mule").status()))
    expect statuses.sorted() == [201, 409]

    kill()
    start([])
    expect ann.get("/rig").text_at("name") == "Mule"
  })
}

test "a name that could wipe a screen, or that shows nothing, makes no rig" with scenarios {
  with_server(() => {
    ann = sign_up("ann")
    for name in ["a\nb\u{1b}[2J", "\u{0}", "a\u{9b}2J", "a\u{202e}b", "\u{200b}", " \u{3164} "] {
      expect add_rig(ann, name).status() == 400 and ann.get("/rig").status() == 404
    }
  })
}

test "a name with accents or emoji is shown as it was sent" with scenarios {
  name = each("Zoë's 🚚", "👩\u{200d}🔧", "❤\u{fe0f}")
  with_server(() => {
    ann = trucker("ann", name)
    expect ann.get("/standings").text_at("rigs.0.name") == name
    expect ann.get("/rig").text_at("name") == name
  })
}

test "a rig follows its route while its owner is away" with scenarios {
  with_server(() => {
    ann = sign_up("ann")
    expect ann.put("/rig/route", night_in_town).status() == 404
    expect add_rig(ann, "Mule").int_at("minutes_left.to_drive") == 660
    expect ann.put("/rig/route", night_in_town).text_at("doing.duty") == "driving"

    wait(5h, jumps: 10)
    rig = ann.get("/rig")
    expect rig.text_at("doing.remark") == "Parked in the lot at Marrow City."
    expect rig.int_at("balance") == -125

    // The route that's shown can be sent back as it is.
    expect ann.put("/rig/route", `{"route":` + rig.json_at("route") + "}").body == rig.body
  })
}

test "a rig goes on with its route after its owner logs out" with scenarios {
  with_server(() => {
    ann = trucker("ann")
    expect ann.put("/rig/route", night_in_town).status() == 200
    expect ann.post("/logout", "").status() == 204
    expect ann.get("/rig").status() == 401

    skip(day * 3)
    logbook = log_in("ann").get("/rig/logbook")
    expect logbook.text_at("entries.0.remark") == "Parked in the lot at Marrow City."
    expect logbook.int_at("entries.0.minutes") == 600 and logbook.int_at("entries.size") == 3
  })
}

test "a bad route is refused, and the old one stands" with scenarios {
  with_server(() => {
    ann = trucker("ann")
    before = ann.put("/rig/route", night_in_town)
    unbooked = ann.put("/rig/route", route_of([go("juniper"), pick_up(1)]))
    expect unbooked.status() == 409 and unbooked.text_at("error") == "not_booked"
    expect unbooked.text_at("message").starts_with("Step 2 ")
    for bad in [
      route_of([go("atlantis")]),
      route_of([`{"rest":{"at":"juniper","hours":0}}`]),
      route_of([`{"rest":{"at":"juniper","until":"9999-12-31T23:59:59Z"}}`]),
      route_of(List.filled(101, go("juniper"))),
    ] {
      expect ann.put("/rig/route", bad).status() == 400
    }

    expect ann.get("/rig").body == before.body
  })
}

test "adding a step to a route doesn't wake a driver who's asleep at its fallback" with scenarios {
  with_server(() => {
    players = race_to_town()
    wait(10h, jumps: 10)
    ann = players[0]
    asleep = ann.get("/rig")
    expect asleep.text_at("doing.remark") == "Parked in the lot at Twin Silos."

    longer = route_of([town_or_silos, go("juniper")])
    forecast = ann.post("/rig/forecast", longer)
    expect forecast.text_at("entries.0.from") == asleep.text_at("doing.from")
    expect forecast.int_at("entries.0.minutes") == 600

    expect ann.put("/rig/route", longer).status() == 200
    rig = ann.get("/rig")
    expect rig.json_at("doing") == asleep.json_at("doing")
    expect rig.text_at("route.0.rest.at") == "twin_silos" and rig.int_at("route.size") == 2
  })
}

test "a margin lasts until the next route, and a bad one changes nothing" with scenarios {
  with_server(() => {
    ann = sign_up("ann")
    expect add_rig(ann, "Mule").json_at("margin") == "null"
    before = ann.put("/rig/route", with_margin(night_in_town, "180"))
    expect before.int_at("margin") == 180

    for bad in ["-1", "181", "1.5", `"safe"`, `"60"`, "true", "[60]"] {
      expect ann.put("/rig/route", with_margin(route_of([]), bad)).status() == 400
      expect ann.post("/rig/forecast", with_margin(route_of([]), bad)).status() == 400
    }

    expect ann.put("/rig/route", with_margin(route_of([pick_up(1)]), "5")).status() == 409
    expect ann.post("/rig/forecast", with_margin(night_in_town, "5")).status() == 200
    expect ann.get("/rig").body == before.body

    for without in [night_in_town, with_margin(night_in_town, "null")] {
      expect ann.put("/rig/route", with_margin(night_in_town, "0")).int_at("margin") == 0
      expect ann.put("/rig/route", without).status() == 200
      expect ann.get("/rig").json_at("margin") == "null"
    }
  })
}

test "a driver who has stopped short sleeps on through a restart, as the forecast said"
    with scenarios {
  with_server(() => {
    ann = trucker("ann")
    _ = ann.put("/rig/route", route_of([go("cinder_bay")]))
    wait(11h, jumps: 10)  // She's asleep there, with under 180 minutes left of her shift.

    orders = with_margin(route_of([go("heron_marsh")]), "180")
    expect ann.post("/rig/forecast", orders).int_at("entries.0.minutes") == 600
    asleep = ann.put("/rig/route", orders)
    expect asleep.text_at("doing.remark") == "Parked in the lot at Cinder Bay."
    kill()
    start([])
    expect ann.get("/rig").body == asleep.body

    skip(day)
    logbook = ann.get("/rig/logbook")
    expect logbook.text_at("entries.2.from") == asleep.text_at("doing.from")
    expect logbook.int_at("entries.2.minutes") == 600
  })
}

test "a forecast starts from where the rig is, and changes nothing" with scenarios {
  with_server(() => {
    ann = trucker("ann")
    _ = ann.put("/rig/route", night_in_town)
    wait(5h, jumps: 10)
    before = ann.get("/rig")

    forecast = ann.post("/rig/forecast", route_of([go("big_als")]))
    expect forecast.int_at("profit") == -40 and forecast.int_at("entries.1.minutes") == 46
    expect forecast.int_at("entries.1.minutes_left_to_drive")
      == before.int_at("minutes_left.to_drive") - 46
    expect ann.post("/rig/forecast", route_of([deliver(1)])).status() == 409
    expect ann.get("/rig").body == before.body
  })
}

// A fresh rig, on Monday 8 March at 00:00.
fn trucker_at_midnight() -> TestClient {
  skip_to(moment("2027-03-08T00:00:00Z"))
  trucker("ann")
}

test "a forecast rounds the end of a rest up to a whole minute" with scenarios {
  with_server(() => {
    nap = `{"rest":{"at":"twin_silos","hours":1,"until":"2027-03-08T03:00:01Z"}}`
    forecast = trucker_at_midnight().post("/rig/forecast", route_of([nap, go("marrow_city")]))
    expect forecast.text_at("entries.1.remark") == "Parked in the lot at Twin Silos."
    expect forecast.text_at("entries.1.from") == "2027-03-08T01:30:00Z"
    expect forecast.text_at("entries.1.to") == "2027-03-08T03:01:00Z"
    expect forecast.text_at("entries.2.place") == "marrow_city"
    expect forecast.text_at("entries.2.to") == "2027-03-08T03:36:00Z"
    expect forecast.int_at("profit") == -125
  })
}

test "a forecast shows a recovery as work, and what it costs" with scenarios {
  with_server(() => {
    too_far = route_of([go("port_ansel"), go("marrow_city")])
    forecast = trucker_at_midnight().post("/rig/forecast", too_far)
    expect ["from", "to", "duty", "remark"].map(field => forecast.text_at("entries.9.{field}")) == [
      "2027-03-08T11:00:00Z",
      "2027-03-08T12:51:00Z",
      "working",
      "Out of time, and being recovered to the yard at Twin Silos.",
    ]
    expect forecast.text_at("payments.1.at") == "2027-03-08T11:00:00Z"
    expect forecast.int_at("payments.1.amount") == -855
    expect forecast.text_at("payments.1.remark") == "Recovery, with a 21-mile tow to Twin Silos."
    expect forecast.int_at("profit") == -1539
  })
}

test "a forecast that's refused says which step is at fault, and why" with scenarios {
  with_server(() => {
    ann = trucker("ann")
    twice = `{"rest":{"at":"big_als","fallbacks":["twin_silos","big_als"]}}`
    repeated = ann.post("/rig/forecast", route_of([go("juniper"), twice]))
    expect repeated.status() == 400 and repeated.text_at("error") == "repeated_lot"
    expect repeated.text_at("message") == "Step 2 lists a lot twice."

    pickups = List.filled_by(2, _ => pick_up(book(ann, newest_load()).int_at("id")))
    overloaded = ann.post("/rig/forecast", route_of(pickups))
    expect overloaded.status() == 409 and overloaded.text_at("error") == "trailer_full"
    expect overloaded.text_at("message") == "Step 2 picks up a load with a full trailer."
  })
}
