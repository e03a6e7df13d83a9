// Who may send each request, what they can learn from it, and a search for requests that break a
// rule.
import server/access_test { Customer }
import server/request_search
import server/scenarios { anonymous, day }
import server/two_worlds
import ./helpers {
  book, deliver, first_night, go, late_arrival, latest_load, leave, log_in, moment, newest_load,
  pick_up, route_of, sign_up, skip, trucker, with_margin, with_server,
}

fn route_to_haul(id: Int) -> Text {
  bedtime = `{"rest":{"at":"marrow_city","fallbacks":["twin_silos","big_als"]}}`
  route_of([go("twin_silos"), pick_up(id), deliver(id), bedtime])
}

// The search and the test of access find each route by themselves. If one can't make a request
// work, send that route one in its set-up.
fn set_up_customer(name: Str) -> Customer {
  (owner, spare) = (trucker(name, "{name} express"), log_in(name))
  load = book(owner, newest_load()).int_at("id")
  expect owner.post("/rig/forecast", route_to_haul(load)).status() == 200
  expect owner.put("/rig/route", route_to_haul(load)).status() == 200
  Customer { people: [owner], leavers: [(spare, spare.new_request("POST", "/logout", ""))] }
}

test "no sequence of requests breaks a rule" (seed: request_search.Seed) with scenarios {
  request_search.run(with_server, seed, set_up_customer)
}

// This player also has a load in the trailer, a logbook and a night on a ramp, for a route to leak.
fn set_up_veteran(name: Str) -> Customer {
  (owner, spare) = (trucker(name, "{name} express"), log_in(name))
  carried = book(owner, latest_load(owner)).int_at("id")
  now = moment(owner.get("/rig").text_at("now"))
  leaves = now.round_up(day) + day * 2 + 25m
  expect owner.put("/rig/route", route_of([pick_up(carried)] + late_arrival(leaves))).status()
    == 200
  skip(day * 4)
  expect owner.get("/rig/nights").text_at("nights.0.berth") == "ramp"
  cursor = owner.get("/rig/logbook?limit=1").text_at("next")
  expect owner.get("/rig/logbook?cursor={cursor}").status() == 200

  // A load that's held now is dropped while the next player is set up, too late to be canceled.
  unwanted = book(owner, newest_load()).int_at("id")
  load = book(owner, newest_load()).int_at("id")
  expect owner.delete("/rig/loads/{unwanted}").status() == 204

  bedtime = `{"rest":{"at":"juniper","hours":500,"fallbacks":["twin_silos","big_als"]}}`
  delivery = deliver(carried)
  for route in [
    route_of([delivery, pick_up(load)]),
    route_of([go("twin_silos")]),
    route_of([bedtime, delivery]),
  ] {
    expect owner.post("/rig/forecast", route).status() == 200
    expect owner.put("/rig/route", route).status() == 200
  }

  expect leave(sign_up("{name}2")).status() == 204
  Customer { people: [owner], leavers: [(spare, spare.new_request("POST", "/logout", ""))] }
}

test "each route keeps players apart" with scenarios {
  set_time_limit(5m)

  // The board is public, so anyone may ask for any load. Other scenes test who gets it.
  access_test.run(with_server, set_up_veteran, [
    :shared_reply("GET /standings"),
    :shared_input("POST /rig/loads", "id"),
  ])
}

// In both worlds Ann drives as far and gets the same ticket, since her balance is public.
test "nobody else can tell what a player's route is, or when they drove, paid and parked"
    with scenarios {
  set_time_limit(5m)
  two_worlds.run(with_server, worlds => {
    (ann, bo) = (trucker("ann"), trucker("bo"))
    load = book(ann, latest_load(ann)).int_at("id")
    _ = bo.put("/rig/route", route_of(late_arrival(first_night)))
    layover = `{"rest":{"at":"marrow_city","hours":30}}`
    _ = worlds.secretly_either(
      owner: ann,
      outsiders: [bo, anonymous()],
      () => ann.put("/rig/route", route_of(late_arrival(first_night) + [layover, pick_up(load)])),
      () => ann.put(
        "/rig/route",
        with_margin(route_of(late_arrival(first_night + 7m) + [layover, go("juniper")]), "45"),
      ),
    )

    skip(day)
    expect ann.get("/rig/nights").text_at("nights.0.berth") == "ramp"
    for theft in [pick_up(load), deliver(load)] {
      expect bo.put("/rig/route", route_of([theft])).status() == 409
      expect bo.post("/rig/forecast", route_of([theft])).status() == 409
    }

    // A cursor names a row, but Ann's doesn't lead Bo to hers.
    cursor = ann.get("/rig/logbook?limit=1").text_at("next")
    worlds.also_get(["logbook", "earnings", "nights"].map(list => "/rig/{list}?cursor={cursor}"))
  })
}
