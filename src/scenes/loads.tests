// Booking loads, canceling them and missing them.
import tasks
import time
import server/scenarios { day, wait }
import ./helpers {
  book, book_newest, latest_load, newest_load, pick_up, route_of, skip, skip_to, trucker, truckers,
  with_server,
}

test "when several players book one load at once, one gets it" with scenarios {
  with_server(() => {
    players = truckers(["ann", "bo", "cy"])
    id = newest_load()
    statuses = simulate(only: [], () => tasks.map_index(3, i => book(players[i], id).status()))
    expect statuses.sorted() == [201, 409, 409] and newest_load() != id
    for i, player in players {
      expect player.get("/rig").int_at("booked.size") == if statuses[i] == 201 { 1 } else { 0 }
    }
  })
}

test "a canceled load costs a fee, and goes back on the board for the others" with scenarios {
  with_server(() => {
    (ann, bo) = (trucker("ann"), trucker("bo"))
    id = newest_load()
    for unposted in [id + 1, -1, Int.max_value()] {
      expect book(ann, unposted).text_at("error") == "not_on_board"
    }

    for _ in 0..3 { expect book(ann, newest_load()).status() == 201 }
    expect book(ann, newest_load()).text_at("error") == "too_many_loads"

    expect bo.delete("/rig/loads/{id}").status() == 404
    expect ann.delete("/rig/loads/{id}").status() == 204
    expect ann.delete("/rig/loads/{id}").status() == 404
    expect ann.get("/rig").int_at("balance") == -150
    expect book(ann, id).text_at("error") == "canceled_before"
    expect book(bo, id).status() == 201
  })
}

test "a load that's in the trailer can't be canceled" with scenarios {
  with_server(() => {
    ann = trucker("ann")
    id = book(ann, latest_load(ann)).int_at("id")
    _ = ann.put("/rig/route", route_of([pick_up(id)]))
    skip(day * 2)
    before = ann.get("/rig")
    expect before.int_at("trailer.id") == id

    refusal = ann.delete("/rig/loads/{id}")
    expect refusal.status() == 404 and refusal.text_at("error") == "not_booked"
    expect ann.get("/rig").body == before.body and not ann.get("/rig/earnings").contains("forfeit")
  })
}

test "a load that a player has missed goes by itself, for one fee" with scenarios {
  with_server(() => {
    ann = trucker("ann")
    (id, closes) = book_newest(ann)
    skip_to(closes)
    expect ann.get("/rig").int_at("booked.0.id") == id and ann.get("/rig").int_at("balance") == 0

    wait(1m)
    expect ann.get("/rig").int_at("booked.size") == 0 and ann.get("/rig").int_at("balance") == -150
    expect ann.get("/standings").int_at("rigs.0.balance") == -150
    expect ann.delete("/rig/loads/{id}").status() == 404
    pickup = route_of([pick_up(id)])
    for refusal in [ann.put("/rig/route", pickup), ann.post("/rig/forecast", pickup)] {
      expect refusal.status() == 409 and refusal.text_at("error") == "not_booked"
    }

    skip_to(closes + day)
    earnings = ann.get("/rig/earnings")
    expect earnings.int_at("payments.size") == 1
      and earnings.text_at("payments.0.kind") == "forfeit"
    expect time.parse(earnings.text_at("payments.0.at")) == closes + 1m
  })
}

test "a forecast shows the fees for loads that its route leaves out, and charges none"
    with scenarios {
  with_server(() => {
    ann = trucker("ann")
    for _ in 0..3 { _ = book_newest(ann) }
    before = ann.get("/rig")
    expect ann.post("/rig/forecast", route_of([])).int_at("profit") == 0
    day_off = route_of([`{"rest":{"at":"juniper","hours":24}}`])
    expect ann.post("/rig/forecast", day_off).int_at("profit") == -450
    expect ann.get("/rig").body == before.body
  })
}

test "whatever fails, cancellations that race a drop leave one fee" with scenarios {
  set_time_limit(120s)
  with_server(() => {
    ann = trucker("ann")
    (id, closes) = book_newest(ann)
    skip_to(closes)
    ends = simulate(() => tasks.map_index(3, index => {
      _ = tasks.sleep(55s + 1s * index)
      ann.delete("/rig/loads/{id}").end
    }))

    wait(3m)
    earnings = ann.get("/rig/earnings")
    expect earnings.int_at("balance") == -150 and earnings.int_at("payments.size") == 1
    if ends.any(end => end is :status(204)) {
      expect time.parse(earnings.text_at("payments.0.at")) == closes
    }
  })
}
