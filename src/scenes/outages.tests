// Orders that are sent while the game is behind the clock, or while the server is failing.
import server/scenarios { Reply, TestClient, anonymous, day, move_clock, wait }
import ./helpers {
  add_rig, book, fall_far_behind, game_time, newest_load, night_in_town, sign_up, skip, trucker,
  with_server,
}

// Each request that changes a rig.
type Order = create | set_route | book | cancel

// Ann has a rig and has booked `held`, Bo has no rig yet, and `on_offer` is on the board.
data Players { ann: TestClient, bo: TestClient, held: Int, on_offer: Int }

fn Players.new() -> Players {
  (ann, bo) = (trucker("ann"), sign_up("bo"))
  held = book(ann, newest_load()).int_at("id")
  Players { ann, bo, held, on_offer: newest_load() }
}

fn Players.send(self, order: Order) -> Reply {
  match order {
    :create => add_rig(@bo, "Dozer")
    :set_route => @ann.put("/rig/route", night_in_town)
    :book => book(@ann, @on_offer)
    :cancel => @ann.delete("/rig/loads/{@held}")
  }
}

test "an order takes effect now, even if the game's own tick hasn't come yet" with scenarios {
  order = each(Order.all)
  with_server(() => {
    players = Players()
    wait(3s)
    move_clock(day)
    expect anonymous().get("/lots").text_at("now") == "2027-03-01T09:00:00Z"

    (reply, now) = (players.send(order), "2027-03-02T09:00:00Z")
    match order {
      :create | :set_route => expect reply.text_at("doing.from") == now
      :book => expect reply.text_at("error") == "not_on_board"  // Its pickup has closed.
      :cancel => expect reply.text_at("error") == "not_booked"  // So has this one's.
    }
  })
}

test "a cancellation's fee is dated now, even if the game's own tick hasn't come yet"
    with scenarios {
  with_server(() => {
    players = Players()
    wait(3s)
    move_clock(4h)
    expect game_time() == "2027-03-01T09:00:00Z"
    expect players.send(:cancel).status() == 204
    expect players.ann.get("/rig/earnings").text_at("payments.0.at") == "2027-03-01T13:00:00Z"
  })
}

test "an order is refused until the game has caught up, and reads show how far it has got"
    with scenarios {
  order = each(Order.all)
  with_server(() => {
    players = Players()
    fall_far_behind()
    before = players.ann.get("/rig")
    refusal = players.send(order)
    expect refusal.status() == 503 and refusal.text_at("error") == "catching_up"
    expect players.ann.get("/rig").body == before.body and players.bo.get("/rig").status() == 404

    wait(3s)
    expect players.send(order).status() == match order {
      :create => 201
      :set_route => 200
      :book => 409
      :cancel => 404
    }
  })
}

test "whatever fails, acknowledged orders are kept, and nothing is charged twice" with scenarios {
  set_time_limit(120s)
  with_server(() => {
    ann = trucker("ann")
    load = book(ann, newest_load()).int_at("id")
    retrying = ann.with_header("idempotency-key", "cancel")
    orders = simulate(() => {
      _ = retrying.delete("/rig/loads/{load}")
      reply = ann.put("/rig/route", night_in_town)
      skip(4h)
      reply
    })

    expect retrying.delete("/rig/loads/{load}").status() == 204
    if orders.end is not :status(200) {
      expect ann.put("/rig/route", night_in_town).status() == 200
    }

    move_clock(day)
    wait(70s)
    expect ann.get("/rig").text_at("doing.remark") == "Parked in the yard at Marrow City."
    earnings = ann.get("/rig/earnings")
    expect earnings.int_at("balance") == -150 - 125 and earnings.int_at("payments.size") == 2
  })
}
