test "a load joins two towns, with time to drive between them" (luck: Luck, id: u32) {
  Load { pickup, delivery, pay, .. } = generate(luck, id)
  miles = atlas.miles_between(pickup.place, delivery.place)
  expect pickup.place.is_town and delivery.place.is_town and 0 < miles < pay
  expect Int(id) * 15 < pickup.opens < pickup.closes
  expect oldest_open_id(pickup.closes) <= id
  expect delivery.opens < delivery.closes and pickup.closes + miles < delivery.closes
}

test "a load stays on the board, unchanged, until its pickup closes" (luck: Luck, now: u32) {
  load = open_loads(luck, now).last() else panic("the board is never empty")
  expect open_loads(luck, load.pickup.closes).has(load)
  expect not open_loads(luck, load.pickup.closes + 1).has(load)
  expect not open_loads(luck, Int(now) - 15).has(load)
}

fn pay_when_late(minutes: Int) -> Dollars {
  load = Load { ..generate(Luck { seed: 1 }, 1), pay: 1000 }
  load.pay_on_arrival(load.delivery.closes + minutes)
}

test pay_when_late {
  0         => 1000
  1         => 900
  60        => 900
  61        => 800
  9_000_000 => 300
}
