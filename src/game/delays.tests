const into_town = Road { from: :big_als, to: :marrow_city, miles: 40 }

test "the roads into town are slow at rush hour, and clear at night" {
  expect [3, 8, 12].map(at => traffic_minutes(none, into_town, at * hour)) == [0, 20, 6]
}

test "a delay is the same all hour, and never saves time" (luck: Luck, hours: u16) {
  now = Int(hours) * hour
  traffic = traffic_minutes(luck, into_town, now)
  expect 0 <= traffic - traffic_minutes(none, into_town, now) <= 60
  expect traffic == traffic_minutes(luck, into_town, now + 59)

  dock = dock_minutes(luck, :ironvale, now)
  expect 45 <= dock <= 240 and dock == dock_minutes(luck, :ironvale, now + 59)
}

test "a road's slow minutes are its usual time in the day's worst hour" {
  for (from, to, miles) in atlas.roads {
    for road in [Road { from, to, miles }, Road { from: to, to: from, miles }] {
      usual = List.filled_by(24, at => road.miles + traffic_minutes(none, road, at * hour))
      expect usual.max() == slow_minutes(road)
    }
  }
}

test slow_minutes_between {
  :juniper, :juniper     => 0
  :marrow_city, :big_als => 60
  :marrow_city, :juniper => 146
  :port_ansel, :juniper  => 321
}
