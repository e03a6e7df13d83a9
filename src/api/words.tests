test "a night's story names each full lot, and how it ended" {
  full_lots: List<FullLot> = [
    FullLot { place: :marrow_city, arrived: 1300, last_space_went: 1288 },
    FullLot { place: :big_als, arrived: 1340, last_space_went: 1340 },
  ]
  expect night(Night { full_lots, parked: 1445, place: :twin_silos, berth: :lot })
    == "You tried the lot at Marrow City at 21:40, and its last space had gone 12 min earlier. "
      + "You tried the lot at Big Al's at 22:20, and watched the truck ahead take the last space. "
      + "At 00:05 you found a space at Twin Silos."
}

test "a night on the ramp says whether it was the lots or the time that ran out" {
  full_lots: List<FullLot> = [FullLot { place: :big_als, arrived: 1340, last_space_went: 1340 }]
  on_ramp = Night { full_lots, parked: 1340, place: :big_als, berth: :ramp }
  expect night(on_ramp)
    .ends_with(" With nowhere left to try, you slept on the ramp and got a ticket.")
  expect night(Night { ..on_ramp, no_time_to_go_on: true })
    .ends_with(" With no time to go on, you slept on the ramp and got a ticket.")
}

test duration {
  59  => "59 min"
  125 => "2 h 05 min"
}
