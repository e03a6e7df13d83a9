test miles_between {
  :juniper, :juniper       => 0
  :port_ansel, :cinder_bay => 660
  :saltgrass, :tolliver    => 595
  :ironvale, :juniper      => 275
}

test "following the next road gets anywhere, in the listed miles" {
  for start in Place.all {
    for goal in Place.all {
      var place = start, miles = 0
      while place != goal {
        road = next_road(place, goal)
        length = u32(road.miles)
        expect roads.has((place, road.to, length)) or roads.has((road.to, place, length))
        miles += road.miles
        place = road.to
      }

      expect miles == miles_between(start, goal) and miles == miles_between(goal, start)
    }
  }
}
