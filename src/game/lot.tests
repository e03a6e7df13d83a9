test "a space that's given up goes to the next truck to arrive" {
  var lot = Lot(2)
  expect lot.admit(:passing(600)) and lot.admit(:rig)
  lot.pass_time(599)
  expect not lot.admit(:rig) and lot.last_taken == 0
  lot.pass_time(600)
  expect lot.admit(:rig) and not lot.admit(:passing(1200))
  lot.release_rig()
  expect lot.admit(:passing(1200)) and lot.last_taken == 600
}
