// The rig has booked loads 1 and 2, and has 3 in its trailer.
fn fault_in(steps: [Step]) -> Fault? {
  validate(steps, [1, 2], 3, 0) catch e { return e.fault }
  none
}

test fault_in {
  []                         => none
  [:deliver(3), :pick_up(2), :go(:juniper), :deliver(2), :pick_up(1)] => none
  [:pick_up(1)]              => :trailer_full
  [:deliver(1)]              => :not_in_trailer
  [:deliver(3), :deliver(3)] => :not_in_trailer
  [:deliver(3), :pick_up(4)] => :not_booked
  [:deliver(3), :pick_up(1), :deliver(1), :pick_up(1)] => :not_booked
  [:rest(Rest { at: :juniper, fallbacks: [:red_mesa, :juniper] })] => :repeated_lot
  [:rest(Rest { at: :juniper, fallbacks: [:red_mesa, :red_mesa] })] => :repeated_lot
  [:rest(Rest { at: :juniper, until: clock.stamp(366 * clock.day) })] => :too_far_off
}
