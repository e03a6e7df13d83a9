// Booking a load, and losing it by canceling or by missing its pickup.
part of rig

pub const most_bookings = 3
const forfeit_fee = 150

// The loads that the rig has booked or is carrying.
pub fn Rig.load_ids(self) -> List<LoadId> {
  var ids = @booked.map(load => load.id)
  if @trailer is some(load) { ids.push(load.id) }
  ids
}

pub type BookingRefusal = not_on_board | too_many_loads | canceled_before | not_booked

pub fn Rig.book(edit self, load: Load) {
  if @booked.size >= most_bookings { fail BookingRefusal.too_many_loads }
  if @canceled.has(load.id) { fail BookingRefusal.canceled_before }
  @booked.push(load)
}

pub fn Rig.cancel(edit self, edit turn: Turn, id: LoadId) {
  claim is_accounted_for(old self, self, old turn, turn)
  claim succeeds == is_booked(old self, id)
  claim every any_id: LoadId {
    settles(old self, self, old turn, turn, any_id, succeeds and any_id == id)
  }

  if not @booked.any(load => load.id == id) { fail BookingRefusal.not_booked }
  @canceled.push(id)
  @canceled.retain(it => it >= freight.oldest_open_id(turn.now))
  @forfeit(edit turn, id)
  @reconsider(edit turn)
}

// The first minute in which a booked load will have been missed.
fn Rig.next_drop(self) -> Minute? {
  (try @booked.min_by(it => it.pickup.closes)).pickup.closes + 1
}

pub fn Rig.has_missed_load(self, now: Minute) -> Bool { @booked.any(it => it.pickup.closes < now) }

fn Rig.drop_missed_loads(edit self, edit turn: Turn) {
  claim has_only_dropped(old self, self, old turn, turn) and not is_overdue(self, turn.now)
  claim every id: LoadId { is_dropped_if_missed(old self, self, old turn, turn, id) }

  while @booked.first_where(it => it.pickup.closes < turn.now)?.id is some(id) {
    invariant has_only_dropped(old self, self, old turn, turn)
    invariant every other: LoadId { is_dropped_if_missed(old self, self, old turn, turn, other) }

    @forfeit(edit turn, id)
  }
}

fn Rig.forfeit(edit self, edit turn: Turn, id: LoadId) {
  @booked.retain(it => it.id != id)
  @route.retain(step => step != :pick_up(id) and step != :deliver(id))
  @add_payment(edit turn, :forfeit(id), -forfeit_fee)
}
