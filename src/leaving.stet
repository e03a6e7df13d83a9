// What becomes of a player's rig and records once they've deleted their account.
//
// 1. Their request removes the account, and the rig too if the game has no turn to play first. It
//    does no more, because a full server takes only a small change.
// 2. The server library reports that the account has gone, and the player is saved as a `Leaver`.
// 3. A job catches the game up, and deletes the rig if it's still there. It then deletes the
//    records a batch at a time, and lastly the `Leaver`.
import server/http
import server/jobs
import server/members
import ./state { Leaver, State, database }
import ./world { batch_size }

// The request's share of the work. If the rig were always left to the job, it would play on through
// an outage that began just after the request.
pub fn begin(edit state: State, owner: Str, now: Moment) {
  _ = remove_rig(edit state, owner, now, most_turns: 0)
}

pub fn add_jobs(edit router: http.Router<Text>) {
  members.on_removed(edit router, database, (state, tx, id) => {
    state.leavers.put(id, Leaver { next_step: tx.now })
  })

  database.background(edit router, operator => {
    jobs.when_due(
      database,
      s => s.leavers.times(it => it.next_step),
      (state, tx, id) => {
        tx.act_for(operator, id)
        take_step(edit state, tx.user_id, tx.now)
      },
    )
  })
}

// The job's steps take turns to test for room and to delete. On a full disk, the store would take a
// batch of deletions out of the reserve that other players need in order to leave. A step that
// deletes nothing is saved only if the disk has room, so each batch waits for one of those.
fn take_step(edit state: State, owner: Str, now: Moment) {
  leaver = state.leavers.get(owner) else panic("a row that's due is there")
  next_step = world.at_once(leaver.next_step)
  if not leaver.deletes_next {
    state.leavers.put(owner, Leaver { next_step, deletes_next: true })
  } else if remove_batch(edit state, owner, now) {
    state.leavers.remove(owner)
  } else {
    state.leavers.put(owner, Leaver { next_step, deletes_next: false })
  }
}

// Deletes the owner's rig, and then a batch of their records. Returns true if it has finished,
// which is when it finds no records left.
pub fn remove_batch(edit state: State, owner: Str, now: Moment) -> Bool {
  // A new table won't compile until it's listed here. Delete the owner's rows from it, if it has
  // any.
  State {
    games: _,
    rigs: _,
    lots: _,
    bookings: _,
    entries: _,
    payments: _,
    nights: _,
    leavers: _,
    join_numbers: _,
    last_join_number: _,
  } = state

  if not remove_rig(edit state, owner, now, batch_size) { return false }

  state.join_numbers.remove(owner)
  removed = state.entries.remove_range(:under(owner), batch_size).size
    + state.payments.remove_range(:under(owner), batch_size).size
    + state.nights.remove_range(:under(owner), batch_size).size
  removed == 0
}

// Deletes the owner's rig, and gives back its space and its booked loads. Returns true if it has
// finished. The rig stays if catching up needs more than `most_turns`, so that its space isn't
// freed in the game's past.
fn remove_rig(edit state: State, owner: Str, now: Moment, most_turns: Int) -> Bool {
  if state.rigs.has(owner) and not world.advance(edit state, now, most_turns) { return false }

  if state.rigs.get(owner) is some(rig) {
    if rig.log.activity is :parked(place, :lot) {
      var lot = world.lot_now(state, place)
      lot.release_rig()
      state.lots.put(place.name, lot)
    }

    for load in rig.booked { state.bookings.remove(load.id) }
    state.rigs.remove(owner)
  }

  true
}
