// The routes for the load board.
import error
import json { Json }
import time { Timestamp }
import server/http { Anyone, Created, Reply, Request, Response, SignedIn }
import server/verbs { Verbs }
import ../access
import ../game/clock { stamp }
import ../game/freight { LoadId }
import ../game/rig { BookingRefusal, most_bookings }
import ../state { State, database }
import ../world
import ./views { LoadView }

pub fn add_routes(edit router: http.Router<Text>) {
  router.read("GET /loads", show_board)
  router.write("POST /rig/loads", book)
  router.write("DELETE /rig/loads/:id", cancel)
}

pub data BoardView is Json { now: Timestamp, loads: List<LoadView> }

fn show_board(_: Anyone, request: Request) -> BoardView {
  database.read(request, state => board_view(state))
}

pub fn board_view(state: State) -> BoardView {
  loads = world.board(state).map(load => LoadView(load))
  BoardView { now: stamp(state.game().minute), loads }
}

data Booking is Json { id: LoadId }

fn book(caller: SignedIn<Text>, request: Request, booking: Booking) -> Response {
  database.write(request, caller, (state, tx) => {
    owner = access.rig_to_order(state, tx)
    world.catch_up(edit state, tx.now)
    load = world.book(edit state, owner, booking.id) catch reason { fail refusal(reason) }
    Created(LoadView(load)).respond()
  })
}

fn cancel(caller: SignedIn<Text>, request: Request, id: LoadId) -> Response {
  database.write(request, caller, (state, tx) => {
    owner = access.rig_to_order(state, tx)
    world.catch_up(edit state, tx.now)
    world.cancel(edit state, owner, id) catch reason { fail refusal(reason) }
    http.empty(204)
  })
}

fn refusal(reason: BookingRefusal) -> error.Error {
  match reason {
    :not_on_board => error.conflict("That load isn't on the board.", code: "{reason}")
    :too_many_loads =>
      error.conflict("You have {most_bookings} loads waiting already.", code: "{reason}")
    :canceled_before => error.conflict("You've canceled that load before.", code: "{reason}")
    :not_booked => error.new(404, "That load isn't waiting for you.", code: "{reason}")
  }
}
