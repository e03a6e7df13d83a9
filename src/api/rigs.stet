// The routes for a player's own rig.
import error
import format
import json { Json }
import time { Timestamp }
import server/http { Created, Reply, Request, Response, SignedIn }
import server/verbs { Verbs }
import ../access
import ../game/clock { Minute, stamp }
import ../game/forecast { Forecast }
import ../game/freight { Dollars }
import ../game/rig { Rig }
import ../game/route { BadStep, Margin, Step }
import ../state { State, database }
import ../world
import ./names { RigName, ShownName }
import ./views { EntryView, LoadView, MinutesLeft, PaymentView }

pub fn add_routes(edit router: http.Router<Text>) {
  router.write("POST /rig", create)
  router.read("GET /rig", show)
  router.write("PUT /rig/route", set_route)
  router.read("POST /rig/forecast", show_forecast)
}

pub data RigView {
  now: Timestamp,
  name: ShownName,
  balance: Dollars,
  doing: EntryView,
  minutes_left: MinutesLeft,
  trailer: LoadView?,
  booked: List<LoadView>,
  route: List<Step>,
  margin: Margin?,
}

RigView is Json { writes_null = true }

fn RigView.new(own: Rig, now: Minute) -> RigView {
  RigView {
    now: stamp(now),
    name: names.shown(own.name),
    balance: own.balance,
    doing: EntryView(own.log.open_entry(now)),
    minutes_left: MinutesLeft(own.log.hours_at(now)),
    trailer: own.trailer.map(load => LoadView(load)),
    booked: own.booked.map(load => LoadView(load)),
    route: own.route,
    margin: own.margin,
  }
}

data NewRig is Json { name: RigName }

fn create(caller: SignedIn<Text>, request: Request, new: NewRig) -> Response {
  database.write(request, caller, (state, tx) => {
    if state.rigs.has(tx.user_id) {
      fail error.conflict("You already run a rig.", code: "has_rig")
    }

    world.catch_up(edit state, tx.now)
    now = state.game().minute
    own = Rig(new.name, now, state.join_number(tx.user_id))
    state.rigs.insert(tx.user_id, own)
    Created(RigView(own, now)).respond()
  })
}

fn show(caller: SignedIn<Text>, request: Request) -> RigView {
  database.read(request, state => rig_view(state, caller))
}

pub fn rig_view(state: State, caller: SignedIn<Text>) -> RigView {
  RigView(access.own_rig(state, caller), state.game().minute)
}

type Steps = List<Step> where it.size <= 100, "must have at most 100 steps"
data Orders is Json { route: Steps, margin: Margin? }

fn set_route(caller: SignedIn<Text>, request: Request, orders: Orders) -> Response {
  database.write(request, caller, (state, tx) => {
    owner = access.rig_to_order(state, tx)
    world.catch_up(edit state, tx.now)
    world.set_route(edit state, owner, orders.route, orders.margin) catch bad { fail refusal(bad) }
    http.json_of(200, rig_view(state, caller))
  })
}

pub data ForecastLine { entry: format.Flat<EntryView>, minutes_left_to_drive: Int }

pub data ForecastView is Json {
  profit: Dollars,
  payments: List<PaymentView>,
  entries: List<ForecastLine>,
}

fn show_forecast(caller: SignedIn<Text>, request: Request, orders: Orders) -> ForecastView {
  database.read(request, state => forecast_view(state, caller, orders.route, orders.margin))
}

pub fn forecast_view(
  state: State,
  caller: SignedIn<Text>,
  steps: [Step],
  margin: Margin?,
) -> ForecastView {
  ForecastView(access.own_rig(state, caller), steps, margin, state.game().minute)
}

fn ForecastView.new(own: Rig, steps: [Step], margin: Margin?, now: Minute) -> ForecastView {
  expected = Forecast(own, steps, now, margin) catch bad { fail refusal(bad) }
  ForecastView {
    profit: expected.payments.sum(payment => payment.amount),
    payments: expected.payments.map(payment => PaymentView(payment)),
    entries: expected.entries.map(((entry, hours)) => ForecastLine {
      entry: format.Flat(EntryView(entry)),
      minutes_left_to_drive: hours.driving_left(),
    }),
  }
}

fn refusal(bad: BadStep) -> error.Error {
  BadStep { step, fault } = bad
  match fault {
    :not_booked =>
      error.conflict("Step {step} picks up a load that isn't waiting for you.", code: "{fault}")
    :trailer_full =>
      error.conflict("Step {step} picks up a load with a full trailer.", code: "{fault}")
    :not_in_trailer =>
      error.conflict("Step {step} delivers a load that won't be in the trailer.", code: "{fault}")
    :repeated_lot => error.new(400, "Step {step} lists a lot twice.", code: "{fault}")
    :too_far_off => error.new(400, "Step {step} rests for over a year.", code: "{fault}")
  }
}
