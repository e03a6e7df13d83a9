// Plays whole games with careless players, for audit.tests to check.
import random
import server/saved_state
import ./fixtures { new_game, order, play_until, real_time, remove_player, rig_of }
import ./game/atlas { Place }
import ./game/clock { Minute }
import ./game/crowd
import ./game/freight { Load, LoadId }
import ./game/logbook { Entry }
import ./game/records { Night, Payment }
import ./game/rig { Rig }
import ./game/route { Margin, Rest, Step }
import ./state { State }
import ./world

// A player acts up to `gap` minutes after the last one did. In a rush, they crowd around one town.
// Careful players haul as the others do, and give most of their routes a margin. Forgetful ones do
// too, and often leave a load that they've booked off their route.
pub table Style | players: Int | days: Int | gap: Int {
  long_haul     | 6            | 14        | 600
  rush          | 30           | 2         | 20
  careful       | 6            | 14        | 600
  forgetful     | 6            | 14        | 200
}

// One player's records, as they were when the player left or the season ended. The last entry is
// the line that was still open, which may have no minutes yet.
pub data Career {
  owner: Text,
  joined: Minute,
  joined_after: Int,                 // how many players had joined before
  margins: List<(Minute, Margin?)>,  // when each route was sent, and with what margin
  rig: Rig,
  entries: List<Entry>,
  payments: List<Payment>,
  nights: List<Night>,
}

// A line of a logbook that its player ended, and so after all else that happened in that minute.
pub data Interruption { owner: Text, entry: Entry }

// A load that a player booked. `given_up` is when they canceled it, or left before picking it up.
pub data Booking { owner: Text, load: Load, at: Minute, given_up: Minute? = none }

pub data Season {
  state: State,
  joined: Map<Text, Minute> = Map(),
  margins: Map<Text, List<(Minute, Margin?)>> = Map(),
  careers: List<Career> = [],
  bookings: List<Booking> = [],
  interruptions: List<Interruption> = [],
}

fn Season.now(self) -> Minute { @state.game().minute }

fn Season.join(edit self, owner: Str) {
  @joined[owner] = @now()
  @state.add_account(owner)
  @state.rigs.insert(owner, Rig(owner, @now(), @state.join_number(owner)))
}

fn Season.close_career(edit self, owner: Str, end: Minute) {
  rig = rig_of(@state, owner)
  @careers.push(Career {
    owner,
    joined: @joined.get(owner) else panic("they joined"),
    joined_after: @joined.keys().find(owner) else panic("they joined"),
    margins: @margins.get(owner) else [],
    entries: @state.entries.all().under(owner).values() + [rig.log.open_entry(end)],
    payments: @state.payments.all().under(owner).values(),
    nights: @state.nights.all().under(owner).values(),
    rig,
  })
}

// Makes a change for a player, and notes if it ended what their rig was doing.
fn Season.act<E>(edit self, owner: Str, change: fn(edit State) fails E) {
  entry = rig_of(@state, owner).log.open_entry(@now())
  change(edit @state)
  if @state.rigs.get(owner)?.log.activity != entry.activity {
    @interruptions.push(Interruption { owner, entry })
  }
}

fn Season.give_up(edit self, id: LoadId) {
  latest = @bookings.find_last_where(it => it.load.id == id) else panic("it was booked")
  @bookings[latest].given_up = @now()
}

fn Season.leave(edit self, owner: Str) {
  now = @now()
  @close_career(owner, now)
  for load in rig_of(@state, owner).booked { @give_up(load.id) }
  @act(owner, state => remove_player(edit state, owner, now))
}

fn Season.cancel_a_load(edit self, edit dice: random.Rng, owner: Str) {
  id = dice.choice(rig_of(@state, owner).booked)?.id else return
  @give_up(id)
  @act(owner, state => world.cancel(edit state, owner, id))
}

// A load that someone has had before is tried first.
fn Season.book_a_load(edit self, edit dice: random.Rng, owner: Str) {
  board = world.board(@state)
  relisted = board.filter(load => @bookings.any(it => it.load.id == load.id))
  load = dice.choice(relisted) else dice.choice(board) else panic("the board has loads")
  _ = world.book(edit @state, owner, load.id) catch :too_many_loads | :canceled_before { return }
  @bookings.push(Booking { owner, load, at: @now() })
}

// Some rests end at a set time, and some of those in the minute that a passing truck arrives.
fn careless_rest(state: State, edit dice: random.Rng, lots: [Place], hours: Int) -> Step {
  (luck, now) = (state.game().luck, state.game().minute)
  until: Minute? = match dice.below(4) {
    0 => now + dice.between(-60, hours * 120)
    1 => dice.choice(crowd.arrivals(luck, lots[0], now).filter(it => it < now + hours * 240))
    else => none
  }

  :rest(Rest { at: lots[0], fallbacks: lots[1..], hours, until: until.map(clock.stamp) })
}

fn long_haul_route(state: State, edit dice: random.Rng, rig: Rig) -> List<Step> {
  var steps = List<Step>()
  if rig.trailer is some(load) and rig.log.activity is not :unloading(_, _) {
    steps.push(:deliver(load.id))
  }

  for load in rig.booked { steps.extend([:pick_up(load.id), :deliver(load.id)]) }
  for _ in 0..dice.below(4) {
    lots = dice.sample([Place.marrow_city, :big_als, :cinder_bay, :heron_marsh], dice.between(1, 3))
    hours = dice.choice([1, 9, 10, 10, 10, 36]) else panic("there's a choice")
    rest = careless_rest(state, edit dice, lots, hours)
    steps.insert(dice.between(0, steps.size), rest)
  }

  steps
}

fn rush_route(state: State, edit dice: random.Rng) -> List<Step> {
  var steps = List<Step>()
  for _ in 0..4 {
    steps.push(:go(if dice.below(2) == 0 { :twin_silos } else { :big_als }))
    steps.push(careless_rest(state, edit dice, [:marrow_city], 1))
  }

  steps
}

fn careful_margin(edit dice: random.Rng) -> Margin? {
  match dice.below(6) {
    0 => none
    1 => 0
    2 => 60
    else => dice.between(0, 180)
  }
}

// One player comes to the game, and what they do is one change. Returns who that was.
fn Season.visit(edit self, edit dice: random.Rng, style: Style) -> Text {
  owners = @state.rigs.all().keys()
  if owners.size < style.players {
    newcomer = "p{@joined.size}"
    @join(newcomer)
    return newcomer
  }

  owner = owners[dice.below(owners.size)]
  mood = dice.below(24)
  if mood == 0 {
    @leave(owner)
    return owner
  }

  // Some cancel and leave their route as it is, and some go on to send another.
  if mood <= 4 { @cancel_a_load(edit dice, owner) }
  if mood <= 2 { return owner }

  if style is not :rush { @book_a_load(edit dice, owner) }
  if style is :forgetful and mood >= 14 { return owner }

  steps = match style {
    :long_haul | :careful | :forgetful => long_haul_route(@state, edit dice, rig_of(@state, owner))
    :rush => rush_route(@state, edit dice)
  }

  margin = if style is :careful | :forgetful { careful_margin(edit dice) } else { none }
  @margins.get_or_insert(owner, []).push((@now(), margin))
  @act(owner, state => order(edit state, owner, steps, margin))
  owner
}

// The server advances the game every `stride` minutes, and whenever a player comes. At the end,
// every rig is left to finish its route.
pub fn play_season(style: Style, seed: Int, stride: Int = 600) -> Season {
  var season = Season { state: new_game([], seed) }, dice = random.new(seed), now = 0
  for number in 0..style.players { season.join("p{number}") }
  while now < style.days * 1440 {
    before = copy season.state
    next_visit = now + dice.between(1, style.gap)
    while now < next_visit {
      now = min(now + stride, next_visit)
      play_until(edit season.state, now)
    }

    var tx = saved_state.fake_tx(season.visit(edit dice, style), real_time(now))
    saved_state.run_rules(before, season.state, edit tx)
    expect tx.broken_rule is none
  }

  play_until(edit season.state, 3 * style.days * 1440)
  for (owner, rig) in season.state.rigs.all().to_list() {
    expect rig.route.is_empty() and rig.log.until is none and rig.booked.is_empty()
    season.close_career(owner, rig.log.since)
  }

  season
}
