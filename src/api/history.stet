// The routes for what a player comes back to. Each list is sent in pages, newest first, and
// is proved to have only the caller's own rows.
import json { Json }
import time { Timestamp }
import server/http { Request, SignedIn }
import server/verbs { Verbs }
import ../access
import ../game/atlas { Place }
import ../game/clock { stamp }
import ../game/freight { Dollars }
import ../game/logbook { Berth }
import ../game/records { Night }
import ../state { State, database }
import ./views { EntryView, PaymentView }
import ./words

pub fn add_routes(edit router: http.Router<Text>) {
  router.read("GET /rig/logbook", show_logbook)
  router.read("GET /rig/earnings", show_earnings)
  router.read("GET /rig/nights", show_nights)
}

pub type PageSize = Int where 1 <= it <= 500
pub data Wanted is http.Query { cursor: Text = "", limit: PageSize = 50 }

// `current` runs from the end of the newest entry until now.
pub data LogbookView is Json { current: EntryView, entries: List<EntryView>, next: Text? }

fn show_logbook(caller: SignedIn<Text>, request: Request, wanted: Wanted) -> LogbookView {
  database.read(request, state => logbook_view(state, caller, wanted))
}

pub fn logbook_view(state: State, caller: SignedIn<Text>, wanted: Wanted) -> LogbookView {
  claim if succeeds {
    every shown in result.entries {
      any key: (Text, Int) {
        key.0 == caller.id and state.entries.row(key) is some(own) and shown == EntryView(own)
      }
    }
  }

  rig = access.own_rig(state, caller)
  page = access.own_page(caller, state.entries, wanted.cursor, wanted.limit)
  current = rig.log.open_entry(state.game().minute)
  LogbookView {
    current: EntryView(current),
    entries: page.items.map(it => EntryView(it)),
    next: page.next,
  }
}

pub data EarningsView is Json {
  balance: Dollars,
  deliveries: Int,
  miles: Int,
  payments: List<PaymentView>,
  next: Text?,
}

fn show_earnings(caller: SignedIn<Text>, request: Request, wanted: Wanted) -> EarningsView {
  database.read(request, state => earnings_view(state, caller, wanted))
}

pub fn earnings_view(state: State, caller: SignedIn<Text>, wanted: Wanted) -> EarningsView {
  claim if succeeds {
    every shown in result.payments {
      any key: (Text, Int) {
        key.0 == caller.id and state.payments.row(key) is some(own) and shown == PaymentView(own)
      }
    }
  }

  rig = access.own_rig(state, caller)
  page = access.own_page(caller, state.payments, wanted.cursor, wanted.limit)
  EarningsView {
    balance: rig.balance,
    deliveries: rig.deliveries,
    miles: rig.miles,
    payments: page.items.map(it => PaymentView(it)),
    next: page.next,
  }
}

pub data FullLotView { place: Place, arrived: Timestamp, last_space_went: Timestamp }

pub data NightView {
  story: Text,
  full_lots: List<FullLotView>,
  parked: Timestamp,
  place: Place,
  berth: Berth,
  stopped_short: Bool,
}

pub data NightsView is Json { nights: List<NightView>, next: Text? }

fn NightView.new(night: Night) -> NightView {
  full_lots = night.full_lots.map(full => FullLotView {
    place: full.place,
    arrived: stamp(full.arrived),
    last_space_went: stamp(full.last_space_went),
  })

  NightView {
    story: words.night(night),
    full_lots,
    parked: stamp(night.parked),
    place: night.place,
    berth: night.berth,
    stopped_short: night.short_stop is not none,
  }
}

fn show_nights(caller: SignedIn<Text>, request: Request, wanted: Wanted) -> NightsView {
  database.read(request, state => nights_view(state, caller, wanted))
}

pub fn nights_view(state: State, caller: SignedIn<Text>, wanted: Wanted) -> NightsView {
  claim if succeeds {
    every shown in result.nights {
      any key: (Text, Int) {
        key.0 == caller.id and state.nights.row(key) is some(own) and shown == NightView(own)
      }
    }
  }

  _ = access.own_rig(state, caller)
  page = access.own_page(caller, state.nights, wanted.cursor, wanted.limit)
  NightsView { nights: page.items.map(it => NightView(it)), next: page.next }
}
