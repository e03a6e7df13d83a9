// The routes for what a player comes back to. Each list is sent in pages, newest first.
import json { Json }
import time { Timestamp }
import server/http { Request, SignedIn }
import server/verbs { Verbs }
import ../access
import ../game/atlas { Place }
import ../game/clock { stamp }
import ../game/freight { Dollars }
import ../game/logbook { Berth }
import ../game/records { Night, Payment }
import ../state { database }
import ./views { EntryView, PaymentView }
import ./words

pub fn add_routes(edit router: http.Router<Text>) {
  router.read("GET /rig/logbook", show_logbook)
  router.read("GET /rig/earnings", show_earnings)
  router.read("GET /rig/nights", show_nights)
}

type PageSize = Int where 1 <= it <= 500
data Wanted is http.Query { cursor: Text = "", limit: PageSize = 50 }

// `current` runs from the end of the newest entry until now.
data LogbookView is Json { current: EntryView, entries: List<EntryView>, next: Text? }

fn show_logbook(caller: SignedIn<Text>, request: Request, wanted: Wanted) -> LogbookView {
  database.read(request, state => {
    rows = state.entries.all().under(access.rig_owner(state, caller)).reversed()
    page = rows.page(wanted.cursor, wanted.limit, (_, entry) => EntryView(entry))
    current = access.own_rig(state, caller).log.open_entry(state.game().minute)
    LogbookView { current: EntryView(current), entries: page.items, next: page.next }
  })
}

data EarningsView is Json {
  balance: Dollars,
  deliveries: Int,
  miles: Int,
  payments: List<PaymentView>,
  next: Text?,
}

fn show_earnings(caller: SignedIn<Text>, request: Request, wanted: Wanted) -> EarningsView {
  database.read(request, state => {
    rows = state.payments.all().under(access.rig_owner(state, caller)).reversed()
    page = rows.page(wanted.cursor, wanted.limit, (_, payment) => PaymentView(payment))
    rig = access.own_rig(state, caller)
    EarningsView {
      balance: rig.balance,
      deliveries: rig.deliveries,
      miles: rig.miles,
      payments: page.items,
      next: page.next,
    }
  })
}

data FullLotView { place: Place, arrived: Timestamp, last_space_went: Timestamp }

data NightView {
  story: Text,
  full_lots: List<FullLotView>,
  parked: Timestamp,
  place: Place,
  berth: Berth,
}

data NightsView is Json { nights: List<NightView>, next: Text? }

fn NightView.new(night: Night) -> NightView {
  full_lots = night.full_lots.map(full => FullLotView {
    place: full.place,
    arrived: stamp(full.arrived),
    last_space_went: stamp(full.last_space_went),
  })

  NightView {
    story: words.night(night),
    full_lots,
    parked: stamp(night.parked),
    place: night.place,
    berth: night.berth,
  }
}

fn show_nights(caller: SignedIn<Text>, request: Request, wanted: Wanted) -> NightsView {
  database.read(request, state => {
    rows = state.nights.all().under(access.rig_owner(state, caller)).reversed()
    page = rows.page(wanted.cursor, wanted.limit, (_, night) => NightView(night))
    NightsView { nights: page.items, next: page.next }
  })
}
