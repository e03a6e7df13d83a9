// Proves that what a player is shown doesn't depend on another's rig or records. Nothing calls this
// code. Each handler that reads only passes its inputs to a view, so put new logic in the view, and
// list a new view here.
import error
import server/http { SignedIn }
import ./api/highway
import ./api/history { Wanted }
import ./api/loads
import ./api/rigs
import ./game/logbook { Entry }
import ./game/records { Night, Payment }
import ./game/rig { Rig }
import ./game/route { Margin, Step }
import ./state { State }

pub type Read =
  | rig
  | forecast(List<Step>, Margin?)
  | logbook(Wanted)
  | earnings(Wanted)
  | nights(Wanted)
  | board
  | lots
  | standings

fn reply_to(state: State, caller: SignedIn<Text>, read: Read) -> http.Response {
  match read {
    :rig => http.json_of(200, rigs.rig_view(state, caller))
    :forecast(steps, margin) => http.json_of(200, rigs.forecast_view(state, caller, steps, margin))
    :logbook(wanted) => http.json_of(200, history.logbook_view(state, caller, wanted))
    :earnings(wanted) => http.json_of(200, history.earnings_view(state, caller, wanted))
    :nights(wanted) => http.json_of(200, history.nights_view(state, caller, wanted))
    :board => http.json_of(200, loads.board_view(state))
    :lots => http.json_of(200, highway.lots_view(state))
    :standings => http.json_of(200, highway.standings_view(state))
  }
}

// A refusal could give a secret away too.
type Outcome = replied(http.Response) | refused(error.Error)

fn outcome_of(state: State, caller: SignedIn<Text>, read: Read) -> Outcome {
  :replied(reply_to(state, caller, read) catch refusal { return :refused(refusal) })
}

// Adding, changing or removing another player's rig changes no reply but the standings.
pub fn rigs_are_private(
  edit state: State,
  caller: SignedIn<Text>,
  read: Read,
  other: Str,
  other_rig: Rig?,
) -> ProofOnly<Bool> fails nothing {
  claim result

  if other == caller.id or read is :standings { return proof_only(true) }
  before = outcome_of(state, caller, read)
  if other_rig is some(changed) { state.rigs.put(other, changed) } else { state.rigs.remove(other) }
  after = outcome_of(state, caller, read)
  proof_only(identical(before, after))
}

pub type Record = entry(Entry) | payment(Payment) | night(Night)

// Adding or changing a record changes no reply but the list of that kind of record. Each list's own
// claim, in api/history.stet, says that it has only the caller's rows.
pub fn records_are_private(
  edit state: State,
  caller: SignedIn<Text>,
  read: Read,
  key: (Text, Int),
  record: Record,
) -> ProofOnly<Bool> fails nothing {
  claim result

  if (record, read) is (:entry(_), :logbook(_))
      | (:payment(_), :earnings(_))
      | (:night(_), :nights(_)) {
    return proof_only(true)
  }

  before = outcome_of(state, caller, read)
  match record {
    :entry(entry) => state.entries.put(key, entry)
    :payment(payment) => state.payments.put(key, payment)
    :night(night) => state.nights.put(key, night)
  }

  after = outcome_of(state, caller, read)
  proof_only(identical(before, after))
}
