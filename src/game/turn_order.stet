// When a rig's next turn comes, and who goes first within a minute.
part of rig

// Within a minute, the kinds of turn come in this order. So a space that's left because of a drop,
// or by a parked rig, is free for that minute's passing trucks and rigs.
pub table TurnKind | is_ahead_of_crowd: Bool {
  drop             | true   // A booked load has been missed.
  parked           | true   // A parked rig's wait is over.
  arrival          | false  // A road, a tow, dock work or a wait at a dock has ended.
}

// `since` is when the rig began what it's doing.
pub data NextTurn { minute: Minute, kind: TurnKind, since: Minute, join_number: Int }

pub fn Rig.next_turn(self) -> NextTurn? {
  Logbook { activity, since, until, .. } = @log
  if @next_drop() is some(minute) and minute <= (until else minute) {
    return NextTurn { minute, kind: :drop, since, join_number: @join_number }
  }

  kind: TurnKind = if activity is :parked(_, _) { :parked } else { :arrival }
  NextTurn { minute: try until, kind, since, join_number: @join_number }
}

// A NextTurn as the key of an index, which can't hold a variant.
pub type TurnRank = (Minute, Int, Minute, Int)

// Rigs take their turns in this order. Among those of one minute and one kind, whoever set out
// first is ahead, and then whoever joined first.
pub fn NextTurn.rank(self) -> TurnRank { (@minute, Int(@kind), @since, @join_number) }

// The passing trucks that arrive through this minute are ahead of the turn.
pub fn NextTurn.crowd_until(self) -> Minute {
  if @kind.is_ahead_of_crowd { @minute - 1 } else { @minute }
}

// The ranks of any two rigs are in the order that NOTES.md gives.
pub proof fn turns_go_by_arrival(one: Rig, other: Rig) {
  claim (one.next_turn() is none) == (one.log.until is none and one.booked.is_empty())
  claim if one.next_turn() is some(next) { is_first_due(one, next.minute) }
  claim if one.next_turn() is some(first) and other.next_turn() is some(second) {
    (first.rank() < second.rank()) == is_ahead(one, first.minute, other, second.minute)
  }
}

// Whether this is the first minute in which the rig's activity ends or it has missed a load.
spec fn is_first_due(rig: Rig, due: Int) -> Bool {
  (rig.log.until == due or is_overdue(rig, due))
    and due <= (rig.log.until else due)
    and not is_overdue(rig, due - 1)
}

spec fn is_ahead(one: Rig, due: Int, other: Rig, other_due: Int) -> Bool {
  if due != other_due { return due < other_due }
  drops = is_overdue(one, due)
  if drops != is_overdue(other, due) { return drops }
  is_parked = one.log.activity is :parked(_, _)
  if not drops and is_parked != (other.log.activity is :parked(_, _)) { return is_parked }
  if one.log.since != other.log.since { return one.log.since < other.log.since }
  one.join_number < other.join_number
}
