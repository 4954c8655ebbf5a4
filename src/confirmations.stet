// Confirming all of the waiting requests at once.
import calls
import server/backend { Tx, User }
import ../share/rooms { Note }
import ../share/status { Status }
import ./access { Desk }
import ./placements
import ./rows { Step }
import ./state { State }

// What became of one request. Unless it's `confirmed`, it was left as it was.
pub type Outcome = confirmed | already(Status) | too_few_rooms | too_few_step_free

// `ids` are the requests that a clerk at `hotel_id` was shown. A request's terms never change, so
// its id says all that they saw. This takes them in turn, and returns an outcome for each.
export mutation confirm_all(
  user: User,
  edit db: State,
  edit tx: Tx,
  hotel_id: Text,
  ids: List<Text>,
  message: Note = "",
) -> List<Outcome> {
  desk = access.desk_at(db, user, hotel_id)
  check_list(db, desk, tx.now, ids)

  step = Step { status: :confirmed, user_id: user.id, at: tx.now, message }
  var outcomes = List<Outcome>()
  for id in ids { outcomes.push(try_to_confirm(edit db, desk, id, step)) }
  outcomes
}

fn check_list(db: State, desk: Desk, now: Moment, ids: [Text]) {
  if Set.of(ids).size != ids.size { fail calls.invalid("A request is in the list twice.") }
  for id in ids {
    db.check_is_tonight(access.placement_to_move(db, desk, id, :confirmed).night, now)
  }
}

// A request holds no rooms, so those that each fit may not fit together.
fn try_to_confirm(edit db: State, desk: Desk, id: Str, step: Step) -> Outcome {
  placement = access.placement_to_move(db, desk, id, :confirmed)
  if placement.status is not :requested { return :already(placement.status) }

  left = db.offer_for(placement).left()
  if placement.need.rooms > left.rooms { return :too_few_rooms }
  if placement.need.step_free > left.step_free { return :too_few_step_free }

  placements.take_step(edit db, id, placement, step)
  :confirmed
}
