// What the claims of "Confirm all" mean. They compare the saved rows before it with those after it.
import ../share/rooms { Space }
import ./confirmations { Outcome }
import ./placements_spec { has_no_ordinary_room, has_room_for }
import ./rows { Offer, Placement, Step }
import ./state { State }

// Each was sent to this hotel for tonight, and none comes twice.
pub spec fn is_tonights_list(db: State, hotel_id: Str, now: Moment, ids: [Text]) -> Bool {
  ids.all_distinct(it => it) and every id in ids {
    db.placements.row(id) is some(it)
      and it.receiver_id == hotel_id
      and it.night == db.night_at(now)
  }
}

pub spec fn are_true(
  outcomes: [Outcome],
  ids: [Text],
  step: Step,
  before: State,
  after: State,
) -> Bool {
  outcomes.size == ids.size and every i, id in ids { is_true(outcomes[i], id, step, before, after) }
}

// A request is only said not to fit if it doesn't fit in what's left at the end.
pub spec fn is_true(outcome: Outcome, id: Str, step: Step, before: State, after: State) -> Bool {
  was = before.placements.row(id) else return false
  now = after.placements.row(id) else return false
  offer = after.offers.row((was.night, was.receiver_id))
  match outcome {
    :confirmed => was.status is :requested
      and is_confirmation_of(was, now, step)
      and (now.extra_step_free == 0 or (offer is some(it) and has_no_ordinary_room(it)))
    :already(status) => was.status == status and status is not :requested and identical(now, was)
    :too_few_rooms => was.status is :requested
      and identical(now, was)
      and offer is some(it)
      and it.taken.rooms + was.need.rooms > it.posting.rooms
    :too_few_step_free => was.status is :requested
      and identical(now, was)
      and offer is some(it)
      and it.taken.step_free + was.need.step_free > it.posting.step_free
  }
}

spec fn is_confirmation_of(request: Placement, made: Placement, step: Step) -> Bool {
  made.status is :confirmed
    and made.price == request.price
    and made.history == request.history + [step]
}

// This counts those of `ids` that are still waiting.
pub spec fn has_room_for_all(row: Offer?, db: State, ids: [Text]) -> Bool {
  offer = row else return false
  has_room_for(offer, rooms_waiting(db, ids), step_free_waiting(db, ids))
}

spec fn rooms_waiting(db: State, ids: [Text]) -> Int {
  ids.sum(id => if db.placements.row(id) is some(it) and it.status is :requested {
    it.need.rooms
  } else {
    0
  })
}

spec fn step_free_waiting(db: State, ids: [Text]) -> Int {
  claim 0 <= result <= rooms_waiting(db, ids)

  ids.sum(id => if db.placements.row(id) is some(it) and it.status is :requested {
    it.need.step_free
  } else {
    0
  })
}

// The party needs step-free rooms and is still waiting. Yet the hotel had room for it, along with
// all of `ids` that need them too and have been confirmed since.
pub spec fn is_passed_over(id: Str, ids: [Text], before: State, after: State) -> Bool {
  request = after.placements.row(id) else return false
  offer = before.offers.row((request.night, request.receiver_id)) else return false
  (rooms, step_free) = step_free_parties_needs(ids, before, after)
  request.need.step_free > 0
    and request.status is :requested
    and has_room_for(offer, rooms + request.need.rooms, step_free + request.need.step_free)
}

// Adds up the rooms, and the step-free rooms, of just those of `ids` that need step-free rooms and
// have been confirmed since `before`.
pub spec fn step_free_parties_needs(ids: [Text], before: State, after: State) -> (Int, Int) {
  rooms = ids.sum(id => need_if_step_free_and_confirmed(id, before, after).rooms)
  step_free = ids.sum(id => need_if_step_free_and_confirmed(id, before, after).step_free)
  (rooms, step_free)
}

spec fn need_if_step_free_and_confirmed(id: Str, before: State, after: State) -> Space {
  was = before.placements.row(id) else return Space {}
  is_confirmed = was.status is :requested and after.placements.row(id)?.status == :confirmed
  if is_confirmed and was.need.step_free > 0 { was.need.space() } else { Space {} }
}
