// Confirming all of the waiting requests at once.
import calls
import server/backend { Tx, User }
import ../share/rooms { Note, Space }
import ../share/status { Status }
import ./access { Desk }
import ./placements
import ./placements_spec { has_no_ordinary_room, has_room_for }
import ./rows { Offer, Placement, Step }
import ./state { State }

// What became of one request. Unless it's `confirmed`, it was left as it was.
pub type Outcome = confirmed | already(Status) | too_few_rooms | too_few_step_free

// `ids` are the requests that a clerk at `hotel_id` was shown. A request's terms never change, so
// its id says all that they saw. This takes those that need step-free rooms first, and then the
// rest, each in the order given. It returns an outcome for each of `ids`.
export mutation confirm_all(
  user: User,
  edit db: State,
  edit tx: Tx,
  hotel_id: Text,
  ids: List<Text>,
  message: Note = "",
) -> List<Outcome> {
  claim succeeds
    == ((old db).desks.row(user.id) == hotel_id
      and is_tonights_list(old db, hotel_id, old tx.now, ids))
  claim if fails { identical(db, old db) }

  // It never confirms a request that the clerk wasn't shown.
  claim every id: Text {
    ids.has(id) or identical(db.placements.row(id), (old db).placements.row(id))
  }

  // What the clerk is told is what happened.
  spec signed = Step { status: :confirmed, user_id: user.id, at: old tx.now, message }
  claim if succeeds { are_true(result, ids, signed, old db, db) }

  // Nobody is left waiting at a hotel that had room for them all, whatever their order.
  spec tonight = ((old db).night_at(old tx.now), hotel_id)
  spec had_room = has_room_for_all((old db).offers.row(tonight), old db, ids)
  claim if succeeds and had_room {
    every it in result { it is :confirmed | :already(_) }
  }

  // A party that needs step-free rooms is never left waiting because of one that needs none.
  claim if succeeds {
    every id in ids { not is_passed_over(id, ids, old db, db) }
  }

  desk = access.desk_at(db, user, hotel_id)
  check_list(db, desk, tx.now, ids)

  step = Step { status: :confirmed, user_id: user.id, at: tx.now, message }
  turns = step_free_first(db, desk, ids)
  var outcomes = Map<Text, Outcome>()
  for done, id in turns {
    invariant every it in turns[..done] {
      outcomes.get(it) is some(outcome) and is_true(outcome, it, step, old db, db)
    }

    invariant every other: Text {
      turns[..done].has(other)
        or identical(db.placements.row(other), (old db).placements.row(other))
    }

    invariant if had_room {
      has_room_for_all(db.offers.row(tonight), old db, turns[done..])
        and every _, it in outcomes { it is :confirmed | :already(_) }
    }

    invariant every it in turns[..done] { not is_passed_over(it, ids, old db, db) }

    invariant if turns.get(done) is some(next) and needs_step_free(old db, next) {
      only_step_free_are_met(next, ids, old db, db)
    }

    outcomes[id] = try_to_confirm(edit db, desk, id, step)
  }

  ids.map(id => outcomes[id])
}

// The page lists them in this order too, but one that was opened before an upgrade may not.
fn step_free_first(db: State, desk: Desk, ids: [Text]) -> List<Text> {
  claim if succeeds { is_permutation(result, ids) }
  claim if succeeds {
    every i in 0..result.size {
      every j in 0..i {
        if needs_step_free(db, result[i]) { needs_step_free(db, result[j]) }
      }
    }
  }

  ids.sorted_by(id => access.own_placement(db, desk, id).need.turn())
}

fn check_list(db: State, desk: Desk, now: Moment, ids: [Text]) {
  claim succeeds == is_tonights_list(db, desk.hotel_id, now, ids)

  if Set.of(ids).size != ids.size { fail calls.invalid("A request is in the list twice.") }
  for id in ids {
    db.check_is_tonight(access.placement_to_move(db, desk, id, :confirmed).night, now)
  }
}

// A request holds no rooms, so those that each fit may not fit together.
fn try_to_confirm(edit db: State, desk: Desk, id: Str, step: Step) -> Outcome {
  placement = access.placement_to_move(db, desk, id, :confirmed)
  if placement.status is not :requested { return :already(placement.status) }

  left = db.offer_for(placement).left()
  if placement.need.rooms > left.rooms { return :too_few_rooms }
  if placement.need.step_free > left.step_free { return :too_few_step_free }

  placements.take_step(edit db, id, placement, step)
  :confirmed
}

// ## What the claims mean

// Each was sent to this hotel for tonight, and none comes twice.
spec fn is_tonights_list(db: State, hotel_id: Str, now: Moment, ids: [Text]) -> Bool {
  ids.all_distinct(it => it) and every id in ids {
    db.placements.row(id) is some(it)
      and it.receiver_id == hotel_id
      and it.night == db.night_at(now)
  }
}

spec fn are_true(
  outcomes: [Outcome],
  ids: [Text],
  step: Step,
  before: State,
  after: State,
) -> Bool {
  outcomes.size == ids.size and every i, id in ids { is_true(outcomes[i], id, step, before, after) }
}

// A request is only said not to fit if it doesn't fit in what's left at the end.
spec fn is_true(outcome: Outcome, id: Str, step: Step, before: State, after: State) -> Bool {
  was = before.placements.row(id) else return false
  now = after.placements.row(id) else return false
  offer = after.offers.row((was.night, was.receiver_id))
  match outcome {
    :confirmed => was.status is :requested
      and is_confirmation_of(was, now, step)
      and (now.extra_step_free == 0 or (offer is some(it) and has_no_ordinary_room(it)))
    :already(status) => was.status == status and status is not :requested and identical(now, was)
    :too_few_rooms => was.status is :requested
      and identical(now, was)
      and offer is some(it)
      and it.taken.rooms + was.need.rooms > it.posting.rooms
    :too_few_step_free => was.status is :requested
      and identical(now, was)
      and offer is some(it)
      and it.taken.step_free + was.need.step_free > it.posting.step_free
  }
}

spec fn is_confirmation_of(request: Placement, made: Placement, step: Step) -> Bool {
  made.status is :confirmed
    and made.price == request.price
    and made.history == request.history + [step]
}

// This counts those of `ids` that are still waiting.
spec fn has_room_for_all(row: Offer?, db: State, ids: [Text]) -> Bool {
  offer = row else return false
  has_room_for(offer, rooms_waiting(db, ids), step_free_waiting(db, ids))
}

spec fn rooms_waiting(db: State, ids: [Text]) -> Int {
  ids.sum(id => if db.placements.row(id) is some(it) and it.status is :requested {
    it.need.rooms
  } else {
    0
  })
}

spec fn step_free_waiting(db: State, ids: [Text]) -> Int {
  claim 0 <= result <= rooms_waiting(db, ids)

  ids.sum(id => if db.placements.row(id) is some(it) and it.status is :requested {
    it.need.step_free
  } else {
    0
  })
}

spec fn needs_step_free(db: State, id: Str) -> Bool {
  db.placements.row(id) is some(it) and it.need.step_free > 0
}

// The party needs step-free rooms and is still waiting. Yet the hotel had room for it, along with
// all of `ids` that need them too and have been confirmed since.
spec fn is_passed_over(id: Str, ids: [Text], before: State, after: State) -> Bool {
  request = after.placements.row(id) else return false
  offer = before.offers.row((request.night, request.receiver_id)) else return false
  rooms = rooms_met(ids, before, after) + request.need.rooms
  step_free = step_free_met(ids, before, after) + request.need.step_free
  request.need.step_free > 0
    and request.status is :requested
    and has_room_for(offer, rooms, step_free)
}

// All the rooms that this party's hotel has given out since `before` went to step-free parties.
// They may have had more step-free rooms than they needed, once the ordinary ones had gone.
spec fn only_step_free_are_met(id: Str, ids: [Text], before: State, after: State) -> Bool {
  request = before.placements.row(id) else return false
  was = before.offers.row((request.night, request.receiver_id)) else return true
  now = after.offers.row((request.night, request.receiver_id)) else return false
  now.posting == was.posting
    and now.taken.rooms == was.taken.rooms + rooms_met(ids, before, after)
    and (now.taken.step_free == was.taken.step_free + step_free_met(ids, before, after)
      or has_no_ordinary_room(now))
}

spec fn rooms_met(ids: [Text], before: State, after: State) -> Int {
  ids.sum(id => need_met(id, before, after).rooms)
}

spec fn step_free_met(ids: [Text], before: State, after: State) -> Int {
  ids.sum(id => need_met(id, before, after).step_free)
}

// This is nothing, unless the party needs step-free rooms and has been confirmed since `before`.
spec fn need_met(id: Str, before: State, after: State) -> Space {
  was = before.placements.row(id) else return Space {}
  is_met = was.status is :requested and after.placements.row(id)?.status == :confirmed
  if is_met and was.need.step_free > 0 { was.need.space() } else { Space {} }
}
