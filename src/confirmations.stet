// Confirming all of the waiting requests at once.
import calls
import server/backend { Tx, User }
import ../share/rooms { Note }
import ../share/status { Status }
import ./access { Desk }
import ./confirmations_proof { needs_step_free, only_step_free_parties_got_rooms }
import ./confirmations_spec {
  are_true, has_room_for_all, is_passed_over, is_tonights_list, is_true,
}
import ./placements
import ./rows { Step }
import ./state { State }

// What became of one request. Unless it's `confirmed`, it was left as it was.
pub type Outcome = confirmed | already(Status) | too_few_rooms | too_few_step_free

// `ids` are the requests that a clerk at `hotel_id` was shown. A request's terms never change, so
// its id says all that they saw. This takes those that need step-free rooms first, and then the
// rest, each in the order given. It returns an outcome for each of `ids`.
export mutation confirm_all(
  user: User,
  edit db: State,
  edit tx: Tx,
  hotel_id: Text,
  ids: List<Text>,
  message: Note = "",
) -> List<Outcome> {
  claim succeeds
    == ((old db).desks.row(user.id) == hotel_id
      and is_tonights_list(old db, hotel_id, old tx.now, ids))
  claim if fails { identical(db, old db) }

  // It never confirms a request that the clerk wasn't shown.
  claim every id: Text {
    ids.has(id) or identical(db.placements.row(id), (old db).placements.row(id))
  }

  // What the clerk is told is what happened.
  spec signed = Step { status: :confirmed, user_id: user.id, at: old tx.now, message }
  claim if succeeds { are_true(result, ids, signed, old db, db) }

  // Nobody is left waiting at a hotel that had room for them all, whatever their order.
  spec tonight = ((old db).night_at(old tx.now), hotel_id)
  spec had_room = has_room_for_all((old db).offers.row(tonight), old db, ids)
  claim if succeeds and had_room {
    every it in result { it is :confirmed | :already(_) }
  }

  // A party that needs step-free rooms is never left waiting because of one that needs none.
  claim if succeeds {
    every id in ids { not is_passed_over(id, ids, old db, db) }
  }

  desk = access.desk_at(db, user, hotel_id)
  check_list(db, desk, tx.now, ids)

  step = Step { status: :confirmed, user_id: user.id, at: tx.now, message }
  turns = step_free_first(db, desk, ids)
  var outcomes = Map<Text, Outcome>()
  for done, id in turns {
    // Each outcome so far is still true, since a later turn never frees a room.
    invariant every it in turns[..done] {
      outcomes.get(it) is some(outcome) and is_true(outcome, it, step, old db, db)
    }

    // Only the requests that have had their turn have changed.
    invariant every other: Text {
      turns[..done].has(other)
        or identical(db.placements.row(other), (old db).placements.row(other))
    }

    // If there was room for all, none has been left waiting, and there's still room for the rest.
    invariant if had_room {
      has_room_for_all(db.offers.row(tonight), old db, turns[done..])
        and every _, it in outcomes { it is :confirmed | :already(_) }
    }

    // No step-free party has been passed over so far.
    invariant every it in turns[..done] { not is_passed_over(it, ids, old db, db) }

    // Nor will the next be, since no other kind of party has had a room before its turn.
    invariant if turns.get(done) is some(next) and needs_step_free(old db, next) {
      only_step_free_parties_got_rooms(next, ids, old db, db)
    }

    outcomes[id] = try_to_confirm(edit db, desk, id, step)
  }

  ids.map(id => outcomes[id])
}

// This order is what keeps a step-free party from being passed over, and confirm_all claims that
// for any list that it's sent. The page lists them in this order too, but a caller needn't, and a
// page that was opened before an upgrade may not.
fn step_free_first(db: State, desk: Desk, ids: [Text]) -> List<Text> {
  claim if succeeds { is_permutation(result, ids) }
  claim if succeeds {
    every i in 0..result.size {
      every j in 0..i {
        if needs_step_free(db, result[i]) { needs_step_free(db, result[j]) }
      }
    }
  }

  ids.sorted_by(id => access.own_placement(db, desk, id).need.takes_any_room())
}

fn check_list(db: State, desk: Desk, now: Moment, ids: [Text]) {
  claim succeeds == is_tonights_list(db, desk.hotel_id, now, ids)

  if Set.of(ids).size != ids.size { fail calls.invalid("A request is in the list twice.") }
  for id in ids {
    db.check_is_tonight(access.placement_to_move(db, desk, id, :confirmed).night, now)
  }
}

// A request holds no rooms, so those that each fit may not fit together.
fn try_to_confirm(edit db: State, desk: Desk, id: Str, step: Step) -> Outcome {
  placement = access.placement_to_move(db, desk, id, :confirmed)
  if placement.status is not :requested { return :already(placement.status) }

  left = db.offer_for(placement).left()
  if placement.need.rooms > left.rooms { return :too_few_rooms }
  if placement.need.step_free > left.step_free { return :too_few_step_free }

  placements.take_step(edit db, id, placement, step)
  :confirmed
}
