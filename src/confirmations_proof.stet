// Scaffolding for the loop in confirmations.stet. What it promises is in confirmations_spec.stet.
import ./confirmations_spec { step_free_parties_needs }
import ./placements_spec { has_no_ordinary_room }
import ./state { State }

pub spec fn needs_step_free(db: State, id: Str) -> Bool {
  db.placements.row(id) is some(it) and it.need.step_free > 0
}

// All the rooms that this party's hotel has given out since `before` went to step-free parties.
// They may have had more step-free rooms than they needed, once the ordinary ones had gone.
pub spec fn only_step_free_parties_got_rooms(
  id: Str,
  ids: [Text],
  before: State,
  after: State,
) -> Bool {
  request = before.placements.row(id) else return false
  was = before.offers.row((request.night, request.receiver_id)) else return true
  now = after.offers.row((request.night, request.receiver_id)) else return false
  (rooms, step_free) = step_free_parties_needs(ids, before, after)
  now.posting == was.posting
    and now.taken.rooms == was.taken.rooms + rooms
    and (now.taken.step_free == was.taken.step_free + step_free or has_no_ordinary_room(now))
}
