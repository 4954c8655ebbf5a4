// A slow model of the best plan, which tries every one. It shares no code with the searches.
import ../planner { Suggestion, Vacancy }

// Orders plans as NOTES.md does, so that the least is the best: most step-free parties, most rooms,
// lowest cost and fewest moves. It's none if the plan isn't allowed.
pub fn rank(
  plan: [Suggestion],
  suggested: [Suggestion],
  vacancies: [Vacancy],
) -> (Int, Int, Int, Int)? {
  var with_access = 0, rooms = 0, cents = 0, moves = 0
  for turn, item in plan {
    (need, before) = (item.party.need, suggested[turn].choice)
    if item.party != suggested[turn].party { return none }
    at = item.choice else {
      if before is none { continue } else { return none }
    }

    Vacancy { hotel_id, left, price } = vacancies[at]
    share = plan.filter(it => it.choice == at).map(it => it.party.need)
    is_over =
      share.sum(it => it.rooms) > left.rooms or share.sum(it => it.step_free) > left.step_free
    if is_over or item.party.declined_by.has(hotel_id) { return none }

    if need.step_free > 0 { with_access += 1 }
    if before is not none and before != at { moves += 1 }
    rooms += need.rooms
    cents += need.rooms * price.rate.units + price.taxi_fare.units
  }

  (-with_access, -rooms, cents, moves)
}

pub fn best_rank_by_hand(suggested: [Suggestion], vacancies: [Vacancy]) -> (Int, Int, Int, Int)? {
  choices = vacancies.size + 1
  var plan: List<Suggestion> = copy suggested, ranks = List<(Int, Int, Int, Int)>()
  for number in 0..choices.pow(plan.size) {
    for turn, edit item in plan {
      item.choice = Size.of(number / choices.pow(turn) % choices - 1)
    }

    if rank(plan, suggested, vacancies) is some(found) { ranks.push(found) }
  }

  ranks.min()
}
