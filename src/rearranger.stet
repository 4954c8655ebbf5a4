// Looks for a plan that places more parties than the suggestions do. The searches are only tested,
// so whatever they find is checked before it's offered.
import ./best_plan
import ./planner { Suggestion, Vacancy, Waiting, is_left_after, suits }

// Only a search that covers every plan says `impossible`.
pub type Finding<Plan> = all_placed | found(Plan) | impossible | none_found

pub fn look(suggested: [Suggestion], vacancies: [Vacancy]) -> Finding<List<Suggestion>> {
  claim (result is :all_placed) == every item in suggested { item.choice is not none }
  claim if result is :found(plan) { places_more(plan, suggested) and fits(plan, vacancies) }
  claim if result is :impossible { suggested.size <= 12 }
  claim if result is :none_found { suggested.size > 12 }

  if suggested.all(it => it.choice is not none) { return :all_placed }
  is_few = suggested.size <= best_plan.max_parties
  plan = if is_few { best_plan.find(suggested, vacancies) } else { by_moves(suggested, vacancies) }
  if not is_sound(plan, suggested, vacancies) { panic("a search broke the rules of a plan") }

  if plan.size.any_below(turn => suggested[turn].choice is none and plan[turn].choice is not none) {
    return :found(plan)
  }

  if is_few { :impossible } else { :none_found }
}

// Gives each party that's left out one chance, beginning with those that need step-free rooms.
fn by_moves(suggested: [Suggestion], vacancies: [Vacancy]) -> List<Suggestion> {
  var plan = suggested.map(it => Suggestion { party: it.party, choice: none })
  var remaining: List<Vacancy> = copy vacancies
  for turn, item in suggested {
    if item.choice is some(at) { send(edit plan[turn], at, edit remaining) }
  }

  turns = List.filled_by(plan.size, turn => Size(turn))
  for turn in turns.sorted_by(it => suggested[it].party.need.step_free == 0) {
    if plan[turn].choice is not none { continue }

    // An earlier move may have freed more rooms than were needed.
    if planner.cheapest(plan[turn].party, remaining) is some(at) {
      send(edit plan[turn], at, edit remaining)
    } else if cheapest_move(plan[turn].party, plan, remaining) is some(move) {
      send(edit plan[move.turn], move.to, edit remaining)
      send(edit plan[turn], move.from, edit remaining)
    }
  }

  plan
}

// `turn` is the position of the party that moves. `cents` includes the one that takes its place.
data Move { turn: Size, from: Size, to: Size, cents: Int }

fn cheapest_move(left_out: Waiting, plan: [Suggestion], remaining: [Vacancy]) -> Move? {
  is_willing = remaining.map(it => not left_out.declined_by.has(it.hotel_id))
  var best: Move? = none
  for turn, item in plan {
    (mover, from) = (item.party, item.choice else continue)
    Vacancy { left, price, .. } = remaining[from]
    if not (is_willing[from] and left.plus(mover.need.space()).holds(left_out.need.space())) {
      continue
    }

    change_here = price.total_for(left_out.need) - price.total_for(mover.need)
    for to, vacancy in remaining {
      if to == from or not vacancy.left.holds(mover.need.space()) { continue }
      cents = (change_here + vacancy.price.total_for(mover.need)).units
      if best is some(rival) and rival.cents <= cents { continue }
      if not mover.declined_by.has(vacancy.hotel_id) { best = Move { turn, from, to, cents } }
    }
  }

  best
}

fn send(edit item: Suggestion, to: Size, edit remaining: List<Vacancy>) {
  space = item.party.need.space()
  if item.choice is some(from) { remaining[from].left = remaining[from].left.plus(space) }
  remaining[to].left = remaining[to].left.minus(space)
  item.choice = to
}

fn is_sound(plan: [Suggestion], suggested: [Suggestion], vacancies: [Vacancy]) -> Bool {
  claim if result { keeps_everyone(plan, suggested) and fits(plan, vacancies) }

  if plan.size != suggested.size { return false }
  var remaining: List<Vacancy> = copy vacancies
  for turn, item in plan {
    invariant keeps_everyone(plan[..turn], suggested[..turn]) and fits(plan[..turn], vacancies)
    invariant is_left_after(plan[..turn], vacancies, remaining)

    if item.party != suggested[turn].party { return false }
    if item.choice is some(at) {
      if at >= remaining.size or not planner.can_take(remaining[at], item.party) { return false }
      remaining[at].left = remaining[at].left.minus(item.party.need.space())
    } else if suggested[turn].choice is not none {
      return false
    }
  }

  true
}

// ## What the claims mean

// It has the same parties in the same order, and each that had a hotel still has one.
spec fn keeps_everyone(plan: [Suggestion], suggested: [Suggestion]) -> Bool {
  plan.size == suggested.size and every turn in 0..plan.size {
    plan[turn].party == suggested[turn].party
      and (plan[turn].choice is not none or suggested[turn].choice is none)
  }
}

pub spec fn places_more(plan: [Suggestion], suggested: [Suggestion]) -> Bool {
  keeps_everyone(plan, suggested) and any turn in 0..plan.size {
    suggested[turn].choice is none and plan[turn].choice is not none
  }
}

// Each party's hotel hasn't declined it, and has its rooms after those of the parties before it.
pub spec fn fits(plan: [Suggestion], vacancies: [Vacancy]) -> Bool {
  every turn in 0..plan.size {
    if plan[turn].choice is some(at) {
      at < vacancies.size and suits(vacancies[at], at, plan[turn].party, plan[..turn])
    }
  }
}
