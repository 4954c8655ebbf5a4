// Suggests a hotel for each party that a desk has to move. The largest party goes first, and gets
// the cheapest hotel that can hold all of it.
import ../share/rooms { Need, Price, Space }

pub data Vacancy { hotel_id: Text, left: Space, price: Price }
pub data Waiting { party_id: Text, need: Need, declined_by: List<Text> = [] }

// `choice` is a position among the vacancies, or none if no hotel can take the party.
pub data Suggestion { party: Waiting, choice: Size? }

pub fn suggest(parties: [Waiting], vacancies: [Vacancy]) -> List<Suggestion> {
  // Each party has one turn, and no party's comes before a larger one's.
  claim is_permutation(result.map(it => it.party), parties)
  claim every turn in 1..result.size {
    result[turn - 1].party.need.rooms >= result[turn].party.need.rooms
  }

  claim every turn in 0..result.size { is_best(result[turn], result[..turn], vacancies) }

  // If every suggestion is taken up, nobody arrives to find no room, or only stairs.
  claim every at in 0..vacancies.size { is_not_overfilled(vacancies[at], at, result) }

  queue = parties.sorted_by(party => (-party.need.rooms, -party.need.step_free))
  var remaining: List<Vacancy> = copy vacancies, plan = List<Suggestion>()
  for done, party in queue {
    invariant plan.map(it => it.party) == queue[..done]
    invariant is_left_after(plan, vacancies, remaining)

    choice = cheapest(party, remaining)
    prove is_best(Suggestion { party, choice }, plan, vacancies)
    if choice is some(at) {
      remaining[at].left = remaining[at].left.minus(party.need.space())
    }

    plan.push(Suggestion { party, choice })
  }

  plan
}

pub fn cheapest(party: Waiting, vacancies: [Vacancy]) -> Size? {
  claim is_cheapest(result, party, vacancies, vacancies.size)

  var best: Size? = none
  for at, vacancy in vacancies {
    // `best` is the answer for the hotels that have been looked at so far.
    invariant is_cheapest(best, party, vacancies, at)

    if not can_take(vacancy, party) { continue }
    if best is some(rival) and not is_better(vacancy.price, vacancies[rival].price, party.need) {
      continue
    }

    best = at
  }

  best
}

pub fn can_take(vacancy: Vacancy, party: Waiting) -> Bool {
  vacancy.left.holds(party.need.space()) and not party.declined_by.has(vacancy.hotel_id)
}

// If two hotels cost the same, the guests get the shorter ride.
fn is_better(price: Price, rival: Price, need: Need) -> Bool {
  (price.total_for(need), price.taxi_fare) < (rival.total_for(need), rival.taxi_fare)
}

// ## What the claims mean

pub spec fn rooms_sent(plan: [Suggestion], at: Int) -> Int {
  plan.sum(it => if it.choice == at { it.party.need.rooms } else { 0 })
}

pub spec fn step_free_sent(plan: [Suggestion], at: Int) -> Int {
  plan.sum(it => if it.choice == at { it.party.need.step_free } else { 0 })
}

// What's left may begin below 0, if the desk's requests together ask for more than a hotel has.
spec fn is_not_overfilled(vacancy: Vacancy, at: Int, plan: [Suggestion]) -> Bool {
  rooms_sent(plan, at) <= max(0, vacancy.left.rooms)
    and step_free_sent(plan, at) <= max(0, vacancy.left.step_free)
}

pub spec fn suits(vacancy: Vacancy, at: Int, party: Waiting, earlier: [Suggestion]) -> Bool {
  rooms_sent(earlier, at) + party.need.rooms <= vacancy.left.rooms
    and step_free_sent(earlier, at) + party.need.step_free <= vacancy.left.step_free
    and not party.declined_by.has(vacancy.hotel_id)
}

// The chosen hotel suits the party and no cheaper one does, or else none suits it.
pub spec fn is_best(suggestion: Suggestion, earlier: [Suggestion], vacancies: [Vacancy]) -> Bool {
  party = suggestion.party
  if suggestion.choice is some(chosen) {
    chosen < vacancies.size
      and suits(vacancies[chosen], chosen, party, earlier)
      and every at in 0..vacancies.size {
        if suits(vacancies[at], at, party, earlier) {
          vacancies[chosen].price.total_for(party.need) <= vacancies[at].price.total_for(party.need)
        }
      }
  } else {
    every at in 0..vacancies.size { not suits(vacancies[at], at, party, earlier) }
  }
}

// ## What the loops keep true

pub spec fn is_left_after(plan: [Suggestion], vacancies: [Vacancy], remaining: [Vacancy]) -> Bool {
  remaining.size == vacancies.size and every at in 0..vacancies.size {
    remaining[at].hotel_id == vacancies[at].hotel_id
      and remaining[at].price == vacancies[at].price
      and remaining[at].left.rooms == vacancies[at].left.rooms - rooms_sent(plan, at)
      and remaining[at].left.step_free == vacancies[at].left.step_free - step_free_sent(plan, at)
  }
}

// Whether `choice` is the right one among the first `count` vacancies.
spec fn is_cheapest(choice: Size?, party: Waiting, vacancies: [Vacancy], count: Int) -> Bool {
  (if choice is some(chosen) {
    chosen < count and can_take(vacancies[chosen], party)
  } else {
    true
  })
    and every at in 0..count {
      if can_take(vacancies[at], party) {
        choice is some(chosen)
          and vacancies[chosen].price.total_for(party.need)
            <= vacancies[at].price.total_for(party.need)
      }
    }
}
