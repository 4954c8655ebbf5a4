import random
import ../share/rooms { Amount }
import ./planner { Waiting, group, hotel, in_words }

fn best(parties: [Waiting], vacancies: [Vacancy]) -> List<Text> {
  in_words(find(planner.suggest(parties, vacancies), vacancies), vacancies)
}

test "a large party gives up the only step-free room" {
  hotels = [hotel("lift", 3, step_free: 1), hotel("stairs", 3, rate: 150)]
  expect best([group("three", 3), group("wheels", 1, step_free: 1)], hotels)
    == ["three to stairs", "wheels to lift"]
}

test "access comes before rooms, and rooms before cost" {
  hotels = [hotel("lift", 3, step_free: 2), hotel("fussy", 3, rate: 150)]
  first = group("first", 3)
  large = Waiting { ..group("large", 3), declined_by: ["fussy"] }
  small = Waiting { ..group("small", 1), declined_by: ["fussy"] }
  expect best([first, large, small], hotels)
    == ["first to fussy", "large to lift", "small to nowhere"]
  expect best([first, large, group("wheels", 1, step_free: 1)], hotels)
    == ["first to fussy", "large to nowhere", "wheels to lift"]
}

test "access is counted by the party, and not by the room" {
  hotels = [hotel("lift", 4, step_free: 3), hotel("stairs", 4, rate: 150)]
  parties = [group("a", 4), group("b", 3, step_free: 3), group("c", 1, step_free: 1)]
  expect best(parties + [group("d", 1, step_free: 1)], hotels)
    == ["a to stairs", "b to nowhere", "c to lift", "d to lift"]
}

test "of two parties that would cost the same, the one that takes fewer moves is placed" {
  parties = [
    Waiting { ..group("a", 2), declined_by: ["z"] },
    group("b", 2),
    Waiting { ..group("two moves", 2), declined_by: ["y", "z"] },
    Waiting { ..group("one move", 2), declined_by: ["x", "z"] },
  ]
  expect best(parties, [hotel("x", 2), hotel("y", 2), hotel("z", 2)])
    == ["a to x", "b to z", "two moves to nowhere", "one move to y"]
}

test "a party that has a suggestion is never dropped for a wheelchair user" {
  expect best([group("three", 3), group("wheels", 1, step_free: 1)], [hotel("lift", 3, 1)])
    == ["three to lift", "wheels to nowhere"]
}

test "twelve of the largest parties are all moved along, at the highest prices" {
  // Each party was declined by all but its own hotel and the next, and the last by all but the
  // first.
  hotels = List.filled_by(12, i => hotel("{i}", 999, rate: 100_000_000, fare: 100_000_000))
  parties = List.filled_by(12, i => {
    willing: List<Text> = if i == 11 { ["0"] } else { ["{i}", "{i + 1}"] }
    declined_by = hotels.map(it => it.hotel_id).filter(id => not willing.has(id))
    Waiting { ..group("{i}", 999), declined_by }
  })

  expect best(parties, hotels) == List.filled_by(12, i => "{i} to {(i + 1) % 12}")
}

expect best([], [hotel("a", 1)]).is_empty()
expect best([group("a", 1)], []) == ["a to nowhere"]

// ## Against trying every plan

// Rooms are scarce and prices are few, so parties are often left out and costs often tie. A hotel
// may have less than nothing left, as when the desk's requests don't fit together.
pub fn crowded_night(
  edit rng: random.Rng,
  party_count: Int,
  hotel_count: Int,
) -> (List<Suggestion>, List<Vacancy>) {
  var hotels = List<Vacancy>(), parties = List<Waiting>()
  for i in 0..hotel_count {
    (rate, fare) = (Amount.units(rng.below(3)), Amount.units(rng.below(3)))
    hotels.push(hotel("h{i}", rng.below(9) - 1, step_free: rng.below(3), rate: rate, fare: fare))
  }

  for i in 0..party_count {
    rooms = 1 + rng.below(4)
    step_free = (rng.below(5) - 2).clamp(0, rooms)
    declined_by = hotels.filter(_ => rng.below(6) == 0).map(it => it.hotel_id)
    parties.push(Waiting { ..group("p{i}", rooms, step_free), declined_by })
  }

  (planner.suggest(parties, hotels), hotels)
}

// The ticket's order of plans, in which the least is the best. It's none if the plan isn't allowed.
pub fn rank(
  plan: [Suggestion],
  suggested: [Suggestion],
  vacancies: [Vacancy],
) -> (Int, Int, Int, Int)? {
  var with_access = 0, rooms = 0, cents = 0, moves = 0
  for turn, item in plan {
    (need, before) = (item.party.need, suggested[turn].choice)
    if item.party != suggested[turn].party { return none }
    at = item.choice else {
      if before is none { continue } else { return none }
    }

    Vacancy { hotel_id, left, price } = vacancies[at]
    share = plan.filter(it => it.choice == at).map(it => it.party.need)
    is_over =
      share.sum(it => it.rooms) > left.rooms or share.sum(it => it.step_free) > left.step_free
    if is_over or item.party.declined_by.has(hotel_id) { return none }

    if need.step_free > 0 { with_access += 1 }
    if before is not none and before != at { moves += 1 }
    rooms += need.rooms
    cents += need.rooms * price.rate.units + price.taxi_fare.units
  }

  (-with_access, -rooms, cents, moves)
}

pub fn best_rank_by_hand(suggested: [Suggestion], vacancies: [Vacancy]) -> (Int, Int, Int, Int)? {
  choices = vacancies.size + 1
  var plan: List<Suggestion> = copy suggested, ranks = List<(Int, Int, Int, Int)>()
  for number in 0..choices.pow(plan.size) {
    for turn, edit item in plan {
      item.choice = Size.of(number / choices.pow(turn) % choices - 1)
    }

    if rank(plan, suggested, vacancies) is some(found) { ranks.push(found) }
  }

  ranks.min()
}

test "no plan is better than the one that's found" (seed: u64) {
  set_time_limit(2m)
  var rng = random.new(seed)
  for (party_count, hotel_count) in [(3, 2), (3, 5), (4, 3), (4, 4), (5, 3), (6, 2)] {
    (suggested, hotels) = crowded_night(edit rng, party_count, hotel_count)
    found = rank(find(suggested, hotels), suggested, hotels)
    expect found is not none and found == best_rank_by_hand(suggested, hotels)
  }
}
