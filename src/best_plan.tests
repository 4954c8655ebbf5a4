import random
import ./planner { Waiting }
import ./testing/plan_model { best_rank_by_hand, rank }
import ./testing/planning { crowded_night, group, hotel, in_words }

fn best(parties: [Waiting], vacancies: [Vacancy]) -> List<Text> {
  in_words(find(planner.suggest(parties, vacancies), vacancies), vacancies)
}

test "a large party gives up the only step-free room" {
  hotels = [hotel("lift", 3, step_free: 1), hotel("stairs", 3, rate: 150)]
  expect best([group("three", 3), group("wheels", 1, step_free: 1)], hotels)
    == ["three to stairs", "wheels to lift"]
}

test "access comes before rooms, and rooms before cost" {
  hotels = [hotel("lift", 3, step_free: 2), hotel("fussy", 3, rate: 150)]
  first = group("first", 3)
  large = Waiting { ..group("large", 3), declined_by: ["fussy"] }
  small = Waiting { ..group("small", 1), declined_by: ["fussy"] }
  expect best([first, large, small], hotels)
    == ["first to fussy", "large to lift", "small to nowhere"]
  expect best([first, large, group("wheels", 1, step_free: 1)], hotels)
    == ["first to fussy", "large to nowhere", "wheels to lift"]
}

test "access is counted by the party, and not by the room" {
  hotels = [hotel("lift", 4, step_free: 3), hotel("stairs", 4, rate: 150)]
  parties = [group("a", 4), group("b", 3, step_free: 3), group("c", 1, step_free: 1)]
  expect best(parties + [group("d", 1, step_free: 1)], hotels)
    == ["a to stairs", "b to nowhere", "c to lift", "d to lift"]
}

test "of two parties that would cost the same, the one that takes fewer moves is placed" {
  parties = [
    Waiting { ..group("a", 2), declined_by: ["z"] },
    group("b", 2),
    Waiting { ..group("two moves", 2), declined_by: ["y", "z"] },
    Waiting { ..group("one move", 2), declined_by: ["x", "z"] },
  ]
  expect best(parties, [hotel("x", 2), hotel("y", 2), hotel("z", 2)])
    == ["a to x", "b to z", "two moves to nowhere", "one move to y"]
}

test "a party that has a suggestion is never dropped for a wheelchair user" {
  expect best([group("three", 3), group("wheels", 1, step_free: 1)], [hotel("lift", 3, 1)])
    == ["three to lift", "wheels to nowhere"]
}

test "twelve of the largest parties are all moved along, at the highest prices" {
  // Each party was declined by all but its own hotel and the next, and the last by all but the
  // first.
  hotels = List.filled_by(12, i => hotel("{i}", 999, rate: 100_000_000, fare: 100_000_000))
  parties = List.filled_by(12, i => {
    willing: List<Text> = if i == 11 { ["0"] } else { ["{i}", "{i + 1}"] }
    declined_by = hotels.map(it => it.hotel_id).filter(id => not willing.has(id))
    Waiting { ..group("{i}", 999), declined_by }
  })

  expect best(parties, hotels) == List.filled_by(12, i => "{i} to {(i + 1) % 12}")
}

expect best([], [hotel("a", 1)]).is_empty()
expect best([group("a", 1)], []) == ["a to nowhere"]

// ## Against trying every plan

test "no plan is better than the one that's found" (seed: u64) {
  set_time_limit(2m)
  var rng = random.new(seed)
  for (party_count, hotel_count) in [(3, 2), (3, 5), (4, 3), (4, 4), (5, 3), (6, 2)] {
    (suggested, hotels) = crowded_night(edit rng, party_count, hotel_count)
    found = rank(find(suggested, hotels), suggested, hotels)
    expect found is not none and found == best_rank_by_hand(suggested, hotels)
  }
}
