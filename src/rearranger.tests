import random
import ./planner
import ./testing/plan_model { best_rank_by_hand, rank }
import ./testing/planning { crowded_night, group, hotel, in_words }

fn found_for(parties: [Waiting], vacancies: [Vacancy]) -> Finding<List<Text>> {
  match look(planner.suggest(parties, vacancies), vacancies) {
    :found(plan) => :found(in_words(plan, vacancies))
    :all_placed => :all_placed
    :impossible => :impossible
    :none_found => :none_found
  }
}

// These fit nowhere, and only make the list longer.
fn coaches(count: Int) -> List<Waiting> { List.filled_by(count, i => group("coach {i}", 99)) }

expect found_for([], []) is :all_placed
expect found_for([group("a", 1)], [hotel("a", 1)]) is :all_placed
expect found_for(coaches(12), [hotel("a", 1)]) is :impossible
expect found_for(coaches(13), [hotel("a", 1)]) is :none_found

test "a plan that takes two moves is found among twelve parties, and isn't ruled out among more" {
  // Only x will have the last party, and the one that's suggested for x can only move to y.
  row = [hotel("x", 2), hotel("y", 2, rate: 110), hotel("z", 2, rate: 120)]
  chain = [
    Waiting { ..group("a", 2), declined_by: ["z"] },
    group("b", 2),
    Waiting { ..group("c", 2), declined_by: ["y", "z"] },
  ]
  expect found_for(chain + coaches(9), row) is :found(plan)
    and plan[9..] == ["a to y", "b to z", "c to x"]
  expect found_for(chain + coaches(10), row) is :none_found
}

test "among many parties, a move is the cheapest, and its rooms go to wheelchair users first" {
  hotels = [
    hotel("lift", 4, step_free: 2),
    hotel("dear", 4, rate: 200),
    hotel("fair", 4, rate: 150),
  ]
  parties = [
    group("four", 4),
    Waiting { ..group("three", 3), declined_by: ["dear", "fair"] },
    group("wheels", 2, step_free: 1),
    group("crutches", 1, step_free: 1),
  ]
  expect found_for(parties + coaches(9), hotels) is :found(plan)
    and plan[9..] == ["four to fair", "three to nowhere", "wheels to lift", "crutches to lift"]
}

test "with few parties, a plan is found just if the best one places more" (seed: u64) {
  set_time_limit(2m)
  var rng = random.new(seed)
  for _ in 0..5 {
    (suggested, hotels) = crowded_night(edit rng, 4, 3)
    best = best_rank_by_hand(suggested, hotels) else panic("the suggestions are allowed")
    rooms_suggested = suggested.filter(it => it.choice is not none).sum(it => it.party.need.rooms)
    finding = look(suggested, hotels)
    expect (finding is :found(_)) == (-best.1 > rooms_suggested) and finding is not :none_found
    if finding is :found(plan) { expect rank(plan, suggested, hotels) == best }
  }
}

// Tries each party that has a hotel in each other one, with each that's left out in its place.
fn one_move_makes_room(suggested: [Suggestion], vacancies: [Vacancy]) -> Bool {
  for mover, item in suggested {
    from = item.choice else continue
    for waiting, other in suggested {
      if other.choice is not none { continue }
      for to in 0..vacancies.size {
        var plan: List<Suggestion> = copy suggested
        plan[mover].choice = to
        plan[waiting].choice = from
        if rank(plan, suggested, vacancies) is not none { return true }
      }
    }
  }

  false
}

test "with many parties, a plan is found whenever one move makes room" (seed: u64) {
  set_time_limit(2m)
  var rng = random.new(seed)
  for hotel_count in [3, 6, 9, 12] {
    (suggested, hotels) = crowded_night(edit rng, 13 + rng.below(4), hotel_count)
    finding = look(suggested, hotels)
    expect (finding is :found(_)) == one_move_makes_room(suggested, hotels)
    expect finding is not :impossible
    if finding is :found(plan) { expect rank(plan, suggested, hotels) is not none }
  }
}

test "the check refuses a plan that drops a party, overfills a hotel or ignores a decline" {
  hotels = [hotel("lift", 3, step_free: 1), hotel("stairs", 3, rate: 150)]
  fussy = Waiting { ..group("fussy", 1), declined_by: ["stairs"] }
  suggested = planner.suggest([group("three", 3), group("wheels", 1, step_free: 1), fussy], hotels)
  (choices, is_allowed) = each<(List<Size?>, Bool)>(
    ([1, 0, 0], true),
    ([none, 0, 0], false),
    ([0, 0, none], false),
    ([0, 1, none], false),
    ([0, none, 1], false),
    ([2, 0, 0], false),
  )
  plan = List.filled_by(3, turn => Suggestion { ..suggested[turn], choice: choices[turn] })
  expect is_sound(plan, suggested, hotels) == is_allowed
}
