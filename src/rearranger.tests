import random
import test_tabs { BrowserTab, css }
import server/scenarios { TestClient, becomes_true }
import ../share/party { PartyDetails }
import ../share/rooms { Money, Posting }
import ./best_plan { best_rank_by_hand, crowded_night, rank }
import ./main { play }
import ./offers { post_rooms, spare }
import ./overflow
import ./parties { list_party, needing }
import ./people { clerk_at, disable }
import ./placements { Town, ask, moving, town }
import ./planner { group, hotel, in_words }

fn found_for(parties: [Waiting], vacancies: [Vacancy]) -> Finding<List<Text>> {
  match look(planner.suggest(parties, vacancies), vacancies) {
    :found(plan) => :found(in_words(plan, vacancies))
    :all_placed => :all_placed
    :impossible => :impossible
    :none_found => :none_found
  }
}

// These fit nowhere, and only make the list longer.
fn coaches(count: Int) -> List<Waiting> { List.filled_by(count, i => group("coach {i}", 99)) }

expect found_for([], []) is :all_placed
expect found_for([group("a", 1)], [hotel("a", 1)]) is :all_placed
expect found_for(coaches(12), [hotel("a", 1)]) is :impossible
expect found_for(coaches(13), [hotel("a", 1)]) is :none_found

test "a plan that takes two moves is found among twelve parties, and isn't ruled out among more" {
  // Only x will have the last party, and the one that's suggested for x can only move to y.
  row = [hotel("x", 2), hotel("y", 2, rate: 110), hotel("z", 2, rate: 120)]
  chain = [
    Waiting { ..group("a", 2), declined_by: ["z"] },
    group("b", 2),
    Waiting { ..group("c", 2), declined_by: ["y", "z"] },
  ]
  expect found_for(chain + coaches(9), row) is :found(plan)
    and plan[9..] == ["a to y", "b to z", "c to x"]
  expect found_for(chain + coaches(10), row) is :none_found
}

test "among many parties, a move is the cheapest, and its rooms go to wheelchair users first" {
  hotels = [
    hotel("lift", 4, step_free: 2),
    hotel("dear", 4, rate: 200),
    hotel("fair", 4, rate: 150),
  ]
  parties = [
    group("four", 4),
    Waiting { ..group("three", 3), declined_by: ["dear", "fair"] },
    group("wheels", 2, step_free: 1),
    group("crutches", 1, step_free: 1),
  ]
  expect found_for(parties + coaches(9), hotels) is :found(plan)
    and plan[9..] == ["four to fair", "three to nowhere", "wheels to lift", "crutches to lift"]
}

test "with few parties, a plan is found just if the best one places more" (seed: u64) {
  set_time_limit(2m)
  var rng = random.new(seed)
  for _ in 0..5 {
    (suggested, hotels) = crowded_night(edit rng, 4, 3)
    best = best_rank_by_hand(suggested, hotels) else panic("the suggestions are allowed")
    rooms_suggested = suggested.filter(it => it.choice is not none).sum(it => it.party.need.rooms)
    finding = look(suggested, hotels)
    expect (finding is :found(_)) == (-best.1 > rooms_suggested) and finding is not :none_found
    if finding is :found(plan) { expect rank(plan, suggested, hotels) == best }
  }
}

// Tries each party that has a hotel in each other one, with each that's left out in its place.
fn one_move_makes_room(suggested: [Suggestion], vacancies: [Vacancy]) -> Bool {
  for mover, item in suggested {
    from = item.choice else continue
    for waiting, other in suggested {
      if other.choice is not none { continue }
      for to in 0..vacancies.size {
        var plan: List<Suggestion> = copy suggested
        plan[mover].choice = to
        plan[waiting].choice = from
        if rank(plan, suggested, vacancies) is not none { return true }
      }
    }
  }

  false
}

test "with many parties, a plan is found whenever one move makes room" (seed: u64) {
  set_time_limit(2m)
  var rng = random.new(seed)
  for hotel_count in [3, 6, 9, 12] {
    (suggested, hotels) = crowded_night(edit rng, 13 + rng.below(4), hotel_count)
    finding = look(suggested, hotels)
    expect (finding is :found(_)) == one_move_makes_room(suggested, hotels)
    expect finding is not :impossible
    if finding is :found(plan) { expect rank(plan, suggested, hotels) is not none }
  }
}

test "the check refuses a plan that drops a party, overfills a hotel or ignores a decline" {
  hotels = [hotel("lift", 3, step_free: 1), hotel("stairs", 3, rate: 150)]
  fussy = Waiting { ..group("fussy", 1), declined_by: ["stairs"] }
  suggested = planner.suggest([group("three", 3), group("wheels", 1, step_free: 1), fussy], hotels)
  (choices, is_allowed) = each<(List<Size?>, Bool)>(
    ([1, 0, 0], true),
    ([none, 0, 0], false),
    ([0, 0, none], false),
    ([0, 1, none], false),
    ([0, none, 1], false),
    ([2, 0, 0], false),
  )
  plan = List.filled_by(3, turn => Suggestion { ..suggested[turn], choice: choices[turn] })
  expect is_sound(plan, suggested, hotels) == is_allowed
}

// ## On the overflow screen

pub fn town_with(birch: Posting, crown: Posting, parties: [PartyDetails]) -> Town {
  made = town()
  post_rooms(made.bo, birch)
  post_rooms(made.cy, crown)
  for details in parties { _ = list_party(made.ann, details) }
  made
}

// The suggestions give AS-1 the only step-free room, which AS-2 needs.
pub fn wheelchair_left_out() -> Town {
  parties = [needing("AS-1", 3), needing("AS-2", 1, step_free: 1)]
  town_with(spare(3, step_free: 1), spare(3, rate: 150), parties)
}

// The suggestions leave a room spare in each hotel, and AS-3 needs two.
pub fn couple_left_out() -> Town {
  parties = [needing("AS-1", 3), needing("AS-2", 2), needing("AS-3", 2)]
  town_with(spare(4), spare(3, rate: 120), parties)
}

// The parties of `wheelchair_left_out`, and twenty more of two rooms.
pub fn busy_night(crown_rooms: Int) -> Town {
  made = wheelchair_left_out()
  post_rooms(made.cy, spare(crown_rooms, rate: 150))
  for i in 3..=22 { _ = list_party(made.ann, needing("AS-{i}", 2)) }
  made
}

// The Astor asks the Crown to take a party that it has listed, and the Crown declines.
pub fn crown_declines(at: Town, reference: Str) {
  shown = at.ann.send(Server.overflow.tonight())
  item = shown.to_place.first_where(it => it.party.details.reference == reference)
    else panic("it's listed")
  price = at.cy.send(Server.offers.ours()).posting?.price else panic("it has posted")
  id = at.ann.send(placements.asking(item.party, at.crown, price))
  at.cy.send(moving(id, :requested, :declined))
}

// All that the plan in `place` says, or that's said there instead.
pub fn plan_in(tab: BrowserTab, place: Str) -> Text {
  parts = ["h3", ".hotel-name", ".mark", ".cost b", ".left-out", ".total b", ".total small"]
  tab.texts(css(parts.map(it => "{place} {it}").join(", "))).join(" | ")
}

fn offer_on(tab: BrowserTab) -> Text {
  plan_in(tab, ".fuller") + tab.texts(css(".no-plan")).join("")
}

const swap = "AS-1 | Crown | Moved from Birch | $460.00 | AS-2 | Birch | Newly placed | $110.00"
const swap_total = "Total $570.00 | $260.00 more than the suggestions"
const no_way = "No rearranging would place more parties."

test "a swap is offered beside the suggestions, to our desk alone" with scenarios, test_tabs {
  play(() => {
    Town { ann, bo, .. } = wheelchair_left_out()
    tab = ann.open_tab("/overflow")
    expect overflow.suggested(ann) == ["AS-1: Birch", "AS-2: nowhere"]
    expect tab.texts(css(".to-place .cost b")) == ["$310.00"]
    expect tab.is_visible("A plan that places 1 more party")
    expect offer_on(tab) == "{swap} | {swap_total}"
    expect offer_on(bo.open_tab("/overflow")) == ""
  })
}

test "two parties can change places to make room for a third" with scenarios, test_tabs {
  play(() => {
    ann = couple_left_out().ann
    tab = ann.open_tab("/overflow")
    expect overflow.suggested(ann) == ["AS-1: Birch", "AS-2: Crown", "AS-3: nowhere"]
    expect tab.texts(css(".stats dd")) == ["7", "0", "0", "$560.00"]
    expect offer_on(tab)
      == [
        "AS-1 | Crown | Moved from Birch | $370.00",
        "AS-2 | Birch | Moved from Crown | $210.00",
        "AS-3 | Birch | Newly placed | $210.00",
        "Total $790.00 | $230.00 more than the suggestions",
      ].join(" | ")
  })
}

test "a wheelchair user comes before a larger party, and whoever is left out is named"
    with scenarios, test_tabs {
  play(() => {
    step_free = each(1, 0)
    parties = [needing("AS-1", 3), needing("AS-2", 1, step_free: step_free), needing("AS-3", 3)]
    at = town_with(spare(3, step_free: 1), spare(3, rate: 150), parties)
    crown_declines(at, "AS-3")
    if step_free == 0 { crown_declines(at, "AS-2") }
    expect offer_on(at.ann.open_tab("/overflow"))
      == if step_free == 1 {
        "{swap} | Still left out: AS-3 | {swap_total}"
      } else {
        [
          "AS-1 | Crown | Moved from Birch | $460.00 | AS-3 | Birch | Newly placed | $310.00",
          "Still left out: AS-2 | Total $770.00 | $460.00 more than the suggestions",
        ].join(" | ")
      }
  })
}

test "a plan uses no hotel that the suggestions couldn't" with scenarios, test_tabs {
  play(() => {
    at = wheelchair_left_out()
    match each("declined", "unattended", "already asked") {
      "declined" => crown_declines(at, "AS-1")
      "unattended" => disable("cy")
      else => _ = ask(at.ann, needing("AS-9", 1), at.crown, spare(3, rate: 150).price)
    }

    expect offer_on(at.ann.open_tab("/overflow")) == no_way
    expect overflow.suggested(at.ann) == ["AS-1: Birch", "AS-2: nowhere"]
  })
}

test "the offer is the cheapest, then moves the fewest, and follows the board"
    with scenarios, test_tabs {
  play(() => {
    parties = [needing("AS-1", 2), needing("AS-2", 2), needing("AS-3", 1, step_free: 1)]
    Town { ann, bo, .. } = town_with(spare(2, step_free: 1), spare(2, rate: 150), parties)
    post_rooms(clerk_at("Dorset", "di").0, spare(2, rate: 180))
    tab = ann.open_tab("/overflow")
    rest = "AS-2 | Crown | $310.00 | AS-3 | Birch | Newly placed | $110.00"
    first = "AS-1 | Dorset | Moved from Birch | $370.00 | {rest} | Total $790.00"
    expect offer_on(tab) == "{first} | $270.00 more than the suggestions"

    (ed, _) = clerk_at("Elm", "ed")
    post_rooms(ed, spare(2, rate: 170, fare: 35))
    expect offer_on(ann.open_tab("/overflow", browser: "other")).starts_with(first)

    post_rooms(ed, spare(2, rate: 170, fare: 25))
    second = "AS-1 | Elm | Moved from Birch | $365.00 | {rest} | Total $785.00"
    expect becomes_true(5s, () => offer_on(tab).starts_with(second))

    post_rooms(bo, spare(3, step_free: 1))
    expect becomes_true(5s, () => offer_on(tab) == "")
  })
}

test "a fuller plan may cost less than the suggestions, or the same" with scenarios, test_tabs {
  play(() => {
    // All that's charged is the Crown's taxi, which the suggestions take twice and the plan once.
    (fare, said) = each<(Money, Str)>(
      (25, "$25.00 less than the suggestions"),
      (0, "The same as the suggestions"),
    )
    parties = [
      needing("AS-1", 4),
      needing("AS-2", 1),
      needing("AS-3", 1),
      needing("AS-4", 1, step_free: 1),
    ]
    at = town_with(spare(4, step_free: 1, rate: 0, fare: 0), spare(4, rate: 0, fare: fare), parties)
    expect at.ann.open_tab("/overflow").texts(css(".total small")) == [said]
  })
}

test "among 22 parties one move is found, and no plan is ruled out" with scenarios, test_tabs {
  set_time_limit(2m)
  play(() => {
    Town { ann, cy, .. } = busy_night(43)
    tab = ann.open_tab("/overflow")
    expect overflow.suggested(ann).filter(it => it.ends_with("nowhere")) == ["AS-2: nowhere"]
    expect tab.count(css(".fuller li")) == 22 and tab.count(css(".left-out")) == 0
    expect tab.texts(css(".fuller .mark")) == ["Moved from Birch", "Newly placed"]

    post_rooms(cy, spare(42, rate: 150))
    expect becomes_true(5s, () => offer_on(tab) == "No plan that places more parties was found.")
  })
}
