// A fuller plan as the overflow screen shows it. rearranger.tests has the search for one, and
// plans.tests the requesting of it.
import test_tabs { BrowserTab, css }
import server/scenarios { becomes_true }
import ../share/rooms { Money }
import ./main { play }
import ./testing/accounts { disable }
import ./testing/desks { ask, clerk_at, needing, post_rooms, spare, suggested }
import ./testing/screens { plan_in }
import ./testing/towns {
  Town, busy_night, couple_left_out, crown_declines, town_with, wheelchair_left_out,
}

fn fuller_plan_on(tab: BrowserTab) -> Text {
  plan_in(tab, ".fuller") + tab.texts(css(".no-plan")).join("")
}

const swap = "AS-1 | Crown | Moved from Birch | $460.00 | AS-2 | Birch | Newly placed | $110.00"
const swap_total = "Total $570.00 | $260.00 more than the suggestions"
const no_way = "No rearranging would place more parties."

test "a swap is offered beside the suggestions, to our desk alone" with scenarios, test_tabs {
  play(() => {
    Town { ann, bo, .. } = wheelchair_left_out()
    tab = ann.open_tab("/overflow")
    expect suggested(ann) == ["AS-1: Birch", "AS-2: nowhere"]
    expect tab.texts(css(".to-place .cost b")) == ["$310.00"]
    expect tab.is_visible("A plan that places 1 more party")
    expect fuller_plan_on(tab) == "{swap} | {swap_total}"
    expect fuller_plan_on(bo.open_tab("/overflow")) == ""
  })
}

test "two parties can change places to make room for a third" with scenarios, test_tabs {
  play(() => {
    ann = couple_left_out().ann
    tab = ann.open_tab("/overflow")
    expect suggested(ann) == ["AS-1: Birch", "AS-2: Crown", "AS-3: nowhere"]
    expect tab.texts(css(".stats dd")) == ["7", "0", "0", "$560.00"]
    expect fuller_plan_on(tab)
      == [
        "AS-1 | Crown | Moved from Birch | $370.00",
        "AS-2 | Birch | Moved from Crown | $210.00",
        "AS-3 | Birch | Newly placed | $210.00",
        "Total $790.00 | $230.00 more than the suggestions",
      ].join(" | ")
  })
}

test "a wheelchair user comes before a larger party, and whoever is left out is named"
    with scenarios, test_tabs {
  play(() => {
    step_free = each(1, 0)
    parties = [needing("AS-1", 3), needing("AS-2", 1, step_free: step_free), needing("AS-3", 3)]
    at = town_with(spare(3, step_free: 1), spare(3, rate: 150), parties)
    crown_declines(at, "AS-3")
    if step_free == 0 { crown_declines(at, "AS-2") }
    expect fuller_plan_on(at.ann.open_tab("/overflow"))
      == if step_free == 1 {
        "{swap} | Still left out: AS-3 | {swap_total}"
      } else {
        [
          "AS-1 | Crown | Moved from Birch | $460.00 | AS-3 | Birch | Newly placed | $310.00",
          "Still left out: AS-2 | Total $770.00 | $460.00 more than the suggestions",
        ].join(" | ")
      }
  })
}

test "a plan uses no hotel that the suggestions couldn't" with scenarios, test_tabs {
  play(() => {
    at = wheelchair_left_out()
    match each("declined", "unattended", "already asked") {
      "declined" => crown_declines(at, "AS-1")
      "unattended" => disable("cy")
      else => _ = ask(at.ann, needing("AS-9", 1), at.crown, spare(3, rate: 150).price)
    }

    expect fuller_plan_on(at.ann.open_tab("/overflow")) == no_way
    expect suggested(at.ann) == ["AS-1: Birch", "AS-2: nowhere"]
  })
}

test "the offer is the cheapest, then moves the fewest, and follows the board"
    with scenarios, test_tabs {
  play(() => {
    parties = [needing("AS-1", 2), needing("AS-2", 2), needing("AS-3", 1, step_free: 1)]
    Town { ann, bo, .. } = town_with(spare(2, step_free: 1), spare(2, rate: 150), parties)
    post_rooms(clerk_at("Dorset", "di").0, spare(2, rate: 180))
    tab = ann.open_tab("/overflow")
    rest = "AS-2 | Crown | $310.00 | AS-3 | Birch | Newly placed | $110.00"
    first = "AS-1 | Dorset | Moved from Birch | $370.00 | {rest} | Total $790.00"
    expect fuller_plan_on(tab) == "{first} | $270.00 more than the suggestions"

    (ed, _) = clerk_at("Elm", "ed")
    post_rooms(ed, spare(2, rate: 170, fare: 35))
    expect fuller_plan_on(ann.open_tab("/overflow", browser: "other")).starts_with(first)

    post_rooms(ed, spare(2, rate: 170, fare: 25))
    second = "AS-1 | Elm | Moved from Birch | $365.00 | {rest} | Total $785.00"
    expect becomes_true(5s, () => fuller_plan_on(tab).starts_with(second))

    post_rooms(bo, spare(3, step_free: 1))
    expect becomes_true(5s, () => fuller_plan_on(tab) == "")
  })
}

test "a fuller plan may cost less than the suggestions, or the same" with scenarios, test_tabs {
  play(() => {
    // All that's charged is the Crown's taxi, which the suggestions take twice and the plan once.
    (fare, said) = each<(Money, Str)>(
      (25, "$25.00 less than the suggestions"),
      (0, "The same as the suggestions"),
    )
    parties = [
      needing("AS-1", 4),
      needing("AS-2", 1),
      needing("AS-3", 1),
      needing("AS-4", 1, step_free: 1),
    ]
    at = town_with(spare(4, step_free: 1, rate: 0, fare: 0), spare(4, rate: 0, fare: fare), parties)
    expect at.ann.open_tab("/overflow").texts(css(".total small")) == [said]
  })
}

test "among 22 parties one move is found, and no plan is ruled out" with scenarios, test_tabs {
  set_time_limit(2m)
  play(() => {
    Town { ann, cy, .. } = busy_night(43)
    tab = ann.open_tab("/overflow")
    expect suggested(ann).filter(it => it.ends_with("nowhere")) == ["AS-2: nowhere"]
    expect tab.count(css(".fuller li")) == 22 and tab.count(css(".left-out")) == 0
    expect tab.texts(css(".fuller .mark")) == ["Moved from Birch", "Newly placed"]

    post_rooms(cy, spare(42, rate: 150))
    expect becomes_true(
      5s,
      () => fuller_plan_on(tab) == "No plan that places more parties was found.",
    )
  })
}
