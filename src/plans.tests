import calls { Edit, Seen }
import random
import tasks
import test_tabs { BrowserTab, css }
import server/scenarios { TestClient, becomes_true, wait }
import ../share/rooms { Posting }
import ./main { play }
import ./offers
import ./overflow
import ./parties
import ./testing/accounts { disable, seat }
import ./testing/desks {
  accepting, ask, asking, clerk_at, colleague_at, confirming, list_party, moving, needing,
  post_rooms, quote_for, quotes_in, set_city, spare, suggested,
}
import ./testing/screens { plan_in }
import ./testing/towns {
  Town, busy_night, couple_left_out, crown_declines, town, town_with, wheelchair_left_out,
}

with scenarios

// The desk's requests and confirmations.
fn standing(clerk: TestClient) -> List<Text> {
  clerk.send(Server.overflow.tonight()).sent
    .map(it => "{it.party.reference}: {it.receiver.name} for {it.price.total_for(it.party.need)}")
    .sorted()
}

// Confirms each request that the desk has had, and returns their references.
fn confirm_one_by_one(clerk: TestClient) -> List<Text> {
  received = clerk.send(Server.offers.ours()).received
  for placement in received { clerk.send(confirming(placement.id)) }
  received.map(it => it.party.reference)
}

test "each hotel gets only its own part of a plan, and can confirm it" {
  play(() => {
    Town { ann, bo, cy, .. } = wheelchair_left_out()
    ann.send(accepting(ann))
    expect standing(ann) == ["AS-1: Crown for 460.00", "AS-2: Birch for 110.00"]
    expect ann.send(Server.overflow.tonight()).other_hotels.map(it => it.left.rooms) == [3, 3]
    expect confirm_one_by_one(bo) == ["AS-2"] and confirm_one_by_one(cy) == ["AS-1"]
  })
}

test "a plan for 22 parties makes 22 requests, which can all be confirmed" {
  set_time_limit(2m)
  play(() => {
    Town { ann, bo, cy, .. } = busy_night(43)
    ann.send(accepting(ann))
    expect confirm_one_by_one(bo).size == 1 and confirm_one_by_one(cy).size == 21
  })
}

table Upset       | cause: Str {
  new_rate        | "Crown has changed its price"
  new_fare        | "Birch has changed its price"
  rooms_confirmed | "Birch no longer has the rooms for its share of the plan"
  rooms_asked_for | "Birch no longer has the rooms for its share of the plan"
  unattended      | "Crown has nobody at the desk"
  declined        | "Crown has declined AS-1"
  party_edited    | "AS-3 has been edited"
  party_removed   | "AS-3 is no longer on your list"
  party_requested | "A hotel has already been asked to take AS-3"
  party_confirmed | "A hotel has already been asked to take AS-3"
  night_over      | "That night is over"
  new_currency    | "The currency has changed"
}

test "a plan that's been upset makes no request, and the clerk is told the cause" {
  set_time_limit(5m)
  play(() => {
    at = couple_left_out()
    Town { ann, bo, cy, birch, .. } = copy at
    (di, dorset) = clerk_at("Dorset", "di")
    (call, last) = (accepting(ann), ann.send(Server.overflow.tonight()).to_place[2].party)
    upset = Upset.all[each(0..Upset.all.size)]
    match upset {
      :new_rate => post_rooms(cy, spare(3, rate: 125))
      :new_fare => post_rooms(bo, spare(4, fare: 9))
      :rooms_confirmed => bo.send(confirming(ask(cy, needing("CR-1", 1), birch)))
      :rooms_asked_for => _ = ask(ann, needing("AS-4", 1), birch)
      :unattended => disable("cy")
      :declined => crown_declines(at, "AS-1")
      :party_edited => {
        edited = needing("AS-3", 2, note: "A crib")
        _ = ann.send(Server.parties.update(last.id, Edit.of(last.details, edited)))
      }
      :party_removed => ann.send(Server.parties.remove(Seen.of(last)))
      :party_requested | :party_confirmed => {
        post_rooms(di, spare(2))
        id = ann.send(asking(last, dorset))
        if upset is :party_confirmed { di.send(confirming(id)) }
      }
      :night_over => wait(21h)
      :new_currency => set_city("UTC", "GBP")
    }

    before = standing(ann)
    expect ann.send(call) fails e and e.message == "{upset.cause}, so no request was made."
    expect standing(ann) == before
  })
}

test "if a party has just been requested from its hotel in the plan, it's the party that's named" {
  play(() => {
    Town { ann, birch, .. } = couple_left_out()
    call = accepting(ann)
    _ = ann.send(asking(ann.send(Server.overflow.tonight()).to_place[2].party, birch))
    expect ann.send(call) fails e and e.message.contains("asked to take AS-3")
  })
}

test "a refusal keeps a Hebrew name in its own order" {
  play(() => {
    ann = clerk_at("Astor", "ann").0
    (di, hotel_id) = clerk_at("7 ימים", "di")
    post_rooms(di, spare(2))
    listed = list_party(ann, needing("AS-1", 2))
    call = accepting(ann)
    post_rooms(di, spare(1))
    for refused in [ann.post_call(call), ann.post_call(asking(listed, hotel_id))] {
      expect refused.contains("\u{2068}7 ימים\u{2069}")
    }
  })
}

test "step-free rooms have to hold a hotel's whole share too" {
  play(() => {
    parties = [needing("AS-1", 1, step_free: 1), needing("AS-2", 1, step_free: 1)]
    Town { ann, bo, .. } = town_with(spare(5, step_free: 2), spare(0), parties)
    call = accepting(ann)
    post_rooms(bo, spare(5, step_free: 1))
    expect ann.send(call) fails e
      and e.message.starts_with("Birch no longer has the step-free rooms")
  })
}

test "other changes don't stop a plan, or alter it" {
  set_time_limit(5m)
  play(() => {
    Town { ann, bo, cy, birch, .. } = couple_left_out()
    call = accepting(ann)
    match each(
      "cheaper hotel",
      "new party",
      "more rooms",
      "rival request",
      "withdrawn",
      "flagged",
    ) {
      "cheaper hotel" => post_rooms(clerk_at("Dorset", "di").0, spare(9, rate: 50))
      "new party" => _ = list_party(ann, needing("AS-4", 4))
      "more rooms" => post_rooms(bo, Posting { ..spare(9, step_free: 2), note: "Late bar" })
      "rival request" => _ = ask(cy, needing("CR-1", 4), birch)
      "withdrawn" => {
        last = ann.send(Server.overflow.tonight()).to_place[2].party
        ann.send(moving(ann.send(asking(last, birch)), :requested, :withdrawn))
      }
      else => {
        post_rooms(bo, spare(5))
        _ = ask(ann, needing("too large", 5), birch)
        post_rooms(bo, spare(4))
      }
    }

    ann.send(call)
    expect standing(ann).filter(it => it.starts_with("AS"))
      == ["AS-1: Crown for 370.00", "AS-2: Birch for 210.00", "AS-3: Birch for 210.00"]
  })
}

test "a plan is refused once its clerk has left the desk, and for any other desk" {
  play(() => {
    Town { ann, cy, astor, crown, .. } = couple_left_out()
    call = accepting(ann)
    quotes = quotes_in(ann.send(Server.overflow.tonight()).to_place, "USD")
    expect cy.send(call) fails e and e.kind is :forbidden
    expect cy.send(Server.plans.request(crown, quotes)) fails e
      and e.message.starts_with("AS-1 is no longer on your list")

    seat("ann", each(some(crown), none))
    expect ann.send(call) fails e and e.kind is :forbidden
    seat("ann", astor)
    expect standing(ann).is_empty()
  })
}

test "a made-up plan can't send a party twice, or to its own hotel, or to one that hasn't posted" {
  play(() => {
    Town { ann, astor, birch, crown, .. } = town()
    post_rooms(ann, spare(5))
    first = quote_for(list_party(ann, needing("AS-1", 1)), birch)
    other = list_party(ann, needing("AS-2", 1))
    for (second, cause) in [
      (copy first, "AS-1 is in the plan twice"),
      (quote_for(other, astor), "Astor is your own hotel"),
      (quote_for(other, crown), "One of the hotels hasn't posted"),
    ] {
      expect ann.send(Server.plans.request(astor, [first, second])) fails e
        and e.message.starts_with(cause)
    }

    expect standing(ann).is_empty()
  })
}

test "whatever plan is shown can be requested, and then confirmed in any order" (seed: u64) {
  set_time_limit(5m)
  play(() => {
    var rng = random.new(seed)
    at = town_with(spare(5 + rng.below(3), step_free: 3), spare(3 + rng.below(4), rate: 150), [])

    // The first of these is left open, and the second takes rooms for another hotel.
    _ = ask(at.ann, needing("open", 1, step_free: rng.below(2)), at.birch)
    at.bo.send(confirming(ask(at.cy, needing("rival", 1, step_free: rng.below(2)), at.birch)))
    for i in 0..4 {
      rooms = 1 + rng.below(3)
      _ = list_party(at.ann, needing("AS-{i}", rooms, step_free: if rooms == 1 { 1 } else { 0 }))
    }

    at.ann.send(accepting(at.ann))
    for clerk in [at.bo, at.cy] {
      var open = clerk.send(Server.offers.ours()).received.filter(it => it.status is :requested)
      rng.shuffle(edit open)
      for placement in open { clerk.send(confirming(placement.id)) }
    }

    expect at.ann.send(Server.overflow.tonight()).sent.all(it => it.status is :confirmed)
  })
}

test "open requests that need too many step-free rooms don't stop a plan that needs none" {
  play(() => {
    Town { ann, birch, .. } = town()
    for reference in ["AS-1", "AS-2"] { _ = ask(ann, needing(reference, 1, step_free: 1), birch) }
    for reference in ["AS-3", "AS-4"] { _ = list_party(ann, needing(reference, 1)) }
    ann.send(accepting(ann))
    expect standing(ann).size == 4
  })
}

// ## On the overflow screen

const couple_placed =
  "AS-1 | Crown | $370.00 | AS-2 | Birch | $210.00 | AS-3 | Birch | $210.00 | Total $790.00"

test "a clerk reads the offer, goes back, and then accepts it" with test_tabs {
  play(() => {
    ann = wheelchair_left_out().ann
    tab = ann.open_tab("/overflow")
    expect not tab.is_visible("Request all")
    tab.click("Request this plan")
    expect tab.is_visible("Request rooms for 2 parties?")
    expect plan_in(tab, "dialog")
      .starts_with("AS-1 | Crown | $460.00 | AS-2 | Birch | $110.00 | Total $570.00")
    tab.click("Go back")
    expect standing(ann).is_empty()

    tab.click("Request this plan")
    tab.click("Send requests")
    expect standing(ann) == ["AS-1: Crown for 460.00", "AS-2: Birch for 110.00"]
    expect tab.count(css(".chosen-plan, .fuller, .no-plan")) == 0
    expect tab.texts(css(".stats dd")) == ["0", "4", "0", "$570.00"]
  })
}

test "a plan doesn't change as it's read, and is requested as it's shown or not at all"
    with test_tabs {
  set_time_limit(5m)
  play(() => {
    Town { ann, cy, .. } = couple_left_out()
    tab = ann.open_tab("/overflow")
    tab.click("Request this plan")
    cause =
      each("", "Crown has changed its price", "The currency has changed", "That night is over")
    match cause {
      "" => post_rooms(clerk_at("Dorset", "di").0, spare(9, rate: 50))
      "Crown has changed its price" => post_rooms(cy, spare(3, rate: 125))
      "The currency has changed" => set_city("UTC", "GBP")
      else => wait(21h)
    }

    // The screen behind the dialog has moved on.
    expect becomes_true(2m, () => not plan_in(tab, ".fuller").contains("Total $790.00"))
    wait(1s)
    expect plan_in(tab, "dialog").starts_with(couple_placed)
    tab.click("Send requests")
    if cause.is_empty() {
      expect standing(ann)
        == ["AS-1: Crown for 370.00", "AS-2: Birch for 210.00", "AS-3: Birch for 210.00"]
    } else {
      expect tab.has_text(css(".chosen-plan"), "{cause}, so no request was made.")
      expect standing(ann).is_empty() and plan_in(tab, "dialog").starts_with(couple_placed)
    }
  })
}

test "a price and a party that are changed and changed back don't stop a plan" with test_tabs {
  play(() => {
    Town { ann, bo, .. } = town()
    first = list_party(ann, needing("AS-1", 3))
    _ = list_party(ann, needing("AS-2", 2))
    tab = ann.open_tab("/overflow")
    tab.click("Request all")

    post_rooms(bo, spare(5, step_free: 1, rate: 120))
    post_rooms(bo, spare(5, step_free: 1))
    larger = needing("AS-1", 4)
    _ = ann.send(Server.parties.update(first.id, Edit.of(first.details, larger)))
    wait(5s)
    _ = ann.send(Server.parties.update(first.id, Edit.of(larger, first.details)))
    tab.click("Send requests")
    expect standing(ann) == ["AS-1: Birch for 310.00", "AS-2: Birch for 210.00"]
  })
}

test "Request all leaves out a party that has no suggestion, and each is then answered alone"
    with test_tabs {
  play(() => {
    Town { ann, bo, .. } = couple_left_out()
    tab = ann.open_tab("/overflow")
    tab.click("Request all")
    expect plan_in(tab, "dialog")
      .starts_with("AS-1 | Birch | $310.00 | AS-2 | Crown | $250.00 | Total $560.00")
    tab.click("Send requests")
    expect standing(ann) == ["AS-1: Birch for 310.00", "AS-2: Crown for 250.00"]
    expect suggested(ann) == ["AS-3: nowhere"] and tab.count(css(".fuller")) == 0

    bo.send(moving(bo.send(Server.offers.ours()).received[0].id, :requested, :declined))
    offered = css(".to-place .hotel-name, .to-place .cost b")
    expect becomes_true(5s, () => tab.texts(offered) == ["Birch", "$210.00"])
    expect suggested(ann) == ["AS-1: nowhere", "AS-3: Birch"]
    expect standing(ann) == ["AS-2: Crown for 250.00"]
  })
}

// Each hotel in `place`, with the note that's beside it.
fn hotels_in(tab: BrowserTab, place: Str) -> List<Text> {
  tab.texts(css("{place} .hotel-name, {place} .hotel .note"))
}

test "a hotel's note is beside it as it's chosen, and a new one doesn't stop the plan"
    with test_tabs {
  play(() => {
    Town { ann, bo, .. } = wheelchair_left_out()
    post_rooms(bo, Posting { ..spare(3, step_free: 1), note: "Lift broken" })
    tab = ann.open_tab("/overflow")
    tab.click("Compare hotels for AS-2")
    expect hotels_in(tab, ".chooser") == ["Birch", "Lift broken", "Crown"]
    tab.click("Close")
    expect hotels_in(tab, ".fuller") == ["Crown", "Birch", "Lift broken"]
    tab.click("Request this plan")
    expect hotels_in(tab, ".chosen-plan") == ["Crown", "Birch", "Lift broken"]

    post_rooms(bo, Posting { ..spare(3, step_free: 1), note: "Lift mended" })
    expect becomes_true(5s, () => hotels_in(tab, ".fuller") == ["Crown", "Birch", "Lift mended"])
    expect hotels_in(tab, ".chosen-plan") == ["Crown", "Birch", "Lift broken"]
    tab.click("Send requests")
    expect standing(ann) == ["AS-1: Crown for 460.00", "AS-2: Birch for 110.00"]

    expect confirm_one_by_one(bo) == ["AS-2"]
    expect becomes_true(5s, () => tab.is_visible("Guest slip for AS-2"))
    tab.click("Guest slip for AS-2")
    expect tab.texts(css(".slip h2")) == ["Birch"] and not tab.has_text(css("main"), "Lift")
  })
}

test "each hotel has its own note in Request all, and on its suggestion" with test_tabs {
  play(() => {
    Town { ann, bo, cy, .. } = couple_left_out()
    post_rooms(bo, Posting { ..spare(4), note: "Lift broken" })
    post_rooms(cy, Posting { ..spare(3, rate: 120), note: "No parking" })
    tab = ann.open_tab("/overflow")
    tab.click("Request all")
    for place in [".to-place", ".chosen-plan"] {
      expect hotels_in(tab, place) == ["Birch", "Lift broken", "Crown", "No parking"]
    }
  })
}

// ## Races and faults

test "when two clerks accept plans together, one is requested whole and the other is refused" {
  play(() => {
    Town { ann, astor, .. } = couple_left_out()
    clerks = [copy ann, colleague_at(astor, "abe")]
    all = Server.plans.request(
      astor,
      quotes_in(ann.send(Server.overflow.tonight()).to_place, "USD"),
    )
    is_same = each(true, false)
    presses = [copy all, if is_same { all } else { accepting(ann) }]
    simulate(only: [], () => {
      replies = tasks.map_index(2, i => clerks[i].post_call(presses[i]))
      expect replies.count(reply => reply.status() == 200) == 1
      expect replies.count(reply => reply.contains("already been asked to take AS-1")) == 1
      if is_same or replies[0].status() == 200 {
        expect standing(ann) == ["AS-1: Birch for 310.00", "AS-2: Crown for 250.00"]
      } else {
        expect standing(ann)
          == ["AS-1: Crown for 370.00", "AS-2: Birch for 210.00", "AS-3: Birch for 210.00"]
      }
    })
  })
}

test "a plan is saved whole or not at all, and once, even if the server crashes or its disk fails" {
  play(() => {
    ann = couple_left_out().ann
    (call, same_press) = (accepting(ann), ann.with_header("idempotency-key", "one-press"))
    _ = simulate(() => same_press.post_call(call))
    expect standing(ann).size is 0 | 3
    same_press.send(call)
    expect standing(ann).size == 3
  })
}
