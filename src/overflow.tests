import calls { Edit, Seen }
import test_tabs { css }
import server/scenarios { becomes_true, wait }
import ../share/party { PartyDetails }
import ../share/rooms { Amount, Money }
import ./main { play }
import ./parties
import ./testing/desks {
  ask, asking, clerk_at, confirming, list_party, moving, needing, post_rooms, set_city, spare,
  suggested,
}
import ./testing/towns { Town, town }

test "each party is shown its hotel and its price, largest first" with scenarios, test_tabs {
  play(() => {
    Town { ann, cy, .. } = town()
    post_rooms(ann, spare(20, step_free: 5, rate: 1))
    post_rooms(cy, spare(4, rate: 70.25, fare: 45))
    for details in [
      needing("one", 1),
      needing("two", 2, step_free: 1),
      needing("three", 3),
      needing("six", 6),
    ] {
      _ = list_party(ann, details)
    }

    tab = ann.open_tab("/overflow")
    expect tab.texts(css(".to-place h3")) == ["six", "three", "two", "one"]
    expect tab.texts(css(".to-place .hotel-name")) == ["Crown", "Birch", "Birch"]
    expect tab.texts(css(".to-place .cost b")) == ["$255.75", "$210.00", "$110.00"]
    expect tab.is_visible("3 × $70.25 + $45.00 taxi")
    expect tab.has_text(css(".to-place"), "No hotel has room for this whole party.")

    expect tab.texts(css(".stats dd")) == ["12", "0", "0", "$575.75"]
    tab.click("Request Crown for three")
    expect tab.texts(css(".to-place h3")) == ["six", "two", "one"]
    expect tab.texts(css(".stats dd")) == ["9", "3", "0", "$575.75"]
  })
}

test "a desk can choose another hotel, but only one that fits" with scenarios, test_tabs {
  play(() => {
    Town { ann, bo, cy, birch, .. } = town()
    post_rooms(cy, spare(9, rate: 50))
    id = ask(ann, needing("AS-1", 2, step_free: 1), birch)
    tab = ann.open_tab("/overflow")
    bo.send(moving(id, :requested, :declined, "Try after ten"))
    expect becomes_true(5s, () => tab.is_visible("Birch declined: “Try after ten”"))
    expect suggested(ann) == ["AS-1: nowhere"]

    tab.click("Compare hotels for AS-1")
    expect tab.texts(css("dialog .hotel-name")) == ["Birch", "Crown"]
    expect tab.texts(css("dialog .cost b")) == ["$210.00"]
    expect tab.is_visible("Has no step-free rooms left") and not tab.is_visible("Ask Crown")
    tab.click("Ask Birch")
    expect suggested(ann).is_empty()
  })
}

test "suggestions allow for our own requests and all confirmations, but not for others' requests"
    with scenarios {
  play(() => {
    Town { ann, bo, cy, birch, .. } = town()
    post_rooms(cy, spare(9, rate: 200))
    _ = list_party(ann, needing("AS-1", 2))
    theirs = ask(cy, needing("CR-1", 4), birch)
    expect suggested(ann) == ["AS-1: Birch"]

    ours = ask(ann, needing("AS-2", 4), birch)
    expect suggested(ann) == ["AS-1: Crown"]
    ann.send(moving(ours, :requested, :withdrawn))
    expect suggested(ann) == ["AS-2: Birch", "AS-1: Crown"]

    bo.send(confirming(theirs))
    expect suggested(ann) == ["AS-2: Crown", "AS-1: Crown"]
    _ = list_party(cy, needing("CR-2", 1))
    expect suggested(cy) == ["CR-2: Birch"]
  })
}

test "of two parties that are alike, the one that was listed first gets the last rooms"
    with scenarios {
  play(() => {
    Town { ann, .. } = town()
    first = list_party(ann, needing("Z", 2))
    _ = list_party(ann, needing("A", 3))
    _ = ann.send(Server.parties.update(first.id, Edit.of(first.details, needing("Z", 3))))
    expect suggested(ann) == ["Z: Birch", "A: nowhere"]
  })
}

test "a request that has lost its step-free room doesn't hide the hotel's other rooms"
    with scenarios {
  play(() => {
    Town { ann, bo, cy, birch, .. } = town()
    _ = ask(ann, needing("AS-1", 1, step_free: 1), birch)
    bo.send(confirming(ask(cy, needing("CR-1", 1, step_free: 1), birch)))
    _ = list_party(ann, needing("AS-2", 2))
    expect suggested(ann) == ["AS-2: Birch"]
  })
}

test "a request that no longer fits hides no rooms, until it fits again" with scenarios, test_tabs {
  play(() => {
    Town { ann, bo, cy, birch, .. } = town()
    post_rooms(clerk_at("Dorset", "di").0, spare(3, step_free: 1, rate: 180, fare: 25))
    _ = ask(ann, needing("AS-1", 4), birch)
    bo.send(confirming(ask(cy, needing("CR-1", 3), birch)))
    _ = list_party(ann, needing("AS-2", 1, step_free: 1))
    tab = ann.open_tab("/overflow")
    offered = css(".to-place .hotel-name, .to-place .cost b")
    expect tab.texts(offered) == ["Birch", "$110.00"]
    expect tab.texts(css(".asked .remark")) == ["Birch now has only 2 rooms left."]

    post_rooms(bo, spare(7, step_free: 1))
    expect becomes_true(5s, () => tab.texts(offered) == ["Dorset", "$205.00"])
    expect tab.texts(css(".asked h3")) == ["AS-1"] and tab.count(css(".asked .remark")) == 0

    post_rooms(bo, spare(8, step_free: 1))
    expect becomes_true(5s, () => tab.texts(offered) == ["Birch", "$110.00"])
  })
}

test "a request that has lost its step-free room counts for no rooms, but one that fits does"
    with scenarios {
  play(() => {
    Town { ann, bo, cy, birch, .. } = town()
    _ = ask(ann, needing("AS-1", 2, step_free: 1), birch)
    _ = ask(ann, needing("AS-2", 2), birch)
    bo.send(confirming(ask(cy, needing("CR-1", 1, step_free: 1), birch)))
    for details in [needing("AS-3", 2), needing("AS-4", 1)] { _ = list_party(ann, details) }
    expect suggested(ann) == ["AS-3: Birch", "AS-4: nowhere"]
  })
}

test "requests that each fit all count, even if they don't fit together" with scenarios {
  play(() => {
    Town { ann, bo, cy, birch, .. } = town()
    for reference in ["AS-1", "AS-2"] { _ = ask(ann, needing(reference, 2), birch) }
    bo.send(confirming(ask(cy, needing("CR-1", 2), birch)))
    _ = list_party(ann, needing("AS-3", 1))
    expect suggested(ann) == ["AS-3: nowhere"]
  })
}

type FewRooms = Int where 1 <= it <= 5
data SmallParty { rooms: FewRooms, has_wheelchair: Bool }

fn SmallParty.listed_as(self, reference: Str) -> PartyDetails {
  needing(reference, @rooms, step_free: if @has_wheelchair { 1 } else { 0 })
}

test "a desk's suggestions are the same without the requests that are flagged" (
  asked: [SmallParty; 3],
  rival: SmallParty,
  waiting: [SmallParty; 2],
) with scenarios {
  set_time_limit(5m)
  play(() => {
    Town { ann, bo, cy, birch, .. } = town()
    post_rooms(cy, spare(4, step_free: 1, rate: 200))
    for i, party in asked { _ = ask(ann, party.listed_as("asked {i}"), birch) }
    bo.send(confirming(ask(cy, rival.listed_as("CR-1"), birch)))
    for i, party in waiting { _ = list_party(ann, party.listed_as("waiting {i}")) }

    before = suggested(ann)
    for flagged in ann.send(Server.overflow.tonight()).sent.filter(it => it.shortage is not none) {
      ann.send(moving(flagged.id, :requested, :withdrawn))
    }

    for item in ann.send(Server.overflow.tonight()).to_place {
      if item.party.details.reference.starts_with("asked") {
        ann.send(Server.parties.remove(Seen.of(item.party)))
      }
    }

    expect suggested(ann) == before
  })
}

test "a desk sees its answers arrive, and can withdraw or cancel" with scenarios, test_tabs {
  play(() => {
    Town { ann, bo, birch, .. } = town()
    first = ask(ann, needing("AS-1", 3), birch)
    _ = ask(ann, needing("AS-2", 1), birch)
    tab = ann.open_tab("/overflow")
    expect tab.texts(css(".asked button")) == ["Withdraw", "Withdraw"]

    bo.send(confirming(first))
    expect becomes_true(5s, () => tab.texts(css(".placed h3")) == ["AS-1"])
    expect tab.texts(css(".placed .hotel-name")) == ["Birch"]
    expect tab.texts(css(".stats dd")) == ["0", "1", "3", "$420.00"]

    wait(1s)
    tab.click("Withdraw AS-2")
    tab.click("Withdraw request")
    tab.click("Cancel AS-1")
    tab.click("Cancel placement")
    expect tab.texts(css(".to-place h3")) == ["AS-1", "AS-2"]
    expect tab.texts(css(".stats dd")) == ["4", "0", "0", "$420.00"]
  })
}

test "a canceled party is suggested for the same hotel, and only that hotel sees the message"
    with scenarios, test_tabs {
  play(() => {
    Town { ann, bo, cy, birch, .. } = town()
    post_rooms(cy, spare(5, rate: 150))
    bo.send(confirming(ask(ann, needing("AS-1", 2), birch)))
    tab = ann.open_tab("/overflow")
    tab.click("Cancel AS-1")
    tab.type("Message for the other desk", "Birch is flooded")
    tab.click("Cancel placement")
    expect tab.texts(css(".to-place h3, .to-place .hotel-name, .to-place .cost b"))
      == ["AS-1", "Birch", "$210.00"]
    expect not tab.has_text(css("body"), "flooded")
    expect bo.open_tab("/rooms").texts(css(".ended h2, .ended h3, .ended .history li:last-child"))
      == ["Not coming", "AS-1", "Canceled by ann at 9:00 AM: “Birch is flooded”"]
  })
}

test "a party with no suggestion is told why" with scenarios, test_tabs {
  play(() => {
    Town { ann, bo, birch, .. } = town()
    bo.send(moving(ask(ann, needing("refused", 1), birch), :requested, :declined))
    for details in [
      needing("fits", 4),
      needing("crowded out", 3),
      needing("two wheelchairs", 2, step_free: 2),
    ] {
      _ = list_party(ann, details)
    }

    expect ann.open_tab("/overflow").texts(css(".stuck .destination > p")) == [
      "The rooms that would fit are suggested or requested for your other parties.",
      "The hotels with enough rooms don't have enough step-free ones.",
      "Every hotel that has room has declined.",
    ]
    _ = list_party(bo, needing("BI-1", 1))
    expect bo.open_tab("/overflow").is_visible("No other hotel has posted rooms yet.")
  })
}

test "Request is stopped once if the price has changed on the screen" with scenarios, test_tabs {
  play(() => {
    Town { ann, bo, .. } = town()
    _ = list_party(ann, needing("AS-1", 2))
    tab = ann.open_tab("/overflow")
    post_rooms(bo, spare(5, rate: 400))
    wait(5s)
    tab.click("Request Birch for AS-1")
    expect tab.has_text(css("body"), "has changed since") and suggested(ann) == ["AS-1: Birch"]
    tab.click("Request Birch for AS-1")
    expect tab.texts(css(".asked .cost b")) == ["$810.00"]
  })
}

test "hotels are compared by their whole cost, and by what's left after a check-in"
    with scenarios, test_tabs {
  play(() => {
    Town { ann, bo, cy, birch, .. } = town()
    post_rooms(cy, spare(9, rate: 102, fare: 2))
    id = ask(ann, needing("AS-1", 2, step_free: 1), birch)
    bo.send(confirming(id))
    bo.send(moving(id, :confirmed, :arrived))
    _ = list_party(ann, needing("AS-2", 3))

    tab = ann.open_tab("/overflow")
    expect tab.texts(css(".placed .status")) == ["Checked in"]
      and tab.count(css(".placed button")) == 0
    expect tab.texts(css(".stats dd")) == ["3", "0", "2", "$518.00"]
    tab.click("Compare hotels for AS-2")
    expect tab.texts(css("dialog .hotel-name")) == ["Crown", "Birch"]
    expect tab.texts(css("dialog .cost b")) == ["$308.00", "$310.00"]
    expect tab.texts(css("dialog .hotel small"))
      == ["9 rooms left, 0 step-free", "3 rooms left, 0 step-free"]
  })
}

test "a step-free room that went to guests who didn't need it isn't offered again" with scenarios {
  play(() => {
    // The Birch has four ordinary rooms, so the second party has to sleep in its step-free one.
    Town { ann, bo, cy, birch, .. } = town()
    (first, second) = (ask(ann, needing("AS-1", 4), birch), ask(ann, needing("AS-2", 1), birch))
    bo.send(confirming(first))
    bo.send(confirming(second))
    bo.send(moving(second, :confirmed, :arrived))

    match each("the first party cancels", "two ordinary rooms come free") {
      "the first party cancels" => ann.send(moving(first, :confirmed, :canceled))
      else => post_rooms(bo, spare(7, step_free: 1))
    }

    wheelchair = list_party(cy, needing("CR-1", 1, step_free: 1))
    _ = list_party(cy, needing("CR-2", 1))
    expect suggested(cy) == ["CR-1: nowhere", "CR-2: Birch"]
    expect cy.send(asking(wheelchair, birch)) fails e
      and e.message.contains("no step-free rooms left")
  })
}

test "a cost is shown exactly, in any currency" (rate: Amount, fare: Amount)
    with scenarios, test_tabs {
  play(() => {
    set_city("UTC", each("USD", "JPY", "KWD"))
    Town { ann, bo, .. } = town()
    post_rooms(bo, spare(5, rate: rate, fare: fare))
    _ = list_party(ann, needing("AS-1", 3))
    words = ann.open_tab("/overflow").texts(css(".cost"))[0].words().list()
    figures = words.filter_map(word => {
      Money.read(word.bytes.filter(it => it.is_digit() or it == '.').utf8_lossy())
    })

    expect figures == [rate * 3 + fare, 3, rate, fare]
  })
}
