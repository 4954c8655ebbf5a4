import test_tabs { BrowserTab, css, open_tab }
import server/scenarios { TestClient, anonymous, becomes_true, checkpoint, wait }
import ./hotels
import ./main { play }
import ./offers { OurRooms }
import ./overflow { Overflow }
import ./people
import ./reset
import ./testing/accounts { id_of, invited, joined, mailed_code, seat, signed_in }
import ./testing/desks {
  ask, clerk_at, colleague_at, hotel_named, list_party, needing, post_rooms, spare,
}
import ./testing/towns { Town, town }

test "an admin invites a coordinator, demotes them, and disables them" with scenarios, test_tabs {
  play(() => {
    (office, since) = (signed_in("admin").open_tab("/account"), checkpoint())
    office.click("People")
    office.type("Their name", "ann")
    office.type("Their email", "ann@example.com")
    office.type("Their role", "coordinator")
    office.click("Invite")
    anonymous().send(Server.reset.set_password(mailed_code("ann", since), "a-password"))

    ann = signed_in("ann")
    expect ann.send(Server.people.list()).size == 2
    office.click("More for ann@example.com")
    office.click("Make clerk")
    expect ann.send(Server.people.list()) fails e and e.kind is :forbidden
    office.click("More for ann@example.com")
    office.click("Disable")
    expect ann.send(Server.people.list()) fails e and e.kind is :signed_out
  })
}

test "a coordinator can't give a role, or change their equals or an admin" with scenarios {
  play(() => {
    ((ann, _), _) = (invited("ann", :coordinator), invited("bo", :coordinator))
    inviting = Server.people.invite("cy", "cy@example.com", :coordinator)
    expect ann.send(inviting) fails e and e.kind is :forbidden
    for person in ann.send(Server.people.list()) {
      expect ann.send(Server.people.set_disabled(person.id, true)) fails e and e.kind is :forbidden
    }
  })
}

test "an admin can disable another, even the first, but not themselves" with scenarios {
  play(() => {
    ((ann, ann_id), first) = (invited("ann", :admin), signed_in("admin"))
    ann.send(Server.people.set_disabled(id_of(ann, "admin"), true))
    expect first.send(Server.people.list()) fails e and e.kind is :signed_out
    expect ann.send(Server.people.set_disabled(ann_id, true)) fails e and e.kind is :forbidden
  })
}

test "a newcomer waits until a coordinator puts them at a desk" with scenarios, test_tabs {
  play(() => {
    (admin, newcomer) = (signed_in("admin"), joined("ann").open_tab("/"))
    _ = admin.send(Server.hotels.add(hotel_named("Astor")))
    expect newcomer.is_visible("You aren't at a desk yet")

    office = admin.open_tab("/people")
    office.click("Desk of ann@example.com")
    office.click("Astor")
    expect becomes_true(5s, () => newcomer.is_visible("Tonight's board"))
    office.click("Desk of ann@example.com")
    office.click("Not at a desk")
    expect becomes_true(5s, () => newcomer.is_visible("You aren't at a desk yet"))
  })
}

test "a clerk can't change desks, and a coordinator can't from a stale screen" with scenarios {
  play(() => {
    (admin, (ann, astor), (_, birch)) =
      (signed_in("admin"), clerk_at("Astor", "ann"), clerk_at("Birch", "bo"))
    at_astor = Seen.of(Seat { person_id: id_of(admin, "ann"), hotel_id: astor })
    expect ann.send(Server.people.set_desk(at_astor, birch)) fails e and e.kind is :forbidden
    expect admin.send(Server.people.set_desk(at_astor, "nowhere")) fails e and e.kind is :not_found
    admin.send(Server.people.set_desk(at_astor, none))
    expect admin.send(Server.people.set_desk(at_astor, birch)) fails e
      and e.code == "changed_elsewhere"
  })
}

test "a party that's typed at one desk isn't listed at the clerk's next one"
    with scenarios, test_tabs {
  play(() => {
    Town { ann, cy, crown, .. } = town()
    tab = ann.open_tab("/overflow")
    tab.type("Booking reference", "AS-1")
    tab.type("Note for the other desk", "Guide dog")
    seat("ann", crown)
    expect becomes_true(5s, () => tab.is_visible("Crown"))
    tab.click("Add party")
    expect cy.send(Server.overflow.tonight()).to_place.is_empty()
  })
}

// Ann is about to press a button at the Astor, which has a party to place and a request each way.
fn ready_to_press(ann: TestClient, button: Str) -> BrowserTab {
  tab = ann.open_tab(
    if button is "Update posting" | "Confirm rooms" { "/rooms" } else { "/overflow" }
  )
  match button {
    "Update posting" => tab.type("Spare rooms", "9")
    "Confirm rooms" => tab.click("Confirm BI-1")
    "Add party" => tab.type("Booking reference", "AS-3")
    "Save party" => {
      tab.click("Edit AS-1")
      tab.type(css("dialog .pair div:first-child input"), "2")
    }
    "Remove party" => tab.click("Remove AS-1")
    "Withdraw request" => tab.click("Withdraw AS-2")
    else => {}
  }

  tab
}

test "nothing that's pressed at one desk is saved once the clerk is at another"
    with scenarios, test_tabs {
  play(() => {
    Town { ann, bo, cy, astor, birch, crown } = town()
    abe = colleague_at(astor, "abe")

    // The postings are the same, so an edit of one can't be told from an edit of the other.
    for clerk in [copy ann, copy cy] { post_rooms(clerk, spare(3, rate: 200)) }
    _ = list_party(ann, needing("AS-1", 1))
    _ = ask(ann, needing("AS-2", 1), birch)
    _ = ask(bo, needing("BI-1", 1), astor, spare(3, rate: 200).price)
    before = desk_screens([copy abe, copy cy])

    button = each(
      "Update posting",
      "Confirm rooms",
      "Add party",
      "Save party",
      "Remove party",
      "Request Birch for AS-1",
      "Withdraw request",
    )
    tab = ready_to_press(ann, button)
    tab.set_network(:late_request(5s))
    tab.click(button)
    is_moved = each(true, false)
    if is_moved { seat("ann", crown) }
    wait(20s)
    expect (desk_screens([abe, cy]) == before) == is_moved
  })
}

fn desk_screens(clerks: [TestClient]) -> List<(OurRooms, Overflow)> {
  clerks.map(clerk => (clerk.send(Server.offers.ours()), clerk.send(Server.overflow.tonight())))
}
