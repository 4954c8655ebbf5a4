import test_tabs { css }
import server/scenarios { becomes_true, wait }
import ./main { play }
import ./testing/accounts { joined, signed_in }
import ./testing/desks { ask, clerk_at, confirming, moving, needing, post_rooms, spare }
import ./testing/towns { Town, town }

test "a desk posts its rooms, after being told of a mistake" with scenarios, test_tabs {
  play(() => {
    (ann, _) = clerk_at("Astor", "ann")
    tab = ann.open_tab("/rooms")
    tab.type("Spare rooms", "4")
    tab.type("Of those, step-free", "5")
    tab.type("Rate per room (USD)", "129.50")
    tab.type("Taxi from the center (USD)", "18")
    tab.click("Post rooms")
    expect tab.has_text(css("main"), "There can't be more step-free rooms than spare rooms.")
    tab.type("Of those, step-free", "1")
    tab.click("Post rooms")
    expect ann.send(Server.offers.ours()).posting == spare(4, step_free: 1, rate: 129.50, fare: 18)

    tab.type("Spare rooms", "6")
    tab.click("Update posting")
    expect ann.send(Server.offers.ours()).posting == spare(6, step_free: 1, rate: 129.50, fare: 18)
  })
}

test "a form that's out of date can't replace a posting, or post for the next night"
    with scenarios {
  play(() => {
    (ann, astor) = clerk_at("Astor", "ann")
    night = ann.send(Server.offers.ours()).night
    stale = Server.offers.post(astor, night, Edit.of(none, some(spare(9))))
    post_rooms(ann, spare(4))
    expect ann.send(stale) fails e and e.code == "changed_elsewhere"
    wait(21h)
    expect ann.send(stale) fails e and e.message.contains("That night is over")
    expect ann.send(Server.offers.ours()).posting is none
  })
}

test "nobody posts rooms without a desk" with scenarios {
  play(() => {
    (_, astor) = clerk_at("Astor", "ann")
    posting = Server.offers.post(astor, time.date(Clock.now()), Edit.of(none, some(spare(9))))
    for caller in [joined("mal"), signed_in("admin")] {
      expect caller.send(posting) fails e and e.kind is :forbidden
    }
  })
}

// ## Answering requests

test "a desk confirms one request, declines one that no longer fits, and checks the first in"
    with scenarios, test_tabs {
  play(() => {
    Town { ann, bo, cy, birch, .. } = town()
    _ = ask(ann, needing("AS-1", 3, step_free: 1, note: "Guide dog"), birch)
    _ = ask(cy, needing("CR-1", 4), birch)
    post_rooms(bo, spare(5, step_free: 1, rate: 500))
    tab = bo.open_tab("/rooms")
    expect tab.texts(css(".stats dd")) == ["5", "1", "7", "0"]
    expect tab.texts(css(".requests .hotel-name")) == ["Astor", "Crown"]
    expect tab.texts(css(".cost b")) == ["$310.00", "$410.00"] and tab.is_visible("Guide dog")

    tab.click("Confirm AS-1")
    tab.type("Message for the other desk", "Rooms 4 to 6")
    tab.click("Confirm rooms")
    expect tab.texts(css(".stats dd")) == ["2", "0", "4", "3"]
    expect tab.has_text(css(".coming"), "Confirmed by bo at 9:00 AM: “Rooms 4 to 6”")
    expect tab.is_visible("Birch now has only 2 rooms left.") and tab.is_disabled("Confirm CR-1")

    tab.click("Decline CR-1")
    tab.click("Decline request")
    tab.click("Check in AS-1")
    tab.click("Check party in")
    expect tab.texts(css(".stats dd")) == ["2", "0", "0", "3"]
    expect tab.texts(css(".coming .status")) == ["Checked in"]
    expect tab.texts(css(".ended h3")) == ["CR-1"] and tab.count(css(".party button")) == 0
  })
}

test "a confirmation is made once, whatever the network does" with scenarios, test_tabs {
  play(() => {
    Town { ann, bo, birch, .. } = town()
    _ = ask(ann, needing("AS-1", 2), birch)
    tab = bo.open_tab("/rooms")
    tab.click("Confirm AS-1")
    tab.set_network(each(:lost_request(1), :lost_reply(1), :repeat(5s)))
    tab.click("Confirm rooms")
    wait(45s)
    expect tab.texts(css(".stats dd")) == ["3", "1", "0", "2"]
    expect not tab.has_text(css("body"), "already been confirmed")
  })
}

test "a desk is told if a withdrawal overtakes its confirmation" with scenarios, test_tabs {
  play(() => {
    Town { ann, bo, birch, .. } = town()
    id = ask(ann, needing("AS-1", 2), birch)
    tab = bo.open_tab("/rooms")
    tab.click("Confirm AS-1")
    tab.set_network(:late_request(2s))
    tab.click("Confirm rooms")
    ann.send(moving(id, :requested, :withdrawn))
    expect becomes_true(10s, () => tab.is_visible("That request has been withdrawn."))
    expect becomes_true(10s, () => tab.texts(css(".stats dd")) == ["5", "1", "0", "0"])
  })
}

test "a desk can take back its spare rooms, but not those that it has confirmed"
    with scenarios, test_tabs {
  play(() => {
    Town { ann, bo, birch, .. } = town()
    bo.send(confirming(ask(ann, needing("AS-1", 2), birch)))
    tab = bo.open_tab("/rooms")
    tab.type("Spare rooms", "1")
    tab.click("Update posting")
    expect tab.texts(css(".field-error"))
      == ["You've already confirmed 2, so you can't post fewer."]
    tab.type("Spare rooms", "2")
    tab.click("Update posting")
    expect tab.texts(css(".field-error"))
      == ["You've already confirmed 2 ordinary rooms, so at most 0 can be step-free."]
    tab.type("Of those, step-free", "0")
    tab.click("Update posting")
    expect tab.texts(css(".stats dd")) == ["0", "0", "0", "2"]
  })
}

test "a desk is told which party has an extra step-free room, and gets it back if they cancel"
    with scenarios, test_tabs {
  play(() => {
    Town { ann, bo, birch, .. } = town()
    post_rooms(bo, spare(6, step_free: 3))
    bo.send(confirming(ask(ann, needing("AS-1", 2), birch)))
    id = ask(ann, needing("AS-2", 3, step_free: 1), birch)
    bo.send(confirming(id))
    tab = bo.open_tab("/rooms")
    expect tab.texts(css(".stats dd")) == ["1", "1", "0", "5"]
    expect tab.texts(css(".remark"))
      == ["Takes 1 step-free room beyond its needs, since our ordinary rooms had gone."]

    ann.send(moving(id, :confirmed, :canceled))
    expect becomes_true(5s, () => tab.texts(css(".stats dd")) == ["4", "3", "0", "2"])
    expect tab.count(css(".remark")) == 0
  })
}
