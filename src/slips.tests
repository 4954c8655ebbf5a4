import test_tabs { css }
import server/scenarios { becomes_true }
import ./main { play }
import ./testing/desks { ask, confirming, moving, needing }
import ./testing/towns { Town, town }

test "a slip says where to go, for as long as the placement is confirmed"
    with scenarios, test_tabs {
  play(() => {
    Town { ann, bo, cy, birch, .. } = town()
    id = ask(ann, needing("AS-1", 3, step_free: 1, note: "Rather cross"), birch)
    expect ann.send(Server.slips.for_placement(id)) fails e
      and e.message.contains("isn't confirmed")
    bo.send(confirming(id))
    expect cy.send(Server.slips.for_placement(id)) fails e
      and e.message == "There's no such placement."

    tab = ann.open_tab("/overflow")
    tab.click("Guest slip for AS-1")
    expect tab.texts(css(".slip h2")) == ["Birch"] and tab.is_visible("1 Birch Street")
    expect tab.texts(css(".slip dd")) == ["AS-1", "Mar 1, 2027", "3 rooms, 1 step-free", "Astor"]

    // What the desks pay and say to each other isn't for the guests.
    expect not tab.has_text(css("main"), "$") and not tab.has_text(css("main"), "Rather cross")

    ann.send(moving(id, :confirmed, :canceled))
    expect becomes_true(
      5s,
      () => tab.is_visible("That placement isn't confirmed, so it has no slip."),
    )
  })
}
