import test_tabs { css }
import server/scenarios { becomes_true, wait }
import ./main { play }
import ./testing/desks { ask, confirming, list_party, moving, needing, post_rooms, spare }
import ./testing/towns { Town, town }

test "the menu counts the parties to place and the requests to answer" with scenarios, test_tabs {
  play(() => {
    Town { ann, bo, cy, birch, crown, .. } = town()
    post_rooms(cy, spare(9))
    tab = bo.open_tab("/account")
    expect tab.count(css("nav .count")) == 0

    _ = list_party(bo, needing("not asked for", 3))
    _ = ask(bo, needing("asked for", 1), crown)
    cy.send(moving(ask(bo, needing("declined", 1), crown), :requested, :declined))
    _ = ask(ann, needing("unanswered", 2), birch)
    bo.send(confirming(ask(ann, needing("confirmed", 1), birch)))
    wait(5s)
    expect tab.texts(css("nav .count")) == ["2", "1"]
  })
}

test "a request shows in the title of a tab that's in the background" with scenarios, test_tabs {
  play(() => {
    Town { ann, bo, birch, .. } = town()
    tab = bo.open_tab("/rooms")
    expect tab.title() == "Our spare rooms"
    tab.hide()
    _ = ask(ann, needing("AS-1", 2), birch)
    expect becomes_true(1m, () => tab.title() == "1 request to answer")
  })
}
