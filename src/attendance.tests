import tasks
import test_tabs { css }
import server/scenarios { becomes_true, kill, start, wait }
import ./main { play }
import ./overflow
import ./people
import ./testing/accounts { disable, disabling, enable, seat, signed_in }
import ./testing/desks {
  ask, asking, clerk_at, colleague_at, confirming, list_party, moving, needing, post_rooms, spare,
}
import ./testing/towns { Town, town }

with scenarios, test_tabs

const mark = "Nobody at the desk"

test "a hotel isn't suggested and can't be asked while nobody is at its desk" {
  set_time_limit(5m)
  play(() => {
    Town { ann, cy, birch, .. } = town()
    post_rooms(cy, spare(5, rate: 150))
    listed = list_party(ann, needing("AS-1", 2))
    (tab, board_tab) = (ann.open_tab("/overflow"), ann.open_tab("/"))
    offered = css(".destination .hotel-name, .destination .cost b")
    expect tab.texts(offered) == ["Birch", "$210.00"]

    is_disabled = each(true, false)
    if is_disabled { disable("bo") } else { seat("bo", none) }
    expect becomes_true(5s, () => tab.texts(offered) == ["Crown", "$310.00"])
    expect ann.send(asking(listed, birch)) fails e
      and e.message == "That hotel has nobody at the desk, so it can't answer a request."
    expect becomes_true(5s, () => board_tab.is_visible(mark))
    expect board_tab.texts(css("td strong, td .badge")) == ["Birch", mark, "Crown"]

    if is_disabled { enable("bo") } else { seat("bo", birch) }
    expect becomes_true(5s, () => tab.texts(offered) == ["Birch", "$210.00"])
    expect becomes_true(5s, () => not board_tab.is_visible(mark))
    _ = ann.send(asking(listed, birch))
  })
}

test "a second clerk keeps a hotel attended" {
  play(() => {
    Town { ann, birch, .. } = town()
    _ = colleague_at(birch, "bea")
    disable("bo")
    _ = list_party(ann, needing("AS-1", 2))
    expect not ann.open_tab("/").is_visible(mark)
    tab = ann.open_tab("/overflow")
    tab.click("Request Birch for AS-1")
    expect tab.texts(css(".asked h3")) == ["AS-1"] and not tab.is_visible(mark)
  })
}

test "someone who hasn't accepted their invitation keeps a hotel attended, until it's withdrawn" {
  play(() => {
    Town { ann, cy, birch, .. } = town()
    post_rooms(cy, spare(5, rate: 150))
    _ = list_party(ann, needing("AS-1", 2))
    admin = signed_in("admin")
    admin.send(Server.people.invite("di", "di@example.com", :clerk))
    seat("di", birch)
    disable("bo")
    (tab, office) = (ann.open_tab("/overflow"), admin.open_tab("/people"))
    offered = css(".destination .hotel-name, .destination .cost b")
    expect tab.texts(offered) == ["Birch", "$210.00"]

    office.click("More for di@example.com")
    office.click("Withdraw the invitation")
    expect not office.has_text(css("main"), "di@example.com")
    expect becomes_true(5s, () => tab.texts(offered) == ["Crown", "$310.00"])
    expect ann.open_tab("/").texts(css("td strong, td .badge")) == ["Birch", mark, "Crown"]
  })
}

test "an unattended hotel's confirmations stand, and its open requests can be withdrawn" {
  play(() => {
    Town { ann, bo, birch, .. } = town()
    _ = clerk_at("Dorset", "di")
    confirmed = ask(ann, needing("AS-1", 2), birch)
    bo.send(confirming(confirmed))
    _ = ask(ann, needing("AS-2", 1), birch)
    (tab, board_tab) = (ann.open_tab("/overflow"), ann.open_tab("/"))
    expect board_tab.texts(css(".not-posted strong")) == ["Crown", "Dorset"]

    for name in ["bo", "di"] { disable(name) }
    expect becomes_true(5s, () => board_tab.texts(css(".not-posted strong")) == ["Crown"])
    expect becomes_true(5s, () => tab.has_text(css(".asked"), mark))
    expect tab.texts(css(".placed h3")) == ["AS-1"] and not tab.has_text(css(".placed"), mark)
    expect ann.open_tab("/slips/{confirmed}").texts(css(".slip h2")) == ["Birch"]
    expect ann.open_tab("/ledger").is_visible("We pay $200.00")

    wait(1s)
    tab.click("Withdraw AS-2")
    tab.click("Withdraw request")
    expect tab.texts(css(".to-place h3")) == ["AS-2"]
  })
}

test "an unattended hotel is still compared, and a party that only it could take is told why" {
  play(() => {
    Town { ann, cy, crown, .. } = town()
    post_rooms(cy, spare(2, rate: 150))
    declined = ask(ann, needing("AS-2", 2), crown, spare(2, rate: 150).price)
    cy.send(moving(declined, :requested, :declined))
    _ = list_party(ann, needing("AS-1", 3))
    disable("bo")

    tab = ann.open_tab("/overflow")
    expect tab.texts(css(".stuck .destination > p")) == [
      "Every hotel that has room has nobody at the desk.",
      "Every hotel that has room has declined, or has nobody at the desk.",
    ]

    tab.click("Compare hotels for AS-2")
    expect tab.texts(css("dialog .hotel-name, dialog .badge, dialog .cost b"))
      == ["Birch", mark, "$210.00", "Crown", "Declined", "$310.00"]
    expect tab.is_disabled("Ask Birch") and not tab.is_disabled("Ask Crown")
  })
}

test "a request that's made as the last clerk is disabled is either refused or left open" {
  play(() => {
    Town { ann, birch, .. } = town()
    (admin, leaving) = (signed_in("admin"), disabling("bo", true))
    listed = list_party(ann, needing("AS-1", 2))
    simulate(only: [], () => {
      replies = tasks.map_index(2, i => if i == 0 {
        ann.post_call(asking(listed, birch))
      } else {
        admin.post_call(leaving)
      })

      shown = ann.send(Server.overflow.tonight())
      expect replies[1].status() == 200 and not shown.other_hotels[0].is_attended
      if replies[0].status() == 200 {
        expect shown.sent.size == 1 and shown.to_place.is_empty()
      } else {
        expect replies[0].contains("nobody at the desk") and shown.sent.is_empty()
        expect shown.to_place[0].suggested is none
      }
    })
  })
}

test "a hotel is attended just while some clerk is both at its desk and not disabled" {
  play(() => {
    Town { ann, birch, crown, .. } = town()
    (bo_desk, bea_desk) = (each(birch, crown), each(birch, crown))
    seat("bo", bo_desk)
    _ = colleague_at(bea_desk, "bea")
    disable("bea")
    kill()
    start([])

    listed = list_party(ann, needing("AS-1", 2))
    is_suggested = ann.send(Server.overflow.tonight()).to_place[0].suggested is not none
    is_asked = ann.post_call(asking(listed, birch)).status() == 200
    expect is_suggested == (bo_desk == birch) and is_asked == (bo_desk == birch)
  })
}
