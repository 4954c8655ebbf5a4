import calls { ExportCall }
import random
import tasks
import test_tabs { BrowserTab, css }
import server/scenarios { TestClient, anonymous, becomes_true, wait }
import ./ledger
import ./main { play }
import ./offers
import ./overflow
import ./slips
import ./testing/accounts { joined, seat, signed_in }
import ./testing/desks {
  accepting, ask, asking, colleague_at, confirming, moving, needing, post_rooms, spare,
}
import ./testing/towns { Town, busy_night, town }

with scenarios

// The Birch has ten rooms, one of them step-free, and is asked for six. Also returns the ids.
fn three_waiting() -> (Town, List<Text>) {
  at = town()
  post_rooms(at.bo, spare(10, step_free: 1))
  ids: List<Text> = [
    ask(at.ann, needing("AS-1", 3), at.birch),
    ask(at.ann, needing("AS-2", 1, step_free: 1, note: "Guide dog"), at.birch),
    ask(at.cy, needing("CR-1", 2), at.birch),
  ]

  (at, ids)
}

// The call that confirms the requests that are waiting now.
fn confirming_all(clerk: TestClient, message: Str = "") -> ExportCall<List<Outcome>> {
  ours = clerk.send(Server.offers.ours())
  ids = ours.received.filter(it => it.status is :requested).map(it => it.id)
  Server.confirmations.confirm_all(ours.hotel_id, ids, message)
}

fn statuses(clerk: TestClient) -> List<Text> {
  clerk.send(Server.offers.ours()).received.map(it => "{it.party.reference} {it.status.name}")
}

// Each request's steps after the first.
fn answers(clerk: TestClient) -> List<Text> {
  clerk.send(Server.offers.ours()).received.map(placement => {
    placement.history[1..].map(it => "{it.status.name} by {it.name}: {it.message}").join(", ")
  })
}

fn rooms_left(clerk: TestClient) -> (Int, Int) {
  left = clerk.send(Server.offers.ours()).left
  (left.rooms, left.step_free)
}

fn debts(clerk: TestClient) -> List<Text> {
  clerk.send(Server.ledger.statement(none)).balances.map(it => "{it.hotel} owes {it.they_owe}")
}

const all_waiting: List<Text> = ["AS-1 requested", "AS-2 requested", "CR-1 requested"]

test "each request becomes an ordinary confirmation, with its own slip and ledger line" {
  play(() => {
    (Town { ann, bo, cy, .. }, ids) = three_waiting()
    wait(1h)
    began = Clock.now()
    expect bo.send(confirming_all(bo, "Side door")) == [:confirmed, :confirmed, :confirmed]
    expect rooms_left(bo) == (4, 0)
    expect answers(bo) == List.filled(3, "confirmed by bo: Side door")
    expect bo.send(Server.offers.ours()).received
      .all(it => began <= it.history[1].at <= Clock.now())
    expect debts(bo) == ["Astor owes 400.00", "Crown owes 200.00"]
    expect bo.send(Server.ledger.statement(none)).entries.size == 3
    for i, sender in [copy ann, copy ann, cy] {
      expect sender.send(Server.slips.for_placement(ids[i])).status is :confirmed
    }

    ann.send(moving(ids[0], :confirmed, :canceled))
    bo.send(moving(ids[1], :confirmed, :arrived))
    expect rooms_left(bo) == (7, 0)
  })
}

test "a party that's withdrawn and requested again, at a new price, stays waiting" {
  play(() => {
    (Town { ann, bo, birch, .. }, ids) = three_waiting()
    call = confirming_all(bo)
    ann.send(moving(ids[0], :requested, :withdrawn))
    post_rooms(bo, spare(10, step_free: 1, rate: 50))
    party = ann.send(Server.overflow.tonight()).to_place[0].party
    _ = ann.send(asking(party, birch, spare(1, rate: 50).price))
    expect bo.send(call) == [:already(:withdrawn), :confirmed, :confirmed]
    expect statuses(bo) == ["AS-1 withdrawn", "AS-2 confirmed", "CR-1 confirmed", "AS-1 requested"]
  })
}

test "a request that doesn't fit at its turn stays waiting, and doesn't stop the others" {
  play(() => {
    Town { ann, bo, birch, .. } = town()
    for i, (rooms, step_free) in [(2, 1), (4, 0), (1, 1), (3, 0), (1, 0)] {
      _ = ask(ann, needing("AS-{i}", rooms, step_free: step_free), birch)
    }

    expect bo.send(confirming_all(bo))
      == [:confirmed, :too_few_rooms, :too_few_step_free, :confirmed, :too_few_rooms]
    expect answers(bo) == ["confirmed by bo: ", "", "", "confirmed by bo: ", ""]
    expect rooms_left(bo) == (0, 0)
  })
}

test "step-free parties go first even if they're sent last, and each gets its own outcome" {
  play(() => {
    Town { ann, bo, birch, .. } = town()
    for i, (rooms, step_free) in [(3, 0), (2, 0), (1, 1)] {
      _ = ask(ann, needing("AS-{i}", rooms, step_free: step_free), birch)
    }

    expect bo.send(confirming_all(bo)) == [:confirmed, :too_few_rooms, :confirmed]
  })
}

test "it does just what confirming them one at a time would, step-free first" (seed: u64) {
  set_time_limit(5m)
  play(() => {
    // The Birch and the Crown get the same requests, and then both lower their postings.
    var rng = random.new(seed)
    Town { ann, bo, cy, birch, crown, .. } = town()
    for clerk in [copy bo, copy cy] { post_rooms(clerk, spare(9, step_free: 9)) }
    var pairs = List<(Text, Text)>(), first_group = List<Int>(), second_group = List<Int>()
    for i in 0..5 {
      (rooms, step_free) = (1 + rng.below(3), rng.below(2))
      if step_free > 0 { first_group.push(i) } else { second_group.push(i) }
      pairs.push(
        (
          ask(ann, needing("B-{i}", rooms, step_free: step_free), birch),
          ask(ann, needing("C-{i}", rooms, step_free: step_free), crown),
        )
      )
    }

    lowered = spare(3 + rng.below(8), step_free: rng.below(4))
    for clerk in [copy bo, copy cy] { post_rooms(clerk, lowered) }
    call = confirming_all(bo)
    (first, second) = pairs[rng.below(5)]
    for id in [first, second] { ann.send(moving(id, :requested, :withdrawn)) }

    outcomes = bo.send(call)
    for i in first_group + second_group {
      reply = cy.post_call(confirming(pairs[i].1))
      expect match outcomes[i] {
        :confirmed => reply.status() == 200
        :already(status) => status is :withdrawn and reply.contains("has been withdrawn")
        :too_few_rooms => reply.contains("whole party") and not reply.contains("step-free")
        :too_few_step_free => reply.contains("whole party") and reply.contains("step-free")
      }
    }

    (together, singly) = (bo.send(Server.offers.ours()), cy.send(Server.offers.ours()))
    expect together.left == singly.left
    expect together.received.map(it => (it.status, it.extra_step_free, it.history.size))
      == singly.received.map(it => (it.status, it.extra_step_free, it.history.size))
  })
}

test "only the receiving desk can confirm all, and a made-up list confirms nothing" {
  play(() => {
    (Town { ann, bo, cy, astor, birch, crown }, ids) = three_waiting()
    call = confirming_all(bo)
    for caller in [copy ann, joined("mal"), signed_in("admin")] {
      expect caller.send(call) fails e and e.kind is :forbidden
    }

    expect anonymous().send(call) fails e and e.kind is :signed_out
    expect ann.send(Server.confirmations.confirm_all(astor, ids, "")) fails e
      and e.message == "Only the receiving hotel can do that."
    expect cy.send(Server.confirmations.confirm_all(crown, ids, "")) fails e
      and e.kind is :not_found

    post_rooms(cy, spare(9))
    for (last, refusal) in [
      (copy ids[0], "A request is in the list twice."),
      (ask(bo, needing("BI-1", 1), crown), "Only the receiving hotel can do that."),
      (ask(ann, needing("AS-3", 1), crown), "There's no such placement."),
      ("made-up", "There's no such placement."),
    ] {
      expect bo.send(Server.confirmations.confirm_all(birch, ids + [last], "")) fails e
        and e.message == refusal
    }

    expect statuses(bo) == all_waiting
  })
}

test "nothing is confirmed once the night has ended, or the clerk has left the desk" {
  play(() => {
    (Town { ann, bo, birch, crown, .. }, _) = three_waiting()
    call = confirming_all(bo)
    for desk in [some(crown), none] {
      seat("bo", desk)
      expect bo.send(call) fails e and e.kind is :forbidden
    }

    seat("bo", birch)
    expect statuses(bo) == all_waiting
    wait(21h)
    expect bo.send(call) fails e and e.message.starts_with("That night is over")
    expect debts(bo).is_empty() and debts(ann).is_empty()
  })
}

// ## On the screen

fn opened(clerk: TestClient) -> BrowserTab {
  tab = clerk.open_tab("/rooms")
  tab.click("Confirm all")
  tab
}

fn list_on(tab: BrowserTab) -> Text {
  parts = ["h3", ".badge", ".muted", ".hotel-name", ".cost", ".total b", ".alert"]
  tab.texts(css(parts.map(it => ".waiting-list {it}").join(", "))).join(" | ")
}

fn told_on(tab: BrowserTab) -> List<Text> {
  tab.texts(css(".toast")).map(it => it.replace(" ×", ""))
}

const the_three = "AS-2 | 1 room | 1 step-free | Guide dog | Astor | $100.00"
  + " | AS-1 | 3 rooms | Astor | $300.00"
  + " | CR-1 | 2 rooms | Crown | $200.00 | Total 6 rooms, $600.00"

test "a clerk reads the list, accepts it, and is told so until they dismiss that" with test_tabs {
  play(() => {
    bo = three_waiting().0.bo
    tab = opened(bo)
    expect tab.is_visible("Confirm 3 requests?") and list_on(tab) == the_three
    tab.type("Message for every sending desk", "Side door after midnight")
    tab.click("Confirm requests")
    expect told_on(tab) == ["You confirmed 3 requests."]
    expect list_on(tab) == "" and not tab.is_visible("Confirm all")
    expect tab.texts(css(".stats dd")) == ["4", "0", "0", "6"]
    expect tab.texts(css(".coming .history li:last-child"))
      == List.filled(3, "Confirmed by bo at 9:00 AM: “Side door after midnight”")
    expect debts(bo) == ["Astor owes 400.00", "Crown owes 200.00"]

    wait(1h)
    tab.click("Board")
    expect told_on(tab) == ["You confirmed 3 requests."]
    tab.click("Dismiss")
    expect told_on(tab).is_empty()
  })
}

test "it's offered once a second request arrives, and going back changes nothing" with test_tabs {
  play(() => {
    Town { ann, bo, cy, birch, .. } = town()
    post_rooms(bo, spare(10, step_free: 1))
    bo.send(moving(ask(ann, needing("AS-0", 1), birch), :requested, :declined))
    _ = ask(ann, needing("AS-1", 3), birch)
    tab = bo.open_tab("/rooms")
    expect not tab.is_visible("Confirm all")
    _ = ask(cy, needing("CR-1", 2), birch)
    expect becomes_true(5s, () => tab.is_visible("Confirm all"))

    tab.click("Confirm all")
    expect tab.texts(css(".waiting-list h3")) == ["AS-1", "CR-1"]
    tab.click("Go back")
    expect list_on(tab) == "" and told_on(tab).is_empty()
    expect statuses(bo) == ["AS-0 declined", "AS-1 requested", "CR-1 requested"]
  })
}

test "a request that arrives as the list is read isn't in it, and stays waiting" with test_tabs {
  play(() => {
    (Town { ann, bo, birch, .. }, _) = three_waiting()
    tab = opened(bo)
    _ = ask(ann, needing("AS-3", 1), birch)
    expect becomes_true(5s, () => tab.count(css(".requests .party")) == 4)
    expect list_on(tab) == the_three
    tab.click("Confirm requests")
    expect told_on(tab) == ["You confirmed 3 requests."]
    expect statuses(bo) == ["AS-1 confirmed", "AS-2 confirmed", "CR-1 confirmed", "AS-3 requested"]
  })
}

test "no room is held for a wheelchair user who asks as the list is read" with test_tabs {
  play(() => {
    Town { ann, bo, cy, birch, .. } = town()
    _ = ask(ann, needing("AS-1", 3), birch)
    _ = ask(ann, needing("AS-2", 2), birch)
    tab = opened(bo)
    _ = ask(cy, needing("CR-1", 1, step_free: 1), birch)
    expect becomes_true(5s, () => tab.count(css(".requests .party")) == 3)
    expect list_on(tab)
      == "AS-1 | 3 rooms | Astor | $300.00 | AS-2 | 2 rooms | Astor | $200.00 | Total 5 rooms, $500.00"

    tab.click("Confirm requests")
    expect told_on(tab) == ["You confirmed 2 requests."]
    expect tab.texts(css(".requests h3, .requests .remark"))
      == ["CR-1", "Birch now has no rooms left."]
    expect tab.is_disabled("Confirm CR-1")
  })
}

test "requests that end as the list is read stay in it, and the clerk is told of each"
    with test_tabs {
  play(() => {
    (Town { ann, bo, birch, .. }, ids) = three_waiting()
    bea = colleague_at(birch, "bea")
    tab = opened(bo)
    ann.send(moving(ids[0], :requested, :withdrawn))
    bea.send(moving(ids[2], :requested, :declined))
    expect becomes_true(5s, () => tab.count(css(".requests .party")) == 1)
    expect list_on(tab) == the_three

    tab.click("Confirm requests")
    expect told_on(tab) == [
      "You confirmed 1 request. AS-1 from Astor had been withdrawn. CR-1 from Crown had been declined.",
    ]
    expect statuses(bo) == ["AS-1 withdrawn", "AS-2 confirmed", "CR-1 declined"]
    expect tab.texts(css(".stats dd")) == ["9", "0", "0", "1"]
  })
}

test "a colleague's confirmations aren't counted as the clerk's" with test_tabs {
  play(() => {
    (Town { bo, cy, birch, .. }, ids) = three_waiting()
    bea = colleague_at(birch, "bea")
    tab = opened(bo)
    _ = bea.send(confirming_all(bea))
    bea.send(moving(ids[1], :confirmed, :arrived))
    cy.send(moving(ids[2], :confirmed, :canceled))
    tab.click("Confirm requests")
    expect told_on(tab) == [
      "You confirmed 0 requests. AS-2 from Astor had already been confirmed and checked in."
        + " AS-1 from Astor had already been confirmed."
        + " CR-1 from Crown had been confirmed and then canceled.",
    ]
    expect statuses(bo) == ["AS-1 confirmed", "AS-2 arrived", "CR-1 canceled"]
  })
}

test "each request is listed and charged at the rate at which it was made" with test_tabs {
  play(() => {
    Town { ann, bo, cy, birch, .. } = town()
    post_rooms(bo, spare(10))
    _ = ask(ann, needing("AS-1", 3), birch)
    post_rooms(bo, spare(10, rate: 120))
    _ = ask(cy, needing("CR-1", 2), birch, spare(10, rate: 120).price)
    tab = opened(bo)
    expect list_on(tab).ends_with("Total 5 rooms, $540.00")
    tab.click("Confirm requests")
    expect debts(bo) == ["Astor owes 300.00", "Crown owes 240.00"]
  })
}

test "a clerk is warned if they don't all fit, and then told which were left" with test_tabs {
  play(() => {
    Town { ann, bo, cy, birch, .. } = town()
    _ = ask(ann, needing("AS-1", 2, step_free: 1), birch)
    _ = ask(cy, needing("CR-1", 1, step_free: 1), birch)
    tab = opened(bo)
    expect list_on(tab).contains("These don't all fit, since we have 5 rooms left, 1 step-free.")
    tab.click("Confirm requests")
    first = "You confirmed 1 request."
      + " CR-1 from Crown was left waiting, since too few step-free rooms were left."
    expect told_on(tab) == [first]

    // CR-1 is flagged now, and is still listed. The new report goes above the first.
    _ = ask(ann, needing("AS-2", 3), birch)
    expect becomes_true(5s, () => tab.is_visible("Confirm all"))
    tab.click("Confirm all")
    post_rooms(bo, spare(4, step_free: 2))
    tab.click("Confirm requests")
    expect told_on(tab) == [
      "You confirmed 1 request. AS-2 from Astor was left waiting, since too few rooms were left.",
      first,
    ]
    expect statuses(bo) == ["AS-1 confirmed", "CR-1 confirmed", "AS-2 requested"]
  })
}

test "a wheelchair user who asked last is listed first, and gets the step-free room"
    with test_tabs {
  play(() => {
    Town { ann, bo, cy, birch, .. } = town()
    _ = ask(ann, needing("AS-1", 3), birch)
    _ = ask(ann, needing("AS-2", 2), birch)
    _ = ask(cy, needing("CR-1", 1, step_free: 1), birch)
    tab = opened(bo)
    expect tab.texts(css(".requests h3")) == ["AS-1", "AS-2", "CR-1"]
    expect tab.texts(css(".waiting-list h3")) == ["CR-1", "AS-1", "AS-2"]
    expect list_on(tab).contains("These don't all fit")
    tab.click("Confirm requests")
    expect told_on(tab) == [
      "You confirmed 2 requests. AS-2 from Astor was left waiting, since too few rooms were left.",
    ]
    expect statuses(bo) == ["AS-1 confirmed", "AS-2 requested", "CR-1 confirmed"]
    expect rooms_left(bo) == (1, 0)
  })
}

test "a wheelchair user keeps their room if the posting is lowered as the list is read"
    with test_tabs {
  play(() => {
    Town { ann, bo, cy, birch, .. } = town()
    bea = colleague_at(birch, "bea")
    _ = ask(ann, needing("AS-1", 3), birch)
    _ = ask(cy, needing("CR-1", 1, step_free: 1), birch)
    tab = opened(bo)
    post_rooms(bea, spare(3, step_free: 1))
    tab.click("Confirm requests")
    expect statuses(bo) == ["AS-1 requested", "CR-1 confirmed"] and rooms_left(bo) == (2, 0)
  })
}

test "those that need step-free rooms keep the screen's order, and so do the rest" with test_tabs {
  play(() => {
    Town { ann, bo, cy, birch, .. } = town()
    post_rooms(bo, spare(6, step_free: 2))
    _ = ask(ann, needing("AS-1", 2), birch)
    _ = ask(ann, needing("AS-2", 2, step_free: 1), birch)
    _ = ask(cy, needing("CR-1", 2, step_free: 2), birch)
    _ = ask(cy, needing("CR-2", 1, step_free: 1), birch)
    _ = ask(ann, needing("AS-3", 2), birch)
    tab = opened(bo)
    expect tab.texts(css(".waiting-list h3")) == ["AS-2", "CR-1", "CR-2", "AS-1", "AS-3"]
    tab.click("Confirm requests")
    expect told_on(tab) == [
      "You confirmed 3 requests."
        + " CR-1 from Crown was left waiting, since too few step-free rooms were left."
        + " AS-3 from Astor was left waiting, since too few rooms were left.",
    ]
    expect statuses(bo)
      == ["AS-1 confirmed", "AS-2 confirmed", "CR-1 requested", "CR-2 confirmed", "AS-3 requested"]
    expect rooms_left(bo) == (1, 0)
  })
}

test "a list that's opened at 5:59 confirms nothing at 6:01" with test_tabs {
  play(() => {
    bo = three_waiting().0.bo
    wait(20h + 59m)
    tab = opened(bo)
    wait(2m)
    expect list_on(tab) == the_three
    tab.click("Confirm requests")
    expect tab.has_text(css(".waiting-list"), "That night is over")
    expect told_on(tab).is_empty() and debts(bo).is_empty()
  })
}

test "a list confirms nothing once its clerk has been moved to another desk" with test_tabs {
  play(() => {
    (Town { bo, birch, crown, .. }, _) = three_waiting()
    tab = opened(bo)
    seat("bo", crown)
    expect becomes_true(5s, () => tab.count(css(".requests .party")) == 0)
    tab.click("Confirm requests")
    expect tab.has_text(css(".waiting-list"), "You're at another hotel's desk now")
    seat("bo", birch)
    expect told_on(tab).is_empty() and statuses(bo) == all_waiting
  })
}

test "a plan's 21 requests are listed in the screen's order, and all confirmed" with test_tabs {
  set_time_limit(2m)
  play(() => {
    Town { ann, cy, .. } = busy_night(50)
    ann.send(accepting(ann))
    tab = opened(cy)
    expect tab.texts(css(".waiting-list h3")) == tab.texts(css(".requests h3"))
    expect list_on(tab).ends_with("Total 43 rooms, $6,450.00")
    tab.click("Confirm requests")
    expect told_on(tab) == ["You confirmed 21 requests."] and rooms_left(cy) == (7, 0)
  })
}

// ## Races and faults

test "the clerk is told what their press did, whatever the network does" with test_tabs {
  play(() => {
    bo = three_waiting().0.bo
    tab = opened(bo)
    tab.set_network(each(:lost_request(1), :lost_reply(1), :repeat(5s)))
    tab.click("Confirm requests")
    wait(45s)
    expect told_on(tab) == ["You confirmed 3 requests."]
    expect answers(bo) == List.filled(3, "confirmed by bo: ")
  })
}

test "the clerk is still told if the reply is lost, and they leave during a long outage"
    with test_tabs {
  play(() => {
    bo = three_waiting().0.bo
    tab = bo.open_tab("/")
    tab.click(css("nav a[href='/rooms']"))
    tab.click("Confirm all")
    tab.set_network(:lost_reply(1))
    tab.click("Confirm requests")
    tab.set_network(:offline)
    wait(2m)
    expect rooms_left(bo) == (4, 0) and told_on(tab).is_empty()
    match each("stay", "close the list", "leave the screen") {
      "close the list" => tab.click("Go back")
      "leave the screen" => tab.back()
      else => {}
    }

    tab.set_network(:ok)
    wait(2m)
    expect told_on(tab) == ["You confirmed 3 requests."] and list_on(tab) == ""
  })
}

test "when two clerks accept one list together, each request is confirmed once" {
  play(() => {
    (Town { bo, birch, .. }, _) = three_waiting()
    clerks = [copy bo, colleague_at(birch, "bea")]
    call = confirming_all(bo)
    simulate(only: [], () => {
      told = tasks.map_index(2, i => clerks[i].send(call).count(it => it is :confirmed))
      expect told[0] + told[1] == 3
      expect answers(bo).count(it => it == "confirmed by bo: ") == told[0]
      expect answers(bo).count(it => it == "confirmed by bea: ") == told[1]
      expect rooms_left(bo) == (4, 0)
    })
  })
}

test "when a withdrawal and a colleague's confirmation race with it, the outcomes are true" {
  play(() => {
    (Town { ann, bo, cy, birch, .. }, ids) = three_waiting()
    bea = colleague_at(birch, "bea")
    call = confirming_all(bo)
    unlisted = ask(cy, needing("CR-2", 8), birch)
    simulate(only: [], () => {
      told = tasks.map_index(3, i => {
        if i == 0 { return bo.send(call) }
        _ = if i == 1 {
          ann.post_call(moving(ids[0], :requested, :withdrawn))
        } else {
          bea.post_call(confirming(unlisted))
        }

        List<Outcome>()
      })[0]

      ended = bo.send(Server.offers.ours()).received.map(it => it.status)
      expect match told {
        [:confirmed, :confirmed, :confirmed] =>
          ended == [:confirmed, :confirmed, :confirmed, :requested] and rooms_left(bo) == (4, 0)
        [:already(:withdrawn), :confirmed, :confirmed] =>
          ended == [:withdrawn, :confirmed, :confirmed, :requested] and rooms_left(bo) == (7, 0)
        [:already(:withdrawn) | :too_few_rooms, :confirmed, :too_few_rooms] =>
          ended == [:withdrawn, :confirmed, :requested, :confirmed] and rooms_left(bo) == (1, 0)
        else => false
      }
    })
  })
}

test "it's saved whole or not at all, and a repeat is told the same, even after a crash" {
  play(() => {
    bo = three_waiting().0.bo
    (call, same_press) = (confirming_all(bo), bo.with_header("idempotency-key", "one-press"))
    _ = simulate(() => same_press.post_call(call))
    expect rooms_left(bo) is (10, 1) | (4, 0)
    expect same_press.send(call) == [:confirmed, :confirmed, :confirmed]
    expect answers(bo) == List.filled(3, "confirmed by bo: ")
  })
}
