import calls { Edit }
import tasks
import test_tabs { css }
import server/scenarios { anonymous, wait }
import ./main { play }
import ./offers
import ./overflow
import ./testing/accounts { joined, seat, signed_in }
import ./testing/desks {
  ask, asking, colleague_at, confirming, list_party, moving, needing, post_rooms, set_city, spare,
}
import ./testing/towns { Town, town }

with scenarios

test "only the receiving hotel confirms, and only the sending one cancels" {
  play(() => {
    Town { ann, bo, cy, birch, .. } = town()
    id = ask(ann, needing("AS-1", 2), birch)
    expect ann.send(confirming(id)) fails e and e.message == "Only the receiving hotel can do that."
    expect cy.send(confirming(id)) fails e and e.kind is :not_found
    expect signed_in("admin").send(confirming(id)) fails e and e.kind is :forbidden
    expect joined("mal").send(confirming(id)) fails e and e.kind is :forbidden
    expect anonymous().send(confirming(id)) fails e and e.kind is :signed_out

    bo.send(confirming(id))
    expect bo.send(moving(id, :confirmed, :canceled)) fails e
      and e.message == "Only the sending hotel can do that."
    expect bo.send(moving(id, :confirmed, :declined)) fails e
      and e.message == "That request has already been confirmed."
    seat("bo", none)
    expect bo.send(moving(id, :confirmed, :arrived)) fails e and e.kind is :forbidden
  })
}

test "a request is refused unless another hotel can take the whole party" {
  play(() => {
    Town { ann, bo, birch, crown, .. } = town()
    expect ask(ann, needing("AS-1", 6), birch) fails e
      and e.message == "Birch has only 5 rooms left, so it can't take the whole party."
    expect ask(ann, needing("AS-2", 2, step_free: 2), birch) fails e
      and e.message.contains("only 1 step-free room left")
    expect ask(ann, needing("AS-3", 1), crown) fails e and e.message.contains("hasn't posted")
    expect ask(bo, needing("BI-1", 1), birch) fails e and e.message == "That's your own hotel."
  })
}

test "a party that's been requested can't go elsewhere or change until that's withdrawn" {
  play(() => {
    Town { ann, bo, cy, birch, crown, .. } = town()
    post_rooms(cy, spare(9))
    listed = list_party(ann, needing("AS-1", 2))
    expect cy.send(asking(listed, birch)) fails e and e.kind is :not_found
    id = ann.send(asking(listed, birch))

    growing = Server.parties.update(listed.id, Edit.of(listed.details, needing("AS-1", 3)))
    expect ann.send(asking(listed, crown)) fails e and e.message.contains("already been asked")
    expect ann.send(growing) fails e and e.message.contains("already been asked")
    expect ann.send(Server.parties.remove(Seen.of(listed))) fails e
      and e.message.contains("already been asked")

    ann.send(moving(id, :requested, :withdrawn))
    _ = ann.send(asking(listed, crown))
    expect bo.send(confirming(id)) fails e and e.message == "That request has been withdrawn."
    expect bo.send(moving(id, :withdrawn, :confirmed)) fails e
      and e.message == "That request has been withdrawn."
  })
}

test "a request isn't made at a price that the desk hasn't seen" {
  play(() => {
    Town { ann, bo, birch, .. } = town()
    post_rooms(bo, spare(5, rate: 400))
    expect ask(ann, needing("AS-1", 2), birch) fails e
      and e.message.contains("price or the party has changed")
  })
}

test "confirmed rooms stay taken until they're canceled" {
  play(() => {
    Town { ann, bo, cy, birch, .. } = town()
    first = ask(ann, needing("AS-1", 2, step_free: 1), birch)
    second = ask(cy, needing("CR-1", 1, step_free: 1), birch)
    bo.send(confirming(first))
    expect bo.send(confirming(second)) fails e and e.message.contains("no step-free rooms left")
    expect post_rooms(bo, spare(1, step_free: 1)) fails e
      and e.message == "You've already confirmed 2, so you can't post fewer."
    expect post_rooms(bo, spare(5)) fails e
      and e.message == "You've already confirmed 1 step-free, so you can't post fewer."

    ann.send(moving(first, :confirmed, :canceled))
    bo.send(confirming(second))
    bo.send(moving(second, :confirmed, :arrived))
    expect cy.send(moving(second, :arrived, :canceled)) fails e
      and e.message == "That party has already checked in."
  })
}

test "a request can be answered until six the next morning" {
  play(() => {
    Town { ann, bo, birch, .. } = town()
    (first, second) = (ask(ann, needing("AS-1", 1), birch), ask(ann, needing("AS-2", 1), birch))
    wait(20h + 50m)
    bo.send(confirming(first))
    wait(10m)
    expect bo.send(confirming(second)) fails e and e.message.contains("That night is over")
  })
}

test "when desks ask together and two clerks confirm together, only those that fit are confirmed" {
  play(() => {
    Town { ann, bo, cy, birch, .. } = town()
    (senders, receivers) = ([ann, cy], [bo, colleague_at(birch, "bea")])
    calls_to_make =
      List.filled_by(4, i => asking(list_party(senders[i % 2], needing("P-{i}", 2)), birch))
    simulate(only: [], () => {
      ids = tasks.map_index(4, i => senders[i % 2].send(calls_to_make[i]))
      replies = tasks.map_index(4, i => receivers[i % 2].post_call(confirming(ids[i])))
      expect replies.count(reply => reply.status() == 200) == 2
      expect replies.count(reply => reply.contains("only 1 room left")) == 2
    })
  })
}

test "when two clerks request one party from two hotels together, only one request is made" {
  play(() => {
    Town { ann, cy, astor, birch, crown, .. } = town()
    post_rooms(cy, spare(9))
    (listed, clerks, hotels) =
      (list_party(ann, needing("AS-1", 2)), [ann, colleague_at(astor, "abe")], [birch, crown])
    simulate(only: [], () => {
      replies = tasks.map_index(2, i => clerks[i].post_call(asking(listed, hotels[i])))
      expect replies.count(reply => reply.status() == 200) == 1
    })
  })
}

test "a posting that's lowered as a request is confirmed never ends up below it" {
  play(() => {
    Town { ann, bo, birch, .. } = town()
    bea = colleague_at(birch, "bea")
    id = ask(ann, needing("AS-1", 3), birch)
    shown = bea.send(Server.offers.ours())
    lowering = Server.offers.post(birch, shown.night, Edit.of(shown.posting, some(spare(2))))
    simulate(only: [], () => {
      replies = tasks.map_index(2, i => if i == 0 {
        bo.post_call(confirming(id))
      } else {
        bea.post_call(lowering)
      })

      after = bo.send(Server.offers.ours())
      outcome = (after.received[0].status, after.posting?.rooms, after.left.rooms)
      expect replies.count(reply => reply.status() == 200) == 1
      expect outcome
        == if replies[0].status() == 200 {
          (Status.confirmed, some(5), 2)
        } else {
          (Status.requested, some(2), 2)
        }
    })
  })
}

test "a party that grows as it's requested is never sent with too few rooms" {
  play(() => {
    Town { ann, bo, astor, birch, .. } = town()
    abe = colleague_at(astor, "abe")
    listed = list_party(ann, needing("AS-1", 2))
    growing = Server.parties.update(listed.id, Edit.of(listed.details, needing("AS-1", 3)))
    simulate(only: [], () => {
      replies = tasks.map_index(2, i => if i == 0 {
        ann.post_call(asking(listed, birch))
      } else {
        abe.post_call(growing)
      })

      asked = bo.send(Server.offers.ours()).received.map(it => it.party.need.rooms)
      waiting = ann.send(Server.overflow.tonight()).to_place.map(it => it.party.details.need.rooms)
      expect replies.count(reply => reply.status() == 200) == 1
      if replies[0].status() == 200 {
        expect asked == [2] and waiting.is_empty()
      } else {
        expect asked.is_empty() and waiting == [3]
      }
    })
  })
}

test "a confirmation takes its rooms once, even if the server crashes or its disk fails" {
  play(() => {
    Town { ann, bo, birch, .. } = town()
    call = confirming(ask(ann, needing("AS-1", 2), birch))
    same_press = bo.with_header("idempotency-key", "one-press")
    _ = simulate(() => same_press.post_call(call))
    same_press.send(call)
    expect ask(ann, needing("AS-2", 4), birch) fails e and e.message.contains("only 3 rooms left")
  })
}

test "a slow request is made just if its cost still reads as it did on the screen" with test_tabs {
  play(() => {
    Town { ann, bo, .. } = town()
    listed = list_party(ann, needing("AS-1", 2))
    (tab, colleague) = (ann.open_tab("/overflow"), ann.open_tab("/overflow", browser: "other"))
    cost = tab.texts(css(".cost"))
    expect cost == ["$210.00 2 × $100.00 + $10.00 taxi"]
    tab.set_network(:late_request(5s))
    tab.click("Request Birch for AS-1")

    change = each("currency", "rate", "fare", "party", "spare rooms", "time zone")
    match change {
      "currency" => set_city("UTC", "GBP")
      "rate" => post_rooms(bo, spare(5, rate: 101))
      "fare" => post_rooms(bo, spare(5, fare: 11))
      "party" =>
        _ = ann.send(Server.parties.update(listed.id, Edit.of(listed.details, needing("AS-1", 3))))
      "spare rooms" => post_rooms(bo, spare(9))
      else => set_city("Europe/Berlin", "USD")
    }

    wait(20s)
    is_made = not bo.send(Server.offers.ours()).received.is_empty()
    expect is_made == (colleague.texts(css(".cost")) == cost)
    expect is_made == (change is "spare rooms" | "time zone")
  })
}
