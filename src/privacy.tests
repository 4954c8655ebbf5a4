// Each test plays a scene in two worlds that differ only in a secret, and fails if any query or
// mutation then sends an outsider something different.
import calls { Edit, Seen }
import time
import server/scenarios { TestClient }
import server/two_worlds
import ../share/party { ListedParty }
import ./board
import ./confirmations
import ./main { play }
import ./parties
import ./plans
import ./testing/accounts { invited, seat, signed_in }
import ./testing/desks {
  ask, asking, colleague_at, confirming, list_party, moving, needing, post_rooms, quote_for, spare,
}
import ./testing/towns { Town, town }

with scenarios

// Makes the calls that two_worlds can't make up, as someone who has guessed the party exactly.
fn pry(outsider: TestClient, guess: ListedParty, hotel_id: Str) {
  _ = outsider.post_call(Server.ledger.statement(none))
  _ = outsider.post_call(Server.parties.update(guess.id, Edit.of(guess.details, guess.details)))
  _ = outsider.post_call(Server.parties.remove(Seen.of(guess)))
  _ = outsider.post_call(asking(guess, hotel_id))

  // A reference that was taken across hotels would give the party away.
  their_hotel = outsider.send(Server.board.tonight())?.our_hotel_id else ""
  _ = outsider.post_call(Server.plans.request(their_hotel, [quote_for(guess, hotel_id)]))
  _ = outsider.post_call(Server.parties.add(their_hotel, time.date(Clock.now()), guess.details))
}

test "a hotel that we've asked can't tell that we have another party, and nor can a coordinator" {
  set_time_limit(5m)
  two_worlds.run(play, worlds => {
    Town { ann, bo, astor, birch, crown, .. } = town()
    outsiders = [copy bo, invited("di", :coordinator).0, signed_in("admin")]
    bo.send(confirming(ask(ann, needing("AS-1", 1), birch)))
    details = needing("AS-2", 2, step_free: 1, note: "Guide dog")
    adding = Server.parties.add(astor, time.date(Clock.now()), details)
    id = worlds.secretly(owner: ann, outsiders: outsiders, () => ann.post_call(adding)).text_at("")

    // A later placement's id mustn't count the parties that were listed before it.
    _ = ask(ann, needing("AS-3", 1), birch)
    for outsider in outsiders { pry(outsider, ListedParty { id, details }, crown) }
  })
}

test "a hotel that has declined a party can't tell what we did with it next" {
  set_time_limit(5m)
  next = each("edit", "remove", "ask elsewhere")
  two_worlds.run(play, worlds => {
    Town { ann, bo, cy, birch, crown, .. } = town()
    post_rooms(cy, spare(9))
    outsiders = [copy bo, invited("di", :coordinator).0]
    listed = list_party(ann, needing("AS-1", 2))
    bo.send(moving(ann.send(asking(listed, birch)), :requested, :declined))
    edited = needing("AS-9", 3, step_free: 1, note: "Guide dog")
    _ = worlds.secretly(owner: ann, outsiders: outsiders, () => match next {
      "edit" => ann.post_call(Server.parties.update(listed.id, Edit.of(listed.details, edited)))
      "remove" => ann.post_call(Server.parties.remove(Seen.of(listed)))
      else => ann.post_call(asking(listed, crown))
    })

    for outsider in outsiders { pry(outsider, listed, crown) }
  })
}

test "a coordinator, a rival desk and a former clerk can't tell that a request was made" {
  set_time_limit(5m)
  two_worlds.run(play, worlds => {
    Town { ann, cy, astor, birch, crown, .. } = town()
    abe = colleague_at(astor, "abe")
    listed = list_party(abe, needing("AS-1", 4, step_free: 1, note: "Guide dog"))
    seat("abe", none)

    // The Crown wants the same rooms.
    _ = ask(cy, needing("CR-1", 1, step_free: 1), birch)
    _ = list_party(cy, needing("CR-2", 3))
    outsiders = [invited("di", :coordinator).0, cy, abe]
    requesting = asking(listed, birch)
    id = worlds
      .secretly(owner: ann, outsiders: outsiders, () => ann.post_call(requesting))
      .text_at("")
    for outsider in outsiders {
      _ = outsider.post_call(confirming(id))
      _ = outsider.post_call(Server.confirmations.confirm_all(crown, [copy id], ""))
      pry(outsider, listed, birch)
    }
  })
}

test "a hotel can't tell that its requests came with others for another hotel" {
  set_time_limit(5m)
  two_worlds.run(play, worlds => {
    Town { ann, bo, cy, astor, birch, crown } = town()
    post_rooms(cy, spare(9))
    quotes = List.filled_by(4, i => {
      quote_for(list_party(ann, needing("AS-{i}", 1)), if i % 2 == 0 { crown } else { birch })
    })

    _ = worlds.secretly_either(
      owner: ann,
      outsiders: [copy bo],
      () => ann.post_call(Server.plans.request(astor, quotes)),
      () => ann.post_call(Server.plans.request(astor, [quotes[1], quotes[3]])),
    )
    pry(bo, quotes[0].party, crown)
  })
}
