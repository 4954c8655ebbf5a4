// What a desk can still ask for, given the placements that it has `sent` tonight.
import ../share/party { ListedParty }
import ../share/rooms { Space }
import ./overflow_spec { has_declined, is_unplaced, rooms_asked, step_free_asked }
import ./planner { Waiting }
import ./rows { Placement }

// The parties that have no request or confirmation that stands.
pub fn unplaced_parties(listed: [ListedParty], sent: [Placement]) -> List<ListedParty> {
  claim every party in result {
    any other in listed { identical(other, party) }
  }

  claim identical(
    result.map(it => it.id),
    listed.map(it => it.id).filter(id => is_unplaced(id, sent)),
  )

  unplaced =
    listed.filter(party => not sent.any(it => it.party_id == party.id and it.status.stands()))
  prove identical(unplaced, listed.filter(party => is_unplaced(party.id, sent)))
  proof ids_of_unplaced(listed, sent)
  unplaced
}

// The party as the planner takes it, with the hotels that have declined it.
pub fn waiting_party(party: ListedParty, sent: [Placement]) -> Waiting {
  claim is_waiting(result, party, sent)

  declines = sent.filter(it => it.party_id == party.id and it.status is :declined)
  Waiting {
    party_id: party.id,
    need: party.details.need,
    declined_by: declines.map(it => it.receiver_id),
  }
}

// A request holds no rooms, but a desk shouldn't be told to ask for the same ones twice. One
// that no longer fits can't be confirmed, so it isn't asking for any of those that are left.
pub fn left_to_ask(hotel_id: Str, unconfirmed: Space, sent: [Placement]) -> Space {
  spec rooms = unconfirmed.rooms
  spec step_free = unconfirmed.step_free
  claim result.rooms == rooms - rooms_asked(sent, hotel_id, rooms, step_free)
  claim result.step_free == max(0, step_free - step_free_asked(sent, hotel_id, rooms, step_free))

  var left = unconfirmed
  for placement in sent {
    is_open = placement.receiver_id == hotel_id and placement.status is :requested
    if is_open and unconfirmed.holds(placement.need.space()) {
      left = left.minus(placement.need.space())
    }
  }

  // Having asked for too many step-free rooms mustn't rule out a party that needs none.
  left.step_free = max(0, left.step_free)
  left
}

// ## For the proofs

pub spec fn is_waiting(waiting: Waiting, party: ListedParty, sent: [Placement]) -> Bool {
  waiting.party_id == party.id and waiting.need == party.details.need and every hotel_id: Text {
    waiting.declined_by.has(hotel_id) == has_declined(hotel_id, party.id, sent)
  }
}

proof fn ids_of_unplaced(listed: [ListedParty], sent: [Placement]) {
  claim identical(
    listed.filter(party => is_unplaced(party.id, sent)).map(it => it.id),
    listed.map(it => it.id).filter(id => is_unplaced(id, sent)),
  )

  if listed.size > 0 { ids_of_unplaced(listed[..listed.size - 1], sent) }
}
