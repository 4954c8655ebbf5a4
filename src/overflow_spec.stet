// What the claims in overflow.stet mean. They compare what a desk is shown with the saved rows, and
// use none of the code that works out a suggestion.
import time { Date }
import ../share/party { ListedParty }
import ../share/rooms { Need, Price }
import ./access
import ./attendance
import ./overflow { Overflow }
import ./rearranger { Finding }
import ./rows { Offer, Placement }
import ./state { State }
import ./suggestions { Situation, ToPlace }

pub spec fn is_right_overflow(shown: Overflow, situation: Situation) -> Bool {
  are_right_suggestions(shown.to_place, situation)
    and is_right_fuller_plan(shown.fuller, shown.to_place, situation)
}

// Each of our parties that has no hotel is listed once, largest first, with the cheapest hotel that
// can still take it.
pub spec fn are_right_suggestions(suggestions: [ToPlace], situation: Situation) -> Bool {
  Situation { db, our_id, night, .. } = situation
  wanted = unplaced_ids(db, our_id, night, sent_by(db, our_id, night))
  is_permutation(suggestions.map(it => it.party.id), wanted)
    and (every item in suggestions { is_ours(item.party, db, our_id, night) })
    and (every turn in 1..suggestions.size {
      suggestions[turn - 1].party.details.need.rooms >= suggestions[turn].party.details.need.rooms
    })
    and every turn in 0..suggestions.size {
      is_cheapest(suggestions[turn], suggestions[..turn], situation)
    }
}

// If a party is left out, there's a fuller plan or the word that there's none, and otherwise
// there's neither. A plan is only said to be impossible for up to 12 parties. That it then is, and
// that a plan is the best, are left to the tests.
pub spec fn is_right_fuller_plan(
  finding: Finding<List<ToPlace>>,
  suggestions: [ToPlace],
  situation: Situation,
) -> Bool {
  is_anyone_left_out = any item in suggestions { item.suggested is none }
  match finding {
    :all_placed => not is_anyone_left_out
    :impossible => is_anyone_left_out and suggestions.size <= 12
    :none_found => is_anyone_left_out and suggestions.size > 12
    :found(plan) => places_more(plan, suggestions)
      and every turn in 0..plan.size { is_safe(plan[turn], plan[..turn], situation) }
  }
}

// It has the same parties, and places each that the suggestions do, and at least one more.
spec fn places_more(plan: [ToPlace], suggestions: [ToPlace]) -> Bool {
  plan.size == suggestions.size
    and (every turn in 0..plan.size {
      plan[turn].party == suggestions[turn].party
        and (plan[turn].suggested is not none or suggestions[turn].suggested is none)
    })
    and any turn in 0..plan.size {
      plan[turn].suggested is not none and suggestions[turn].suggested is none
    }
}

// If the party is given a hotel, that's shown truly, and can take it as well as those above it.
pub spec fn is_safe(item: ToPlace, earlier: [ToPlace], situation: Situation) -> Bool {
  chosen = item.suggested else return true
  can_take(chosen.hotel_id, item.party, earlier, situation)
    and has_rooms_and_access(item, situation.db, situation.night)
}

pub spec fn sent_by(db: State, our_id: Str, night: Date) -> [Placement] {
  access.placements_of(db, our_id, :sender, night).map(row => row.1)
}

pub spec fn unplaced_ids(db: State, our_id: Str, night: Date, sent: [Placement]) -> [Text] {
  access.parties_of(db, our_id, night).map(row => row.0).filter(id => is_unplaced(id, sent))
}

pub spec fn is_unplaced(party_id: Str, sent: [Placement]) -> Bool {
  every placement in sent {
    if placement.party_id == party_id { placement.status is :declined | :withdrawn | :canceled }
  }
}

// The party is one of ours, and its need is the saved one.
pub spec fn is_ours(party: ListedParty, db: State, our_id: Str, night: Date) -> Bool {
  saved = db.parties.row(party.id) else return false
  saved.hotel_id == our_id and saved.night == night and saved.need == party.details.need
}

// The hotel that's shown has the rooms and the step-free rooms, going by its own posting alone.
pub spec fn has_rooms_and_access(item: ToPlace, db: State, night: Date) -> Bool {
  listing = item.suggested else return true
  offer = db.offers.row((night, listing.hotel_id)) else return false
  need = item.party.details.need
  db.hotels.row(listing.hotel_id) == listing.hotel
    and listing.posting == offer.posting
    and need.rooms <= offer.posting.rooms - offer.taken.rooms
    and need.step_free <= max(0, offer.posting.step_free - offer.taken.step_free)
}

// The hotel that's shown can take the party and no cheaper one can, or else none can.
pub spec fn is_cheapest(item: ToPlace, earlier: [ToPlace], situation: Situation) -> Bool {
  need = item.party.details.need
  (if item.suggested is some(chosen) { can_take(chosen.hotel_id, item.party, earlier, situation) })
    and every hotel_id: Text {
      if can_take(hotel_id, item.party, earlier, situation) {
        item.suggested is some(chosen)
          and situation.db.offers.row((situation.night, hotel_id)) is some(offer)
          and cost(chosen.posting.price, need) <= cost(offer.posting.price, need)
      }
    }
}

// Another hotel is attended, hasn't declined the party, and can be asked for its rooms along with
// those of the suggestions above.
pub spec fn can_take(
  hotel_id: Str,
  party: ListedParty,
  earlier: [ToPlace],
  situation: Situation,
) -> Bool {
  Situation { db, accounts, our_id, night } = situation
  offer = db.offers.row((night, hotel_id)) else return false
  sent = sent_by(db, our_id, night)
  rooms = rooms_suggested(earlier, hotel_id) + party.details.need.rooms
  step_free = step_free_suggested(earlier, hotel_id) + party.details.need.step_free
  hotel_id != our_id
    and db.hotels.row(hotel_id) is not none
    and attendance.is_attended(db, accounts, hotel_id)
    and not has_declined(hotel_id, party.id, sent)
    and can_be_asked_for(offer, hotel_id, sent, rooms, step_free)
}

// The hotel has that many rooms, and step-free ones, after its confirmations and those of our open
// requests that it could still confirm.
pub spec fn can_be_asked_for(
  offer: Offer,
  hotel_id: Str,
  sent: [Placement],
  rooms: Int,
  step_free: Int,
) -> Bool {
  rooms_left = offer.posting.rooms - offer.taken.rooms
  step_free_left = offer.posting.step_free - offer.taken.step_free
  rooms <= rooms_left - rooms_asked(sent, hotel_id, rooms_left, step_free_left)
    and step_free
      <= max(0, step_free_left - step_free_asked(sent, hotel_id, rooms_left, step_free_left))
}

pub spec fn has_declined(hotel_id: Str, party_id: Str, sent: [Placement]) -> Bool {
  any it in sent {
    it.receiver_id == hotel_id and it.party_id == party_id and it.status is :declined
  }
}

pub spec fn cost(price: Price, need: Need) -> Int {
  need.rooms * price.rate.units + price.taxi_fare.units
}

// The request is open, and it alone fits the `rooms` and `step_free` rooms that the hotel has left.
spec fn could_be_confirmed(it: Placement, hotel_id: Str, rooms: Int, step_free: Int) -> Bool {
  it.receiver_id == hotel_id
    and it.status is :requested
    and it.need.rooms <= rooms
    and it.need.step_free <= step_free
}

pub spec fn rooms_asked(sent: [Placement], hotel_id: Str, rooms: Int, step_free: Int) -> Int {
  sent.sum(it => if could_be_confirmed(it, hotel_id, rooms, step_free) { it.need.rooms } else { 0 })
}

pub spec fn step_free_asked(sent: [Placement], hotel_id: Str, rooms: Int, step_free: Int) -> Int {
  claim 0 <= result <= rooms_asked(sent, hotel_id, rooms, step_free)

  sent.sum(it => if could_be_confirmed(it, hotel_id, rooms, step_free) {
    it.need.step_free
  } else {
    0
  })
}

pub spec fn rooms_suggested(plan: [ToPlace], hotel_id: Str) -> Int {
  plan.sum(it => if it.suggested?.hotel_id == hotel_id { it.party.details.need.rooms } else { 0 })
}

pub spec fn step_free_suggested(plan: [ToPlace], hotel_id: Str) -> Int {
  claim 0 <= result <= rooms_suggested(plan, hotel_id)

  plan.sum(it => if it.suggested?.hotel_id == hotel_id {
    it.party.details.need.step_free
  } else {
    0
  })
}
