// What the claims about a request and its steps mean. plans.stet and confirmations.stet make many
// at once, and their claims use the same words.
//
// These don't use the tables of steps or the indexes, which the mutations share with the rules.
import time { Date }
import server/members { Members }
import server/private_rows { Private }
import ../share/party { ListedParty, PartyDetails }
import ../share/rooms { Need }
import ../share/status { Status }
import ./attendance
import ./placements { Quote, Stage }
import ./rows { Guests, Offer }
import ./state { State }

pub spec fn may_request(
  db: State,
  accounts: Members,
  user_id: Str,
  now: Moment,
  quote: Quote,
) -> Bool {
  our_id = db.desks.row(user_id) else return false
  night = db.night_at(now)
  is_party_as_seen(db, our_id, night, quote.party)
    and attendance.is_attended(db, accounts, quote.hotel_id)
    and is_hotel_as_seen(db, our_id, night, quote)
    and fits_alone(db, night, quote)
}

pub spec fn may_move(db: State, user_id: Str, now: Moment, stage: Stage, to: Status) -> Bool {
  placement = db.placements.row(stage.id) else return false
  offer = db.offers.row((placement.night, placement.receiver_id)) else return false
  desk = db.desks.row(user_id)
  is_our_step = match (placement.status, to) {
    (:requested, :confirmed) => desk == placement.receiver_id and has_room(offer, placement.need)
    (:requested, :declined) | (:confirmed, :arrived) => desk == placement.receiver_id
    (:requested, :withdrawn) | (:confirmed, :canceled) => desk == placement.sender_id
    else => false
  }

  is_our_step and placement.night == db.night_at(now) and stage.status == placement.status
}

// ## What a request rests on

// It's one of the desk's parties for the night, is as the desk describes it, and is free.
pub spec fn is_party_as_seen(db: State, our_id: Str, night: Date, seen: ListedParty) -> Bool {
  party = db.parties.row(seen.id) else return false
  PartyDetails { reference, need, note } = seen.details
  party.hotel_id == our_id
    and party.night == night
    and party.need == need
    and party.guests == Private(our_id, Guests { reference, note })
    and is_free(db, seen.id)
}

// No request or confirmation stands for the party.
pub spec fn is_free(db: State, party_id: Str) -> Bool {
  every id: Text {
    if db.placements.row(id) is some(other) and other.party_id == party_id {
      other.status is :declined | :withdrawn | :canceled
    }
  }
}

// It's another hotel, which asks that price, in that currency.
pub spec fn is_hotel_as_seen(db: State, our_id: Str, night: Date, quote: Quote) -> Bool {
  quote.hotel_id != our_id
    and db.offers.row((night, quote.hotel_id))?.posting.price == quote.price
    and quote.currency == db.city.currency
}

// The hotel has room for the party, if it confirms no other first.
pub spec fn fits_alone(db: State, night: Date, quote: Quote) -> Bool {
  db.offers.row((night, quote.hotel_id)) is some(offer)
    and has_room(offer, quote.party.details.need)
}

// ## What a hotel has left

// It could confirm that many more rooms, with that many step-free ones among them.
pub spec fn has_room_for(offer: Offer, rooms: Int, step_free: Int) -> Bool {
  offer.taken.rooms + rooms <= offer.posting.rooms
    and offer.taken.step_free + step_free <= offer.posting.step_free
}

pub spec fn has_room(offer: Offer, need: Need) -> Bool {
  has_room_for(offer, need.rooms, need.step_free)
}

pub spec fn has_room_for_both(offer: Offer, first: Need, second: Need) -> Bool {
  has_room_for(offer, first.rooms + second.rooms, first.step_free + second.step_free)
}

pub spec fn has_no_ordinary_room(offer: Offer) -> Bool {
  offer.taken.rooms - offer.taken.step_free >= offer.posting.rooms - offer.posting.step_free
}
