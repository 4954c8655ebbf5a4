// The rows that the server saves for each night.
import time { Date }
import server/private_rows { Private }
import server/store
import ../share/party { Reference }
import ../share/rooms { Need, Note, Posting, Price, Space }
import ../share/status { Side, Status }

// `taken` adds up the placements that hold rooms at this hotel on this night.
pub data Offer { posting: Posting, posted_at: Moment, taken: Space = Space {} }

// Once the other rooms have gone, guests with no access needs take up step-free ones too.
pub fn Offer.left(self) -> Space {
  left = @posting.space().minus(@taken)
  Space { rooms: left.rooms, step_free: min(left.step_free, left.rooms) }
}

// This is all that could identify a guest, and a note may be about their health. So it's always
// saved as private to the sending hotel.
pub data Guests { reference: Reference, note: Note }

pub data Party { night: Date, hotel_id: Text, need: Need, guests: Private<Guests> }

pub data PartyIndexes { listed: store.Index<(Text, Date)> }

pub PartyIndexes is store.Indexes<Text, Party> {
  fn add_keys(edit self, _id: Text, party: Party) { @listed.add((party.hotel_id, party.night)) }
}

pub data Step { status: Status, user_id: Text, at: Moment, message: Note = "" }

// One request to one hotel, and what came of it. It has its own copy of the party and the price,
// since either may change afterward.
pub data Placement {
  night: Date,
  party_id: Text,
  sender_id: Text,
  receiver_id: Text,
  need: Need,
  guests: Private<Guests>,
  price: Price,
  status: Status = :requested,
  history: List<Step> = [],
}

pub fn Placement.hotel_on(self, side: Side) -> Str {
  if side is :sender { @sender_id } else { @receiver_id }
}

pub fn Placement.held(self) -> Space {
  // The limit on confirmations adds these up, so only this claim would notice a mistake here.
  claim if @status is :confirmed | :arrived {
    result.rooms == @need.rooms and result.step_free == @need.step_free
  } else {
    result.rooms == 0 and result.step_free == 0
  }

  if @status.holds_rooms() { @need.space() } else { Space {} }
}

pub data PlacementIndexes { hotel: store.Index<(Text, Date)>, standing: store.Index<Text> }

pub PlacementIndexes is store.Indexes<Text, Placement> {
  fn add_keys(edit self, _id: Text, placement: Placement) {
    @hotel.add((placement.sender_id, placement.night))
    @hotel.add((placement.receiver_id, placement.night))
    if placement.status.stands() { @standing.add(placement.party_id) }
  }
}
