// The rows that the server saves for each night.
import time { Date }
import server/private_rows { Private }
import server/store
import ../share/party { Reference }
import ../share/rooms { Need, Note, Posting, Price, RoomCount, Space }
import ../share/status { Side, Status }

// `taken` adds up the placements that hold rooms at this hotel on this night.
pub data Offer { posting: Posting, posted_at: Moment, taken: Space = Space {} }

// In an earlier release's rows, `taken` has only the step-free rooms that parties needed, and so
// may leave more of those than there are rooms.
pub fn Offer.left(self) -> Space {
  left = @posting.space().minus(@taken)
  Space { rooms: left.rooms, step_free: min(left.step_free, left.rooms) }
}

// This is all that could identify a guest, and a note may be about their health. So it's always
// saved as private to the sending hotel.
pub data Guests { reference: Reference, note: Note }

pub data Party { night: Date, hotel_id: Text, need: Need, guests: Private<Guests> }

pub data PartyIndexes { listed: store.Index<(Text, Date)> }

pub PartyIndexes is store.Indexes<Text, Party> {
  fn add_keys(edit self, _id: Text, party: Party) { @listed.add((party.hotel_id, party.night)) }
}

pub data Step { status: Status, user_id: Text, at: Moment, message: Note = "" }

// One request to one hotel, and what came of it. It has its own copy of the party and the price,
// since either may change afterward. `extra_step_free` is how many step-free rooms it was given
// beyond its need, because the ordinary ones had gone when it was confirmed.
pub data Placement {
  night: Date,
  party_id: Text,
  sender_id: Text,
  receiver_id: Text,
  need: Need,
  guests: Private<Guests>,
  price: Price,
  status: Status = :requested,
  history: List<Step> = [],
  extra_step_free: RoomCount = 0,
} where extra_step_free <= need.rooms - need.step_free

pub fn Placement.hotel_on(self, side: Side) -> Str {
  if side is :sender { @sender_id } else { @receiver_id }
}

pub fn Placement.held(self) -> Space {
  // The limit on confirmations adds these up, so only this claim would notice a mistake here.
  claim if @status is :confirmed | :arrived {
    result.rooms == @need.rooms and result.step_free == @need.step_free + @extra_step_free
  } else {
    result.rooms == 0 and result.step_free == 0
  }

  if not @status.holds_rooms() { return Space {} }
  Space { rooms: @need.rooms, step_free: @need.step_free + @extra_step_free }
}

pub data PlacementIndexes { hotel: store.Index<(Text, Date)>, standing: store.Index<Text> }

pub PlacementIndexes is store.Indexes<Text, Placement> {
  fn add_keys(edit self, _id: Text, placement: Placement) {
    @hotel.add((placement.sender_id, placement.night))
    @hotel.add((placement.receiver_id, placement.night))
    if placement.status.stands() { @standing.add(placement.party_id) }
  }
}
