// The rows that the server saves for each night.
import time { Date }
import server/private_rows { Private }
import server/store
import ../share/party { Reference }
import ../share/rooms { Need, Note, Posting }

pub data Offer { posting: Posting, posted_at: Moment }

// This is all that could identify a guest, and a note may be about their health. So it's always
// saved as private to the sending hotel.
pub data Guests { reference: Reference, note: Note }

pub data Party { night: Date, hotel_id: Text, need: Need, guests: Private<Guests> }

pub data PartyIndexes { listed: store.Index<(Text, Date)> }

pub PartyIndexes is store.Indexes<Text, Party> {
  fn add_keys(edit self, _id: Text, party: Party) { @listed.add((party.hotel_id, party.night)) }
}
