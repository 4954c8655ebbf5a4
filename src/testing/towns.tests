// The towns that most scenes start from.
import server/scenarios { TestClient }
import ../../share/party { PartyDetails }
import ../../share/rooms { Posting }
import ../offers
import ../overflow
import ./desks { asking, clerk_at, list_party, moving, needing, post_rooms, spare }

// Ann works at the Astor, Bo at the Birch and Cy at the Crown.
pub data Town {
  ann: TestClient,
  bo: TestClient,
  cy: TestClient,
  astor: Text,
  birch: Text,
  crown: Text,
}

// The Birch has posted five rooms, of which one is step-free.
pub fn town() -> Town {
  (ann, astor) = clerk_at("Astor", "ann")
  (bo, birch) = clerk_at("Birch", "bo")
  (cy, crown) = clerk_at("Crown", "cy")
  post_rooms(bo, spare(5, step_free: 1))
  Town { ann, bo, cy, astor, birch, crown }
}

// The Birch and the Crown have these postings, and the Astor has listed these parties.
pub fn town_with(birch: Posting, crown: Posting, parties: [PartyDetails]) -> Town {
  made = town()
  post_rooms(made.bo, birch)
  post_rooms(made.cy, crown)
  for details in parties { _ = list_party(made.ann, details) }
  made
}

// The suggestions give AS-1 the only step-free room, which AS-2 needs.
pub fn wheelchair_left_out() -> Town {
  parties = [needing("AS-1", 3), needing("AS-2", 1, step_free: 1)]
  town_with(spare(3, step_free: 1), spare(3, rate: 150), parties)
}

// The suggestions leave a room spare in each hotel, and AS-3 needs two.
pub fn couple_left_out() -> Town {
  parties = [needing("AS-1", 3), needing("AS-2", 2), needing("AS-3", 2)]
  town_with(spare(4), spare(3, rate: 120), parties)
}

// The parties of `wheelchair_left_out`, and twenty more of two rooms.
pub fn busy_night(crown_rooms: Int) -> Town {
  made = wheelchair_left_out()
  post_rooms(made.cy, spare(crown_rooms, rate: 150))
  for i in 3..=22 { _ = list_party(made.ann, needing("AS-{i}", 2)) }
  made
}

// The Astor asks the Crown to take a party that it has listed, and the Crown declines.
pub fn crown_declines(at: Town, reference: Str) {
  shown = at.ann.send(Server.overflow.tonight())
  item = shown.to_place.first_where(it => it.party.details.reference == reference)
    else panic("it's listed")
  price = at.cy.send(Server.offers.ours()).posting?.price else panic("it has posted")
  id = at.ann.send(asking(item.party, at.crown, price))
  at.cy.send(moving(id, :requested, :declined))
}
