// Setting up hotels, and what their desks do. Those that return an `ExportCall`, such as `asking`,
// leave it to the test to send, so that it can be late, or race with another.
import calls { Edit, ExportCall, Seen }
import server/scenarios { TestClient }
import ../../share/city { City }
import ../../share/hotel { Hotel }
import ../../share/party { ListedParty, PartyDetails }
import ../../share/rooms { Amount, Need, Posting, Price }
import ../../share/status { Status }
import ../city_settings
import ../hotels
import ../offers
import ../overflow
import ../parties
import ../placements { Quote, Stage }
import ../plans
import ../suggestions { ToPlace }
import ./accounts { joined, seat, signed_in }

pub fn set_city(time_zone: Str, currency: Str) {
  admin = signed_in("admin")
  shown = admin.send(Server.city_settings.current())
  _ = admin.send(Server.city_settings.update(Edit.of(shown, City { time_zone, currency })))
}

pub fn hotel_named(name: Str) -> Hotel {
  Hotel { name, address: "1 {name} Street", phone: "555 0100" }
}

// Adds a hotel with one clerk, and returns the clerk and the hotel's id.
pub fn clerk_at(hotel_name: Str, name: Str) -> (TestClient, Text) {
  hotel_id = signed_in("admin").send(Server.hotels.add(hotel_named(hotel_name)))
  (colleague_at(hotel_id, name), hotel_id)
}

// Adds a clerk to a hotel that's already there.
pub fn colleague_at(hotel_id: Str, name: Str) -> TestClient {
  clerk = joined(name)
  seat(name, Text(hotel_id))
  clerk
}

// ## Rooms and parties

pub fn spare(rooms: Int, step_free: Int = 0, rate: Amount = 100, fare: Amount = 10) -> Posting {
  Posting { rooms, step_free, price: Price { rate, taxi_fare: fare } }
}

pub fn post_rooms(clerk: TestClient, posting: Posting) {
  shown = clerk.send(Server.offers.ours())
  _ = clerk.send(
    Server.offers.post(shown.hotel_id, shown.night, Edit.of(shown.posting, some(posting)))
  )
}

pub fn needing(reference: Str, rooms: Int, step_free: Int = 0, note: Str = "") -> PartyDetails {
  PartyDetails { reference, need: Need { rooms, step_free }, note }
}

pub fn list_party(clerk: TestClient, details: PartyDetails) -> ListedParty {
  shown = clerk.send(Server.overflow.tonight())
  ListedParty { id: clerk.send(Server.parties.add(shown.hotel_id, shown.night, details)), details }
}

// Each party that's to be placed, with the hotel that's suggested for it.
pub fn suggested(clerk: TestClient) -> List<Text> {
  to_place = clerk.send(Server.overflow.tonight()).to_place
  to_place.map(it => "{it.party.details.reference}: {it.suggested?.hotel.name else "nowhere"}")
}

// ## Requests and answers

// The default price is the one that `spare` posts by default.
pub fn quote_for(
  party: ListedParty,
  hotel_id: Str,
  price: Price = spare(1).price,
  currency: Str = "USD",
) -> Quote {
  Quote { party, hotel_id, price, currency }
}

pub fn asking(
  listed: ListedParty,
  hotel_id: Str,
  price: Price = spare(1).price,
  currency: Str = "USD",
) -> ExportCall<Text> {
  Server.placements.request(Seen.of(quote_for(listed, hotel_id, price, currency)))
}

// Lists a party, requests a placement for it, and returns the placement's id.
pub fn ask(
  clerk: TestClient,
  details: PartyDetails,
  hotel_id: Str,
  price: Price = spare(1).price,
) -> Text {
  currency = clerk.send(Server.overflow.tonight()).city.currency
  clerk.send(asking(list_party(clerk, details), hotel_id, price, currency))
}

pub fn moving(id: Str, from: Status, to: Status, message: Str = "") -> ExportCall<()> {
  Server.placements.move_to(Seen.of(Stage { id, status: from }), to, message)
}

pub fn confirming(id: Str) -> ExportCall<()> { moving(id, :requested, :confirmed) }

pub fn quotes_in(plan: [ToPlace], currency: Str) -> List<Quote> {
  plan.filter_map(item => {
    listing = try item.suggested
    some(quote_for(item.party, listing.hotel_id, listing.posting.price, currency))
  })
}

// The call that accepts the fuller plan as it is now, or the suggestions if there's none.
pub fn accepting(clerk: TestClient) -> ExportCall<()> {
  shown = clerk.send(Server.overflow.tonight())
  plan = if shown.fuller is :found(fuller) { fuller } else { shown.to_place }
  Server.plans.request(shown.hotel_id, quotes_in(plan, shown.city.currency))
}
