// Requesting all of a plan at once: the suggestions, or a fuller one.
import calls
import codec
import sha256
import time { Date }
import server/backend { Tx, User }
import ../share/party { ListedParty }
import ../share/rooms { Space }
import ./access { Desk }
import ./attendance
import ./overflow
import ./placements { Quote }
import ./rows { Placement }
import ./state { State }

// Makes each of the requests that a clerk at `sender_id` was shown, or else none of them.
export mutation request(
  user: User,
  edit db: State,
  edit tx: Tx,
  sender_id: Text,
  quotes: List<Quote>,
) {
  desk = access.desk_at(db, user, sender_id)
  night = db.night_at(tx.now)
  sent = access.own_placements(db, desk, :sender, night).map(row => row.1)
  attended = attendance.attended_hotels(db, tx.members)
  for turn, quote in quotes {
    check_party(db, desk, night, quote.party)
    if quotes[..turn].any(it => it.party.id == quote.party.id) {
      fail refusal("{quote.party.details.reference} is in the plan twice")
    }

    if quote.hotel_id == desk.hotel_id {
      fail refusal("{db.hotel(desk.hotel_id).name} is your own hotel")
    }

    check_hotel(db, night, attended, sent, quote)
  }

  // This comes last, since a party that's already been requested would be counted twice.
  for quote in quotes { check_share(db, night, sent, quotes, quote.hotel_id) }

  plan_id = tx.new_id()
  for quote in quotes {
    party = access.own_party(db, desk, quote.party.id)
    made = placements.new_request(quote, party, user.id, tx.now)
    db.placements.insert(request_id(plan_id, quote.party.id), made)
  }
}

// A new id begins with a counter, so with one for each request, a hotel could tell from the gaps
// how many went elsewhere. These all begin as the plan's does, and the rest of that is never shown.
fn request_id(plan_id: Str, party_id: Str) -> Text {
  scrambled = codec.hex(sha256.hmac(plan_id, party_id).to_send())
  plan_id.first_bytes(14) + scrambled.first_bytes(18)
}

fn check_party(db: State, desk: Desk, night: Date, seen: ListedParty) {
  reference = seen.details.reference
  saved =
    access.find_party(db, desk, seen.id) else fail refusal("{reference} is no longer on your list")
  if saved.night != night { fail refusal("That night is over") }
  if db.has_placement(seen.id) {
    fail refusal("A hotel has already been asked to take {reference}")
  }

  if access.read_party(desk, saved) != seen.details { fail refusal("{reference} has been edited") }
}

fn check_hotel(db: State, night: Date, attended: Set<Text>, sent: [Placement], quote: Quote) {
  offer = db.offers.get((night, quote.hotel_id))
    else fail refusal("One of the hotels hasn't posted any rooms for tonight")
  name = db.hotel(quote.hotel_id).name
  if quote.currency != db.city.currency { fail refusal("The currency has changed") }
  if quote.price != offer.posting.price { fail refusal("{name} has changed its price") }
  if not attended.has(quote.hotel_id) { fail refusal("{name} has nobody at the desk") }
  if overflow.waiting_party(quote.party, sent).declined_by.has(quote.hotel_id) {
    fail refusal("{name} has declined {quote.party.details.reference}")
  }
}

// Parties that each fit may not fit together.
fn check_share(db: State, night: Date, sent: [Placement], quotes: [Quote], hotel_id: Str) {
  offer = db.offers.get((night, hotel_id)) else panic("check_hotel has found it")
  share = Space {
    rooms: quotes.sum(it => if it.hotel_id == hotel_id { it.party.details.need.rooms } else { 0 }),
    step_free: quotes.sum(it => if it.hotel_id == hotel_id {
      it.party.details.need.step_free
    } else {
      0
    }),
  }

  left = overflow.left_to_ask(hotel_id, offer.left(), sent)
  if not left.holds(share) {
    kind = if share.rooms > left.rooms { "rooms" } else { "step-free rooms" }
    fail refusal("{db.hotel(hotel_id).name} no longer has the {kind} for its share of the plan")
  }
}

fn refusal(cause: Str) -> calls.CallError { calls.invalid("{cause}, so no request was made.") }
