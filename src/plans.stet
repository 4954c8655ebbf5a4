// Requesting all of a plan at once: the suggestions, or a fuller one.
import calls
import codec
import sha256
import time { Date }
import server/backend { Tx, User }
import server/members { Members }
import server/private_rows { Private }
import ../share/direction { isolated }
import ../share/party { ListedParty }
import ../share/rooms { Space }
import ./access { Desk }
import ./attendance
import ./overflow_spec { can_be_asked_for, has_declined, sent_by }
import ./placements { Quote }
import ./placements_spec { fits_alone, has_room_for, is_free, is_hotel_as_seen, is_party_as_seen }
import ./rows { Guests, Placement }
import ./sent_requests
import ./state { State }

// Makes each of the requests that a clerk at `sender_id` was shown, or else none of them.
export mutation request(
  user: User,
  edit db: State,
  edit tx: Tx,
  sender_id: Text,
  quotes: List<Quote>,
) {
  claim succeeds
    == ((old db).desks.row(user.id) == sender_id
      and still_holds(old db, old tx.members, old tx.now, sender_id, quotes))
  claim if succeeds { adds_just(quotes, sender_id, old db, db) } else { identical(db, old db) }

  desk = access.desk_at(db, user, sender_id)
  check_plan(db, tx.members, desk, tx.now, quotes)

  plan_id = tx.new_id()
  for done, quote in quotes {
    invariant adds_just(quotes[..done], sender_id, old db, db)
    invariant every later in quotes[done..] { is_free(db, later.party.id) }
    invariant every id: Text {
      if (old db).placements.row(id) is none and db.placements.row(id) is some(made) {
        stands_alone(db, id, made.party_id)
      }
    }

    party = access.own_party(db, desk, quote.party.id)
    made = placements.new_request(quote, party, user.id, tx.now)
    db.placements.insert(request_id(plan_id, quote.party.id), made)
  }

  // The rule that a party is never split goes by this count.
  prove every id: Text {
    if (old db).placements.row(id) is none and db.placements.row(id) is some(made) {
      db.placements.count_by(it => it.standing, made.party_id) <= 1
    }
  } by {
    if (old db).placements.row(id) is none and db.placements.row(id) is some(made) {
      is_counted_once(db, id, made.party_id)
    }
  }
}

fn check_plan(db: State, accounts: Members, desk: Desk, now: Moment, quotes: [Quote]) {
  claim succeeds == still_holds(db, accounts, now, desk.hotel_id, quotes)
  claim if succeeds {
    every quote in quotes { fits_alone(db, db.night_at(now), quote) }
  }

  night = db.night_at(now)
  sent = access.own_placements(db, desk, :sender, night).map(row => row.1)
  attended = attendance.attended_hotels(db, accounts)
  for turn, quote in quotes {
    invariant quotes[..turn].all_distinct(it => it.party.id)
    invariant every it in quotes[..turn] {
      is_party_as_seen(db, desk.hotel_id, night, it.party)
        and attendance.is_attended(db, accounts, it.hotel_id)
        and is_hotel_willing(db, desk.hotel_id, night, sent, it)
    }

    check_party(db, desk, night, quote.party)
    if quotes[..turn].any(it => it.party.id == quote.party.id) {
      fail refusal("{isolated(quote.party.details.reference)} is in the plan twice")
    }

    check_hotel(db, desk, night, attended, sent, quote)
  }

  // This comes last, since a party that's already been requested would be counted twice.
  for turn, quote in quotes {
    invariant every it in quotes[..turn] {
      holds_share(db, night, sent, quotes, it.hotel_id) and fits_alone(db, night, it)
    }

    check_share(db, night, sent, quotes, quote.hotel_id)
    prove quote.party.details.need.rooms <= rooms_in(quotes, quote.hotel_id)
    prove quote.party.details.need.step_free <= step_free_in(quotes, quote.hotel_id)
  }
}

// An id from `tx.new_id` has 14 hex digits that count up with the time, and then 18 that can't be
// guessed. A request's id keeps that shape, so that it sorts among the others by when it was made.
const counter_digits = 14
const secret_digits = 18

// With a new id for each request, a hotel could tell from the gaps in the counter how many went
// elsewhere. So these all have the plan's counter, and the rest of the plan's id is never shown.
fn request_id(plan_id: Str, party_id: Str) -> Text {
  scrambled = codec.hex(sha256.hmac(plan_id, party_id).to_send())
  plan_id.first_bytes(counter_digits) + scrambled.first_bytes(secret_digits)
}

fn check_party(db: State, desk: Desk, night: Date, seen: ListedParty) {
  claim succeeds == is_party_as_seen(db, desk.hotel_id, night, seen)

  reference = isolated(seen.details.reference)
  saved =
    access.find_party(db, desk, seen.id) else fail refusal("{reference} is no longer on your list")
  if saved.night != night { fail refusal("That night is over") }
  if db.has_placement(seen.id) {
    fail refusal("A hotel has already been asked to take {reference}")
  }

  details = access.read_party(desk, saved)
  prove saved.guests
    == Private(desk.hotel_id, Guests { reference: details.reference, note: details.note })
  if details != seen.details { fail refusal("{reference} has been edited") }
}

fn check_hotel(
  db: State,
  desk: Desk,
  night: Date,
  attended: Set<Text>,
  sent: [Placement],
  quote: Quote,
) {
  claim succeeds
    == (attended.has(quote.hotel_id) and is_hotel_willing(db, desk.hotel_id, night, sent, quote))

  offer = db.offers.get((night, quote.hotel_id))
    else fail refusal("One of the hotels hasn't posted any rooms for tonight")
  name = isolated(db.hotel(quote.hotel_id).name)
  if quote.hotel_id == desk.hotel_id { fail refusal("{name} is your own hotel") }
  if quote.currency != db.city.currency { fail refusal("The currency has changed") }
  if quote.price != offer.posting.price { fail refusal("{name} has changed its price") }
  if not attended.has(quote.hotel_id) { fail refusal("{name} has nobody at the desk") }
  if sent_requests.waiting_party(quote.party, sent).declined_by.has(quote.hotel_id) {
    fail refusal("{name} has declined {isolated(quote.party.details.reference)}")
  }
}

// Parties that each fit may not fit together.
fn check_share(db: State, night: Date, sent: [Placement], quotes: [Quote], hotel_id: Str) {
  claim succeeds == holds_share(db, night, sent, quotes, hotel_id)

  offer = db.offers.get((night, hotel_id)) else panic("check_hotel has found it")
  share = Space {
    rooms: quotes.sum(it => if it.hotel_id == hotel_id { it.party.details.need.rooms } else { 0 }),
    step_free: quotes.sum(it => if it.hotel_id == hotel_id {
      it.party.details.need.step_free
    } else {
      0
    }),
  }

  // `left` is the tighter count, except that its step-free rooms never go below 0. So the other
  // only refuses more if a hotel has confirmed more of those than it has. None ever has, but a
  // proof starts from any rows at all, and needs this to show that each request fits.
  left = sent_requests.left_to_ask(hotel_id, offer.left(), sent)
  if not (offer.left().holds(share) and left.holds(share)) {
    kind = if share.rooms > left.rooms { "rooms" } else { "step-free rooms" }
    fail refusal(
      "{isolated(db.hotel(hotel_id).name)} no longer has the {kind} for its share of the plan"
    )
  }
}

fn refusal(cause: Str) -> calls.CallError { calls.invalid("{cause}, so no request was made.") }

// ## What the claims mean

// No party comes twice, and nothing that a request rests on has changed.
spec fn still_holds(
  db: State,
  accounts: Members,
  now: Moment,
  sender_id: Str,
  quotes: [Quote],
) -> Bool {
  night = db.night_at(now)
  sent = sent_by(db, sender_id, night)
  quotes.all_distinct(it => it.party.id) and every quote in quotes {
    is_party_as_seen(db, sender_id, night, quote.party)
      and attendance.is_attended(db, accounts, quote.hotel_id)
      and is_hotel_willing(db, sender_id, night, sent, quote)
      and holds_share(db, night, sent, quotes, quote.hotel_id)
  }
}

// Unlike a single request, a plan can't go to a hotel that has declined the party.
spec fn is_hotel_willing(
  db: State,
  our_id: Str,
  night: Date,
  sent: [Placement],
  quote: Quote,
) -> Bool {
  is_hotel_as_seen(db, our_id, night, quote)
    and not has_declined(quote.hotel_id, quote.party.id, sent)
}

// The hotel has room for all of the parties that the plan gives it.
spec fn holds_share(
  db: State,
  night: Date,
  sent: [Placement],
  quotes: [Quote],
  hotel_id: Str,
) -> Bool {
  offer = db.offers.row((night, hotel_id)) else return false
  (rooms, step_free) = (rooms_in(quotes, hotel_id), step_free_in(quotes, hotel_id))
  has_room_for(offer, rooms, step_free)
    and can_be_asked_for(offer, hotel_id, sent, rooms, step_free)
}

spec fn rooms_in(quotes: [Quote], hotel_id: Str) -> Int {
  quotes.sum(it => if it.hotel_id == hotel_id { it.party.details.need.rooms } else { 0 })
}

spec fn step_free_in(quotes: [Quote], hotel_id: Str) -> Int {
  claim 0 <= result <= rooms_in(quotes, hotel_id)

  quotes.sum(it => if it.hotel_id == hotel_id { it.party.details.need.step_free } else { 0 })
}

// There's a new request for each quote, and no other placement is added or changed.
spec fn adds_just(quotes: [Quote], sender_id: Str, before: State, after: State) -> Bool {
  (every quote in quotes {
    any id: Text {
      before.placements.row(id) is none
        and is_request_for(after.placements.row(id), sender_id, quote)
    }
  })
    and every id: Text {
      identical(after.placements.row(id), before.placements.row(id))
        or (before.placements.row(id) is none
          and any quote in quotes { is_request_for(after.placements.row(id), sender_id, quote) })
    }
}

spec fn is_request_for(row: Placement?, sender_id: Str, quote: Quote) -> Bool {
  row is some(made)
    and made.status is :requested
    and made.party_id == quote.party.id
    and made.sender_id == sender_id
    and made.receiver_id == quote.hotel_id
    and made.need == quote.party.details.need
    and made.price == quote.price
}

// ## For the proofs

// No placement but this one stands for the party.
spec fn stands_alone(db: State, id: Str, party_id: Str) -> Bool {
  every other_id: Text {
    if db.placements.row(other_id) is some(other)
        and other.party_id == party_id
        and other.status.stands() {
      other_id == id
    }
  }
}

proof fn is_counted_once(db: State, id: Str, party_id: Str) {
  require stands_alone(db, id, party_id)
  claim db.placements.count_by(it => it.standing, party_id) <= 1
}
