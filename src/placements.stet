// Requesting a placement, and each step after that.
import calls { Seen }
import server/backend { Tx, User }
import server/members { Members }
import server/private_rows { Private }
import ../share/direction { isolated }
import ../share/party { ListedParty }
import ../share/rooms { Need, Note, Price }
import ../share/status { Status }
import ./access
import ./attendance
import ./parties
import ./placements_spec {
  has_no_ordinary_room, has_room, has_room_for_both, may_move, may_request,
}
import ./rows { Guests, Offer, Party, Placement, Step }
import ./state { State }

// What a desk saw when it chose to request a placement.
pub data Quote { party: ListedParty, hotel_id: Text, price: Price, currency: Text }

// What a desk saw when it chose the next step. Nothing else about a placement can change.
pub data Stage { id: Text, status: Status }

export mutation request(user: User, edit db: State, edit tx: Tx, seen: Seen<Quote>) -> Text {
  // The rules would all hold if everything were refused, so this says exactly what's accepted.
  claim succeeds == may_request(old db, old tx.members, user.id, old tx.now, seen.value)
  claim if succeeds {
    db.placements.row(result) is some(made)
      and made.party_id == seen.value.party.id
      and made.receiver_id == seen.value.hotel_id
  }

  desk = access.desk_of(db, user)
  (party_id, hotel_id) = (seen.value.party.id, seen.value.hotel_id)
  saved = parties.unplaced(db, desk, party_id, tx.now)
  if hotel_id == desk.hotel_id { fail calls.invalid("That's your own hotel.") }
  check_is_attended(db, tx.members, hotel_id)
  offer = db.offers.get((saved.night, hotel_id))
    else fail calls.invalid("That hotel hasn't posted any rooms for tonight.")

  listed = ListedParty { id: party_id, details: access.read_party(desk, saved) }
  prove saved.guests == Private(saved.hotel_id, Guests {
    reference: listed.details.reference,
    note: listed.details.note,
  })

  prove (listed == seen.value.party)
    == (seen.value.party.details.need == saved.need
      and saved.guests == Private(saved.hotel_id, Guests {
        reference: seen.value.party.details.reference,
        note: seen.value.party.details.note,
      }))

  seen.check_unchanged(
    Quote { party: listed, hotel_id, price: offer.posting.price, currency: db.city.currency },
    message: "The price or the party has changed since you saw it. Have another look.",
  )
  check_has_room(db, hotel_id, offer, saved.need)

  id = tx.new_id()
  db.placements.insert(id, new_request(seen.value, saved, user.id, tx.now))
  id
}

pub fn new_request(quote: Quote, party: Party, user_id: Str, now: Moment) -> Placement {
  Placement {
    night: party.night,
    party_id: quote.party.id,
    sender_id: party.hotel_id,
    receiver_id: quote.hotel_id,
    need: party.need,
    guests: party.guests,
    price: quote.price,
    history: [Step { status: :requested, user_id, at: now }],
  }
}

// Confirms, declines, withdraws, cancels or checks in. `message` is for the other desk.
export mutation move_to(
  user: User,
  edit db: State,
  edit tx: Tx,
  seen: Seen<Stage>,
  to: Status,
  message: Note = "",
) {
  claim succeeds == may_move(old db, user.id, old tx.now, seen.value, to)
  claim if succeeds { db.placements.row(seen.value.id)?.status == to }

  // A step-free room only goes to guests who don't need it if no ordinary one is left.
  claim if succeeds and to is :confirmed {
    db.placements.row(seen.value.id) is some(made)
      and db.offers.row((made.night, made.receiver_id)) is some(offer)
      and (made.extra_step_free == 0 or has_no_ordinary_room(offer))
  }

  // If a hotel had room for this party and others together, it still has room for the others. So
  // the order in which it confirms them doesn't matter.
  claim if succeeds and to is :confirmed {
    db.placements.row(seen.value.id) is some(made)
      and (old db).offers.row((made.night, made.receiver_id)) is some(before)
      and db.offers.row((made.night, made.receiver_id)) is some(after)
      and every others: Need {
        if has_room_for_both(before, made.need, others) { has_room(after, others) }
      }
  }

  id = seen.value.id
  placement = access.placement_to_move(db, access.desk_of(db, user), id, to)
  db.check_is_tonight(placement.night, tx.now)
  seen.check_unchanged(
    Stage { id, status: placement.status },
    message: where_it_stands(placement.status),
  )
  if not placement.status.can_become(to) { fail calls.invalid(where_it_stands(placement.status)) }

  if to is :confirmed {
    check_has_room(db, placement.receiver_id, db.offer_for(placement), placement.need)
  }

  take_step(edit db, id, placement, Step { status: to, user_id: user.id, at: tx.now, message })
}

// Saves a step that the caller has found to be allowed, and takes or frees its rooms.
pub fn take_step(edit db: State, id: Str, take placement: Placement, step: Step) {
  var offer = db.offer_for(placement)
  if step.status is :confirmed {
    placement.extra_step_free = max(0, placement.need.space().ordinary() - offer.left().ordinary())
  }

  held_before = placement.held()
  placement.status = step.status
  offer.taken = offer.taken.minus(held_before).plus(placement.held())
  placement.history.push(step)
  db.offers.put((placement.night, placement.receiver_id), offer)
  db.placements.put(id, placement)
}

fn check_is_attended(db: State, accounts: Members, hotel_id: Str) {
  claim succeeds == attendance.is_attended(db, accounts, hotel_id)

  if not attendance.attended_hotels(db, accounts).has(hotel_id) {
    fail calls.invalid("That hotel has nobody at the desk, so it can't answer a request.")
  }
}

fn check_has_room(db: State, hotel_id: Str, offer: Offer, need: Need) {
  claim succeeds == has_room(offer, need)

  if offer.left().shortage(need) is some(shortage) {
    fail calls.invalid(
      "{isolated(db.hotel(hotel_id).name)} has {shortage}, so it can't take the whole party."
    )
  }
}

table where_it_stands(current: Status) -> Str {
  :requested => "That request hasn't been answered yet."
  :confirmed => "That request has already been confirmed."
  :arrived   => "That party has already checked in."
  :declined  => "That request has already been declined."
  :withdrawn => "That request has been withdrawn."
  :canceled  => "That placement has been canceled."
}
