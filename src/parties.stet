// The parties that a desk has to move.
import calls { Edit, Seen }
import time { Date }
import server/backend { Now, Tx, User }
import server/private_rows { Private }
import ../share/party { ListedParty, PartyDetails }
import ./access { Desk }
import ./rows { Guests, Party }
import ./spelling
import ./state { State }

// `hotel_id` and `night` are what the form was for.
export mutation add(
  user: User,
  edit db: State,
  edit tx: Tx,
  hotel_id: Text,
  night: Date,
  details: PartyDetails,
) -> Text {
  desk = access.desk_at(db, user, hotel_id)
  db.check_is_tonight(night, tx.now)
  id = tx.new_id()
  check_reference_is_free(access.own_parties(db, desk, night), id, details.reference)
  db.parties.insert(id, row_for(desk, night, details))
  id
}

export mutation update(
  user: User,
  edit db: State,
  now: Now,
  id: Text,
  change: Edit<PartyDetails>,
) -> PartyDetails {
  desk = access.desk_of(db, user)
  saved = unplaced(db, desk, id, now)
  details = change.over(access.read_party(desk, saved))
  check_reference_is_free(access.own_parties(db, desk, saved.night), id, details.reference)
  db.parties.put(id, row_for(desk, saved.night, details))
  details
}

export mutation remove(user: User, edit db: State, now: Now, seen: Seen<ListedParty>) {
  desk = access.desk_of(db, user)
  id = seen.value.id
  saved = unplaced(db, desk, id, now)
  seen.check_unchanged(ListedParty { id, details: access.read_party(desk, saved) })
  db.parties.remove(id)
}

// Returns one of tonight's parties, if no request or confirmation stands for it.
pub fn unplaced(db: State, desk: Desk, id: Str, now: Moment) -> Party {
  saved = access.own_party(db, desk, id)
  db.check_is_tonight(saved.night, now)
  if db.has_placement(id) {
    fail calls.invalid(
      "A hotel has already been asked to take that party. Withdraw or cancel that first."
    )
  }

  saved
}

fn row_for(desk: Desk, night: Date, details: PartyDetails) -> Party {
  PartyDetails { reference, need, note } = details
  Party {
    night,
    hotel_id: desk.hotel_id,
    need,
    guests: Private(desk.hotel_id, Guests { reference, note }),
  }
}

// If two clerks could both list a booking, it might be sent to two hotels.
fn check_reference_is_free(listed: [ListedParty], id: Str, reference: Str) {
  // An earlier release may have saved two that now count as the same, and each can keep its own.
  if listed.any(it => it.id == id and it.details.reference == reference) { return }

  wanted = spelling.key(reference)
  for other in listed {
    if other.id != id and spelling.key(other.details.reference) == wanted {
      fail calls.invalid("That reference is already on tonight's list.", field: "reference")
    }
  }
}
