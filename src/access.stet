// Who may see and do what. Queries and mutations get their rows from these functions, and don't
// test the user themselves.
import calls
import time { Date }
import server/backend { User }
import server/private_rows
import ../share/party { ListedParty, PartyDetails }
import ../share/status { Side, Status }
import ./roles { Role }
import ./rows { Party, Placement }
import ./state { State }

pub fn is_coordinator(user: User) -> Bool { user.role >= Role.coordinator.rank() }
pub fn is_admin(user: User) -> Bool { user.role >= Role.admin.rank() }

// The desk that a caller works at. Only this module can make one, so no export can act for
// another hotel.
pub check Desk { pub readonly hotel_id: Text }

pub fn find_desk(db: State, user: User) -> Desk? {
  claim result?.hotel_id == db.desks.row(user.id)

  Desk { hotel_id: try db.desks.get(user.id) }
}

pub fn desk_of(db: State, user: User) -> Desk {
  find_desk(db, user)
    else fail calls.forbidden("You aren't at a hotel's desk. A coordinator can put you at one.")
}

// For a change that names no saved row. The clerk may have been moved since they opened its form.
pub fn desk_at(db: State, user: User, hotel_id: Str) -> Desk {
  claim if succeeds {
    result.hotel_id == hotel_id and db.desks.row(user.id) == hotel_id
  }

  desk = desk_of(db, user)
  if desk.hotel_id != hotel_id {
    fail calls.forbidden("You're at another hotel's desk now, so that wasn't saved.")
  }

  desk
}

pub fn may_see_board(db: State, user: User) -> Bool {
  is_coordinator(user) or find_desk(db, user) is not none
}

// ## Parties

// Another hotel's party gets the same answer as one that doesn't exist.
pub fn find_party(db: State, desk: Desk, id: Str) -> Party? {
  if db.parties.get(id) is some(saved) and saved.hotel_id == desk.hotel_id { return saved }
  none
}

pub fn own_party(db: State, desk: Desk, id: Str) -> Party {
  find_party(db, desk, id) else fail calls.not_found("That party is no longer on your list.")
}

// The desk's parties, in the order that they were listed.
pub fn own_parties(db: State, desk: Desk, night: Date) -> List<ListedParty> {
  claim if succeeds { are_parties_of(result, db, desk.hotel_id, night) }

  party_rows(db, desk, night)
    .map(((id, party)) => ListedParty { id, details: read_party(desk, party) })
}

fn party_rows(db: State, desk: Desk, night: Date) -> List<(Text, Party)> {
  claim identical(result, parties_of(db, desk.hotel_id, night))

  found = db.parties.all_with_key(it => it.listed, (desk.hotel_id, night)).to_list()
  proof same_members_sorted(found, parties_of(db, desk.hotel_id, night), (a, b) => a.0 < b.0)
  found
}

// This looks at every row, where the code trusts an index.
pub spec fn parties_of(db: State, hotel_id: Str, night: Date) -> [(Text, Party)] {
  db.parties.entries().filter(row => row.1.hotel_id == hotel_id and row.1.night == night)
}

pub spec fn are_parties_of(listed: [ListedParty], db: State, hotel_id: Str, night: Date) -> Bool {
  saved = parties_of(db, hotel_id, night)
  listed.size == saved.size and every i, (id, party) in saved {
    listed[i].id == id and listed[i].details.need == party.need
  }
}

pub fn read_party(desk: Desk, saved: Party) -> PartyDetails {
  claim succeeds == (saved.guests.owner == desk.hotel_id)

  guests = saved.guests.read(private_rows.read_as(desk.hotel_id)) else fail calls.not_found()
  PartyDetails { reference: guests.reference, need: saved.need, note: guests.note }
}

// ## Placements

// Only its two hotels can tell that a placement exists.
pub fn own_placement(db: State, desk: Desk, id: Str) -> Placement {
  if db.placements.get(id) is some(saved) and is_involved(desk, saved) { return saved }
  fail calls.not_found("There's no such placement.")
}

// The placements that the desk sent, or else received, on one night, each with its id. The oldest
// is first.
pub fn own_placements(db: State, desk: Desk, side: Side, night: Date) -> List<(Text, Placement)> {
  claim identical(result, placements_of(db, desk.hotel_id, side, night))

  both_sides = db.placements.all_with_key(it => it.hotel, (desk.hotel_id, night)).to_list()
  found = both_sides.filter(row => row.1.hotel_on(side) == desk.hotel_id)
  spec wanted = placements_of(db, desk.hotel_id, side, night)
  prove every row in wanted {
    any other in both_sides { other.0 == row.0 }
  }

  prove every row in wanted {
    any other in both_sides { identical(other, row) }
  }

  proof same_members_sorted(found, wanted, (a, b) => a.0 < b.0)
  found
}

pub spec fn placements_of(
  db: State,
  hotel_id: Str,
  side: Side,
  night: Date,
) -> [(Text, Placement)] {
  db.placements.entries().filter(row => {
    row.1.night == night
      and hotel_id == if side is :sender { row.1.sender_id } else { row.1.receiver_id }
  })
}

pub fn placement_to_move(db: State, desk: Desk, id: Str, to: Status) -> Placement {
  saved = own_placement(db, desk, id)
  if saved.hotel_on(to.set_by()) == desk.hotel_id { return saved }
  fail calls.forbidden(match to.set_by() {
    :sender => "Only the sending hotel can do that."
    :receiver => "Only the receiving hotel can do that."
  })
}

pub fn read_placed_party(desk: Desk, saved: Placement) -> PartyDetails {
  claim if succeeds {
    desk.hotel_id == saved.sender_id or desk.hotel_id == saved.receiver_id
  }

  if not is_involved(desk, saved) { fail calls.not_found() }
  guests = saved.guests.read(private_rows.read_as(saved.sender_id)) else fail calls.not_found()
  PartyDetails { reference: guests.reference, need: saved.need, note: guests.note }
}

fn is_involved(desk: Desk, saved: Placement) -> Bool {
  desk.hotel_id == saved.sender_id or desk.hotel_id == saved.receiver_id
}
