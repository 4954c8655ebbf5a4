// Who may see and do what. Queries and mutations get their rows from these functions, and don't
// test the user themselves.
import calls
import time { Date }
import server/backend { User }
import server/private_rows
import ../share/party { ListedParty, PartyDetails }
import ../share/status { Side, Status }
import ./roles { Role }
import ./rows { Party, Placement }
import ./state { State }

pub fn is_coordinator(user: User) -> Bool { user.role >= Role.coordinator.rank() }
pub fn is_admin(user: User) -> Bool { user.role >= Role.admin.rank() }

// The desk that a caller works at. Only this module can make one, so no export can act for
// another hotel.
pub check Desk { pub readonly hotel_id: Text }

pub fn find_desk(db: State, user: User) -> Desk? {
  claim result?.hotel_id == db.desks.row(user.id)

  Desk { hotel_id: try db.desks.get(user.id) }
}

pub fn desk_of(db: State, user: User) -> Desk {
  find_desk(db, user)
    else fail calls.forbidden("You aren't at a hotel's desk. A coordinator can put you at one.")
}

pub fn may_see_board(db: State, user: User) -> Bool {
  is_coordinator(user) or find_desk(db, user) is not none
}

// ## Parties

// Another hotel's party gets the same answer as one that doesn't exist.
pub fn own_party(db: State, desk: Desk, id: Str) -> Party {
  if db.parties.get(id) is some(saved) and saved.hotel_id == desk.hotel_id { return saved }
  fail calls.not_found("That party is no longer on your list.")
}

// The desk's parties, in the order that they were listed.
pub fn own_parties(db: State, desk: Desk, night: Date) -> List<ListedParty> {
  var listed = List<ListedParty>()
  for row in db.parties.all_with_key(it => it.listed, (desk.hotel_id, night)) {
    listed.push(ListedParty { id: row.key(), details: read_party(desk, row.value()) })
  }

  listed
}

pub fn read_party(desk: Desk, saved: Party) -> PartyDetails {
  claim succeeds == (saved.guests.owner == desk.hotel_id)

  guests = saved.guests.read(private_rows.read_as(desk.hotel_id)) else fail calls.not_found()
  PartyDetails { reference: guests.reference, need: saved.need, note: guests.note }
}

// ## Placements

// Only its two hotels can tell that a placement exists.
pub fn own_placement(db: State, desk: Desk, id: Str) -> Placement {
  if db.placements.get(id) is some(saved) and is_involved(desk, saved) { return saved }
  fail calls.not_found("There's no such placement.")
}

// The placements that the desk sent, or else received, on one night. They're by id, oldest first.
pub fn own_placements(db: State, desk: Desk, side: Side, night: Date) -> Map<Text, Placement> {
  var found = db.placements.all_with_key(it => it.hotel, (desk.hotel_id, night)).to_map()
  found.retain((_, placement) => placement.hotel_on(side) == desk.hotel_id)
  found
}

pub fn placement_to_move(db: State, desk: Desk, id: Str, to: Status) -> Placement {
  saved = own_placement(db, desk, id)
  if saved.hotel_on(to.set_by()) == desk.hotel_id { return saved }
  fail calls.forbidden(match to.set_by() {
    :sender => "Only the sending hotel can do that."
    :receiver => "Only the receiving hotel can do that."
  })
}

pub fn read_placed_party(desk: Desk, saved: Placement) -> PartyDetails {
  claim if succeeds {
    desk.hotel_id == saved.sender_id or desk.hotel_id == saved.receiver_id
  }

  if not is_involved(desk, saved) { fail calls.not_found() }
  guests = saved.guests.read(private_rows.read_as(saved.sender_id)) else fail calls.not_found()
  PartyDetails { reference: guests.reference, need: saved.need, note: guests.note }
}

fn is_involved(desk: Desk, saved: Placement) -> Bool {
  desk.hotel_id == saved.sender_id or desk.hotel_id == saved.receiver_id
}
