// Who may see and do what. Queries and mutations get their rows from these functions, and don't
// test the user themselves.
import calls
import server/backend { User }
import ./roles { Role }
import ./state { State }

pub fn is_coordinator(user: User) -> Bool { user.role >= Role.coordinator.rank() }
pub fn is_admin(user: User) -> Bool { user.role >= Role.admin.rank() }

// The desk that a caller works at. Only this module can make one, so no export can act for
// another hotel.
pub check Desk { pub readonly hotel_id: Text }

pub fn find_desk(db: State, user: User) -> Desk? {
  claim result?.hotel_id == db.desks.row(user.id)

  Desk { hotel_id: try db.desks.get(user.id) }
}

pub fn desk(db: State, user: User) -> Desk {
  find_desk(db, user)
    else fail calls.forbidden("You aren't at a hotel's desk. A coordinator can put you at one.")
}
