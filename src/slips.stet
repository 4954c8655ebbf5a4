// The slip that guests take with them to the other hotel.
import calls
import server/backend { User }
import ./access
import ./shown_placements { ShownPlacement }
import ./state { State }

export query for_placement(user: User, db: State, id: Text) -> ShownPlacement {
  desk = access.desk_of(db, user)
  saved = access.own_placement(db, desk, id)
  if not saved.status.holds_rooms() {
    fail calls.not_found("That placement isn't confirmed, so it has no slip.")
  }

  shown_placements.show(db, desk, id, saved)
}
