// Which hotels have someone who could answer a request. Who is disabled is in the accounts, which
// aren't part of the State, so a query gets them from the database and a change from its `tx`.
import server/members { Members }
import ./state { State }

pub fn attended_hotels(db: State, accounts: Members) -> Set<Text> {
  claim every hotel_id: Text { result.has(hotel_id) == is_attended(db, accounts, hotel_id) }

  seats = db.desks.all().to_list().filter(seat => accounts.get(seat.0)?.disabled == false)
  Set.of(seats.map(seat => seat.1))
}

// Someone who isn't disabled is at the hotel's desk.
pub spec fn is_attended(db: State, accounts: Members, hotel_id: Str) -> Bool {
  any user_id: Text {
    db.desks.row(user_id) == hotel_id
      and accounts.get(user_id) is some(clerk)
      and not clerk.disabled
  }
}
