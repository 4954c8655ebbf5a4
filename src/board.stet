// What every desk sees: each hotel's spare rooms for tonight.
import time { Date }
import server/backend { Now, User }
import ../share/city { City }
import ../share/hotel { Hotel }
import ../share/rooms { Posting, Space }
import ./access
import ./hotels { ListedHotel }
import ./state { State }

pub data Listing {
  key hotel_id: Text,
  hotel: Hotel,
  posting: Posting,
  posted_at: Moment,
  left: Space,
}

pub data Board {
  night: Date,
  city: City,
  our_hotel_id: Text?,
  listings: List<Listing>,
  not_posted: List<ListedHotel>,
}

// Gives none to someone who is still waiting for a desk.
export query tonight(user: User, db: State, now: Now) -> Board? {
  if not access.may_see_board(db, user) { return none }
  night = db.night_at(now)

  // A hotel with nobody at its desk has left the board, or hasn't started yet.
  staffed = Set.of(db.desks.all().values())
  Board {
    night,
    city: db.city,
    our_hotel_id: access.find_desk(db, user)?.hotel_id,
    listings: listings(db, night),
    not_posted: hotels.by_name(db)
      .filter(it => staffed.has(it.id) and not db.offers.has((night, it.id))),
  }
}

// The hotels that have posted for a night, in the order of their names.
pub fn listings(db: State, night: Date) -> List<Listing> {
  hotels.by_name(db).filter_map(listed => {
    offer = try db.offers.get((night, listed.id))
    some(Listing {
      hotel_id: listed.id,
      hotel: listed.hotel,
      posting: offer.posting,
      posted_at: offer.posted_at,
      left: offer.left(),
    })
  })
}
