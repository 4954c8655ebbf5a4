// What every desk sees: each hotel's spare rooms for tonight.
import calls { CallError }
import time { Date }
import server/backend { Now, Request, User }
import server/members { Members }
import ../share/city { City }
import ../share/hotel { Hotel }
import ../share/rooms { Posting, Space }
import ./access
import ./attendance
import ./hotels { ListedHotel }
import ./state { are_as_saved, database, State }

pub data Listing {
  key hotel_id: Text,
  hotel: Hotel,
  posting: Posting,
  posted_at: Moment,
  left: Space,
  is_attended: Bool,
}

pub data Board {
  night: Date,
  city: City,
  our_hotel_id: Text?,
  listings: List<Listing>,
  not_posted: List<ListedHotel>,
}

// Gives none to someone who is still waiting for a desk.
export query tonight(user: User, request: Request, now: Now) -> Board? {
  // What's proved of shown_to is true of the very answer that's sent.
  claim before shown_to(asker, db, accounts, at) {
    identical(asker, user) and at == now and are_as_saved(db, accounts)
  }

  claim if succeeds {
    any shown_to returned answer { identical(answer, result) }
  }

  claim never fails CallError(_)

  accounts = database.members()
  database.read(request, db => shown_to(user, db, accounts, now))
}

pub fn shown_to(user: User, db: State, accounts: Members, now: Moment) -> Board? {
  if not access.may_see_board(db, user) { return none }
  night = db.night_at(now)

  attended = attendance.attended_hotels(db, accounts)
  Board {
    night,
    city: db.city,
    our_hotel_id: access.find_desk(db, user)?.hotel_id,
    listings: listings(db, accounts, night),
    not_posted: hotels.by_name(db)
      .filter(it => attended.has(it.id) and not db.offers.has((night, it.id))),
  }
}

// The hotels that have posted for a night, in the order of their names.
pub fn listings(db: State, accounts: Members, night: Date) -> List<Listing> {
  claim every listing in result { is_true_listing(listing, db, night) }
  claim every listing in result {
    listing.is_attended == attendance.is_attended(db, accounts, listing.hotel_id)
  }

  claim every id: Text {
    if db.hotels.row(id) is not none and db.offers.row((night, id)) is not none {
      any listing in result { listing.hotel_id == id }
    }
  }

  claim result.all_distinct(it => it.hotel_id)

  attended = attendance.attended_hotels(db, accounts)
  hotels.by_name(db).filter_map(listed => {
    offer = try db.offers.get((night, listed.id))
    some(Listing {
      hotel_id: listed.id,
      hotel: listed.hotel,
      posting: offer.posting,
      posted_at: offer.posted_at,
      left: offer.left(),
      is_attended: attended.has(listed.id),
    })
  })
}

// It has that hotel's own name and posting, and the rooms that it hasn't confirmed.
pub spec fn is_true_listing(listing: Listing, db: State, night: Date) -> Bool {
  offer = db.offers.row((night, listing.hotel_id)) else return false
  rooms_left = offer.posting.rooms - offer.taken.rooms
  db.hotels.row(listing.hotel_id) == listing.hotel
    and listing.posting == offer.posting
    and listing.left.rooms == rooms_left
    and listing.left.step_free == min(offer.posting.step_free - offer.taken.step_free, rooms_left)
}
