// The city's time zone and currency, which coordinators set.
import calls { Edit }
import time { Date }
import tzdata
import server/backend { Now, Staff }
import ../share/city { City }
import ./nights
import ./state { State }

export query current(_: Staff, db: State) -> City { db.city }

// A query that takes no `db` would be run again every two seconds.
export query time_zones(_: Staff, _db: State) -> List<Text> { tzdata.names() }

// allow(mass-assignment): a coordinator sets all of the settings.
export mutation update(_: Staff, edit db: State, now: Now, change: Edit<City>) -> City {
  claim if succeeds and (old db).is_valid() {
    keeps_nights(old db, (old db).night_at(now), db.night_at(now))
  }

  wanted = change.over(db.city)
  check_time_zone(db, wanted.time_zone, now)
  check_currency(db, wanted.currency)
  db.city = wanted
  wanted
}

// A zone in which it's another night would sweep away tonight's board, or bring back an old one.
fn check_time_zone(db: State, time_zone: Str, now: Moment) {
  if tzdata.load(time_zone) is none {
    fail calls.invalid("Choose a time zone from the list.", field: "time_zone")
  }

  (here, there) = (db.night_at(now), nights.night_at(now, time_zone))

  // Two zones can be over a day apart, and then there's a night between.
  crossed = if here < there { here.through(there) } else { there.through(here) }
  if here != there and crossed.any(night => is_in_use(db, night)) {
    fail calls.invalid(
      "It's another night there now. Try again when it's the same in both zones.",
      field: "time_zone",
    )
  }
}

fn is_in_use(db: State, night: Date) -> Bool {
  claim if db.is_valid() and has_rows(db, night) { result }

  db.hotels.all().keys().any(id => {
    db.offers.has((night, id)) or db.parties.count_by(it => it.listed, (id, night)) > 0
  })
}

fn check_currency(db: State, currency: Str) {
  if currency != db.city.currency and db.placements.size() > 0 {
    fail calls.invalid(
      "Placements have been priced in {db.city.currency}, so that has to stay.",
      field: "currency",
    )
  }
}

// ## What the claims mean

// If tonight moves from `here` to `there`, no night that has rows ends, and none is no longer over.
spec fn keeps_nights(db: State, here: Date, there: Date) -> Bool {
  every night: Date {
    if has_rows(db, night) { (night < here) == (night < there) }
  }
}

spec fn has_rows(db: State, night: Date) -> Bool {
  (any hotel_id: Text { db.offers.row((night, hotel_id)) is not none })
    or any id: Text { db.parties.row(id)?.night == night }
}
