// The city's time zone and currency, which coordinators set.
import calls { Edit }
import tzdata
import server/backend { Staff }
import ../share/city { City }
import ./state { State }

export query current(_: Staff, db: State) -> City { db.city }

// A query that takes no `db` would be run again every two seconds.
export query time_zones(_: Staff, _db: State) -> List<Text> { tzdata.names() }

// allow(mass-assignment): a coordinator sets all of the settings.
export mutation update(_: Staff, edit db: State, change: Edit<City>) -> City {
  wanted = change.over(db.city)
  if tzdata.load(wanted.time_zone) is none {
    fail calls.invalid("Choose a time zone from the list.", field: "time_zone")
  }

  if wanted.currency != db.city.currency and db.placements.size() > 0 {
    fail calls.invalid(
      "Placements have been priced in {db.city.currency}, so that has to stay.",
      field: "currency",
    )
  }

  db.city = wanted
  wanted
}
