// The coordinators' list of the hotels that take part.
import calls { Edit }
import unicode
import server/backend { Staff, Tx }
import ../share/hotel { Hotel }
import ./spelling
import ./state { State }

pub data ListedHotel { key id: Text, hotel: Hotel }

export query list(_: Staff, db: State) -> List<ListedHotel> { by_name(db) }

pub fn by_name(db: State) -> List<ListedHotel> {
  claim every listed in result { db.hotels.row(listed.id) == listed.hotel }
  claim every id: Text {
    if db.hotels.row(id) is not none {
      any listed in result { listed.id == id }
    }
  }

  claim result.all_distinct(it => it.id)

  listed = db.hotels.all().to_list().map(((id, hotel)) => ListedHotel { id, hotel })
  listed.sorted_by(it => unicode.name_key(it.hotel.name))
}

// allow(mass-assignment): a coordinator sets all of a hotel's details.
export mutation add(_: Staff, edit db: State, edit tx: Tx, hotel: Hotel) -> Text {
  id = tx.new_id()
  check_name_is_free(db, id, hotel.name)
  db.hotels.insert(id, hotel)
  id
}

// allow(mass-assignment): a coordinator sets all of a hotel's details.
export mutation update(_: Staff, edit db: State, id: Text, change: Edit<Hotel>) -> Hotel {
  saved = db.hotels.get(id) else fail calls.not_found("There's no such hotel.")
  hotel = change.over(saved)
  check_name_is_free(db, id, hotel.name)
  db.hotels.put(id, hotel)
  hotel
}

// Desks and taxi drivers tell hotels apart by their names.
fn check_name_is_free(db: State, id: Str, name: Str) {
  // An earlier release may have saved two that now count as the same, and each can keep its own.
  if db.hotels.get(id)?.name == name { return }

  for row in db.hotels.all() {
    if row.key() != id and spelling.key(row.value().name) == spelling.key(name) {
      fail calls.invalid("Another hotel already has that name.", field: "name")
    }
  }
}
