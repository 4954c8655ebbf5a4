// What the sending desk sees: its parties, and where each is going or could go.
import calls { CallError }
import time { Date }
import server/backend { Now, Request, User }
import server/members { Members }
import ../share/city { City }
import ./access
import ./board { Listing }
import ./overflow_spec { has_rooms_and_access, is_right_overflow }
import ./rearranger { Finding }
import ./shown_placements { ShownPlacement }
import ./state { are_as_saved, database, State }
import ./suggestions { Situation, ToPlace }

// A `fuller` plan has the parties of `to_place`, in the same order. `sent` has only the placements
// that stand.
pub data Overflow {
  hotel_id: Text,
  night: Date,
  city: City,
  other_hotels: List<Listing>,
  to_place: List<ToPlace>,
  fuller: Finding<List<ToPlace>>,
  sent: List<ShownPlacement>,
}

export query tonight(user: User, request: Request, now: Now) -> Overflow {
  // What's proved of shown_to is true of the very answer or refusal that's sent.
  claim before shown_to(asker, db, accounts, at) {
    identical(asker, user) and at == now and are_as_saved(db, accounts)
  }

  claim if succeeds {
    any shown_to returned answer { identical(answer, result) }
  }

  claim if fails CallError(sent) {
    any shown_to failed refusal { identical(refusal, sent) }
  }

  accounts = database.members()
  database.read(request, db => shown_to(user, db, accounts, now))
}

pub fn shown_to(user: User, db: State, accounts: Members, now: Moment) -> Overflow {
  claim if succeeds {
    db.desks.row(user.id) is some(our_id)
      and result.night == db.night_at(now)
      and is_right_overflow(result, Situation { db, accounts, our_id, night: result.night })
  }

  // Nobody is shown a hotel that lacks their rooms, or that has only stairs.
  claim if succeeds {
    every item in result.to_place { has_rooms_and_access(item, db, result.night) }
  }

  (desk, night) = (access.desk_of(db, user), db.night_at(now))
  sent_rows = access.own_placements(db, desk, :sender, night)
  sent = sent_rows.map(row => row.1)
  other_hotels = board.listings(db, accounts, night).filter(it => it.hotel_id != desk.hotel_id)
  listed = access.own_parties(db, desk, night)
  situation = Situation { db, accounts, our_id: desk.hotel_id, night }
  attended = other_hotels.filter(it => it.is_attended)
  (to_place, fuller) = suggestions.for_parties(listed, attended, sent, situation)
  Overflow {
    hotel_id: desk.hotel_id,
    night,
    city: db.city,
    to_place,
    fuller,
    other_hotels,
    sent: shown_placements.show_all(db, desk, sent_rows.filter(row => row.1.status.stands())),
  }
}
