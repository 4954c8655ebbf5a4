// A desk's own spare rooms.
import calls { Edit }
import time { Date }
import server/backend { Now, User }
import ../share/city { City }
import ../share/rooms { Posting, Space }
import ./access
import ./rows { Offer }
import ./shown_placements { ShownPlacement }
import ./state { State }

pub data OurRooms {
  hotel_id: Text,
  night: Date,
  city: City,
  posting: Posting?,
  left: Space,
  received: List<ShownPlacement>,
}

export query ours(user: User, db: State, now: Now) -> OurRooms {
  desk = access.desk_of(db, user)
  night = db.night_at(now)
  offer = db.offers.get((night, desk.hotel_id))
  OurRooms {
    hotel_id: desk.hotel_id,
    night,
    city: db.city,
    posting: offer?.posting,
    left: offer?.left() else Space {},
    received: shown_placements.show_all(
      db,
      desk,
      access.own_placements(db, desk, :receiver, night),
    ),
  }
}

// `hotel_id` and `night` are what the form was for. A first posting's change starts from none.
export mutation post(
  user: User,
  edit db: State,
  now: Now,
  hotel_id: Text,
  night: Date,
  change: Edit<Posting?>,
) -> Posting? {
  desk = access.desk_at(db, user, hotel_id)
  db.check_is_tonight(night, now)
  saved = db.offers.get((night, desk.hotel_id))
  posting = change.over(saved?.posting) else fail calls.invalid("Say how many rooms you can spare.")
  taken = saved?.taken else Space {}
  check_covers(posting, taken)
  db.offers.put((night, desk.hotel_id), Offer { posting, posted_at: now, taken })
  posting
}

fn check_covers(posting: Posting, taken: Space) {
  if posting.rooms < taken.rooms {
    fail calls.invalid(
      "You've already confirmed {taken.rooms}, so you can't post fewer.",
      field: "rooms",
    )
  }

  if posting.step_free < taken.step_free {
    fail calls.invalid(
      "You've already confirmed {taken.step_free} step-free, so you can't post fewer.",
      field: "step_free",
    )
  }

  // Otherwise the board would offer, as step-free, rooms that those guests are in.
  if posting.space().ordinary() < taken.ordinary() {
    ordinary = taken.ordinary().with_noun("ordinary room", "ordinary rooms")
    fail calls.invalid(
      "You've already confirmed {ordinary}, so at most {posting.rooms - taken.ordinary()} can be step-free.",
      field: "step_free",
    )
  }
}
