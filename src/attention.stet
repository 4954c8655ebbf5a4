// How much is waiting for a desk, which every screen shows.
import server/backend { Now, User }
import ./access
import ./sent_requests
import ./state { State }

pub data Counts { parties_to_place: Int = 0, requests_to_answer: Int = 0 }

export query counts(user: User, db: State, now: Now) -> Counts {
  desk = access.find_desk(db, user) else return Counts {}
  night = db.night_at(now)
  sent = access.own_placements(db, desk, :sender, night).map(row => row.1)
  received = access.own_placements(db, desk, :receiver, night)
  listed = access.own_parties(db, desk, night)
  Counts {
    parties_to_place: sent_requests.unplaced_parties(listed, sent).size,
    requests_to_answer: received.count(row => row.1.status is :requested),
  }
}
