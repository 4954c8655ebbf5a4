// What the sending desk sees: its parties, and where each is going or could go.
import time { Date }
import server/backend { Now, User }
import ../share/party { ListedParty }
import ./access
import ./state { State }

pub data Overflow { night: Date, to_place: List<ListedParty> }

export query tonight(user: User, db: State, now: Now) -> Overflow {
  night = db.night_at(now)
  Overflow { night, to_place: access.own_parties(db, access.desk_of(db, user), night) }
}
