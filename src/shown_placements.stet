// A placement as its two desks see it.
import time { Date }
import ../share/hotel { Hotel }
import ../share/party { PartyDetails }
import ../share/rooms { Price }
import ../share/status { Side, Status }
import ./access { Desk }
import ./account
import ./rows { Placement }
import ./state { State }

pub data ShownStep { status: Status, name: Text, at: Moment, message: Text }

// `shortage` says why a request no longer fits, if its rooms have gone since it was made.
pub data ShownPlacement {
  key id: Text,
  night: Date,
  status: Status,
  party: PartyDetails,
  sender: Hotel,
  receiver_id: Text,
  receiver: Hotel,
  price: Price,
  history: List<ShownStep>,
  shortage: Text?,
  extra_step_free: Int,
}

pub fn show_all(db: State, desk: Desk, rows: [(Text, Placement)]) -> List<ShownPlacement> {
  rows.map(((id, saved)) => show(db, desk, id, saved))
}

pub fn show(db: State, desk: Desk, id: Str, saved: Placement) -> ShownPlacement {
  offer = db.offer_for(saved)
  ShownPlacement {
    id,
    night: saved.night,
    status: saved.status,
    party: access.read_placed_party(desk, saved),
    sender: db.hotel(saved.sender_id),
    receiver_id: saved.receiver_id,
    receiver: db.hotel(saved.receiver_id),
    price: saved.price,
    history: saved.history.map(step => ShownStep {
      status: step.status,
      name: account.name_of(db, step.user_id),
      at: step.at,
      message: step.message,
    }),
    shortage: if saved.status is :requested { offer.left().shortage(saved.need) } else { none },
    extra_step_free: saved.extra_step_free,
  }
}
