// A month's confirmed placements, for hotels to settle up by.
import fields
import time { Date, YearMonth }
import server/backend { Now, User }
import ../share/rooms { Money }
import ../share/status { Side }
import ./access
import ./shown_placements { ShownPlacement }
import ./state { State }

// `side` is ours, and `hotel` is the other one.
pub data Entry {
  id: Text,
  night: Date,
  side: Side,
  hotel: Text,
  reference: Text,
  rooms: Int,
  charge: Money,
  taxi_fare: Money,
}

// `net` is above zero if they owe us.
pub data Balance { hotel: Text, we_owe: Money, they_owe: Money, net: Money }

pub Entry is fields.Fields
pub Balance is fields.Fields

pub data Statement {
  month: YearMonth,
  currency: Text,
  entries: List<Entry>,
  balances: List<Balance>,
}

// With no month, it gives the one that tonight is in.
export query statement(user: User, db: State, now: Now, wanted: YearMonth?) -> Statement {
  desk = access.desk_of(db, user)
  month = wanted else db.night_at(now).year_month()
  var entries = List<Entry>()
  for night in month.first_day().through(month.last_day()) {
    for side in Side.all {
      for placement in shown_placements.on_night(db, desk, side, night) {
        if placement.status.holds_rooms() { entries.push(entry_for(placement, side)) }
      }
    }
  }

  Statement { month, currency: db.city.currency, balances: balances_for(entries), entries }
}

fn entry_for(placement: ShownPlacement, side: Side) -> Entry {
  Entry {
    id: placement.id,
    night: placement.night,
    side,
    hotel: if side is :sender { placement.receiver.name } else { placement.sender.name },
    reference: placement.party.reference,
    rooms: placement.party.need.rooms,
    charge: placement.price.rate * placement.party.need.rooms,
    taxi_fare: placement.price.taxi_fare,
  }
}

// A fare goes to the driver, so hotels owe each other only for rooms.
fn balances_for(entries: [Entry]) -> List<Balance> {
  var balances = Map<Text, Balance>()
  for entry in entries {
    edit balance = balances.get_or_insert(entry.hotel, Balance {
      hotel: entry.hotel,
      we_owe: 0,
      they_owe: 0,
      net: 0,
    })

    if entry.side is :sender {
      balance.we_owe += entry.charge
    } else {
      balance.they_owe += entry.charge
    }

    balance.net = balance.they_owe - balance.we_owe
  }

  balances.values()
}
