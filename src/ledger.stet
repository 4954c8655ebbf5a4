// A month's confirmed placements, for hotels to settle up by, and those that were then canceled.
import fields
import time { Date, YearMonth }
import server/backend { Now, User }
import ../share/rooms { Money }
import ../share/status { Side }
import ./access { Desk }
import ./account
import ./ledger_proof {
  are_stays_among, are_stays_during, are_stays_on, one_more_night, own_rows_are_enough, same_nights,
  split_loses_no_line,
}
import ./ledger_spec {
  are_balances_of, charged, is_balance_of, is_in, is_latest_first, is_right_statement,
}
import ./rows { Placement }
import ./state { State }

// Who canceled a placement, and when.
pub data Cancellation { name: Text, at: Moment }

// One stay's line. `side` is ours, and the hotel is the other one. If there's a cancellation, the
// charge was dropped.
pub data Entry {
  id: Text,
  night: Date,
  side: Side,
  hotel_id: Text,
  hotel: Text,
  reference: Text,
  rooms: Int,
  charge: Money,
  taxi_fare: Money,
  cancellation: Cancellation?,
}

// `net` is above zero if they owe us.
pub data Balance { hotel_id: Text, hotel: Text, we_owe: Money, they_owe: Money, net: Money }

pub Cancellation is fields.Fields
pub Entry is fields.Fields
pub Balance is fields.Fields

// A stay is a placement that was ever confirmed. `entries` has those that are charged, and
// `canceled` the rest. The balances add up only the first.
pub data Statement {
  month: YearMonth,
  currency: Text,
  time_zone: Text,
  entries: List<Entry>,
  balances: List<Balance>,
  canceled: List<Entry>,
}

// With no month, it gives the one that tonight is in.
export query statement(user: User, db: State, now: Now, wanted: YearMonth?) -> Statement {
  claim if succeeds { result.month == (wanted else db.night_at(now).year_month()) }
  claim if succeeds {
    db.desks.row(user.id) is some(our_id) and is_right_statement(result, db, our_id)
  }

  desk = access.desk_of(db, user)
  month = wanted else db.night_at(now).year_month()
  nights = nights_of(month)
  stays = stays_during(db, desk, nights)
  entries = stays.filter(it => it.cancellation is none)
  canceled = latest_first(stays.filter(it => it.cancellation is not none))
  proof same_nights(db.placements.entries(), nights, month)
  proof split_loses_no_line(stays, canceled)
  Statement {
    month,
    currency: db.city.currency,
    time_zone: db.city.time_zone,
    balances: balances_for(entries),
    entries,
    canceled,
  }
}

fn latest_first(canceled: [Entry]) -> List<Entry> {
  proved require every entry in canceled { entry.cancellation is not none }
  claim is_permutation(result, canceled) and is_latest_first(result)

  canceled.sorted_by(it => it.cancellation?.at else panic("each was canceled")).reversed()
}

fn nights_of(month: YearMonth) -> List<Date> {
  claim every night: Date { result.has(night) == is_in(night, month) }
  claim result.all_distinct(it => it)

  month.first_day().through(month.last_day())
}

// A line for each of the desk's placements on those nights that was ever confirmed, whether it's
// charged or was canceled.
fn stays_during(db: State, desk: Desk, nights: [Date]) -> List<Entry> {
  proved require nights.all_distinct(it => it)
  claim if succeeds { are_stays_during(result, db, desk.hotel_id, nights) }

  var stays = List<Entry>()
  for done, night in nights {
    invariant are_stays_during(stays, db, desk.hotel_id, nights[..done])

    (sent, received) = (stays_on(db, desk, :sender, night), stays_on(db, desk, :receiver, night))
    proof one_more_night(stays, sent, received, db, desk.hotel_id, nights, done)
    stays += sent + received
  }

  stays
}

fn stays_on(db: State, desk: Desk, side: Side, night: Date) -> List<Entry> {
  claim if succeeds { are_stays_on(result, db, desk.hotel_id, side, night) }

  placements = access.own_placements(db, desk, side, night)
  var stays = List<Entry>()
  for done, (id, placement) in placements {
    invariant are_stays_among(stays, placements[..done], db, desk.hotel_id, side, night)

    if placement.status.holds_rooms() or placement.status is :canceled {
      stays.push(entry_for(db, desk, side, id, placement))
    }
  }

  proof own_rows_are_enough(stays, db, desk.hotel_id, side, night)
  stays
}

fn entry_for(db: State, desk: Desk, side: Side, id: Str, placement: Placement) -> Entry {
  hotel_id = if side is :sender { placement.receiver_id } else { placement.sender_id }
  Entry {
    id,
    night: placement.night,
    side,
    hotel_id,
    hotel: db.hotel(hotel_id).name,
    reference: access.read_placed_party(desk, placement).reference,
    rooms: placement.need.rooms,
    charge: placement.price.rate * placement.need.rooms,
    taxi_fare: placement.price.taxi_fare,
    cancellation: cancellation_of(db, placement),
  }
}

fn cancellation_of(db: State, placement: Placement) -> Cancellation? {
  if placement.status is not :canceled { return none }
  step = placement.history.last() else panic("a history has each step")
  Cancellation { name: account.name_of(db, step.user_id), at: step.at }
}

// A fare goes to the driver, so hotels owe each other only for rooms.
fn balances_for(entries: [Entry]) -> List<Balance> {
  claim are_balances_of(result, entries)

  var balances = Map<Text, Balance>()
  for done, entry in entries {
    invariant every id, it in balances { it.hotel_id == id and is_balance_of(it, entries[..done]) }
    invariant every it in entries[..done] { balances.has(it.hotel_id) }
    invariant every id: Text {
      balances.has(id)
        or (charged(entries[..done], :sender, id) == 0
          and charged(entries[..done], :receiver, id) == 0)
    }

    edit balance = balances.get_or_insert(entry.hotel_id, Balance {
      hotel_id: entry.hotel_id,
      hotel: entry.hotel,
      we_owe: 0,
      they_owe: 0,
      net: 0,
    })

    if entry.side is :sender {
      balance.we_owe += entry.charge
    } else {
      balance.they_owe += entry.charge
    }

    balance.net = balance.they_owe - balance.we_owe
  }

  balances.values()
}
