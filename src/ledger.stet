// A month's confirmed placements, for hotels to settle up by, and those that were then canceled.
import fields
import time { Date, YearMonth }
import server/backend { Now, User }
import ../share/rooms { Money }
import ../share/status { Side }
import ./access { Desk }
import ./account
import ./ledger_spec {
  are_balances_of, charged, due, is_balance_of, is_in, is_latest_first, is_our_stay,
  is_right_statement, is_true_entry, lines_for, owed,
}
import ./rows { Placement }
import ./state { State }

// Who canceled a placement, and when.
pub data Cancellation { name: Text, at: Moment }

// `side` is ours, and the hotel is the other one. If there's a cancellation, the charge was
// dropped.
pub data Entry {
  id: Text,
  night: Date,
  side: Side,
  hotel_id: Text,
  hotel: Text,
  reference: Text,
  rooms: Int,
  charge: Money,
  taxi_fare: Money,
  cancellation: Cancellation?,
}

// `net` is above zero if they owe us.
pub data Balance { hotel_id: Text, hotel: Text, we_owe: Money, they_owe: Money, net: Money }

pub Cancellation is fields.Fields
pub Entry is fields.Fields
pub Balance is fields.Fields

// `entries` are the placements that are charged, and the balances add up only those.
pub data Statement {
  month: YearMonth,
  currency: Text,
  time_zone: Text,
  entries: List<Entry>,
  balances: List<Balance>,
  canceled: List<Entry>,
}

// With no month, it gives the one that tonight is in.
export query statement(user: User, db: State, now: Now, wanted: YearMonth?) -> Statement {
  claim if succeeds { result.month == (wanted else db.night_at(now).year_month()) }
  claim if succeeds {
    db.desks.row(user.id) is some(our_id) and is_right_statement(result, db, our_id)
  }

  desk = access.desk_of(db, user)
  month = wanted else db.night_at(now).year_month()
  nights = nights_of(month)
  stays = entries_for(db, desk, nights)
  entries = stays.filter(it => it.cancellation is none)
  canceled = latest_first(stays.filter(it => it.cancellation is not none))
  proof same_nights(db.placements.entries(), nights, month)
  prove every id: Text {
    every side: Side {
      lines_for(entries, id, side) + lines_for(canceled, id, side) == lines_for(stays, id, side)
    }
  } by {
    split_loses_no_line(stays, canceled, id, side)
  }

  Statement {
    month,
    currency: db.city.currency,
    time_zone: db.city.time_zone,
    balances: balances_for(entries),
    entries,
    canceled,
  }
}

fn latest_first(canceled: [Entry]) -> List<Entry> {
  proved require every entry in canceled { entry.cancellation is not none }
  claim is_permutation(result, canceled) and is_latest_first(result)

  canceled.sorted_by(it => it.cancellation?.at else panic("each was canceled")).reversed()
}

fn nights_of(month: YearMonth) -> List<Date> {
  claim every night: Date { result.has(night) == is_in(night, month) }
  claim result.all_distinct(it => it)

  month.first_day().through(month.last_day())
}

fn entries_for(db: State, desk: Desk, nights: [Date]) -> List<Entry> {
  proved require nights.all_distinct(it => it)
  claim if succeeds { add_up(result, db, desk.hotel_id, nights) }
  claim if succeeds { has_stays_of(result, db, desk.hotel_id, nights) }
  claim if succeeds {
    every entry in result {
      is_true_entry(entry, db, desk.hotel_id) and nights.has(entry.night)
    }
  }

  var entries = List<Entry>()
  for done, night in nights {
    invariant add_up(entries, db, desk.hotel_id, nights[..done])
    invariant has_stays_of(entries, db, desk.hotel_id, nights[..done])
    invariant every entry in entries {
      is_true_entry(entry, db, desk.hotel_id) and nights.has(entry.night)
    }

    (sent, received) =
      (entries_on(db, desk, :sender, night), entries_on(db, desk, :receiver, night))
    proof one_more_night(db.placements.entries(), nights, done)
    proof both_parts_count(sent, received)
    proof both_parts_count(entries, sent + received)
    prove every other_id: Text {
      charged(billed(sent), :receiver, other_id) == 0
        and charged(billed(received), :sender, other_id) == 0
    }

    prove every id: Text {
      lines_for(sent, id, :receiver) == 0 and lines_for(received, id, :sender) == 0
    }

    prove every id: Text {
      every side: Side {
        lines_due(db, desk.hotel_id, id, side, nights[..done + 1])
          == lines_due(db, desk.hotel_id, id, side, nights[..done])
            + lines_due(db, desk.hotel_id, id, side, [night])
      }
    }

    entries += sent + received
  }

  entries
}

fn entries_on(db: State, desk: Desk, side: Side, night: Date) -> List<Entry> {
  claim if succeeds {
    every entry in result {
      is_true_entry(entry, db, desk.hotel_id) and entry.night == night and entry.side == side
    }
  }

  claim if succeeds {
    every other_id: Text {
      charged(billed(result), side, other_id)
        == owed_between(db.placements.entries(), desk.hotel_id, side, other_id, [night])
    }
  }

  claim if succeeds {
    every id: Text {
      lines_for(result, id, side) == lines_due(db, desk.hotel_id, id, side, [night])
    }
  }

  placements = access.own_placements(db, desk, side, night)
  var entries = List<Entry>()
  for done, (id, placement) in placements {
    invariant every entry in entries {
      is_true_entry(entry, db, desk.hotel_id) and entry.night == night and entry.side == side
    }

    invariant every other_id: Text {
      charged(billed(entries), side, other_id)
        == owed_between(placements[..done], desk.hotel_id, side, other_id, [night])
    }

    invariant every any_id: Text {
      lines_for(entries, any_id, side)
        == stays_among(placements[..done], desk.hotel_id, any_id, side)
    }

    if placement.status.holds_rooms() or placement.status is :canceled {
      entries.push(entry_for(db, desk, side, id, placement))
    }
  }

  proof others_owe_nothing(db, desk.hotel_id, side, night)
  prove every id: Text {
    stays_among(placements, desk.hotel_id, id, side)
      == lines_due(db, desk.hotel_id, id, side, [night])
  } by {
    each_row_once(db, desk.hotel_id, id, side, night)
  }

  entries
}

fn entry_for(db: State, desk: Desk, side: Side, id: Str, placement: Placement) -> Entry {
  hotel_id = if side is :sender { placement.receiver_id } else { placement.sender_id }
  Entry {
    id,
    night: placement.night,
    side,
    hotel_id,
    hotel: db.hotel(hotel_id).name,
    reference: access.read_placed_party(desk, placement).reference,
    rooms: placement.need.rooms,
    charge: placement.price.rate * placement.need.rooms,
    taxi_fare: placement.price.taxi_fare,
    cancellation: cancellation_of(db, placement),
  }
}

fn cancellation_of(db: State, placement: Placement) -> Cancellation? {
  if placement.status is not :canceled { return none }
  step = placement.history.last() else panic("a history has each step")
  Cancellation { name: account.name_of(db, step.user_id), at: step.at }
}

// A fare goes to the driver, so hotels owe each other only for rooms.
fn balances_for(entries: [Entry]) -> List<Balance> {
  claim are_balances_of(result, entries)

  var balances = Map<Text, Balance>()
  for done, entry in entries {
    invariant every id, it in balances { it.hotel_id == id and is_balance_of(it, entries[..done]) }
    invariant every it in entries[..done] { balances.has(it.hotel_id) }
    invariant every id: Text {
      balances.has(id)
        or (charged(entries[..done], :sender, id) == 0
          and charged(entries[..done], :receiver, id) == 0)
    }

    edit balance = balances.get_or_insert(entry.hotel_id, Balance {
      hotel_id: entry.hotel_id,
      hotel: entry.hotel,
      we_owe: 0,
      they_owe: 0,
      net: 0,
    })

    if entry.side is :sender {
      balance.we_owe += entry.charge
    } else {
      balance.they_owe += entry.charge
    }

    balance.net = balance.they_owe - balance.we_owe
  }

  balances.values()
}

// ## Adding up night by night

spec fn billed(entries: [Entry]) -> [Entry] { entries.filter(it => it.cancellation is none) }

spec fn owed_on(rows: [(Text, Placement)], from_id: Str, to_id: Str, nights: [Date]) -> Int {
  rows.sum(row => if nights.has(row.1.night) { due(row.1, from_id, to_id) } else { 0 })
}

spec fn owed_between(
  rows: [(Text, Placement)],
  our_id: Str,
  side: Side,
  other_id: Str,
  nights: [Date],
) -> Int {
  if side is :sender {
    owed_on(rows, our_id, other_id, nights)
  } else {
    owed_on(rows, other_id, our_id, nights)
  }
}

spec fn add_up(entries: [Entry], db: State, our_id: Str, nights: [Date]) -> Bool {
  every other_id: Text {
    charged(billed(entries), :sender, other_id)
        == owed_on(db.placements.entries(), our_id, other_id, nights)
      and charged(billed(entries), :receiver, other_id)
        == owed_on(db.placements.entries(), other_id, our_id, nights)
  }
}

proof fn others_owe_nothing(db: State, our_id: Str, side: Side, night: Date) {
  claim every other_id: Text {
    owed_between(access.placements_of(db, our_id, side, night), our_id, side, other_id, [night])
      == owed_between(db.placements.entries(), our_id, side, other_id, [night])
  }
}

proof fn one_more_night(rows: [(Text, Placement)], nights: [Date], done: Int) {
  require 0 <= done < nights.size, nights.all_distinct(it => it)
  claim every from_id: Text {
    every to_id: Text {
      owed_on(rows, from_id, to_id, nights[..done + 1])
        == owed_on(rows, from_id, to_id, nights[..done])
          + owed_on(rows, from_id, to_id, [nights[done]])
    }
  }

  if rows.size > 0 { one_more_night(rows[..rows.size - 1], nights, done) }
}

proof fn same_nights(rows: [(Text, Placement)], nights: [Date], month: YearMonth) {
  require every night: Date { nights.has(night) == is_in(night, month) }
  claim every from_id: Text {
    every to_id: Text {
      owed_on(rows, from_id, to_id, nights) == owed(rows, from_id, to_id, month)
    }
  }
}

// ## One line for each stay

spec fn lines_due(db: State, our_id: Str, id: Str, side: Side, nights: [Date]) -> Int {
  saved = db.placements.row(id) else return 0
  if is_our_stay(saved, our_id, side) and nights.has(saved.night) { 1 } else { 0 }
}

spec fn has_stays_of(entries: [Entry], db: State, our_id: Str, nights: [Date]) -> Bool {
  every id: Text {
    every side: Side {
      lines_for(entries, id, side) == lines_due(db, our_id, id, side, nights)
    }
  }
}

spec fn stays_among(rows: [(Text, Placement)], our_id: Str, id: Str, side: Side) -> Int {
  rows.count(row => row.0 == id and is_our_stay(row.1, our_id, side))
}

proof fn each_row_once(db: State, our_id: Str, id: Str, side: Side, night: Date) {
  spec rows = access.placements_of(db, our_id, side, night)
  claim stays_among(rows, our_id, id, side) == lines_due(db, our_id, id, side, [night])

  at_most_one(rows, our_id, id, side)
}

proof fn at_most_one(rows: [(Text, Placement)], our_id: Str, id: Str, side: Side) {
  require rows.all_distinct(row => row.0)
  claim stays_among(rows, our_id, id, side) <= 1

  if rows.size > 0 { at_most_one(rows[..rows.size - 1], our_id, id, side) }
}

proof fn both_parts_count(a: [Entry], b: [Entry]) {
  claim every id: Text {
    every side: Side {
      lines_for(a + b, id, side) == lines_for(a, id, side) + lines_for(b, id, side)
    }
  }

  claim every hotel_id: Text {
    every side: Side {
      charged(billed(a + b), side, hotel_id)
        == charged(billed(a), side, hotel_id) + charged(billed(b), side, hotel_id)
    }
  }
}

proof fn split_loses_no_line(stays: [Entry], canceled: [Entry], id: Str, side: Side) {
  spec unsorted = stays.filter(it => it.cancellation is not none)

  require is_permutation(canceled, unsorted)

  claim lines_for(billed(stays), id, side) + lines_for(canceled, id, side)
    == lines_for(stays, id, side)
}
