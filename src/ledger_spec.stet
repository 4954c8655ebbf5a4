// What the claims in ledger.stet mean. They compare a statement with all of the saved placements,
// and use none of the code that adds it up.
import time { Date, YearMonth }
import ../share/status { Side }
import ./ledger { Balance, Entry, Statement }
import ./rows { Placement }
import ./state { State }

// Each line is a placement of ours, and each that was ever confirmed has one. The lines that are
// charged add up to what's owed, and so does each balance.
pub spec fn is_right_statement(shown: Statement, db: State, our_id: Str) -> Bool {
  (every entry in shown.entries {
    is_true_entry(entry, db, our_id)
      and is_in(entry.night, shown.month)
      and entry.cancellation is none
  })
    and (every entry in shown.canceled {
      is_true_entry(entry, db, our_id)
        and is_in(entry.night, shown.month)
        and entry.cancellation is not none
    })
    and is_latest_first(shown.canceled)
    and has_each_stay_once(shown, db, our_id)
    and are_balances_of(shown.balances, shown.entries)
    and every other_id: Text {
      charged(shown.entries, :sender, other_id)
          == owed(db.placements.entries(), our_id, other_id, shown.month)
        and charged(shown.entries, :receiver, other_id)
          == owed(db.placements.entries(), other_id, our_id, shown.month)
    }
}

pub spec fn has_each_stay_once(shown: Statement, db: State, our_id: Str) -> Bool {
  every id: Text {
    every side: Side {
      if db.placements.row(id) is some(saved)
          and is_our_stay(saved, our_id, side)
          and is_in(saved.night, shown.month) {
        lines_for(shown.entries, id, side) + lines_for(shown.canceled, id, side) == 1
      }
    }
  }
}

// We're on that side of the placement, and it was confirmed at some time. share/status.stet proves
// that those are the ones with these statuses.
pub spec fn is_our_stay(saved: Placement, our_id: Str, side: Side) -> Bool {
  saved.status is :confirmed | :arrived | :canceled
    and our_id == if side is :sender { saved.sender_id } else { saved.receiver_id }
}

pub spec fn lines_for(entries: [Entry], id: Str, side: Side) -> Int {
  entries.count(it => it.id == id and it.side == side)
}

pub spec fn is_latest_first(canceled: [Entry]) -> Bool {
  every i in 1..canceled.size {
    canceled[i - 1].cancellation is some(above)
      and canceled[i].cancellation is some(below)
      and above.at >= below.at
  }
}

// A placement belongs to the month of its night, whenever it was confirmed.
pub spec fn is_in(night: Date, month: YearMonth) -> Bool {
  night.year == month.year and night.month == month.month
}

// What one hotel owes another for a month, in cents, going by the saved placements.
pub spec fn owed(rows: [(Text, Placement)], from_id: Str, to_id: Str, month: YearMonth) -> Int {
  rows.sum(row => if is_in(row.1.night, month) { due(row.1, from_id, to_id) } else { 0 })
}

// What one placement adds to that. It's nothing if it was canceled, or is between other hotels.
pub spec fn due(placement: Placement, from_id: Str, to_id: Str) -> Int {
  is_due = placement.sender_id == from_id
    and placement.receiver_id == to_id
    and placement.status is :confirmed | :arrived
  if is_due { placement.need.rooms * placement.price.rate.units } else { 0 }
}

pub spec fn is_true_entry(entry: Entry, db: State, our_id: Str) -> Bool {
  saved = db.placements.row(entry.id) else return false
  (if entry.side is :sender {
    saved.sender_id == our_id and saved.receiver_id == entry.hotel_id
  } else {
    saved.receiver_id == our_id and saved.sender_id == entry.hotel_id
  })
    and (if entry.cancellation is some(shown) {
      saved.status is :canceled
        and saved.history.last() is some(step)
        and shown.at == step.at
        and shown.name == (db.names.row(step.user_id) else "")
    } else {
      saved.status is :confirmed | :arrived
    })
    and db.hotels.row(entry.hotel_id)?.name == entry.hotel
    and entry.night == saved.night
    and entry.rooms == saved.need.rooms
    and entry.charge.units == saved.need.rooms * saved.price.rate.units
    and entry.taxi_fare == saved.price.taxi_fare
}

// What a statement's lines add up to, in cents, for one other hotel and our side of them. This is
// what's shown, and the claims compare it with `owed`.
pub spec fn charged(entries: [Entry], side: Side, hotel_id: Str) -> Int {
  entries.sum(it => if it.side == side and it.hotel_id == hotel_id { it.charge.units } else { 0 })
}

// Each hotel that has a line has one balance.
pub spec fn are_balances_of(balances: [Balance], entries: [Entry]) -> Bool {
  balances.all_distinct(it => it.hotel_id)
    and (every balance in balances { is_balance_of(balance, entries) })
    and every entry in entries {
      any it in balances { it.hotel_id == entry.hotel_id }
    }
}

pub spec fn is_balance_of(balance: Balance, entries: [Entry]) -> Bool {
  (any it in entries {
    it.hotel_id == balance.hotel_id and it.hotel == balance.hotel
  })
    and balance.we_owe.units == charged(entries, :sender, balance.hotel_id)
    and balance.they_owe.units == charged(entries, :receiver, balance.hotel_id)
    and balance.net.units == balance.they_owe.units - balance.we_owe.units
}

// What one hotel is told to pay is what the other is told to expect.
pub proof fn statements_agree(
  db: State,
  our_id: Str,
  their_id: Str,
  ours: Statement,
  theirs: Statement,
) {
  require is_right_statement(ours, db, our_id),
    is_right_statement(theirs, db, their_id),
    ours.month == theirs.month
  claim every balance in ours.balances {
    if balance.hotel_id == their_id {
      mirror = theirs.balances.first_where(it => it.hotel_id == our_id)
      balance.we_owe.units == (mirror?.they_owe.units else 0)
        and balance.they_owe.units == (mirror?.we_owe.units else 0)
        and balance.net.units == -(mirror?.net.units else 0)
    }
  }
}
