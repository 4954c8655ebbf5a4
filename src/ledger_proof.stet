// Scaffolding for the proofs in ledger.stet. That gathers a desk's stays night by night, through an
// index, and ledger_spec.stet adds up a month from every saved row. This shows that they agree.
import time { Date, YearMonth }
import ../share/status { Side }
import ./access
import ./ledger { Entry }
import ./ledger_spec { charged, due, is_in, is_our_stay, is_true_entry, lines_for, owed }
import ./rows { Placement }
import ./state { State }

// ## What the loops keep true

// Each line is true, each of our stays on those nights has one, and those that aren't canceled add
// up to what's owed each way.
pub spec fn are_stays_during(stays: [Entry], db: State, our_id: Str, nights: [Date]) -> Bool {
  (every stay in stays { is_true_entry(stay, db, our_id) and nights.has(stay.night) })
    and (every id: Text {
      every side: Side {
        lines_for(stays, id, side) == lines_due(db, our_id, id, side, nights)
      }
    })
    and every other_id: Text {
      charged(not_canceled(stays), :sender, other_id)
          == owed_for_nights(db.placements.entries(), our_id, other_id, nights)
        and charged(not_canceled(stays), :receiver, other_id)
          == owed_for_nights(db.placements.entries(), other_id, our_id, nights)
    }
}

// The same, for one night and one side.
pub spec fn are_stays_on(stays: [Entry], db: State, our_id: Str, side: Side, night: Date) -> Bool {
  are_true_lines(stays, db, our_id, side, night)
    and (every id: Text {
      lines_for(stays, id, side) == lines_due(db, our_id, id, side, [night])
    })
    and every other_id: Text {
      charged(not_canceled(stays), side, other_id)
        == owed_on_our_side(db.placements.entries(), our_id, side, other_id, night)
    }
}

// The same again, going by just `rows`.
pub spec fn are_stays_among(
  stays: [Entry],
  rows: [(Text, Placement)],
  db: State,
  our_id: Str,
  side: Side,
  night: Date,
) -> Bool {
  are_true_lines(stays, db, our_id, side, night)
    and (every id: Text {
      lines_for(stays, id, side) == lines_due_among(rows, our_id, id, side)
    })
    and every other_id: Text {
      charged(not_canceled(stays), side, other_id)
        == owed_on_our_side(rows, our_id, side, other_id, night)
    }
}

spec fn are_true_lines(stays: [Entry], db: State, our_id: Str, side: Side, night: Date) -> Bool {
  every stay in stays {
    is_true_entry(stay, db, our_id) and stay.night == night and stay.side == side
  }
}

// The lines that a statement charges for.
spec fn not_canceled(stays: [Entry]) -> [Entry] { stays.filter(it => it.cancellation is none) }

// This is `owed`, for a list of nights in place of a month.
spec fn owed_for_nights(
  rows: [(Text, Placement)],
  from_id: Str,
  to_id: Str,
  nights: [Date],
) -> Int {
  rows.sum(row => if nights.has(row.1.night) { due(row.1, from_id, to_id) } else { 0 })
}

// What we owe the other hotel for one night, as the sender, or what it owes us, as the receiver.
spec fn owed_on_our_side(
  rows: [(Text, Placement)],
  our_id: Str,
  side: Side,
  other_id: Str,
  night: Date,
) -> Int {
  if side is :sender {
    owed_for_nights(rows, our_id, other_id, [night])
  } else {
    owed_for_nights(rows, other_id, our_id, [night])
  }
}

// How many lines the placement `id` should have on that side.
spec fn lines_due(db: State, our_id: Str, id: Str, side: Side, nights: [Date]) -> Int {
  saved = db.placements.row(id) else return 0
  if is_our_stay(saved, our_id, side) and nights.has(saved.night) { 1 } else { 0 }
}

spec fn lines_due_among(rows: [(Text, Placement)], our_id: Str, id: Str, side: Side) -> Int {
  rows.count(row => row.0 == id and is_our_stay(row.1, our_id, side))
}

// ## From a desk's own rows to one night

// No other row is due a line, or adds to what's owed.
pub proof fn own_rows_are_enough(stays: [Entry], db: State, our_id: Str, side: Side, night: Date) {
  spec rows = access.placements_of(db, our_id, side, night)

  require are_stays_among(stays, rows, db, our_id, side, night)

  claim are_stays_on(stays, db, our_id, side, night)

  others_owe_nothing(db, our_id, side, night)
  prove every id: Text {
    lines_due_among(rows, our_id, id, side) == lines_due(db, our_id, id, side, [night])
  } by {
    each_row_once(db, our_id, id, side, night)
  }
}

proof fn others_owe_nothing(db: State, our_id: Str, side: Side, night: Date) {
  claim every other_id: Text {
    owed_on_our_side(access.placements_of(db, our_id, side, night), our_id, side, other_id, night)
      == owed_on_our_side(db.placements.entries(), our_id, side, other_id, night)
  }
}

proof fn each_row_once(db: State, our_id: Str, id: Str, side: Side, night: Date) {
  spec rows = access.placements_of(db, our_id, side, night)
  claim lines_due_among(rows, our_id, id, side) == lines_due(db, our_id, id, side, [night])

  at_most_one(rows, our_id, id, side)
}

proof fn at_most_one(rows: [(Text, Placement)], our_id: Str, id: Str, side: Side) {
  require rows.all_distinct(row => row.0)
  claim lines_due_among(rows, our_id, id, side) <= 1

  if rows.size > 0 { at_most_one(rows[..rows.size - 1], our_id, id, side) }
}

// ## From one night to several

pub proof fn one_more_night(
  stays: [Entry],
  sent: [Entry],
  received: [Entry],
  db: State,
  our_id: Str,
  nights: [Date],
  done: Int,
) {
  require 0 <= done < nights.size, nights.all_distinct(it => it)
  require are_stays_during(stays, db, our_id, nights[..done])
  require are_stays_on(sent, db, our_id, :sender, nights[done])
  require are_stays_on(received, db, our_id, :receiver, nights[done])
  claim are_stays_during(stays + (sent + received), db, our_id, nights[..done + 1])

  nights_add_up(db.placements.entries(), nights, done)
  both_parts_count(sent, received)
  both_parts_count(stays, sent + received)
  prove every other_id: Text {
    charged(not_canceled(sent), :receiver, other_id) == 0
      and charged(not_canceled(received), :sender, other_id) == 0
  }

  prove every id: Text {
    lines_for(sent, id, :receiver) == 0 and lines_for(received, id, :sender) == 0
  }

  prove every id: Text {
    every side: Side {
      lines_due(db, our_id, id, side, nights[..done + 1])
        == lines_due(db, our_id, id, side, nights[..done])
          + lines_due(db, our_id, id, side, [nights[done]])
    }
  }
}

proof fn nights_add_up(rows: [(Text, Placement)], nights: [Date], done: Int) {
  require 0 <= done < nights.size, nights.all_distinct(it => it)
  claim every from_id: Text {
    every to_id: Text {
      owed_for_nights(rows, from_id, to_id, nights[..done + 1])
        == owed_for_nights(rows, from_id, to_id, nights[..done])
          + owed_for_nights(rows, from_id, to_id, [nights[done]])
    }
  }

  if rows.size > 0 { nights_add_up(rows[..rows.size - 1], nights, done) }
}

proof fn both_parts_count(a: [Entry], b: [Entry]) {
  claim every id: Text {
    every side: Side {
      lines_for(a + b, id, side) == lines_for(a, id, side) + lines_for(b, id, side)
    }
  }

  claim every hotel_id: Text {
    every side: Side {
      charged(not_canceled(a + b), side, hotel_id)
        == charged(not_canceled(a), side, hotel_id) + charged(not_canceled(b), side, hotel_id)
    }
  }
}

// ## From a month's nights to its statement

pub proof fn same_nights(rows: [(Text, Placement)], nights: [Date], month: YearMonth) {
  require every night: Date { nights.has(night) == is_in(night, month) }
  claim every from_id: Text {
    every to_id: Text {
      owed_for_nights(rows, from_id, to_id, nights) == owed(rows, from_id, to_id, month)
    }
  }
}

pub proof fn split_loses_no_line(stays: [Entry], canceled: [Entry]) {
  require is_permutation(canceled, stays.filter(it => it.cancellation is not none))
  claim every id: Text {
    every side: Side {
      lines_for(not_canceled(stays), id, side) + lines_for(canceled, id, side)
        == lines_for(stays, id, side)
    }
  }
}
