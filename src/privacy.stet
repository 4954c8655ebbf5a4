// Proves that no query tells anyone of another hotel's party, or of a placement between two other
// hotels. Nothing calls this code. Each proof asks, changes the secret, and asks again.
// privacy.tests tries the mutations too.
import time { Date, YearMonth }
import server/backend { Now, User }
import server/members { Members }
import ../share/status { Side }
import ./access
import ./account { Me }
import ./attention { Counts }
import ./board { Board }
import ./ledger { Statement }
import ./offers { OurRooms }
import ./overflow { Overflow }
import ./rows { Party, Placement }
import ./shown_placements { ShownPlacement }
import ./slips
import ./state { State }

// Every query that a clerk can call. Add a case for each new one.
pub type Query = me | board | our_rooms | overflow | counts | ledger(YearMonth?) | slip(Text)

type Answer =
  | me(Me)
  | board(Board?)
  | our_rooms(OurRooms)
  | overflow(Overflow)
  | counts(Counts)
  | ledger(Statement)
  | slip(ShownPlacement)

type Outcome<E> = answered(Answer) | refused(E)

fn answer(db: State, accounts: Members, user: User, now: Now, query: Query) -> Answer {
  match query {
    :me => :me(account.me(user, db))
    :board => :board(board.shown_to(user, db, accounts, now))
    :our_rooms => :our_rooms(offers.ours(user, db, now))
    :overflow => :overflow(overflow.shown_to(user, db, accounts, now))
    :counts => :counts(attention.counts(user, db, now))
    :ledger(month) => :ledger(ledger.statement(user, db, now, month))
    :slip(id) => :slip(slips.for_placement(user, db, id))
  }
}

// A refusal could give a secret away too.
fn outcome<E>(ask: fn() -> Answer fails E) -> Outcome<E> {
  :answered(ask() catch refusal { return :refused(refusal) })
}

// Adding, editing or removing another hotel's party changes no answer, whatever the user's role,
// and even if their hotel has been asked to take that party.
pub fn others_parties_change_no_answer(
  edit db: State,
  accounts: Members,
  user: User,
  now: Now,
  query: Query,
  id: Text,
  changed: Party?,
) -> ProofOnly<Bool> fails nothing {
  claim result

  desk = db.desks.get(user.id)
  if db.parties.get(id) is some(saved) and desk == saved.hotel_id { return proof_only(true) }
  if changed is some(party) and desk == party.hotel_id { return proof_only(true) }

  before = outcome(() => answer(db, accounts, user, now, query))
  spec earlier = db
  if changed is some(party) { db.parties.put(id, party) } else { db.parties.remove(id) }
  proof {
    if desk is some(hotel_id) { same_parties(earlier, db, hotel_id) }
  }

  after = outcome(() => answer(db, accounts, user, now, query))
  prove identical(before, after) by { cases query }
  proof_only(identical(before, after))
}

// Nor does a placement between two other hotels. The rooms that it takes are on the board, which
// every desk may see. A ledger is left to its own claim, that each line is one of the desk's own.
pub fn others_placements_change_no_answer(
  edit db: State,
  accounts: Members,
  user: User,
  now: Now,
  query: Query,
  id: Text,
  changed: Placement?,
) -> ProofOnly<Bool> fails nothing {
  claim result

  desk = db.desks.get(user.id)
  if query is :ledger(_) or involves(desk, db.placements.get(id)) or involves(desk, changed) {
    return proof_only(true)
  }

  before = outcome(() => answer(db, accounts, user, now, query))
  spec earlier = db
  if changed is some(placement) {
    db.placements.put(id, placement)
  } else {
    db.placements.remove(id)
  }

  proof {
    if desk is some(hotel_id) {
      same_placements(earlier, db, hotel_id, :sender)
      same_placements(earlier, db, hotel_id, :receiver)
    }
  }

  after = outcome(() => answer(db, accounts, user, now, query))
  prove if query is :slip(_) { identical(before, after) }
  prove if query is :our_rooms { identical(before, after) }
  prove if query is :overflow { identical(before, after) }
  prove if query is :counts { identical(before, after) }
  proof_only(identical(before, after))
}

fn involves(desk: Text?, row: Placement?) -> Bool {
  row is some(placement) and (desk == placement.sender_id or desk == placement.receiver_id)
}

proof fn same_placements(a: State, b: State, hotel_id: Str, side: Side) {
  require every id: Text {
    if a.placements.row(id)?.sender_id == hotel_id
        or b.placements.row(id)?.sender_id == hotel_id
        or a.placements.row(id)?.receiver_id == hotel_id
        or b.placements.row(id)?.receiver_id == hotel_id {
      identical(a.placements.row(id), b.placements.row(id))
    }
  }

  claim every night: Date {
    identical(
      access.placements_of(a, hotel_id, side, night),
      access.placements_of(b, hotel_id, side, night),
    )
  } by {
    same_members_sorted(
      access.placements_of(a, hotel_id, side, night),
      access.placements_of(b, hotel_id, side, night),
      (x, y) => x.0 < y.0,
    )
  }
}

proof fn same_parties(a: State, b: State, hotel_id: Str) {
  require every id: Text {
    if a.parties.row(id)?.hotel_id == hotel_id or b.parties.row(id)?.hotel_id == hotel_id {
      identical(a.parties.row(id), b.parties.row(id))
    }
  }

  claim every night: Date {
    identical(access.parties_of(a, hotel_id, night), access.parties_of(b, hotel_id, night))
  } by {
    same_members_sorted(
      access.parties_of(a, hotel_id, night),
      access.parties_of(b, hotel_id, night),
      (x, y) => x.0 < y.0,
    )
  }
}
