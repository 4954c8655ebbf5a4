// What the sending desk sees: its parties, and where each is going or could go.
import calls { CallError }
import time { Date }
import server/backend { Now, Request, User }
import server/members { Members }
import ../share/city { City }
import ../share/party { ListedParty }
import ./access { Desk }
import ./attendance
import ./board { Listing }
import ./overflow_spec {
  can_take, has_rooms_and_access, is_cheapest, is_ours, is_right_offer, is_right_plan, is_safe,
  rooms_asked, rooms_suggested, sent_by, step_free_asked, step_free_suggested,
}
import ./planner { Suggestion, Vacancy }
import ./rearranger { Finding }
import ./rows { Placement }
import ./sent_requests { is_waiting, left_to_ask, unplaced_parties, waiting_party }
import ./shown_placements { ShownPlacement }
import ./state { are_as_saved, database, State }

pub data Decline { hotel_id: Text, hotel_name: Text, message: Text }

// `suggested` is none if no hotel can take the party.
pub data ToPlace { party: ListedParty, suggested: Listing?, declines: List<Decline> }

// A `fuller` plan has the parties of `to_place`, in the same order. `sent` has only the placements
// that stand.
pub data Overflow {
  hotel_id: Text,
  night: Date,
  city: City,
  other_hotels: List<Listing>,
  to_place: List<ToPlace>,
  fuller: Finding<List<ToPlace>>,
  sent: List<ShownPlacement>,
}

export query tonight(user: User, request: Request, now: Now) -> Overflow {
  // What's proved of shown_to is true of the very answer or refusal that's sent.
  claim before shown_to(asker, db, accounts, at) {
    identical(asker, user) and at == now and are_as_saved(db, accounts)
  }

  claim if succeeds {
    any shown_to returned answer { identical(answer, result) }
  }

  claim if fails CallError(sent) {
    any shown_to failed refusal { identical(refusal, sent) }
  }

  accounts = database.members()
  database.read(request, db => shown_to(user, db, accounts, now))
}

pub fn shown_to(user: User, db: State, accounts: Members, now: Moment) -> Overflow {
  claim if succeeds {
    db.desks.row(user.id) is some(our_id)
      and result.night == db.night_at(now)
      and is_right_plan(result.to_place, db, accounts, our_id, result.night)
      and is_right_offer(result.fuller, result.to_place, db, accounts, our_id, result.night)
  }

  // Nobody is shown a hotel that lacks their rooms, or that has only stairs.
  claim if succeeds {
    every item in result.to_place { has_rooms_and_access(item, db, result.night) }
  }

  (desk, night) = (access.desk_of(db, user), db.night_at(now))
  sent_rows = access.own_placements(db, desk, :sender, night)
  sent = sent_rows.map(row => row.1)
  other_hotels = board.listings(db, accounts, night).filter(it => it.hotel_id != desk.hotel_id)
  candidates = other_hotels.filter(it => it.is_attended)
  prove are_candidates(candidates, db, accounts, desk.hotel_id, night)
  listed = access.own_parties(db, desk, night)
  (to_place, fuller) = plan(db, accounts, desk, night, listed, candidates, sent)
  Overflow {
    hotel_id: desk.hotel_id,
    night,
    city: db.city,
    to_place,
    fuller,
    other_hotels,
    sent: shown_placements.show_all(db, desk, sent_rows.filter(row => row.1.status.stands())),
  }
}

// Gives the parties that still need a hotel, largest first, and any plan that places more of them.
fn plan(
  db: State,
  accounts: Members,
  desk: Desk,
  night: Date,
  listed: [ListedParty],
  candidates: [Listing],
  sent: [Placement],
) -> (List<ToPlace>, Finding<List<ToPlace>>) {
  spec our_id = desk.hotel_id
  proved require access.are_parties_of(listed, db, desk.hotel_id, night)
  proved require identical(sent, sent_by(db, desk.hotel_id, night))
  proved require are_candidates(candidates, db, accounts, desk.hotel_id, night)
  claim if succeeds { is_right_plan(result.0, db, accounts, our_id, night) }
  claim if succeeds {
    is_right_offer(result.1, result.0, db, accounts, our_id, night)
  }

  claim if succeeds {
    every item in result.0 { has_rooms_and_access(item, db, night) }
  }

  unplaced = unplaced_parties(listed, sent)
  waiting = unplaced.map(party => waiting_party(party, sent))
  vacancies = candidates.map(listing => vacancy(listing, sent))
  suggestions = planner.suggest(waiting, vacancies)
  shown = suggestions.map(suggestion => ToPlace {
    party: unplaced.first_where(it => it.id == suggestion.party.party_id)
      else panic("it was passed in"),
    suggested: suggestion.choice.map(at => candidates[at]),
    declines: declines_of(db, suggestion.party.party_id, sent),
  })

  // Each suggestion is shown with its own party and its own hotel.
  prove every party in unplaced { is_ours(party, db, our_id, night) }
  proof permutation_has_same_items(suggestions.map(it => it.party), waiting)
  prove every turn in 0..shown.size {
    any party in unplaced { is_waiting(suggestions[turn].party, party, sent) }
  }

  prove every turn in 0..shown.size {
    is_ours(shown[turn].party, db, our_id, night)
      and is_waiting(suggestions[turn].party, shown[turn].party, sent)
      and is_shown_as(suggestions[turn], shown[turn], candidates)
  }

  prove every turn in 0..shown.size {
    is_cheapest(shown[turn], shown[..turn], db, accounts, our_id, night)
      and has_rooms_and_access(shown[turn], db, night)
  } by {
    best_is_cheapest(db, accounts, our_id, night, candidates, vacancies, suggestions, shown, turn)
  }

  // No party is lost or repeated.
  prove identical(listed.map(it => it.id), access.parties_of(db, our_id, night).map(row => row.0))
  proof permutation_map(suggestions.map(it => it.party), waiting, it => it.party_id)
  prove identical(
    shown.map(it => it.party.id),
    suggestions.map(it => it.party).map(it => it.party_id),
  )
  prove identical(unplaced.map(it => it.id), waiting.map(it => it.party_id))
  (shown, fuller_plan(db, accounts, desk, night, candidates, vacancies, suggestions, shown))
}

fn fuller_plan(
  db: State,
  accounts: Members,
  desk: Desk,
  night: Date,
  candidates: [Listing],
  vacancies: [Vacancy],
  suggestions: [Suggestion],
  shown: [ToPlace],
) -> Finding<List<ToPlace>> {
  spec our_id = desk.hotel_id
  spec sent = sent_by(db, our_id, night)
  proved require are_candidates(candidates, db, accounts, our_id, night)
  proved require vacancies.size == candidates.size, suggestions.size == shown.size
  proved require every at in 0..candidates.size { is_vacancy(vacancies[at], candidates[at], sent) }
  proved require every turn in 0..shown.size {
    is_waiting(suggestions[turn].party, shown[turn].party, sent)
      and is_shown_as(suggestions[turn], shown[turn], candidates)
  }

  claim is_right_offer(result, shown, db, accounts, our_id, night)

  found = match rearranger.look(suggestions, vacancies) {
    :found(found) => found
    :all_placed => return :all_placed
    :impossible => return :impossible
    :none_found => return :none_found
  }

  offered = List.filled_by(shown.size, turn => ToPlace {
    ..shown[turn],
    suggested: found[turn].choice.map(at => candidates[at]),
  })

  prove every turn in 0..offered.size { is_shown_as(found[turn], offered[turn], candidates) }
  prove every turn in 0..offered.size {
    is_safe(offered[turn], offered[..turn], db, accounts, our_id, night)
  } by {
    suits_is_can_take(db, accounts, our_id, night, candidates, vacancies, found, offered, turn)
  }

  :found(offered)
}

fn vacancy(listing: Listing, sent: [Placement]) -> Vacancy {
  claim is_vacancy(result, listing, sent)

  left = left_to_ask(listing.hotel_id, listing.left, sent)
  Vacancy { hotel_id: listing.hotel_id, left, price: listing.posting.price }
}

fn declines_of(db: State, party_id: Str, sent: [Placement]) -> List<Decline> {
  sent.filter(it => it.party_id == party_id and it.status is :declined).map(it => Decline {
    hotel_id: it.receiver_id,
    hotel_name: db.hotel(it.receiver_id).name,
    message: it.history.last()?.message else "",
  })
}

// ## From the planner's claims to these

// They're the listings of all the other hotels that are attended.
spec fn are_candidates(
  listings: [Listing],
  db: State,
  accounts: Members,
  our_id: Str,
  night: Date,
) -> Bool {
  listings.all_distinct(it => it.hotel_id)
    and (every it in listings {
      it.hotel_id != our_id
        and attendance.is_attended(db, accounts, it.hotel_id)
        and board.is_true_listing(it, db, night)
    })
    and every id: Text {
      if id != our_id
          and attendance.is_attended(db, accounts, id)
          and db.hotels.row(id) is not none
          and db.offers.row((night, id)) is not none {
        any it in listings { it.hotel_id == id }
      }
    }
}

spec fn is_vacancy(it: Vacancy, listing: Listing, sent: [Placement]) -> Bool {
  (rooms, step_free) = (listing.left.rooms, listing.left.step_free)
  it.hotel_id == listing.hotel_id
    and it.price == listing.posting.price
    and it.left.rooms == rooms - rooms_asked(sent, listing.hotel_id, rooms, step_free)
    and it.left.step_free
      == max(0, step_free - step_free_asked(sent, listing.hotel_id, rooms, step_free))
}

spec fn is_shown_as(suggestion: Suggestion, item: ToPlace, listings: [Listing]) -> Bool {
  item.party.details.need == suggestion.party.need
    and if suggestion.choice is some(at) {
      at < listings.size and identical(item.suggested, some(listings[at]))
    } else {
      item.suggested is none
    }
}

// The planner knows a hotel by its position, and the desk by its id.
proof fn totals_agree(suggestions: [Suggestion], shown: [ToPlace], listings: [Listing], at: Int) {
  require 0 <= at < listings.size,
    listings.all_distinct(it => it.hotel_id),
    suggestions.size == shown.size
  require every turn in 0..shown.size { is_shown_as(suggestions[turn], shown[turn], listings) }
  claim planner.rooms_sent(suggestions, at) == rooms_suggested(shown, listings[at].hotel_id)
  claim planner.step_free_sent(suggestions, at) == step_free_suggested(shown, listings[at].hotel_id)

  if shown.size > 0 {
    last = shown.size - 1
    totals_agree(suggestions[..last], shown[..last], listings, at)
    prove is_shown_as(suggestions[last], shown[last], listings)
    prove (suggestions[last].choice == at)
      == (shown[last].suggested?.hotel_id == listings[at].hotel_id)
  }
}

proof fn suits_is_can_take(
  db: State,
  accounts: Members,
  our_id: Str,
  night: Date,
  listings: [Listing],
  vacancies: [Vacancy],
  suggestions: [Suggestion],
  shown: [ToPlace],
  turn: Int,
) {
  spec sent = sent_by(db, our_id, night)

  require are_candidates(listings, db, accounts, our_id, night), vacancies.size == listings.size
  require every at in 0..listings.size { is_vacancy(vacancies[at], listings[at], sent) }
  require 0 <= turn < shown.size, suggestions.size == shown.size
  require every i in 0..shown.size { is_shown_as(suggestions[i], shown[i], listings) }
  require is_waiting(suggestions[turn].party, shown[turn].party, sent)

  claim every at in 0..listings.size {
    planner.suits(vacancies[at], at, suggestions[turn].party, suggestions[..turn]) == can_take(
      listings[at].hotel_id,
      shown[turn].party,
      shown[..turn],
      db,
      accounts,
      our_id,
      night,
    )
  } by {
    totals_agree(suggestions[..turn], shown[..turn], listings, at)
  }
}

proof fn best_is_cheapest(
  db: State,
  accounts: Members,
  our_id: Str,
  night: Date,
  listings: [Listing],
  vacancies: [Vacancy],
  suggestions: [Suggestion],
  shown: [ToPlace],
  turn: Int,
) {
  spec sent = sent_by(db, our_id, night)

  require are_candidates(listings, db, accounts, our_id, night), vacancies.size == listings.size
  require every at in 0..listings.size { is_vacancy(vacancies[at], listings[at], sent) }
  require 0 <= turn < shown.size, suggestions.size == shown.size
  require every i in 0..shown.size { is_shown_as(suggestions[i], shown[i], listings) }
  require is_waiting(suggestions[turn].party, shown[turn].party, sent)
  require planner.is_best(suggestions[turn], suggestions[..turn], vacancies)

  claim is_cheapest(shown[turn], shown[..turn], db, accounts, our_id, night)
  claim has_rooms_and_access(shown[turn], db, night)

  suits_is_can_take(db, accounts, our_id, night, listings, vacancies, suggestions, shown, turn)
}
