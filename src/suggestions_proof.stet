// Scaffolding for the proofs in suggestions.stet, which leads from the planner's claims to those in
// overflow_spec.stet.
import ./attendance
import ./board { Listing }
import ./overflow_spec {
  can_take, has_rooms_and_access, is_cheapest, rooms_asked, rooms_suggested, sent_by,
  step_free_asked, step_free_suggested,
}
import ./planner { Suggestion, Vacancy }
import ./rows { Placement }
import ./sent_requests { is_waiting }
import ./suggestions { Candidates, Situation, ToPlace }

// The planner was given the true hotels and parties, and `shown` says just what `planned` does.
pub spec fn is_translation(
  planned: [Suggestion],
  shown: [ToPlace],
  candidates: Candidates,
  situation: Situation,
) -> Bool {
  Candidates { listings, vacancies } = candidates
  sent = sent_by(situation.db, situation.our_id, situation.night)
  are_all_candidates(listings, situation)
    and vacancies.size == listings.size
    and (every at in 0..listings.size { is_vacancy(vacancies[at], listings[at], sent) })
    and planned.size == shown.size
    and every turn in 0..shown.size {
      is_waiting(planned[turn].party, shown[turn].party, sent)
        and is_shown_as(planned[turn], shown[turn], listings)
    }
}

// They're the listings of all the other hotels that are attended.
pub spec fn are_all_candidates(listings: [Listing], situation: Situation) -> Bool {
  Situation { db, accounts, our_id, night } = situation
  listings.all_distinct(it => it.hotel_id)
    and (every it in listings {
      it.hotel_id != our_id
        and attendance.is_attended(db, accounts, it.hotel_id)
        and board.is_true_listing(it, db, night)
    })
    and every id: Text {
      if id != our_id
          and attendance.is_attended(db, accounts, id)
          and db.hotels.row(id) is not none
          and db.offers.row((night, id)) is not none {
        any it in listings { it.hotel_id == id }
      }
    }
}

pub spec fn is_vacancy(it: Vacancy, listing: Listing, sent: [Placement]) -> Bool {
  (rooms, step_free) = (listing.left.rooms, listing.left.step_free)
  it.hotel_id == listing.hotel_id
    and it.price == listing.posting.price
    and it.left.rooms == rooms - rooms_asked(sent, listing.hotel_id, rooms, step_free)
    and it.left.step_free
      == max(0, step_free - step_free_asked(sent, listing.hotel_id, rooms, step_free))
}

pub spec fn is_shown_as(suggestion: Suggestion, item: ToPlace, listings: [Listing]) -> Bool {
  item.party.details.need == suggestion.party.need
    and if suggestion.choice is some(at) {
      at < listings.size and identical(item.suggested, some(listings[at]))
    } else {
      item.suggested is none
    }
}

// The planner's best choice for the party at `turn` is the cheapest hotel that can take it.
pub proof fn best_is_cheapest(
  planned: [Suggestion],
  shown: [ToPlace],
  candidates: Candidates,
  situation: Situation,
  turn: Int,
) {
  require is_translation(planned, shown, candidates, situation), 0 <= turn < shown.size
  require planner.is_best(planned[turn], planned[..turn], candidates.vacancies)
  claim is_cheapest(shown[turn], shown[..turn], situation)
  claim has_rooms_and_access(shown[turn], situation.db, situation.night)

  suits_is_can_take(planned, shown, candidates, situation, turn)
}

// The planner finds that a hotel suits the party at `turn` just if the saved rows say that it can
// take it.
pub proof fn suits_is_can_take(
  planned: [Suggestion],
  shown: [ToPlace],
  candidates: Candidates,
  situation: Situation,
  turn: Int,
) {
  require is_translation(planned, shown, candidates, situation), 0 <= turn < shown.size
  claim every at in 0..candidates.listings.size {
    planner.suits(candidates.vacancies[at], at, planned[turn].party, planned[..turn])
      == can_take(candidates.listings[at].hotel_id, shown[turn].party, shown[..turn], situation)
  } by {
    totals_agree(planned[..turn], shown[..turn], candidates.listings, at)
  }
}

// The planner knows a hotel by its position, and the desk by its id.
proof fn totals_agree(planned: [Suggestion], shown: [ToPlace], listings: [Listing], at: Int) {
  require 0 <= at < listings.size,
    listings.all_distinct(it => it.hotel_id),
    planned.size == shown.size
  require every turn in 0..shown.size { is_shown_as(planned[turn], shown[turn], listings) }
  claim planner.rooms_sent(planned, at) == rooms_suggested(shown, listings[at].hotel_id)
  claim planner.step_free_sent(planned, at) == step_free_suggested(shown, listings[at].hotel_id)

  if shown.size > 0 {
    last = shown.size - 1
    totals_agree(planned[..last], shown[..last], listings, at)
    prove is_shown_as(planned[last], shown[last], listings)
    prove (planned[last].choice == at) == (shown[last].suggested?.hotel_id == listings[at].hotel_id)
  }
}
