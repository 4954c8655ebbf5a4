// Puts a desk's parties and the other hotels' listings to the planner, and turns its answers into
// what the desk is shown.
import time { Date }
import server/members { Members }
import ../share/party { ListedParty }
import ./access
import ./board { Listing }
import ./overflow_spec {
  are_right_suggestions, has_rooms_and_access, is_cheapest, is_ours, is_right_fuller_plan, is_safe,
  sent_by,
}
import ./planner { Suggestion, Vacancy }
import ./rearranger { Finding }
import ./rows { Placement }
import ./sent_requests { is_waiting, left_to_ask, unplaced_parties, waiting_party }
import ./state { State }
import ./suggestions_proof {
  are_all_candidates, best_is_cheapest, is_shown_as, is_translation, is_vacancy, suits_is_can_take,
}

pub data Decline { hotel_id: Text, hotel_name: Text, message: Text }

// `suggested` is none if no hotel can take the party.
pub data ToPlace { party: ListedParty, suggested: Listing?, declines: List<Decline> }

// Which desk is asking, on which night, and all that's saved. The claims judge an answer by this.
pub data Situation { db: read State, accounts: read Members, our_id: Str, night: Date }

// The hotels that could be suggested, as the desk sees them and as the planner does. Each has the
// same position in both lists.
pub data Candidates { listings: [Listing], vacancies: [Vacancy] }

// Gives the parties that still need a hotel, largest first, and any plan that places more of them.
pub fn for_parties(
  listed: [ListedParty],
  listings: [Listing],
  sent: [Placement],
  situation: Situation,
) -> (List<ToPlace>, Finding<List<ToPlace>>) {
  spec db = situation.db
  spec our_id = situation.our_id
  spec night = situation.night
  proved require access.are_parties_of(listed, db, our_id, night)
  proved require identical(sent, sent_by(db, our_id, night))
  proved require are_all_candidates(listings, situation)
  claim if succeeds { are_right_suggestions(result.0, situation) }
  claim if succeeds { is_right_fuller_plan(result.1, result.0, situation) }
  claim if succeeds {
    every item in result.0 { has_rooms_and_access(item, db, night) }
  }

  unplaced = unplaced_parties(listed, sent)
  waiting = unplaced.map(party => waiting_party(party, sent))
  vacancies = listings.map(listing => vacancy(listing, sent))
  candidates = Candidates { listings, vacancies }
  planned = planner.suggest(waiting, vacancies)
  shown = planned.map(suggestion => ToPlace {
    party: unplaced.first_where(it => it.id == suggestion.party.party_id)
      else panic("it was passed in"),
    suggested: suggestion.choice.map(at => listings[at]),
    declines: declines_of(situation.db, suggestion.party.party_id, sent),
  })

  // Each suggestion is shown with its own party and its own hotel.
  prove every party in unplaced { is_ours(party, db, our_id, night) }
  proof permutation_has_same_items(planned.map(it => it.party), waiting)
  prove every turn in 0..shown.size {
    any party in unplaced { is_waiting(planned[turn].party, party, sent) }
  }

  prove every turn in 0..shown.size {
    is_ours(shown[turn].party, db, our_id, night)
      and is_waiting(planned[turn].party, shown[turn].party, sent)
      and is_shown_as(planned[turn], shown[turn], listings)
  }

  prove is_translation(planned, shown, candidates, situation)
  prove every turn in 0..shown.size {
    is_cheapest(shown[turn], shown[..turn], situation)
      and has_rooms_and_access(shown[turn], db, night)
  } by {
    best_is_cheapest(planned, shown, candidates, situation, turn)
  }

  // No party is lost or repeated.
  prove identical(listed.map(it => it.id), access.parties_of(db, our_id, night).map(row => row.0))
  proof permutation_map(planned.map(it => it.party), waiting, it => it.party_id)
  prove identical(shown.map(it => it.party.id), planned.map(it => it.party).map(it => it.party_id))
  prove identical(unplaced.map(it => it.id), waiting.map(it => it.party_id))
  (shown, fuller_plan(planned, shown, candidates, situation))
}

// Only the claims use `situation`.
fn fuller_plan(
  planned: [Suggestion],
  shown: [ToPlace],
  candidates: Candidates,
  situation: Situation,
) -> Finding<List<ToPlace>> {
  proved require is_translation(planned, shown, candidates, situation)
  claim is_right_fuller_plan(result, shown, situation)

  found = match rearranger.look(planned, candidates.vacancies) {
    :found(found) => found
    :all_placed => return :all_placed
    :impossible => return :impossible
    :none_found => return :none_found
  }

  fuller = List.filled_by(shown.size, turn => ToPlace {
    ..shown[turn],
    suggested: found[turn].choice.map(at => candidates.listings[at]),
  })

  prove every turn in 0..fuller.size { is_shown_as(found[turn], fuller[turn], candidates.listings) }
  prove is_translation(found, fuller, candidates, situation)
  prove every turn in 0..fuller.size { is_safe(fuller[turn], fuller[..turn], situation) } by {
    suits_is_can_take(found, fuller, candidates, situation, turn)
  }

  :found(fuller)
}

fn vacancy(listing: Listing, sent: [Placement]) -> Vacancy {
  claim is_vacancy(result, listing, sent)

  left = left_to_ask(listing.hotel_id, listing.left, sent)
  Vacancy { hotel_id: listing.hotel_id, left, price: listing.posting.price }
}

fn declines_of(db: State, party_id: Str, sent: [Placement]) -> List<Decline> {
  sent.filter(it => it.party_id == party_id and it.status is :declined).map(it => Decline {
    hotel_id: it.receiver_id,
    hotel_name: db.hotel(it.receiver_id).name,
    message: it.history.last()?.message else "",
  })
}
