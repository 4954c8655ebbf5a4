// What the sending desk sees: its parties, and where each is going or could go.
import time { Date }
import server/backend { Now, User }
import ../share/city { City }
import ../share/party { ListedParty }
import ./access
import ./board { Listing }
import ./planner { Vacancy, Waiting }
import ./rows { Placement }
import ./shown_placements { ShownPlacement }
import ./state { State }

pub data Decline { hotel_id: Text, hotel_name: Text, message: Text }

// `suggested` is none if no hotel can take the party.
pub data ToPlace { party: ListedParty, suggested: Listing?, declines: List<Decline> }

// `sent` has only the placements that stand.
pub data Overflow {
  night: Date,
  city: City,
  other_hotels: List<Listing>,
  to_place: List<ToPlace>,
  sent: List<ShownPlacement>,
}

export query tonight(user: User, db: State, now: Now) -> Overflow {
  (desk, night) = (access.desk_of(db, user), db.night_at(now))
  sent = access.own_placements(db, desk, :sender, night).map(row => row.1)
  other_hotels = board.listings(db, night).filter(it => it.hotel_id != desk.hotel_id)
  Overflow {
    night,
    city: db.city,
    to_place: plan(db, access.own_parties(db, desk, night), other_hotels, sent),
    other_hotels,
    sent: shown_placements.on_night(db, desk, :sender, night).filter(it => it.status.stands()),
  }
}

// Gives the parties that still need a hotel, largest first.
fn plan(
  db: State,
  listed: [ListedParty],
  other_hotels: [Listing],
  sent: [Placement],
) -> List<ToPlace> {
  unplaced =
    listed.filter(party => not sent.any(it => it.party_id == party.id and it.status.stands()))
  waiting = unplaced.map(party => Waiting {
    party_id: party.id,
    need: party.details.need,
    declined_by: declines_of(db, party.id, sent).map(it => it.hotel_id),
  })

  suggestions = planner.suggest(waiting, other_hotels.map(listing => vacancy(listing, sent)))
  suggestions.map(suggestion => ToPlace {
    party: unplaced.first_where(it => it.id == suggestion.party.party_id)
      else panic("it was passed in"),
    suggested: suggestion.choice.map(at => other_hotels[at]),
    declines: declines_of(db, suggestion.party.party_id, sent),
  })
}

// A request holds no rooms, but a desk shouldn't be told to ask for the same ones twice.
fn vacancy(listing: Listing, sent: [Placement]) -> Vacancy {
  var left = listing.left
  for placement in sent {
    if placement.receiver_id == listing.hotel_id and placement.status is :requested {
      left = left.minus(placement.need.space())
    }
  }

  // Having asked for too many step-free rooms mustn't rule out a party that needs none.
  left.step_free = max(0, left.step_free)
  Vacancy { hotel_id: listing.hotel_id, left, price: listing.posting.price }
}

fn declines_of(db: State, party_id: Str, sent: [Placement]) -> List<Decline> {
  sent.filter(it => it.party_id == party_id and it.status is :declined).map(it => Decline {
    hotel_id: it.receiver_id,
    hotel_name: db.hotel(it.receiver_id).name,
    message: it.history.last()?.message else "",
  })
}
