// Hotels and parties for the planner and the searches, which need no server.
import random
import ../../share/rooms { Amount, Need, Price, Space }
import ../planner { Suggestion, Vacancy, Waiting }

pub fn hotel(
  hotel_id: Str,
  rooms: Int,
  step_free: Int = 0,
  rate: Amount = 100,
  fare: Amount = 0,
) -> Vacancy {
  Vacancy { hotel_id, left: Space { rooms, step_free }, price: Price { rate, taxi_fare: fare } }
}

pub fn group(party_id: Str, rooms: Int, step_free: Int = 0) -> Waiting {
  Waiting { party_id, need: Need { rooms, step_free } }
}

pub fn in_words(plan: [Suggestion], vacancies: [Vacancy]) -> List<Text> {
  plan.map(it => {
    "{it.party.party_id} to {it.choice.map(at => vacancies[at].hotel_id) else "nowhere"}"
  })
}

// Rooms are scarce and prices are few, so parties are often left out and costs often tie. A hotel
// may have less than nothing left, as when the desk's requests don't fit together.
pub fn crowded_night(
  edit rng: random.Rng,
  party_count: Int,
  hotel_count: Int,
) -> (List<Suggestion>, List<Vacancy>) {
  var hotels = List<Vacancy>(), parties = List<Waiting>()
  for i in 0..hotel_count {
    (rate, fare) = (Amount.units(rng.below(3)), Amount.units(rng.below(3)))
    hotels.push(hotel("h{i}", rng.below(9) - 1, step_free: rng.below(3), rate: rate, fare: fare))
  }

  for i in 0..party_count {
    rooms = 1 + rng.below(4)
    step_free = (rng.below(5) - 2).clamp(0, rooms)
    declined_by = hotels.filter(_ => rng.below(6) == 0).map(it => it.hotel_id)
    parties.push(Waiting { ..group("p{i}", rooms, step_free), declined_by })
  }

  (planner.suggest(parties, hotels), hotels)
}
