import ../share/rooms { Amount }
import ./testing/planning { group, hotel, in_words }

fn planned(parties: [Waiting], vacancies: [Vacancy]) -> List<Text> {
  in_words(suggest(parties, vacancies), vacancies)
}

test "the largest party gets the cheapest hotel, and a small one gets what's left of it" {
  hotels = [hotel("dear", 9, rate: 200), hotel("cheap", 5)]
  expect planned([group("one", 1), group("three", 3), group("four", 4)], hotels)
    == ["four to cheap", "three to dear", "one to cheap"]
}

test "a long ride pays for a large party, and not for a small one" {
  hotels = [hotel("near", 9, rate: 100, fare: 5), hotel("far", 9, rate: 80, fare: 50)]
  expect planned([group("two", 2), group("three", 3)], hotels) == ["three to far", "two to near"]
}

test "a party that fits no single hotel isn't split, and doesn't hold up the rest" {
  expect planned([group("five", 5), group("two", 2)], [hotel("a", 3), hotel("b", 3)])
    == ["five to nowhere", "two to a"]
}

test "a step-free room isn't given out twice" {
  hotels = [hotel("stairs", 9, rate: 50), hotel("lift", 9, step_free: 1)]
  expect planned([group("a", 2, step_free: 1), group("b", 2, step_free: 1)], hotels)
    == ["a to lift", "b to nowhere"]
}

test "a tie goes to the party with access needs, and to the shorter ride" {
  hotels = [
    hotel("far", 1, rate: 90, fare: 30),
    hotel("near", 1, step_free: 1, rate: 110, fare: 10),
  ]
  expect planned([group("walks", 1), group("wheels", 1, step_free: 1)], hotels)
    == ["wheels to near", "walks to far"]
}

test "a hotel that has declined a party isn't suggested for it" {
  declined = Waiting { ..group("a", 2), declined_by: ["cheap"] }
  expect planned([declined, group("b", 1)], [hotel("cheap", 9), hotel("dear", 9, rate: 200)])
    == ["a to dear", "b to cheap"]
}

expect planned([], [hotel("a", 1)]).is_empty()
expect planned([group("a", 1)], []) == ["a to nowhere"]

// ## Ties, which the claims leave open

// With so few values, sizes and costs are often equal.
type Few = Int where 0 <= it <= 2
data SmallParty { more_rooms: Few, step_free: Few }
data SmallHotel { rooms: Few, step_free: Few, rate: Few, fare: Few }

// The rules in NOTES.md, followed by hand: no sort, and a fresh look at every hotel for each party.
fn planned_by_hand(parties: [Waiting], vacancies: [Vacancy]) -> List<Text> {
  var waiting: List<Waiting> = copy parties
  var hotels: List<Vacancy> = copy vacancies
  var lines = List<Text>()
  while not waiting.is_empty() {
    var first = 0
    for i, it in waiting {
      ahead = waiting[first].need
      if (it.need.rooms, it.need.step_free) > (ahead.rooms, ahead.step_free) { first = i }
    }

    Waiting { party_id, need, .. } = waiting.remove(first)
    var options = List<(Int, Int, Int)>()
    for i, it in hotels {
      (rate, fare) = (it.price.rate.units, it.price.taxi_fare.units)
      if it.left.rooms >= need.rooms and it.left.step_free >= need.step_free {
        options.push((need.rooms * rate + fare, fare, i))
      }
    }

    if options.min() is some((_, _, i)) {
      hotels[i].left.rooms -= need.rooms
      hotels[i].left.step_free -= need.step_free
      lines.push("{party_id} to {hotels[i].hotel_id}")
    } else {
      lines.push("{party_id} to nowhere")
    }
  }

  lines
}

test "the planner breaks ties as the notes say" (
  small_parties: List<SmallParty>,
  small_hotels: List<SmallHotel>,
) {
  parties = List.filled_by(small_parties.size, i => {
    SmallParty { more_rooms, step_free } = small_parties[i]
    group("party {i}", 1 + more_rooms, step_free: min(step_free, 1 + more_rooms))
  })

  hotels = List.filled_by(small_hotels.size, i => {
    SmallHotel { rooms, step_free, rate, fare } = small_hotels[i]
    hotel(
      "hotel {i}",
      2 * rooms,
      step_free: step_free,
      rate: Amount.units(rate),
      fare: Amount.units(fare),
    )
  })

  expect planned(parties, hotels) == planned_by_hand(parties, hotels)
}
