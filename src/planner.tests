import ../share/rooms { Amount }

fn hotel(
  hotel_id: Str,
  rooms: Int,
  step_free: Int = 0,
  rate: Amount = 100,
  fare: Amount = 0,
) -> Vacancy {
  Vacancy { hotel_id, left: Space { rooms, step_free }, price: Price { rate, taxi_fare: fare } }
}

fn group(party_id: Str, rooms: Int, step_free: Int = 0) -> Waiting {
  Waiting { party_id, need: Need { rooms, step_free } }
}

fn planned(parties: [Waiting], vacancies: [Vacancy]) -> List<Text> {
  suggest(parties, vacancies).map(it => {
    "{it.party.party_id} to {it.choice.map(at => vacancies[at].hotel_id) else "nowhere"}"
  })
}

test "the largest party gets the cheapest hotel, and a small one gets what's left of it" {
  hotels = [hotel("dear", 9, rate: 200), hotel("cheap", 5)]
  expect planned([group("one", 1), group("three", 3), group("four", 4)], hotels)
    == ["four to cheap", "three to dear", "one to cheap"]
}

test "a long ride pays for a large party, and not for a small one" {
  hotels = [hotel("near", 9, rate: 100, fare: 5), hotel("far", 9, rate: 80, fare: 50)]
  expect planned([group("two", 2), group("three", 3)], hotels) == ["three to far", "two to near"]
}

test "a party that fits no single hotel isn't split, and doesn't hold up the rest" {
  expect planned([group("five", 5), group("two", 2)], [hotel("a", 3), hotel("b", 3)])
    == ["five to nowhere", "two to a"]
}

test "a step-free room isn't given out twice" {
  hotels = [hotel("stairs", 9, rate: 50), hotel("lift", 9, step_free: 1)]
  expect planned([group("a", 2, step_free: 1), group("b", 2, step_free: 1)], hotels)
    == ["a to lift", "b to nowhere"]
}

test "a tie goes to the party with access needs, and to the shorter ride" {
  hotels = [
    hotel("far", 1, rate: 90, fare: 30),
    hotel("near", 1, step_free: 1, rate: 110, fare: 10),
  ]
  expect planned([group("walks", 1), group("wheels", 1, step_free: 1)], hotels)
    == ["wheels to near", "walks to far"]
}

test "a hotel that has declined a party isn't suggested for it" {
  declined = Waiting { ..group("a", 2), declined_by: ["cheap"] }
  expect planned([declined, group("b", 1)], [hotel("cheap", 9), hotel("dear", 9, rate: 200)])
    == ["a to dear", "b to cheap"]
}

expect planned([], [hotel("a", 1)]).is_empty()
expect planned([group("a", 1)], []) == ["a to nowhere"]
