// Counting rooms, and what they cost.

pub type Money = Decimal(2)

// The limit leaves room for currencies in which a night costs millions.
pub type Amount = Money where 0 <= it <= 100_000_000, "Enter an amount from 0 to 100,000,000."

pub type RoomCount = Int where 0 <= it <= 999, "Enter a number from 0 to 999."
pub type PartySize = Int where 1 <= it <= 999, "Enter a number from 1 to 999."
pub type Note = Text where it.char_count() <= 200, "Keep it to 200 characters."

// `rate` is for one room, and `taxi_fare` is from the city center.
pub data Price { rate: Amount, taxi_fare: Amount }

// What a desk offers for one night, counting any rooms that it has confirmed since.
pub data Posting { rooms: RoomCount, step_free: RoomCount = 0, price: Price, note: Note = "" }
  where step_free <= rooms, "There can't be more step-free rooms than spare rooms."

// The rooms that a party needs, and how many of those have to be step-free.
pub data Need { rooms: PartySize = 1, step_free: RoomCount = 0 }
  where step_free <= rooms, "A party can't need more step-free rooms than rooms."

// A number of rooms, and how many of those are step-free.
pub data Space { rooms: Int = 0, step_free: Int = 0 }

pub fn Posting.space(self) -> Space { Space { rooms: @rooms, step_free: @step_free } }
pub fn Need.space(self) -> Space { Space { rooms: @rooms, step_free: @step_free } }

// "Confirm all" sorts by this, so that the parties that need step-free rooms come first.
pub fn Need.takes_any_room(self) -> Bool { @step_free == 0 }

pub fn Space.plus(self, other: Space) -> Space {
  Space { rooms: @rooms + other.rooms, step_free: @step_free + other.step_free }
}

pub fn Space.minus(self, other: Space) -> Space {
  Space { rooms: @rooms - other.rooms, step_free: @step_free - other.step_free }
}

// The rooms that aren't step-free.
pub fn Space.ordinary(self) -> Int { @rooms - @step_free }

// Anyone can sleep in a step-free room, so this doesn't compare the ordinary ones.
pub fn Space.holds(self, other: Space) -> Bool {
  other.rooms <= @rooms and other.step_free <= @step_free
}

// Says why a party doesn't fit in what's left, as in "only 2 rooms left", or gives none if it does.
pub fn Space.shortage(self, need: Need) -> Text? {
  if need.rooms > @rooms { return only_left(@rooms, "room", "rooms") }
  if need.step_free > @step_free {
    return only_left(@step_free, "step-free room", "step-free rooms")
  }

  none
}

fn only_left(count: Int, one: Str, several: Str) -> Text {
  if count > 0 { "only {count.with_noun(one, several)} left" } else { "no {several} left" }
}

pub fn Price.total_for(self, need: Need) -> Money {
  claim result.units == need.rooms * @rate.units + @taxi_fare.units

  @rate * need.rooms + @taxi_fare
}
