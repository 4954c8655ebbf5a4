// Finds the best way to place a few parties, however far that is from the suggestions.
//
// It takes the hotels one at a time, and keeps the cheapest way to place each group of parties in
// those so far. That's up to 3^parties steps for each hotel, where trying every plan would take
// hotels^parties in all.
import ../share/rooms { Space }
import ./planner { Suggestion, Vacancy }

pub const max_parties = 12

// Some of the parties, with one bit for each position among the suggestions.
type Group = Int

// `cents` is what the parties cost, and `moves` how many aren't at their suggested hotel.
data Outlay { cents: Int = 0, moves: Int = 0 }

// Every party that has a suggestion keeps a hotel. The plan places the most parties that need
// step-free rooms, then the most rooms, and then has the lowest cost and the fewest moves.
pub fn find(suggested: [Suggestion], vacancies: [Vacancy]) -> List<Suggestion> {
  require suggested.size <= max_parties

  needs = needs_by_group(suggested)
  var cheapest = List<Outlay?>.filled(needs.size, none), shares = List<List<Group>>()
  cheapest[0] = Outlay {}
  for at, vacancy in vacancies {
    shares.push(add_hotel(edit cheapest, outlays_at(at, vacancy, suggested, needs)))
  }

  var group = best_group(cheapest, suggested, needs)
  var plan = suggested.map(it => Suggestion { party: it.party, choice: none })
  for at in reverse 0..vacancies.size {
    share = shares[at][group]
    for turn, edit item in plan {
      if share & (1 << turn) != 0 { item.choice = at }
    }

    group -= share
  }

  plan
}

fn group_where(suggested: [Suggestion], is_member: fn(Suggestion) -> Bool) -> Group {
  var group: Group = 0
  for turn, item in suggested {
    if is_member(item) { group |= 1 << turn }
  }

  group
}

fn needs_by_group(suggested: [Suggestion]) -> List<Space> {
  var needs: List<Space> = [Space {}]
  for item in suggested {
    needs.append(needs.map(it => it.plus(item.party.need.space())))
  }

  needs
}

// What it takes to send each group to one hotel, or none if that can't have them all.
fn outlays_at(
  at: Size,
  vacancy: Vacancy,
  suggested: [Suggestion],
  needs: [Space],
) -> List<Outlay?> {
  declined = group_where(suggested, it => it.party.declined_by.has(vacancy.hotel_id))
  elsewhere = group_where(suggested, it => it.choice is some(other) and other != at)
  (rate, fare) = (vacancy.price.rate.units, vacancy.price.taxi_fare.units)
  List.filled_by(needs.size, group => {
    if group & declined != 0 or not vacancy.left.holds(needs[group]) { return none }
    some(Outlay {
      cents: needs[group].rooms * rate + group.count_ones() * fare,
      moves: (group & elsewhere).count_ones(),
    })
  })
}

// Lets the groups use one more hotel. Returns the share of each group that it then has.
fn add_hotel(edit cheapest: List<Outlay?>, outlays: [Outlay?]) -> List<Group> {
  without = copy cheapest
  everyone = cheapest.size - 1
  var shares = List<Group>.filled(cheapest.size, 0)
  for share in 1..=everyone {
    here = outlays[share] else continue

    // This counts down through each group that has nobody from the share.
    others = everyone - share
    var rest = others
    loop {
      if without[rest] is some(there) {
        both = Outlay { cents: here.cents + there.cents, moves: here.moves + there.moves }
        if is_less(both, cheapest[share | rest]) {
          cheapest[share | rest] = both
          shares[share | rest] = share
        }
      }

      if rest == 0 { break }
      rest = (rest - 1) & others
    }
  }

  shares
}

fn is_less(outlay: Outlay, rival: Outlay?) -> Bool {
  other = rival else return true
  (outlay.cents, outlay.moves) < (other.cents, other.moves)
}

fn best_group(cheapest: [Outlay?], suggested: [Suggestion], needs: [Space]) -> Group {
  kept = group_where(suggested, it => it.choice is not none)
  step_free = group_where(suggested, it => it.party.need.step_free > 0)
  var ranked = List<(Int, Int, Int, Int, Group)>()
  for group, found in cheapest {
    outlay = found else continue
    if group & kept != kept { continue }
    with_access = (group & step_free).count_ones()
    ranked.push((-with_access, -needs[group].rooms, outlay.cents, outlay.moves, group))
  }

  ranked.min()?.4 else panic("the suggestions are one way to place those parties")
}
