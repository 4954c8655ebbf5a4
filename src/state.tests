// These tests break each rule on purpose. The mutations never do, so nothing else would notice if
// a rule were weakened or removed.
import ./hotels { hotel_named }
import ./offers { spare }

const tonight = Date { year: 2027, month: 3, day: 1 }
const last_night = Date { year: 2027, month: 2, day: 28 }
const evening = tonight.start_of_day() + 20h

fn offer(rooms: Int, step_free: Int = 0) -> Offer {
  Offer { posting: spare(rooms, step_free), posted_at: evening }
}

// Ann works at the Astor, Bo at the Birch and Cy at the Crown.
fn sample_state() -> State {
  var sample = State {}
  for id in ["astor", "birch", "crown"] { sample.hotels.insert(id, hotel_named(id)) }
  sample.desks.insert("ann", "astor")
  sample.desks.insert("bo", "birch")
  sample.desks.insert("cy", "crown")
  sample.offers.insert((tonight, "birch"), offer(5, step_free: 1))
  sample
}

// Returns the name of the first rule that stops `user_id` from making this edit to the sample.
fn broken_rule(user_id: Str, role: Role = :clerk, make_edit: fn(edit State)) -> Text? {
  before = sample_state()
  var after = copy before, tx = saved_state.fake_tx(user_id, evening, role.rank())
  make_edit(edit after)
  saved_state.run_rules(before, after, edit tx)
  tx.broken_rule.map(rule => "{rule.text()}")
}

test "only a coordinator sets someone else's name" {
  expect broken_rule("ann", db => db.names.put("ann", "Ann")) is none
  expect broken_rule("bo", :coordinator, db => db.names.put("ann", "Ann")) is none
  expect broken_rule("bo", db => db.names.put("ann", "Ann"))
    == "only a coordinator sets someone else's name"
}

test "only a coordinator sets up the board" {
  rule = "only a coordinator sets up the board"
  expect broken_rule("ann", :coordinator, db => db.hotels.put("astor", hotel_named("Ritz"))) is none
  expect broken_rule("ann", db => db.hotels.put("astor", hotel_named("Ritz"))) == rule
  expect broken_rule("ann", db => db.desks.put("ann", "birch")) == rule
  expect broken_rule("ann", db => { db.city.time_zone = "Asia/Tokyo" }) == rule
}

test "only a hotel's own desk changes its posting" {
  rule = "only a hotel's own desk changes its posting"
  expect broken_rule("bo", db => db.offers.put((tonight, "birch"), offer(9))) is none
  expect broken_rule(each("ann", "mal"), :admin, db => db.offers.put((tonight, "birch"), offer(9)))
    == rule
  expect broken_rule("ann", db => db.offers.remove((tonight, "birch"))) == rule
}

test "only tonight can be changed" {
  rule = "only tonight can be changed"
  expect broken_rule("bo", db => db.offers.put((last_night, "birch"), offer(9))) == rule
}
