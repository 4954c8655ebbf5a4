// These tests break each rule on purpose. The mutations never do, so nothing else would notice if
// a rule were weakened or removed.
import ./hotels { hotel_named }

// Ann works at the Astor, Bo at the Birch and Cy at the Crown.
fn sample_state() -> State {
  var sample = State {}
  for id in ["astor", "birch", "crown"] { sample.hotels.insert(id, hotel_named(id)) }
  sample.desks.insert("ann", "astor")
  sample.desks.insert("bo", "birch")
  sample.desks.insert("cy", "crown")
  sample
}

// Returns the name of the first rule that stops `user_id` from making this edit to the sample.
fn broken_rule(user_id: Str, role: Role = :clerk, make_edit: fn(edit State)) -> Text? {
  before = sample_state()
  var after = copy before, tx = saved_state.fake_tx(user_id, Moment.epoch(), role.rank())
  make_edit(edit after)
  saved_state.run_rules(before, after, edit tx)
  tx.broken_rule.map(rule => "{rule.text()}")
}

test "only a coordinator sets someone else's name" {
  expect broken_rule("ann", db => db.names.put("ann", "Ann")) is none
  expect broken_rule("bo", :coordinator, db => db.names.put("ann", "Ann")) is none
  expect broken_rule("bo", db => db.names.put("ann", "Ann"))
    == "only a coordinator sets someone else's name"
}

test "only a coordinator sets up the board" {
  rule = "only a coordinator sets up the board"
  expect broken_rule("ann", :coordinator, db => db.hotels.put("astor", hotel_named("Ritz"))) is none
  expect broken_rule("ann", db => db.hotels.put("astor", hotel_named("Ritz"))) == rule
  expect broken_rule("ann", db => db.desks.put("ann", "birch")) == rule
  expect broken_rule("ann", db => { db.city.time_zone = "Asia/Tokyo" }) == rule
}
