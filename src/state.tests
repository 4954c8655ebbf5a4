// These tests break each rule on purpose. The mutations never do, so nothing else would notice if
// a rule were weakened or removed.
import server/private_rows { Private }
import ../share/rooms { Need, Space }
import ../share/status { Status }
import ./rows { Guests, Step }
import ./testing/desks { hotel_named, spare }

const tonight = Date { year: 2027, month: 3, day: 1 }
const last_night = Date { year: 2027, month: 2, day: 28 }
const evening = tonight.start_of_day() + 20h

fn offer(rooms: Int, step_free: Int = 0) -> Offer {
  Offer { posting: spare(rooms, step_free), posted_at: evening }
}

// Ann works at the Astor, Bo at the Birch and Cy at the Crown. The Birch has five rooms, of which
// one is step-free, and the Astor has asked it to take three of its four parties.
fn sample_state() -> State {
  var sample = State {}
  for id in ["astor", "birch", "crown"] { sample.hotels.insert(id, hotel_named(id)) }
  sample.desks.insert("ann", "astor")
  sample.desks.insert("bo", "birch")
  sample.desks.insert("cy", "crown")
  sample.offers.insert((tonight, "birch"), offer(5, step_free: 1))
  sample.offers.insert((tonight, "crown"), offer(4))
  sample.parties.insert("coach", party_of(4))
  for id in ["couple", "friends", "unasked"] {
    sample.parties.insert(id, party_of(2, step_free: 1))
  }

  for id in ["coach", "couple", "friends"] {
    sample.placements.insert(id, request(sample, id, "birch"))
  }

  sample
}

fn party_of(rooms: Int, step_free: Int = 0) -> Party {
  guests = Private("astor", Guests { reference: "AS-1", note: "" })
  Party { night: tonight, hotel_id: "astor", need: Need { rooms, step_free }, guests }
}

fn request(db: State, party_id: Str, receiver_id: Str) -> Placement {
  Party { night, hotel_id, need, guests } =
    db.parties.get(party_id) else panic("it's in the sample")
  Placement {
    night,
    party_id,
    sender_id: hotel_id,
    receiver_id,
    need,
    guests,
    price: spare(1).price,
    history: [Step { status: :requested, user_id: "ann", at: evening }],
  }
}

// Changes a status, records the step and keeps the Birch's count right, with none of the mutations'
// checks.
fn force(edit db: State, id: Str, status: Status, user_id: Str = "bo") {
  _ = db.placements.update(id, placement => {
    placement.status = status
    placement.history.push(Step { status, user_id, at: evening })
  })

  held = db.placements.all().values().map(placement => placement.held())
  taken = Space { rooms: held.sum(it => it.rooms), step_free: held.sum(it => it.step_free) }
  _ = db.offers.update((tonight, "birch"), saved => { saved.taken = taken })
}

// Returns the name of the first rule that stops `user_id` from making this edit to the sample.
fn broken_rule(
  user_id: Str,
  role: Role = :clerk,
  now: Moment = evening,
  make_edit: fn(edit State),
) -> Text? {
  var before = sample_state(), tx = saved_state.fake_tx(user_id, now, role.rank())

  // A hotel can only be asked if someone at its desk has an account.
  for hotel_id in ["birch", "crown"] {
    porter = members.add_account(edit tx, "porter-{hotel_id}", members.no_password(), database)
    before.desks.insert(porter.id, hotel_id)
  }

  var after = copy before
  make_edit(edit after)
  saved_state.run_rules(before, after, edit tx)
  tx.broken_rule.map(rule => "{rule.text()}")
}

test "only a coordinator sets someone else's name" {
  expect broken_rule("ann", db => db.names.put("ann", "Ann")) is none
  expect broken_rule("bo", :coordinator, db => db.names.put("ann", "Ann")) is none
  expect broken_rule("bo", db => db.names.put("ann", "Ann"))
    == "only a coordinator sets someone else's name"
}

test "only a coordinator sets up the board" {
  rule = "only a coordinator sets up the board"
  expect broken_rule("ann", :coordinator, db => db.hotels.put("astor", hotel_named("Ritz"))) is none
  expect broken_rule("ann", db => db.hotels.put("astor", hotel_named("Ritz"))) == rule
  expect broken_rule("ann", db => db.desks.put("ann", "birch")) == rule
  expect broken_rule("ann", db => { db.city.time_zone = "Asia/Tokyo" }) == rule
}

test "only a hotel's own desk changes its posting" {
  rule = "only a hotel's own desk changes its posting"
  expect broken_rule("bo", db => db.offers.put((tonight, "birch"), offer(9))) is none
  expect broken_rule(each("ann", "mal"), :admin, db => db.offers.put((tonight, "birch"), offer(9)))
    == rule
  expect broken_rule("ann", db => db.offers.remove((tonight, "birch"))) == rule
  expect rule == broken_rule("ann", db => {
    _ = db.offers.update((tonight, "birch"), saved => { saved.posted_at = evening + 1h })
  })
}

test "only tonight can be changed" {
  rule = "only tonight can be changed"
  expect broken_rule("bo", db => db.offers.put((last_night, "birch"), offer(9))) == rule
  expect broken_rule("ann", db => db.parties.put("late", Party {
    ..party_of(1),
    night: last_night,
  })) == rule

  expect broken_rule("bo", now: evening + 10h, db => force(edit db, "coach", :declined)) == rule
}

test "only a hotel's own desk changes its parties" {
  rule = "only a hotel's own desk changes its parties"
  expect broken_rule("ann", db => db.parties.remove("unasked")) is none
  expect broken_rule("bo", db => db.parties.remove("unasked")) == rule
  expect broken_rule("bo", db => db.parties.put("planted", party_of(1))) == rule

  given_away = Private("birch", Guests { reference: "AS-1", note: "" })
  expect rule == broken_rule("ann", db => {
    db.parties.put("unasked", Party { ..party_of(1), guests: given_away })
  })
}

test "only the receiving hotel confirms" {
  expect broken_rule("bo", db => force(edit db, "coach", :confirmed)) is none
  expect broken_rule(each("ann", "cy", ""), :admin, db => force(edit db, "coach", :confirmed))
    == "only the receiving hotel confirms"
}

test "each desk takes only its own steps" {
  rule = "each desk takes only its own steps"
  expect broken_rule("ann", db => force(edit db, "coach", :withdrawn, user_id: "ann")) is none
  expect broken_rule("bo", db => force(edit db, "coach", :withdrawn)) == rule
  expect broken_rule("ann", db => force(edit db, "coach", :declined)) == rule
  expect broken_rule("bo", db => force(edit db, "coach", :arrived)) == rule
  expect broken_rule("bo", db => db.placements.put("new", request(db, "unasked", "birch"))) == rule
}

test "a placement's terms never change" {
  rule = "a placement's terms never change"
  expect broken_rule("ann", db => db.placements.remove("coach")) == rule
  expect broken_rule("ann", :admin, db => { db.city.currency = "JPY" }) == rule
  expect rule == broken_rule("bo", db => {
    force(edit db, "coach", :confirmed)
    _ = db.placements.update("coach", placement => { placement.price.rate = 999 })
  })
}

// Has Bo confirm the coach party, and then tampers with its history.
fn broken_by_history(tamper: fn(edit List<Step>)) -> Text? {
  broken_rule("bo", db => {
    force(edit db, "coach", :confirmed)
    _ = db.placements.update("coach", placement => tamper(edit placement.history))
  })
}

test "a history gains each step, and never loses one" {
  rule = "a history gains each step, and never loses one"
  expect broken_by_history(steps => { steps[1].message = "Rooms 4 to 7" }) is none
  expect broken_by_history(steps => { steps[each(0, 1)].user_id = "cy" }) == rule
  expect broken_by_history(steps => { steps[each(0, 1)].at = evening - 1h }) == rule
  expect broken_by_history(steps => { steps[each(0, 1)].status = :declined }) == rule
  expect broken_by_history(steps => { steps[0].message = "We never said that" }) == rule
}

test "a history can't skip a step, or have one made up" {
  rule = "a history gains each step, and never loses one"
  expect broken_by_history(steps => { _ = steps.remove(each(0, 1)) }) == rule
  expect broken_by_history(steps => steps.push(copy steps[1])) == rule

  var history: List<Step> = []
  if each(true, false) {
    history.push(Step { status: :requested, user_id: "bo", at: evening })
  }

  expect rule == broken_rule("ann", db => {
    db.placements.put("new", Placement { ..request(db, "unasked", "birch"), history })
  })
}

test "a request has its party's night, reference and note" {
  rule = "a request has its party's night, reference and note"
  guests = each(
    Private("astor", Guests { reference: "AS-2", note: "" }),
    Private("astor", Guests { reference: "AS-1", note: "Guide dog" }),
    Private("crown", Guests { reference: "AS-1", note: "" }),
  )
  expect rule == broken_rule("ann", db => {
    db.placements.put("new", Placement { ..request(db, "unasked", "birch"), guests })
  })

  var before = sample_state()
  before.parties.insert("left over", Party { ..party_of(1), night: last_night })
  var after = copy before
  after.placements.put("new", Placement { ..request(before, "left over", "birch"), night: tonight })
  expect not rules.requests_copy_parties(before, after)
}

test "a request fits what the hotel offers" {
  rule = "a request fits what the hotel offers"
  expect broken_rule("ann", db => db.placements.put("new", request(db, "unasked", "birch"))) is none
  expect broken_rule("ann", db => db.placements.put("new", request(db, "unasked", "crown"))) == rule
  expect rule == broken_rule("ann", db => {
    db.placements.put("new", Placement {
      ..request(db, "unasked", "birch"),
      price: spare(1, rate: 1).price,
    })
  })
}

test "no request is made to an unattended hotel" {
  var before = sample_state(), tx = saved_state.fake_tx("ann", evening)
  before.desks.remove("bo")
  bea = members.add_account(edit tx, "bea", members.no_password(), database)
  situation = each("at the desk", "disabled", "at another desk")
  before.desks.insert(bea.id, if situation == "at another desk" { "crown" } else { "birch" })
  if situation == "disabled" {
    members.disable(edit tx, bea.id, members.allowed_by_app(), database)
  }

  var after = copy before
  after.placements.put("new", request(before, "unasked", "birch"))
  saved_state.run_rules(before, after, edit tx)
  expect tx.broken_rule.map(rule => "{rule.text()}")
    == if situation == "at the desk" {
      none
    } else {
      some("no request is made to an unattended hotel")
    }
}

test "a party is never split" {
  rule = "a party is never split"
  expect broken_rule("ann", db => db.placements.put("new", request(db, "coach", "crown"))) == rule
  expect broken_rule("ann", db => db.parties.put("coach", party_of(5))) == rule
  expect broken_rule("ann", db => db.parties.remove("coach")) == rule
  expect rule == broken_rule("ann", db => {
    db.placements.put("half", Placement {
      ..request(db, "unasked", "birch"),
      need: Need { rooms: 1 },
    })
  })
}

test "no hotel is ever removed, and nor is an offer, even one that nobody has confirmed" {
  rule = "no hotel or offer is ever removed"
  expect broken_rule("ann", :admin, db => db.hotels.remove(each("astor", "birch"))) == rule
  expect broken_rule("bo", db => db.offers.remove((tonight, "birch"))) == rule
  expect broken_rule("cy", db => db.offers.remove((tonight, "crown"))) == rule
}

test "a row's hotel and offer exist" {
  rule = "a row's hotel and offer exist"
  expect broken_rule("ann", :admin, db => db.desks.put("di", "crown")) is none
  expect broken_rule("ann", :admin, db => db.desks.put("di", "nowhere")) == rule

  // A new release tests the rows that it starts with, as if each had just been added.
  expect rules.references_exist(State {}, sample_state())
  var damaged = sample_state()
  match each("party", "sender", "receiver", "offer") {
    "party" => damaged.parties.insert("lost", Party { ..party_of(1), hotel_id: "nowhere" })
    "sender" => _ = damaged.placements.update("coach", it => { it.sender_id = "nowhere" })
    "receiver" => damaged.offers.insert((tonight, "nowhere"), offer(1))
    else => damaged.offers.remove((tonight, "birch"))
  }

  expect not rules.references_exist(State {}, damaged)
}

test "the rooms taken are those that are confirmed" {
  expect "the rooms taken are those that are confirmed" == broken_rule("bo", db => {
    force(edit db, "coach", :confirmed)
    _ = db.offers.update((tonight, "birch"), saved => { saved.taken = Space {} })
  })
}

test "a step-free room that's in use is counted as taken" {
  rule = "a step-free room that's in use is counted as taken"
  expect rule == broken_rule("bo", db => {
    db.offers.put((tonight, "birch"), offer(4, step_free: 1))
    force(edit db, "coach", :confirmed)
  })

  expect none == broken_rule("bo", db => {
    db.offers.put((tonight, "birch"), offer(4, step_free: 1))
    _ = db.placements.update("coach", placement => { placement.extra_step_free = 1 })
    force(edit db, "coach", :confirmed)
  })
}

test "a party keeps the step-free rooms that it was confirmed in" {
  var before = sample_state()
  _ = before.placements.update("coach", placement => { placement.extra_step_free = 1 })
  force(edit before, "coach", :confirmed)
  var after = copy before
  force(edit after, "coach", :arrived)
  expect rules.terms_are_kept(before, after)
  _ = after.placements.update("coach", placement => { placement.extra_step_free = 0 })
  expect not rules.terms_are_kept(before, after)
}

test "no hotel confirms more rooms than it has, or more step-free ones" {
  expect "no hotel confirms more rooms than it has" == broken_rule("bo", db => {
    force(edit db, "couple", :confirmed)
    force(edit db, "friends", :confirmed)
  })

  // These are also too many ordinary rooms, and `broken_rule` would name that rule first.
  var after = sample_state()
  force(edit after, "couple", :confirmed)
  force(edit after, "coach", :confirmed)
  expect not rules.taken_rooms_were_spare(sample_state(), after)
}
