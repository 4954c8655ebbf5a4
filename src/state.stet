// What the server saves, and the rules that it follows. Rows are held in memory, and each change is
// synced to a log on disk before the reply is sent.
import calls
import time { Date }
import server/members
import server/saved_state
import server/store
import ../share/city { City }
import ../share/hotel { Hotel }
import ./nights
import ./placements_spec { is_free }
import ./roles { Role }
import ./rows { Offer, Party, PartyIndexes, Placement, PlacementIndexes }
import ./rules

// A form shows the message that follows each `where`.
pub type UserName = Text
  where not it.is_blank() and it.char_count() <= 100, "Enter a name of up to 100 characters."

pub type State {
  pub city: City = City { time_zone: "UTC", currency: "USD" },

  // By user id. Show these to others, and not email addresses.
  pub names: store.Table<Text, UserName> = store.Table(),
  pub hotels: store.Table<Text, Hotel> = store.Table(),          // by id
  pub desks: store.Table<Text, Text> = store.Table(),            // each clerk's hotel, by user id
  pub offers: store.Table<(Date, Text), Offer> = store.Table(),  // by night and hotel
  pub parties: store.Table<Text, Party, store.InMemory, PartyIndexes> = store.Table(),
  pub placements: store.Table<Text, Placement, store.InMemory, PlacementIndexes> = store.Table(),
}

pub State is store.Tables

// Every hotel and offer that a row names is there, so the code that looks one up never panics.
pub spec fn State.is_valid(self) -> Bool {
  @desks_have_hotels()
    and @offers_have_hotels()
    and @parties_have_hotels()
    and @placements_have_hotels_and_offers()
}

spec fn State.desks_have_hotels(self) -> Bool {
  every user_id: Text {
    if @desks.row(user_id) is some(hotel_id) { @hotels.row(hotel_id) is not none }
  }
}

spec fn State.offers_have_hotels(self) -> Bool {
  every key: (Date, Text) {
    if @offers.row(key) is not none { @hotels.row(key.1) is not none }
  }
}

spec fn State.parties_have_hotels(self) -> Bool {
  every id: Text {
    if @parties.row(id) is some(party) { @hotels.row(party.hotel_id) is not none }
  }
}

spec fn State.placements_have_hotels_and_offers(self) -> Bool {
  every id: Text {
    if @placements.row(id) is some(placement) {
      @hotels.row(placement.sender_id) is not none
        and @hotels.row(placement.receiver_id) is not none
        and @offers.row((placement.night, placement.receiver_id)) is not none
    }
  }
}

pub proof fn new_state_is_valid() { claim State {}.is_valid() }

pub fn State.hotel(self, id: Str) -> Hotel {
  @hotels.get(id) else panic("no hotel is ever removed")
}

// The receiving hotel's offer for that night.
pub fn State.offer_for(self, placement: Placement) -> Offer {
  @offers.get((placement.night, placement.receiver_id)) else panic("no offer is ever removed")
}

// Whether a request or a confirmation stands for this party.
pub fn State.has_placement(self, party_id: Str) -> Bool {
  // The rule against splitting a party counts by this index too, so only this claim would notice a
  // mistake in it.
  claim result == not is_free(self, party_id)

  @placements.count_by(it => it.standing, party_id) > 0
}

pub fn State.night_at(self, now: Moment) -> Date { nights.night_at(now, @city.time_zone) }

// A screen may have been left open since the night before.
pub fn State.check_is_tonight(self, night: Date, now: Moment) {
  if night != @night_at(now) {
    fail calls.invalid("That night is over, so it can't be changed.")
  }
}

pub const database = saved_state.Database<State>.new()

// They're the rows and the accounts that the store last gave to this call.
pub spec fn are_as_saved(db: State, accounts: members.Members) -> Bool {
  (last saved_state.Database<State>.state(_) returned rows and identical(rows.value, db))
    and (last saved_state.Database<State>.members(_) returned people
      and identical(people.value, accounts))
}

// Users sign in with an email address that they've shown is theirs. Their session is in a cookie.
pub const store_options: saved_state.Options = saved_state.Options {
  members: members.Options {
    token_transport: :cookie,
    names: :confirmed_emails,
    // So that an admin who leaves can be removed by another. Any admin can then demote or disable
    // the rest.
    top_role: Role.admin.rank(),
  },
}

pub State is saved_state.Stored {
  keeps_members = true
  keeps_jobs = true
  staff_role = Role.coordinator.rank()  // The lowest rank for an export that takes `Staff`.

  // This runs after every change, and nothing is saved if a rule is broken. Each `proved require`
  // has the prover show that no mutation ever breaks its rule.
  fn rules(before: State, after: State, edit tx: saved_state.Tx) {
    // A new table won't compile until it's listed here, as a reminder to give it rules.
    State { names, city: _, hotels: _, desks: _, offers: _, parties: _, placements: _ } = after
    desk = before.desks.get(tx.user_id)
    is_coordinator = tx.role >= Role.coordinator.rank()

    only_own_name = names.all_changes(before.names, (member_id, _, _) => member_id == tx.user_id)
    tx.guard_rule("only a coordinator sets someone else's name", only_own_name or is_coordinator)

    may_set_up = is_coordinator or rules.is_same_setup(before, after)
    kept_setup = tx.keeps_rule("only a coordinator sets up the board", may_set_up)
    proved require kept_setup

    only_own_posting = rules.only_own_posting(before, after, desk)
    kept_postings = tx.keeps_rule("only a hotel's own desk changes its posting", only_own_posting)
    proved require kept_postings

    only_own_parties = rules.only_own_parties(before, after, desk)
    kept_parties = tx.keeps_rule("only a hotel's own desk changes its parties", only_own_parties)
    proved require kept_parties

    only_tonight = rules.only_changes_night(before, after, before.night_at(tx.now))
    kept_other_nights = tx.keeps_rule("only tonight can be changed", only_tonight)
    proved require kept_other_nights

    receiver_confirms = rules.only_receiver_confirms(before, after, desk)
    kept_confirming = tx.keeps_rule("only the receiving hotel confirms", receiver_confirms)
    proved require kept_confirming

    own_steps = rules.only_own_steps(before, after, desk)
    kept_steps = tx.keeps_rule("each desk takes only its own steps", own_steps)
    proved require kept_steps

    same_terms = rules.terms_are_kept(before, after)
    kept_terms = tx.keeps_rule("a placement's terms never change", same_terms)
    proved require kept_terms

    steps_recorded = rules.steps_are_recorded(before, after, tx.user_id, tx.now)
    kept_history = tx.keeps_rule("a history gains each step, and never loses one", steps_recorded)
    proved require kept_history

    requests_fit = rules.requests_match_offers(before, after)
    kept_requests = tx.keeps_rule("a request fits what the hotel offers", requests_fit)
    proved require kept_requests

    are_attended = rules.requests_can_be_answered(before, after, tx.members)
    kept_attended = tx.keeps_rule("no request is made to an unattended hotel", are_attended)
    proved require kept_attended

    stay_together = rules.parties_stay_together(before, after)
    kept_together = tx.keeps_rule("a party is never split", stay_together)
    proved require kept_together

    same_guests = rules.requests_copy_parties(before, after)
    kept_guests = tx.keeps_rule("a request has its party's night, reference and note", same_guests)
    proved require kept_guests

    // An earlier release's rows may break this, so as an invariant it would stop the server
    // starting.
    all_counted = rules.ordinary_rooms_were_spare(before, after)
    kept_kinds = tx.keeps_rule("a step-free room that's in use is counted as taken", all_counted)
    proved require kept_kinds

    // So no mutation is ever stopped by the invariant that a row's hotel and offer exist.
    all_exist = rules.references_exist(before, after)
    if not tx.skips_proof {
      proved require if before.is_valid() { all_exist }
    }
  }

  // These are proved too, and a new release tests them on the rows that it starts with.
  fn invariants(before: State, after: State, edit checks: saved_state.Checks) {
    adds_up = rules.taken_rooms_add_up(before, after)
    kept_count = checks.keeps_rule("the rooms taken are those that are confirmed", adds_up)
    proved require kept_count

    is_within = rules.taken_rooms_were_spare(before, after)
    kept_limit = checks.keeps_rule("no hotel confirms more rooms than it has", is_within)
    proved require kept_limit

    none_removed = rules.hotels_and_offers_stay(before, after)
    kept_rows = checks.keeps_rule("no hotel or offer is ever removed", none_removed)
    proved require kept_rows

    checks.guard_rule("a row's hotel and offer exist", rules.references_exist(before, after))

    // The last line follows from these steps, which are easier to prove one at a time.
    spec was_checked = before.is_valid() and checks.have_passed()
    prove if was_checked { after.desks_have_hotels() }
    prove if was_checked { after.offers_have_hotels() }
    prove if was_checked { after.parties_have_hotels() }
    prove if was_checked { after.placements_have_hotels_and_offers() }
    proved require if before.is_valid() and checks.have_passed() { after.is_valid() }
  }
}
