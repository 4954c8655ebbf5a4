// What each rule in `State.rules` means. Each function compares the state before a change with the
// state after it.
import time { Date }
import ./state { State }

pub fn is_same_setup(before: State, after: State) -> Bool {
  after.city == before.city
    and after.hotels.all_changes(before.hotels, (_, _, _) => false)
    and after.desks.all_changes(before.desks, (_, _, _) => false)
}

pub fn only_own_posting(before: State, after: State, desk: Text?) -> Bool {
  after.offers.all_changes(before.offers, (key, old_offer, new_offer) => {
    desk == key.1 or old_offer?.posting == new_offer?.posting
  })
}

pub fn only_own_parties(before: State, after: State, desk: Text?) -> Bool {
  after.parties.all_old_rows(before.parties, party => desk == party.hotel_id)
    and after.parties.all_new_values(before.parties, party => party.hotel_id, id => desk == id)
}

pub fn only_changes_night(before: State, after: State, night: Date) -> Bool {
  after.offers.all_changes(before.offers, (key, _, _) => key.0 == night)
    and after.parties.all_old_rows(before.parties, party => party.night == night)
    and after.parties.all_new_values(before.parties, party => party.night, it => it == night)
}
