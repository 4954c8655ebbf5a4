// What each rule in state.stet means. Each function compares the state before a change with the
// state after it.
import time { Date }
import server/members { Members }
import ./attendance
import ./rows { Offer, Placement, Step }
import ./state { State }

pub fn is_same_setup(before: State, after: State) -> Bool {
  after.city == before.city
    and after.hotels.all_changes(before.hotels, (_, _, _) => false)
    and after.desks.all_changes(before.desks, (_, _, _) => false)
}

pub fn only_own_posting(before: State, after: State, desk: Text?) -> Bool {
  after.offers.all_changes(before.offers, (key, old_offer, new_offer) => {
    desk == key.1
      or (old_offer?.posting == new_offer?.posting and old_offer?.posted_at == new_offer?.posted_at)
  })
}

pub fn only_own_parties(before: State, after: State, desk: Text?) -> Bool {
  after.parties.all_old_rows(before.parties, party => desk == party.hotel_id)
    and after.parties.all_new_values(before.parties, party => party.hotel_id, id => desk == id)
    and after.parties.all_new_values(before.parties, party => party.guests.owner, id => desk == id)
}

pub fn only_changes_night(before: State, after: State, night: Date) -> Bool {
  after.offers.all_changes(before.offers, (key, _, _) => key.0 == night)
    and after.parties.all_old_rows(before.parties, party => party.night == night)
    and after.parties.all_new_values(before.parties, party => party.night, it => it == night)
    and after.placements.all_old_rows(before.placements, placement => placement.night == night)
    and after.placements.all_new_values(before.placements, row => row.night, it => it == night)
}

// ## Placements

// This doesn't use the tables of steps, so that a mistake there can't let another hotel confirm.
pub fn only_receiver_confirms(before: State, after: State, desk: Text?) -> Bool {
  after.placements.all_changes(before.placements, (_, _, new_row) => {
    placement = new_row else return true
    not placement.status.holds_rooms() or desk == placement.receiver_id
  })
}

pub fn only_own_steps(before: State, after: State, desk: Text?) -> Bool {
  after.placements.all_changes(before.placements, (_, old_row, new_row) => {
    placement = new_row else return true
    is_next = if old_row is some(earlier) {
      earlier.status.can_become(placement.status)
    } else {
      placement.status is :requested and placement.sender_id != placement.receiver_id
    }

    is_next and desk == placement.hotel_on(placement.status.set_by())
  })
}

// A new currency would change what every saved price means.
pub fn terms_are_kept(before: State, after: State) -> Bool {
  (after.city.currency == before.city.currency or before.placements.size() == 0)
    and after.placements.all_changes(before.placements, (_, old_row, new_row) => {
      earlier = old_row else return true
      placement = new_row else return false

      // Its rooms are chosen as it's confirmed.
      terms_of(placement) == terms_of(earlier)
        and (placement.status is :confirmed or placement.extra_step_free == earlier.extra_step_free)
    })
}

fn terms_of(placement: Placement) -> Placement {
  Placement { ..placement, status: :requested, history: [], extra_step_free: 0 }
}

// Each change to a placement adds one step, which says truly what was done, by whom and when.
pub fn steps_are_recorded(before: State, after: State, user_id: Str, now: Moment) -> Bool {
  after.placements.all_changes(before.placements, (_, old_row, new_row) => {
    placement = new_row else return true
    step = placement.history.last() else return false
    earlier_steps: List<Step> = old_row?.history else []
    placement.history[..placement.history.size - 1] == earlier_steps
      and step.status == placement.status
      and step.user_id == user_id
      and step.at == now
  })
}

// Otherwise a hotel could be told of guests other than those who are sent to it.
pub fn requests_copy_parties(before: State, after: State) -> Bool {
  after.placements.all_changes(before.placements, (_, old_row, new_row) => {
    if old_row is not none { return true }
    request = new_row else return true
    party = after.parties.get(request.party_id) else return false
    request.night == party.night and request.guests == party.guests
  })
}

pub fn requests_match_offers(before: State, after: State) -> Bool {
  after.placements.all_changes(before.placements, (_, old_row, new_row) => {
    if old_row is not none { return true }
    request = new_row else return true
    offer = after.offers.get((request.night, request.receiver_id)) else return false
    request.price == offer.posting.price
      and offer.taken.rooms + request.need.rooms <= offer.posting.rooms
      and offer.taken.step_free + request.need.step_free <= offer.posting.step_free
  })
}

pub fn requests_can_be_answered(before: State, after: State, accounts: Members) -> Bool {
  after.placements.all_changes(before.placements, (_, old_row, new_row) => {
    if old_row is not none { return true }
    request = new_row else return true
    attendance.attended_hotels(after, accounts).has(request.receiver_id)
  })
}

// A placement that comes to stand is for all of its party and is the party's only one, and the
// party can't change until it ends.
pub fn parties_stay_together(before: State, after: State) -> Bool {
  are_whole = after.placements.all_changes(before.placements, (_, old_row, new_row) => {
    placement = new_row else return true
    if not placement.status.stands() or old_row?.status.stands() == true { return true }
    party = after.parties.get(placement.party_id) else return false
    party.need == placement.need
      and party.hotel_id == placement.sender_id
      and after.placements.count_by(it => it.standing, placement.party_id) <= 1
  })

  are_whole and after.parties.all_changes(before.parties, (id, old_party, _) => {
    old_party is none or after.placements.count_by(it => it.standing, id) == 0
  })
}

// ## What rows refer to

pub fn hotels_and_offers_stay(before: State, after: State) -> Bool {
  after.hotels.all_changes(before.hotels, (_, _, hotel) => hotel is not none)
    and after.offers.all_changes(before.offers, (_, _, offer) => offer is not none)
}

pub fn references_exist(before: State, after: State) -> Bool {
  of_desks = after.desks.all_new_values(before.desks, id => id, id => after.hotels.has(id))
  of_offers = after.offers.all_changes(before.offers, (key, _, _) => after.hotels.has(key.1))
  of_parties =
    after.parties.all_new_values(before.parties, it => it.hotel_id, id => after.hotels.has(id))
  of_placements = after.placements.all_changes(before.placements, (_, _, new_row) => {
    placement = new_row else return true
    after.hotels.has(placement.sender_id)
      and after.offers.has((placement.night, placement.receiver_id))
  })

  of_desks and of_offers and of_parties and of_placements
}

// ## Spare rooms

pub fn taken_rooms_add_up(before: State, after: State) -> Bool {
  rooms_add_up = after.placements.totals_match(
    before.placements,
    key: placement => (placement.night, placement.receiver_id),
    amount: placement => placement.held().rooms,
    totals: after.offers,
    totals_before: before.offers,
    total: offer => offer.taken.rooms,
  )
  step_free_add_up = after.placements.totals_match(
    before.placements,
    key: placement => (placement.night, placement.receiver_id),
    amount: placement => placement.held().step_free,
    totals: after.offers,
    totals_before: before.offers,
    total: offer => offer.taken.step_free,
  )

  rooms_add_up and step_free_add_up
}

// A proof starts from any rows at all, so this says that no offer becomes overfilled. Since each
// begins as a new row, none ever is.
pub fn taken_rooms_were_spare(before: State, after: State) -> Bool {
  after.offers.all_changes(before.offers, (_, old_offer, new_offer) => {
    is_overfilled(old_offer) or not is_overfilled(new_offer)
  })
}

// Guests who are counted as in ordinary rooms, when there aren't that many, are really in step-free
// ones, which would then be offered again.
pub fn ordinary_rooms_were_spare(before: State, after: State) -> Bool {
  after.offers.all_changes(before.offers, (_, old_offer, new_offer) => {
    lacks_ordinary_rooms(old_offer) or not lacks_ordinary_rooms(new_offer)
  })
}

fn lacks_ordinary_rooms(row: Offer?) -> Bool {
  row is some(offer)
    and offer.taken.rooms - offer.taken.step_free > offer.posting.rooms - offer.posting.step_free
}

fn is_overfilled(row: Offer?) -> Bool {
  row is some(offer)
    and (offer.taken.rooms > offer.posting.rooms or offer.taken.step_free > offer.posting.step_free)
}
