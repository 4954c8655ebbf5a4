import calls { Edit, Seen }
import time
import server/access_test { Customer }
import server/request_search
import server/scenarios { anonymous }
import server/two_worlds
import ../share/status { Status }
import ./confirmations
import ./ledger
import ./main { play }
import ./parties
import ./people
import ./plans
import ./testing/accounts { invited, joined, seat, signed_in }
import ./testing/desks {
  ask, asking, clerk_at, confirming, list_party, moving, needing, post_rooms, quote_for, spare,
}
import ./testing/towns { Town, town }

// This fails if a user can see or change what's another's, or use what's only for staff. It finds
// each export by itself. What the app is meant to share is listed here.
test "each route keeps users apart" with scenarios {
  set_time_limit(5m)
  access_test.run(play, set_up_users, [
    :shared("/_calls/account/join"),
    :shared("/_calls/reset/*"),
    :shared_reply("/_calls/board/tonight"),
    :shared_input("/_calls/placements/request", "hotel_id"),  // A desk may ask any hotel.
    :shared_input("/_calls/plans/request", "hotel_id"),

    // A reference is free text, which two hotels may both use. The party's id is still tried.
    :shared_input("/_calls/parties/update", "reference"),

    // This has the board in it too. privacy.stet proves that it shows nobody else's parties.
    :shared_reply("/_calls/overflow/tonight"),
  ])
}

// The test above lets a `:shared` route send anything. This one plays a scene twice, changing only
// a secret, and fails if any route then sends an outsider something different.
test "only coordinators can tell what a clerk's email address is" with scenarios {
  set_time_limit(5m)
  two_worlds.run(play, worlds => {
    (admin, (bo, _)) = (signed_in("admin"), invited("bo"))
    _ = worlds.secretly_either(
      owner: admin,
      outsiders: [bo, anonymous()],
      () => admin.post_call(Server.people.invite("Ann", "ann@example.com", :clerk)),
      () => admin.post_call(Server.people.invite("Ann", "amy@example.com", :clerk)),
    )
  })
}

test "only its two desks can tell who is in a party that's been requested" with scenarios {
  set_time_limit(5m)
  two_worlds.run(play, worlds => {
    Town { ann, cy, birch, .. } = town()
    mal = joined("mal")
    _ = worlds.secretly_either(
      owner: ann,
      outsiders: [cy, mal],
      () => ann.post_call(asking(list_party(ann, needing("AS-1", 1, note: "Guide dog")), birch)),
      () => ann.post_call(asking(list_party(ann, needing("AS-2", 3, step_free: 1)), birch)),
    )
    for outsider in [cy, mal] { _ = outsider.post_call(Server.ledger.statement(none)) }
  })
}

test "no request breaks a rule or panics" (seed: request_search.Seed) with scenarios {
  set_time_limit(5m)
  request_search.run(play, seed, set_up_users)
}

// List what a lower role may use after `except`, so that a route that's added later is refused too.
const only_for_admins = """
  /_calls/people/* except /_calls/people/list /_calls/people/invite /_calls/people/withdraw
  /_calls/people/set_disabled /_calls/people/set_desk
  """

// The board and the counts answer someone who has no desk, but with nothing in them.
const only_for_desks = """
  /_calls/* except /_calls/account/* /_calls/reset/* /_calls/session /_calls/sign_out
  /_calls/board/tonight /_calls/attention/counts
  """

// Each of the test's two customers is a pair of hotels, with placements from one to the other. A
// leak is recognized by `name`, so that goes in the parties, and not in the hotels' public names.
fn set_up_users(name: Str) -> Customer {
  (sender, sender_hotel) = clerk_at("Sending {name.first_bytes(1)}", name)
  (receiver, receiver_hotel) = clerk_at("Receiving {name.first_bytes(1)}", "other-{name}")
  (signed_out, waiting, admin) = (joined("old-{name}"), joined("new-{name}"), signed_in("admin"))
  expect signed_out.post("/_calls/sign_out", "").status() == 204
  (coordinator, _) = invited("coordinator-{name}", :coordinator)
  (leaver, leaver_id) = invited("left-{name}", :coordinator)
  seat("left-{name}", sender_hotel)

  post_rooms(receiver, spare(5))
  receiver.send(
    confirming(ask(sender, needing("{name}-1", 1, note: "{name} has a dog"), receiver_hotel))
  )
  for last_step in [Status.declined, :withdrawn, :canceled, :arrived] {
    id = ask(sender, needing("{name}-{last_step.name}", 1), receiver_hotel)
    from = if last_step is :canceled | :arrived { Status.confirmed } else { Status.requested }
    if from is :confirmed { receiver.send(confirming(id)) }
    clerk = if last_step.set_by() is :sender { sender } else { receiver }
    clerk.send(moving(id, from, last_step))
  }

  waiting_id = ask(sender, needing("{name}-6", 1), receiver_hotel)
  _ = receiver.send(Server.confirmations.confirm_all(receiver_hotel, [waiting_id], ""))

  party = list_party(sender, needing("{name}-5", 1))
  sender.send(Server.plans.request(sender_hotel, [quote_for(party, receiver_hotel)]))

  _ = ask(sender, needing("{name}-2", 2), receiver_hotel)
  (kept, dropped) =
    (list_party(sender, needing("{name}-3", 2)), list_party(sender, needing("{name}-4", 1)))

  // The test sends this many times, and an edit that changed anything would only work once.
  _ = sender.send(Server.parties.update(kept.id, Edit.of(kept.details, kept.details)))
  sender.send(Server.parties.remove(Seen.of(dropped)))
  _ = sender.send(Server.ledger.statement(time.date(Clock.now()).year_month()))
  Customer {
    people: [sender, receiver],
    staff: [copy admin, copy coordinator],
    staff_only: ["/_calls/people/*", "/_calls/hotels/*", "/_calls/city_settings/*"],
    refused: [
      (signed_out, "/_calls/account/me"),
      (coordinator, only_for_admins),
      (waiting, only_for_desks),
    ],
    leavers: [(leaver, admin.new_call(Server.people.set_disabled(leaver_id, true)))],
  }
}
