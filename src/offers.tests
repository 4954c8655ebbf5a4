import test_tabs { css }
import server/scenarios { TestClient, wait }
import ../share/rooms { Amount, Price }
import ./account { joined, signed_in }
import ./main { play }
import ./people { clerk_at }

pub fn spare(rooms: Int, step_free: Int = 0, rate: Amount = 100, fare: Amount = 10) -> Posting {
  Posting { rooms, step_free, price: Price { rate, taxi_fare: fare } }
}

pub fn post_rooms(clerk: TestClient, posting: Posting) {
  shown = clerk.send(Server.offers.ours())
  _ = clerk.send(Server.offers.post(shown.night, Edit.of(shown.posting, some(posting))))
}

test "a desk posts its rooms, after being told of a mistake" with scenarios, test_tabs {
  play(() => {
    (ann, _) = clerk_at("Astor", "ann")
    tab = ann.open_tab("/rooms")
    tab.type("Spare rooms", "4")
    tab.type("Of those, step-free", "5")
    tab.type("Rate per room (USD)", "129.50")
    tab.type("Taxi from the center (USD)", "18")
    tab.click("Post rooms")
    expect tab.has_text(css("main"), "There can't be more step-free rooms than spare rooms.")
    tab.type("Of those, step-free", "1")
    tab.click("Post rooms")
    expect ann.send(Server.offers.ours()).posting == spare(4, step_free: 1, rate: 129.50, fare: 18)

    tab.type("Spare rooms", "6")
    tab.click("Update posting")
    expect ann.send(Server.offers.ours()).posting == spare(6, step_free: 1, rate: 129.50, fare: 18)
  })
}

test "a form that's out of date can't replace a posting, or post for the next night"
    with scenarios {
  play(() => {
    (ann, _) = clerk_at("Astor", "ann")
    night = ann.send(Server.offers.ours()).night
    stale = Server.offers.post(night, Edit.of(none, some(spare(9))))
    post_rooms(ann, spare(4))
    expect ann.send(stale) fails e and e.code == "changed_elsewhere"
    wait(21h)
    expect ann.send(stale) fails e and e.message.contains("That night is over")
    expect ann.send(Server.offers.ours()).posting is none
  })
}

test "nobody posts rooms without a desk" with scenarios {
  play(() => {
    posting = Server.offers.post(time.date(Clock.now()), Edit.of(none, some(spare(9))))
    for caller in [joined("mal"), signed_in("admin")] {
      expect caller.send(posting) fails e and e.kind is :forbidden
    }
  })
}
