import test_tabs { css }
import server/scenarios { wait }
import ./main { play }
import ./offers
import ./testing/accounts { signed_in }
import ./testing/desks { ask, clerk_at, confirming, list_party, needing, set_city }
import ./testing/towns { Town, town }

test "a coordinator sets the time zone and the currency" with scenarios, test_tabs {
  play(() => {
    admin = signed_in("admin")
    tab = admin.open_tab("/hotels")
    tab.type("Time zone", "Atlantis")
    tab.type("Currency", "€")
    tab.click("Save settings")
    expect tab.is_visible("Enter three capitals, such as EUR.")
    tab.type("Currency", "EUR")
    tab.click("Save settings")
    expect tab.is_visible("Choose a time zone from the list.")

    tab.type("Time zone", "lisb")
    tab.click("Europe/Lisbon")
    tab.click("Save settings")
    expect admin.send(Server.city_settings.current())
      == City { time_zone: "Europe/Lisbon", currency: "EUR" }
  })
}

test "a new time zone can't end a night that's in use, or reopen one" with scenarios {
  play(() => {
    Town { bo, .. } = town()
    expect set_city("America/New_York", "USD") fails e and e.message.contains("another night there")
    wait(24h)
    expect set_city("America/New_York", "USD") fails e and e.message.contains("another night there")
    wait(3h)
    set_city("America/New_York", "USD")

    // It's now 9:00 on March 3 in UTC, but 4:00 in New York.
    wait(21h)
    expect "{bo.send(Server.offers.ours()).night}" == "2027-03-02"
  })
}

test "a new time zone can't step back over a night that's in use" with scenarios {
  play(() => {
    set_city("Pacific/Kiritimati", "USD")
    Town { bo, .. } = town()
    expect "{bo.send(Server.offers.ours()).night}" == "2027-03-01"

    // That night has just ended. Pago Pago is 25 hours behind, so there it would begin in an hour.
    wait(7h)
    expect set_city("Pacific/Pago_Pago", "USD") fails e
      and e.message.contains("another night there")
  })
}

test "a new time zone can't end a night that has a party and no postings" with scenarios {
  play(() => {
    _ = list_party(clerk_at("Astor", "ann").0, needing("AS-1", 1))
    expect set_city("America/New_York", "USD") fails e and e.message.contains("another night there")
  })
}

test "a new time zone can bring the end of tonight closer" with scenarios, test_tabs {
  play(() => {
    Town { ann, bo, birch, .. } = town()
    id = ask(ann, needing("AS-1", 2), birch)

    // It's then 22:58 in UTC, and 5:58 in Bangkok.
    wait(13h + 58m)
    set_city("Asia/Bangkok", "USD")
    expect bo.open_tab("/rooms").texts(css(".requests h3")) == ["AS-1"]

    wait(3m)
    tab = bo.open_tab("/rooms")
    expect tab.is_visible("The night of Tuesday, March 2, 2027") and tab.count(css(".party")) == 0
    expect bo.send(confirming(id)) fails e
      and e.message == "That night is over, so it can't be changed."
  })
}

test "a posting keeps its figures in a new currency, even one that doesn't exist"
    with scenarios, test_tabs {
  play(() => {
    ann = town().ann
    set_city("UTC", "GBP")
    expect ann.open_tab("/").texts(css("td .amount")) == ["£100.00", "£10.00"]
    set_city("UTC", "EUT")
    expect ann.open_tab("/").texts(css("td .amount")) == ["EUT 100.00", "EUT 10.00"]
  })
}

test "the currency stays once a placement has been priced in it" with scenarios {
  play(() => {
    Town { ann, birch, .. } = town()
    set_city("UTC", "EUR")
    _ = ask(ann, needing("AS-1", 1), birch)
    expect set_city("UTC", "JPY") fails e and e.message.contains("priced in EUR")
  })
}
