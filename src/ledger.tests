import test_tabs { BrowserTab, css }
import server/scenarios { TestClient, becomes_true, kill, start, wait }
import ../share/status { Status }
import ./main { play }
import ./testing/accounts { disable, signed_in }
import ./testing/desks {
  ask, asking, clerk_at, colleague_at, confirming, list_party, moving, needing, post_rooms,
  set_city, spare,
}
import ./testing/screens { is_whole_at_any_width }
import ./testing/towns { Town, town }

test "the ledger adds up a month's confirmed rooms, hotel by hotel" with scenarios, test_tabs {
  play(() => {
    Town { ann, bo, cy, astor, birch, .. } = town()
    (kept, canceled) = (ask(ann, needing("AS-1", 3), birch), ask(ann, needing("AS-2", 1), birch))
    _ = ask(ann, needing("never answered", 1), birch)
    for id in [copy kept, copy canceled, ask(cy, needing("not ours", 1), birch)] {
      bo.send(confirming(id))
    }

    bo.send(moving(kept, :confirmed, :arrived))
    ann.send(moving(canceled, :confirmed, :canceled))

    wait(24h)
    at_astor = spare(9, rate: 60.50, fare: 7)
    post_rooms(ann, at_astor)
    ann.send(confirming(ask(bo, needing("BI-1", 2), astor, at_astor.price)))
    ann.send(confirming(ask(cy, needing("CR-1", 4), astor, at_astor.price)))

    tab = ann.open_tab("/")
    expect tab.texts(css("header nav > a")).last() == "Ledger"
    tab.click("Ledger")
    expect tab.texts(css(".stats dd")) == ["3", "$300.00", "6", "$363.00"]
    expect tab.texts(css(".balances .cell")).chunks(4).map(row => row.join(" | ")) == [
      "Birch | $300.00 | $121.00 | We pay $179.00",
      "Crown | $0.00 | $242.00 | They pay $242.00",
    ]
    expect tab.texts(css(".entries .cell")).chunks(6).map(row => row.join(" | ")) == [
      "Mar 2 | BI-1 | From Birch | 2 | $121.00 | $7.00",
      "Mar 2 | CR-1 | From Crown | 4 | $242.00 | $7.00",
      "Mar 1 | AS-1 | To Birch | 3 | $300.00 | $10.00",
    ]

    tab.click("The month before")
    expect tab.is_visible("No placements were confirmed in February 2027.")
  })
}

fn balances(clerk: TestClient, month: Str?) -> List<Text> {
  wanted = month.map(it => YearMonth.parse(it) else panic("that's a month"))
  clerk.send(Server.ledger.statement(wanted)).balances
    .map(it => { "{it.hotel}: {it.they_owe} - {it.we_owe} = {it.net}" })
}

test "a month's last night is in both hotels' statements for it, even if it's confirmed after midnight"
    with scenarios {
  play(() => {
    // Scenes start at 18:00 on March 1 in Tokyo, so this is 2:00 on April 1 there.
    set_city("Asia/Tokyo", "JPY")
    Town { astor, birch, .. } = town()
    wait(24h * 30 + 8h)
    (ann, bo) = (signed_in("ann"), signed_in("bo"))
    at_astor = spare(9, rate: 60.50)
    post_rooms(ann, at_astor)
    post_rooms(bo, spare(5))
    bo.send(confirming(ask(ann, needing("AS-1", 3), birch)))
    ann.send(confirming(ask(bo, needing("BI-1", 2), astor, at_astor.price)))
    expect balances(ann, none) == ["Birch: 121.00 - 300.00 = -179.00"]
    expect balances(ann, "2027-04").is_empty()

    // At 6:00 it's April's first night, though it's still March in UTC.
    wait(4h)
    post_rooms(bo, spare(5))
    bo.send(confirming(ask(ann, needing("AS-1", 1), birch)))
    expect balances(ann, none) == ["Birch: 0.00 - 100.00 = -100.00"]
    expect balances(bo, none) == ["Astor: 100.00 - 0.00 = 100.00"]
    expect balances(ann, "2027-03") == ["Birch: 121.00 - 300.00 = -179.00"]
    expect balances(bo, "2027-03") == ["Astor: 300.00 - 121.00 = 179.00"]
    expect balances(ann, "2028-03").is_empty() and balances(ann, "9999-12").is_empty()
  })
}

test "the lines add up in a currency that's usually written with no decimals"
    with scenarios, test_tabs {
  play(() => {
    set_city("UTC", "JPY")
    Town { ann, bo, birch, .. } = town()
    at_birch = spare(5, rate: 60.50)
    post_rooms(bo, at_birch)
    for reference in ["AS-1", "AS-2"] {
      bo.send(confirming(ask(ann, needing(reference, 1), birch, at_birch.price)))
    }

    tab = ann.open_tab("/ledger")
    expect tab.texts(css(".entries .cell")).chunks(6).map(row => row[4]) == ["¥60.50", "¥60.50"]
    expect tab.is_visible("We pay ¥121")
  })
}

test "a third hotel's ledger doesn't change at any step of a placement between two others"
    with scenarios {
  play(() => {
    Town { ann, bo, cy, birch, .. } = town()
    bo.send(confirming(ask(cy, needing("CR-1", 1), birch)))
    before = cy.send(Server.ledger.statement(none))
    id = ask(ann, needing("AS-1", 2), birch)
    expect cy.send(Server.ledger.statement(none)) == before
    bo.send(confirming(id))
    expect cy.send(Server.ledger.statement(none)) == before
    (clerk, last_step) = if each(true, false) {
      (bo, Status.arrived)
    } else {
      (ann, Status.canceled)
    }

    clerk.send(moving(id, :confirmed, last_step))
    expect cy.send(Server.ledger.statement(none)) == before
  })
}

// Gives the references of the lines that a search finds.
fn found_by(tab: BrowserTab, search: Str) -> List<Text> {
  tab.type("Search", search)
  wait(1s)
  tab.texts(css(".entries td:nth-child(2) .cell, .cancellations td:nth-child(2) .cell")).sorted()
}

test "a search finds a line by what it shows, and by its plain date and figures"
    with scenarios, test_tabs {
  play(() => {
    Town { ann, bo, astor, birch, .. } = town()
    post_rooms(ann, spare(1, rate: 90))
    bo.send(confirming(ask(ann, needing("AS-1", 2), birch)))
    ann.send(confirming(ask(bo, needing("BI-1", 1), astor, spare(1, rate: 90).price)))

    tab = ann.open_tab("/ledger")
    for search in ["Birch", "2027-03-01", "Mar 1, 2027", "10.00"] {
      expect found_by(tab, search) == ["AS-1", "BI-1"]
    }

    for search in ["as-1", "birch 200", "To Birch", "$200.00"] {
      expect found_by(tab, search) == ["AS-1"]
    }

    expect found_by(tab, "From Birch") == ["BI-1"]
    expect found_by(tab, "Crown").is_empty()
  })
}

test "hotels that owe each other the same are even, and a search goes word by word"
    with scenarios, test_tabs {
  play(() => {
    Town { ann, bo, astor, birch, .. } = town()
    at_astor = spare(5, rate: 150, fare: 30)
    post_rooms(ann, at_astor)
    bo.send(confirming(ask(ann, needing("AS-1", 3), birch)))
    ann.send(confirming(ask(bo, needing("BI-1", 2), astor, at_astor.price)))

    (astors, birchs) = (ann.open_tab("/ledger"), bo.open_tab("/ledger"))
    expect astors.texts(css(".balances .cell")) == ["Birch", "$300.00", "$300.00", "Even"]
    expect birchs.texts(css(".balances .cell")) == ["Astor", "$300.00", "$300.00", "Even"]
    expect found_by(birchs, "From Astor") == ["AS-1"]

    // "Astor" has "to" in it.
    expect found_by(birchs, "To Astor") == ["AS-1", "BI-1"]
  })
}

test "the text of any cell finds its line, in any currency" with scenarios, test_tabs {
  set_time_limit(5m)
  play(() => {
    set_city("UTC", each("USD", "JPY", "CHF"))
    Town { ann, bo, astor, birch, .. } = town()
    (at_astor, at_birch) = (spare(1, rate: 60.50, fare: 0), spare(5, rate: 1250, fare: 1000))
    post_rooms(ann, at_astor)
    post_rooms(bo, at_birch)
    bo.send(confirming(ask(ann, needing("AS 1", 3), birch, at_birch.price)))
    ann.send(confirming(ask(bo, needing("Müller/2", 1), astor, at_astor.price)))

    dropped = ask(ann, needing("AS-2", 2), birch, at_birch.price)
    bo.send(confirming(dropped))
    ann.send(moving(dropped, :confirmed, :canceled))

    tab = ann.open_tab("/ledger")
    (cells, canceled) = (tab.texts(css(".entries .cell")), tab.texts(css(".cancellations .cell")))
    expect cells.size == 12 and canceled.size == 7
    expect found_by(tab, "AS-2") == ["AS-2"] and found_by(tab, "From") == ["Müller/2"]
    for line in [cells[..6], cells[6..], canceled[..]] {
      for cell in line { expect found_by(tab, cell).has(line[1]) }
    }
  })
}

const canceled_heading = "Confirmed, then canceled"

fn canceled_lines(tab: BrowserTab) -> List<Text> {
  tab.texts(css(".cancellations .cell")).chunks(7).map(row => row.join(" | "))
}

test "a stay that's canceled just before morning is in both hotels' ledgers, and in no total"
    with scenarios, test_tabs {
  play(() => {
    // Scenes start at 18:00 on March 1 in Tokyo, where it's April while it's still March in UTC.
    set_city("Asia/Tokyo", "USD")
    Town { birch, .. } = town()
    wait(24h * 30)
    (ann, bo, cy) = (signed_in("ann"), signed_in("bo"), signed_in("cy"))
    post_rooms(bo, spare(5, step_free: 1))
    stay = ask(ann, needing("AS-1", 2), birch)
    bo.send(confirming(stay))
    bo.send(moving(ask(ann, needing("AS-2", 1), birch), :requested, :declined))
    ann.send(moving(ask(ann, needing("AS-3", 1), birch), :requested, :withdrawn))
    wait(11h + 55m)
    ann.send(moving(stay, :confirmed, :canceled))
    wait(65m)

    for (clerk, other) in [(ann, "To Birch"), (bo, "From Astor")] {
      tab = clerk.open_tab("/ledger?month=2027-03")
      expect canceled_lines(tab)
        == ["Mar 31 | AS-1 | {other} | 2 | $200.00 | ann | Apr 1, 2027, 5:55 AM"]
      expect tab.texts(css("main h2")) == [canceled_heading]
      expect tab.texts(css(".stats dd")) == ["0", "$0.00", "0", "$0.00"]
      expect not tab.has_text(css("main"), "No placements were confirmed")

      tab.click("The month after")
      expect tab.is_visible("No placements were confirmed in April 2027.")
      expect not tab.is_visible(canceled_heading)
    }

    expect not cy.open_tab("/ledger?month=2027-03").is_visible(canceled_heading)
  })
}

test "the latest cancellation is first, and a party that's placed again has a line each time"
    with scenarios, test_tabs {
  play(() => {
    Town { ann, bo, astor, birch, .. } = town()
    abe = colleague_at(astor, "abe")
    post_rooms(ann, spare(1, rate: 90))
    listed = list_party(ann, needing("AS-1", 2))
    (first, second) = (ann.send(asking(listed, birch)), ask(ann, needing("AS-2", 3), birch))
    theirs = ask(bo, needing("BI-1", 1), astor, spare(1, rate: 90).price)
    for (clerk, id) in [(bo, first), (bo, second), (ann, theirs)] { clerk.send(confirming(id)) }
    for (clerk, id) in [(abe, second), (bo, theirs)] {
      wait(1h)
      clerk.send(moving(id, :confirmed, :canceled))
    }

    disable("abe")
    kill()
    start([])
    wait(1m)
    tab = ann.open_tab("/ledger")
    ann.send(moving(first, :confirmed, :canceled))
    bo.send(confirming(ann.send(asking(listed, birch))))
    expect becomes_true(
      5s,
      () => canceled_lines(tab) == [
        "Mar 1 | AS-1 | To Birch | 2 | $200.00 | ann | Mar 1, 2027, 11:01 AM",
        "Mar 1 | BI-1 | From Birch | 1 | $90.00 | bo | Mar 1, 2027, 11:00 AM",
        "Mar 1 | AS-2 | To Birch | 3 | $300.00 | abe | Mar 1, 2027, 10:00 AM",
      ],
    )
    expect tab.texts(css(".entries .cell")).join(" | ")
      == "Mar 1 | AS-1 | To Birch | 2 | $200.00 | $10.00"
    expect tab.texts(css(".stats dd")) == ["2", "$200.00", "0", "$0.00"]
    expect tab.is_visible("We pay $200.00")

    tab.click(css(".cancellations th button", text: "Rooms"))
    expect canceled_lines(tab).map(line => line.split_text(" | ").list()[3]) == ["1", "2", "3"]
  })
}

test "every reference, hotel and balance is whole, however wide the window"
    with scenarios, test_tabs {
  set_time_limit(2m)
  play(() => {
    (city, southwark, prefix) = each(
      (
        "Holiday Inn Express London City",
        "Holiday Inn Express London Southwark",
        "RES-20270108-00",
      ),
      ("W".repeat(60), "M".repeat(60), "W".repeat(28)),
    )
    (bo, birch) = clerk_at("Birch", "bo")
    (ann, cy) = (clerk_at(city, "ann").0, clerk_at(southwark, "cy").0)
    at_birch = spare(30, rate: 185)
    post_rooms(bo, at_birch)
    for (sender, number, rooms) in [(copy ann, 43, 1), (copy cy, 44, 1), (cy, 45, 7)] {
      id = ask(sender, needing("{prefix}{number}", rooms), birch, at_birch.price)
      bo.send(confirming(id))
      if rooms == 1 { sender.send(moving(id, :confirmed, :canceled)) }
    }

    tab = bo.open_tab("/ledger")
    expect tab.texts(css(".balances .cell"))
      == [southwark, "$0.00", "$1,295.00", "They pay $1,295.00"]
    expect tab.texts(css(".entries .cell"))[1..3] == ["{prefix}45", "From {southwark}"]
    expect tab.texts(css(".cancellations .cell")).chunks(7).map(row => "{row[1]} {row[2]}")
      == ["{prefix}44 From {southwark}", "{prefix}43 From {city}"]
    expect is_whole_at_any_width(tab)
  })
}
