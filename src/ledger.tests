import test_tabs { css }
import server/scenarios { wait }
import ./main { play }
import ./offers { post_rooms, spare }
import ./parties { needing }
import ./placements { Town, ask, confirming, moving, town }

test "the ledger adds up a month's confirmed rooms, hotel by hotel" with scenarios, test_tabs {
  play(() => {
    Town { ann, bo, cy, astor, birch, .. } = town()
    (kept, canceled) = (ask(ann, needing("AS-1", 3), birch), ask(ann, needing("AS-2", 1), birch))
    _ = ask(ann, needing("never answered", 1), birch)
    for id in [copy kept, copy canceled, ask(cy, needing("not ours", 1), birch)] {
      bo.send(confirming(id))
    }

    bo.send(moving(kept, :confirmed, :arrived))
    ann.send(moving(canceled, :confirmed, :canceled))

    wait(24h)
    at_astor = spare(9, rate: 60.50, fare: 7)
    post_rooms(ann, at_astor)
    ann.send(confirming(ask(bo, needing("BI-1", 2), astor, at_astor.price)))
    ann.send(confirming(ask(cy, needing("CR-1", 4), astor, at_astor.price)))

    tab = ann.open_tab("/")
    expect tab.texts(css("header nav > a")).last() == "Ledger"
    tab.click("Ledger")
    expect tab.texts(css(".stats dd")) == ["3", "$300.00", "6", "$363.00"]
    expect tab.texts(css(".balances .cell")).chunks(4).map(row => row.join(" | ")) == [
      "Birch | $300.00 | $121.00 | We pay $179.00",
      "Crown | $0.00 | $242.00 | They pay $242.00",
    ]
    expect tab.texts(css(".entries .cell")).chunks(6).map(row => row.join(" | ")) == [
      "Mar 2 | BI-1 | From Birch | 2 | $121.00 | $7.00",
      "Mar 2 | CR-1 | From Crown | 4 | $242.00 | $7.00",
      "Mar 1 | AS-1 | To Birch | 3 | $300.00 | $10.00",
    ]

    tab.click("The month before")
    expect tab.is_visible("No placements were confirmed in February 2027.")
  })
}
