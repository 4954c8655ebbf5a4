import calls { Edit }
import test_tabs { css }
import server/scenarios { becomes_true, kill, start, wait }
import ../share/hotel { Hotel }
import ./main { play }
import ./testing/accounts { joined, seat, signed_in }
import ./testing/desks {
  ask, clerk_at, confirming, hotel_named, needing, post_rooms, set_city, spare,
}
import ./testing/screens { is_whole_at_any_width }
import ./testing/towns { Town, town }

test "the board shows what's left after confirmations, and not after requests"
    with scenarios, test_tabs {
  play(() => {
    Town { ann, bo, cy, birch, crown, .. } = town()
    at_crown = spare(8, step_free: 3, rate: 79.50, fare: 24)
    post_rooms(cy, at_crown)
    _ = ask(ann, needing("AS-1", 3), birch)
    bo.send(confirming(ask(ann, needing("AS-2", 1, step_free: 1), birch)))

    // Six rooms at the Crown have to include one of its three step-free ones.
    cy.send(confirming(ask(ann, needing("AS-3", 6), crown, at_crown.price)))
    _ = clerk_at("Dorset", "di")
    _ = clerk_at("Elm", "ed")
    seat("ed", none)
    kill()
    start([])

    tab = ann.open_tab("/")
    expect tab.texts(css("td strong")) == ["Crown", "Birch"]
    expect tab.texts(css(".rooms-left")) == ["2 of 8", "4 of 5"]
    expect tab.count(css(".keys .free")) == 6 and tab.count(css(".keys .taken")) == 7
    expect tab.texts(css("td .figure")) == ["2", "$79.50", "$24.00", "None", "$100.00", "$10.00"]
    expect tab.texts(css(".stats dd")) == ["6", "2", "4 rooms", "$79.50"]
    expect tab.texts(css(".not-posted strong")) == ["Dorset"]

    // A full hotel's rate is no use to anyone.
    cy.send(confirming(ask(ann, needing("AS-4", 2), crown, at_crown.price)))
    expect becomes_true(5s, () => tab.texts(css(".stats dd")) == ["4", "0", "4 rooms", "$100.00"])
  })
}

test "a hotel has a key mark for each of up to 60 rooms, and none for more"
    with scenarios, test_tabs {
  play(() => {
    Town { ann, bo, cy, .. } = town()
    post_rooms(bo, spare(60, step_free: 1))
    post_rooms(cy, spare(61))
    tab = ann.open_tab("/")
    expect tab.texts(css("td strong, .rooms-left")) == ["Birch", "60 of 60", "Crown", "61 of 61"]
    expect tab.count(css(".keys")) == 1 and tab.count(css(".keys i")) == 60
  })
}

test "a board that's left open empties at six in the morning" with scenarios, test_tabs {
  play(() => {
    Town { ann, .. } = town()
    wait(20h + 59m)
    tab = ann.open_tab("/")
    expect tab.texts(css("td strong")) == ["Birch"]
    wait(65s)
    expect tab.is_visible("No hotel has posted rooms for tonight yet.")
    expect tab.is_visible("The night of Tuesday, March 2, 2027")
  })
}

test "someone with no desk gets none of the board" with scenarios {
  play(() => {
    _ = town()
    expect joined("mal").send(Server.board.tonight()) is none
  })
}

test "the board shows every digit of the largest amounts" with scenarios, test_tabs {
  play(() => {
    set_city("UTC", "IDR")
    Town { ann, bo, cy, .. } = town()
    post_rooms(bo, spare(5, rate: 1_250_000, fare: 150_000))
    post_rooms(cy, spare(5, rate: 100_000_000, fare: 100_000_000))
    tab = ann.open_tab("/")

    // Browsers differ on whether a rupiah has decimals.
    expect tab.texts(css("td .figure", showing: "IDR")).map(it => it.replace(".00", ""))
      == ["IDR 1,250,000", "IDR 150,000", "IDR 100,000,000", "IDR 100,000,000"]
    expect is_whole_at_any_width(tab)
  })
}

test "a phone number comes after the whole of a Hebrew or an Arabic address"
    with scenarios, test_tabs {
  play(() => {
    Town { ann, birch, .. } = town()
    (address, phone) =
      each(("רחוב הירקון 99", "03 520 2525"), ("12 شارع التحرير", "+20 2 2578 0444"))
    moved = Edit.of(hotel_named("Birch"), Hotel { name: "Birch", address, phone })
    _ = signed_in("admin").send(Server.hotels.update(birch, moved))
    tab = ann.open_tab("/")
    expect tab.texts(css(".hotel-cell .muted")) == ["{address} · {phone}"]
    (street, number) = (tab.bounding_box(css("td .address")), tab.bounding_box(css("td .phone")))
    expect street.x + street.width < number.x
  })
}
