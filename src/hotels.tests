import test_tabs { css }
import server/scenarios
import ./main { play }
import ./testing/accounts { joined, signed_in }
import ./testing/desks { hotel_named }

test "a coordinator adds hotels and corrects one" with scenarios, test_tabs {
  play(() => {
    tab = signed_in("admin").open_tab("/hotels")
    for name in ["Linden", "Astor"] {
      tab.click("Add a hotel")
      tab.type("Name", name)
      tab.type("Address", "4 Quay Road")
      tab.type("Front desk phone", "555 0101")
      tab.click("Add hotel")
    }

    expect tab.texts(css("td strong")) == ["Astor", "Linden"]
    tab.click("Edit Astor")
    tab.type("Name", " LINDEN")
    tab.click("Save hotel")
    expect tab.is_visible("Another hotel already has that name.")
    tab.type("Name", "Waldorf")
    tab.click("Save hotel")
    expect tab.texts(css("td strong")) == ["Linden", "Waldorf"]
  })
}

test "a clerk can't add a hotel" with scenarios {
  play(() => {
    adding = Server.hotels.add(hotel_named("Astor"))
    expect joined("ann").send(adding) fails e and e.kind is :forbidden
  })
}

test "two hotels that were saved with names that now count as one can each keep theirs" {
  var db = State {}
  db.hotels.insert("straight", hotel_named("King's Head"))
  db.hotels.insert("curly", hotel_named("King\u{2019}s Head"))
  check_name_is_free(db, "straight", "King's Head")
  check_name_is_free(db, "curly", "King\u{2019}s Head")
  for id in ["curly", "new"] {
    expect check_name_is_free(db, id, "King's Head") fails e
      and e.message == "Another hotel already has that name."
  }
}
