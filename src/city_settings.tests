import test_tabs
import server/scenarios
import ./account { signed_in }
import ./main { play }

test "a coordinator sets the time zone and the currency" with scenarios, test_tabs {
  play(() => {
    admin = signed_in("admin")
    tab = admin.open_tab("/hotels")
    tab.type("Time zone", "Atlantis")
    tab.type("Currency", "€")
    tab.click("Save settings")
    expect tab.is_visible("Enter three capitals, such as EUR.")
    tab.type("Currency", "EUR")
    tab.click("Save settings")
    expect tab.is_visible("Choose a time zone from the list.")

    tab.type("Time zone", "lisb")
    tab.click("Europe/Lisbon")
    tab.click("Save settings")
    expect admin.send(Server.city_settings.current())
      == City { time_zone: "Europe/Lisbon", currency: "EUR" }
  })
}
