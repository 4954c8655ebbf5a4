// Follows "A first night" in README.md, press by press, so that it keeps working as it's written.
import test_tabs { BrowserTab, css, open_tab }
import server/scenarios { becomes_true, checkpoint }
import ./main { play }
import ./testing/accounts { mailed_code }
import ./testing/screens { sign_in_by_form }

fn add_hotel(tab: BrowserTab, name: Str, address: Str, phone: Str) {
  tab.click("Add a hotel")
  tab.type("Name", name)
  tab.type("Address", address)
  tab.type("Front desk phone", phone)
  tab.click("Add hotel")
}

fn join_as_bo(tab: BrowserTab) {
  tab.click("Create an account")
  tab.type("Email", "bo@example.com")
  tab.type("Name", "Bo")
  tab.type("Password", "a-password")
  since = checkpoint()
  tab.click("Join")
  tab.type("Code", mailed_code("bo", since))
  tab.click("Join")
}

fn go_to(tab: BrowserTab, address: Str) {
  link = css("nav a[href='{address}']")
  expect becomes_true(5s, () => tab.count(link) == 1)
  tab.click(link)
}

test "the README's example leads from no data to a slip and a ledger line"
    with scenarios, test_tabs {
  set_time_limit(2m)
  play(() => {
    (admin, bo) = (open_tab("/"), open_tab("/", browser: "private"))
    sign_in_by_form(admin, "admin", "a-password")
    go_to(admin, "/hotels")
    add_hotel(admin, "Astor", "1 Quay Road", "555 0101")
    add_hotel(admin, "Birch", "2 Park Lane", "555 0102")

    join_as_bo(bo)
    expect bo.is_visible("You aren't at a desk yet")

    go_to(admin, "/people")
    for (name, hotel) in [("admin", "Astor"), ("bo", "Birch")] {
      admin.click("Desk of {name}@example.com")
      admin.click(css("[role=option]", text: hotel))
    }

    go_to(bo, "/rooms")
    bo.type("Spare rooms", "5")
    bo.type("Of those, step-free", "1")
    bo.type("Rate per room (USD)", "100")
    bo.type("Taxi from the center (USD)", "10")
    bo.click("Post rooms")

    go_to(admin, "/overflow")
    admin.type("Booking reference", "AS-1")
    admin.type("Rooms", "3")
    admin.type("Of those, step-free", "1")
    admin.click("Add party")
    expect admin.texts(css(".to-place .hotel-name, .to-place .cost"))
      == ["Birch", "$310.00 3 × $100.00 + $10.00 taxi"]
    admin.click("Request Birch for AS-1")
    expect admin.texts(css(".asked h2, .asked h3")) == ["Waiting for an answer", "AS-1"]

    expect becomes_true(5s, () => bo.texts(css(".requests h3")) == ["AS-1"])
    bo.click("Confirm AS-1")
    bo.click("Confirm rooms")
    expect bo.texts(css(".coming h2, .coming h3")) == ["Staying with us", "AS-1"]
    expect bo.texts(css(".stats dd")) == ["2", "0", "0", "3"]

    expect becomes_true(5s, () => admin.texts(css(".placed h2, .placed h3")) == ["Placed", "AS-1"])
    admin.click("Guest slip for AS-1")
    expect admin.texts(css(".slip h2, .slip address p")) == ["Birch", "2 Park Lane", "555 0102"]
    expect admin.texts(css(".slip dd")) == ["AS-1", "Mar 1, 2027", "3 rooms, 1 step-free", "Astor"]

    go_to(admin, "/ledger")
    expect admin.texts(css(".entries .cell"))
      == ["Mar 1", "AS-1", "To Birch", "3", "$300.00", "$10.00"]
    expect admin.is_visible("We pay $300.00")
    go_to(bo, "/ledger")
    expect bo.is_visible("From Astor") and bo.is_visible("They pay $300.00")
  })
}
