#!/usr/bin/env python3
# Fills the built app with the longest text and the largest amounts that its forms take, and opens
# each screen and dialog in Chromium at several widths. It fails if anything is cut off or runs over
# its neighbor, if an amount's digits are on two lines, or if what was typed is drawn out of order.
import collections, json, os, pathlib, sys
import chromium, served
from served import add_hotel, call, list_parties, post_rooms, seat, work_at

# These include the narrowest window for each of the layouts.
WIDTHS = [390, 600, 769, 820, 960, 1120, 1280, 1920]
PAPER = ("print", 720)
PRICE = {"rate": 99_999_999.99, "taxi_fare": 99_999_999.99}
NOTE = "W" * 200
CHECKS = pathlib.Path(__file__).with_suffix(".js").read_text()

# One kind of text to fill the forms with. Hotels and references get a digit, to tell them apart,
# and the hotels take turns at the addresses and the phones.
Town = collections.namedtuple("Town", "hotel addresses phones person reference widths")
TOWNS = {
    "longest": Town("W" * 59, ["W" * 120], ["W" * 30], "W" * 100, "W" * 29, WIDTHS),
    "ordinary": Town(
        "Holiday Inn Express London Southwark ",
        ["103-109 Southwark Street, London"],
        ["+44 (0)20 7946 0100 ext. 20145"],
        "Maria Fernanda de Oliveira Santos",
        "RES-20270108-004",
        [390, 820, 1280],
    ),
    "right to left": Town(
        "7 ימים Spa ",
        ["רחוב הירקון 99", "12 شارع التحرير"],
        ["+٢٠ ٢ ٢٥٧٨-٠٤٤٤", "טל 03 520 2526 שלוחה 12", "03 520 2525", "+20 2 2578 0444"],
        "דנה כהן Jr.",
        "27 حجز A-",
        [390, 1280],
    ),
}


# Requests a placement, and takes it through each of `steps`.
def place(sender, receiver, party, *steps):
    quote = {"party": party, "hotel_id": receiver, "price": PRICE, "currency": "IDR"}
    stage = {"id": call("placements/request", seen=quote), "status": "requested"}
    for step in steps:
        work_at(sender if step == "canceled" else receiver)
        call("placements/move_to", seen=stage, to=step, message=NOTE)
        stage["status"] = step


# Leaves a coordinator signed in, at a desk that has something in every list.
def fill(town):
    city = call("city_settings/current")
    call("city_settings/update", change={"was": city, "now": city | {"currency": "IDR"}})
    served.invite_and_sign_in(town.person, "clerk@example.com", "coordinator")
    hotels = []
    for number in range(6):
        address, phone = (it[number % len(it)] for it in (town.addresses, town.phones))
        hotel = {"name": f"{town.hotel}{number}", "address": address, "phone": phone}
        hotels.append(add_hotel(hotel, town.person, f"{'w' * 60}{number}@example.com"))

    ours, full, lift, stairs, unattended, _silent = hotels
    for hotel_id, rooms, step_free in [(ours, 999, 0), (full, 999, 0), (lift, 500, 1), (unattended, 60, 9)]:
        post_rooms(hotel_id, rooms, step_free, PRICE, NOTE)
    post_rooms(stairs, 900, 0, PRICE | {"rate": 100_000_000}, NOTE)
    seat(f"{'w' * 60}4@example.com", None)

    for sender, receiver in [(lift, ours), (ours, full)]:
        lives = [(1, []), (1, []), (999, ["confirmed", "canceled"]), (1, ["declined"]), (998, ["confirmed"])]
        for number, (rooms, steps) in enumerate(lives):
            [party] = list_parties(sender, [(f"{town.reference}{number}", rooms, 0)], NOTE)
            place(sender, receiver, party, *steps)

    # The suggestions leave out the wheelchair user, and a fuller plan only the last party.
    needs = enumerate([(500, 0), (1, 1), (999, 0)], 5)
    list_parties(ours, [(f"{town.reference}{number}", *need) for number, need in needs], NOTE)


# Each has an address, what to click there in turn, and what that shows.
SCENES = [
    ("/", [], "td"),
    ("/overflow", [], ".fuller"),
    ("/overflow", ["[aria-label^=Compare][aria-label$='5']"], "dialog[open]"),
    ("/overflow", [".fuller button"], "dialog[open]"),
    ("/overflow", ["[aria-label^=Remove]"], "dialog[open]"),
    ("/overflow", ["[aria-label^=Withdraw]"], "dialog[open]"),
    ("/overflow", ["[aria-label^='Guest slip']"], ".slip"),
    ("/ledger", [], "td"),
    ("/hotels", [], "td"),
    ("/people", [], ".desk-picker"),
    ("/people", [".desk-picker"], "[role=listbox]"),
    ("/rooms", [], ".party"),
    ("/rooms", [".requests > header button"], "dialog[open]"),
    ("/rooms", [".requests > header button", "dialog .primary"], ".toast"),
]


def problems_in(tab, town, address, clicks, shown):
    tab.send("Emulation.setEmulatedMedia", media="screen")
    tab.resize(1280, 2400)
    tab.visit(os.environ["URL"] + address)
    for selector in clicks:
        tab.click(selector)
    tab.wait_for(shown)

    # What floats is meant to cover the screen, so it's checked alone.
    roots = shown if clicks else "main, .shell > header"
    numbered = [f"{it}{number}" for it in (town.hotel, town.reference) for number in range(10)]
    names = [town.person, *town.addresses, *numbered]

    # Checking the order is slow, and only text that runs right to left can upset it.
    arguments = json.dumps([roots, [], []] if town.hotel.isascii() else [roots, town.phones, names])
    for media, width in [("screen", it) for it in town.widths] + ([] if clicks else [PAPER]):
        tab.send("Emulation.setEmulatedMedia", media=media)
        tab.resize(width, 2400)
        for problem in tab.evaluate(f"{{ {CHECKS}; unreadable(...{arguments}) }}"):
            yield f"{' > '.join([address, *clicks])}, {media} at {width}: {problem}"


problems = []
with chromium.open_tab() as tab:
    for name, town in TOWNS.items():
        with served.running_server():
            fill(town)
            tab.send("Network.setCookie", url=os.environ["URL"], **served.session_cookie())
            for scene in SCENES:
                problems += [f"{name}: {it}" for it in problems_in(tab, town, *scene)]

sys.exit("\n".join(problems) or None)
