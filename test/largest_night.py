#!/usr/bin/env python3
# Runs the built server with 100 hotels, and first 12 and then 1,000 parties. It fails if the
# overflow screen's query takes over a second, if the plan that it offers can't be requested, or if
# "Confirm all" then misreports what it did with the fullest hotel's requests.
import time, uuid
from served import add_hotel, call, list_parties, post_rooms, running_server, work_at

LONGEST_NOTE = "\U0001F6CF" * 200


def add_numbered_hotel(number):
    hotel = {"name": f"Hotel {number:03}", "address": "1 Main Street", "phone": "555 0100"}
    return add_hotel(hotel, f"Clerk {number}", f"clerk{number}@example.com")


def priced_at(rate):
    return {"rate": rate, "taxi_fare": 10}


def with_longest_references(needs):
    return [(uuid.uuid4().hex[:30], rooms, step_free) for rooms, step_free in needs]


def timed(what, route, **arguments):
    began = time.monotonic()
    answer = call(route, **arguments)
    seconds = time.monotonic() - began
    print(f"{what}: {seconds:.3f} s")
    return seconds, answer


def check_plan(count):
    # Other tests run beside this one, so it goes by the quickest of a few tries.
    tries = [timed(f"the screen, with {count} parties", "overflow/tonight") for _ in range(5)]
    assert min(seconds for seconds, _ in tries) < 1
    shown = tries[0][1]
    assert all(answer == shown for _, answer in tries)
    assert any(it.get("suggested") is None for it in shown["to_place"])

    quotes = [
        {
            "party": it["party"],
            "hotel_id": it["suggested"]["hotel_id"],
            "price": it["suggested"]["posting"]["price"],
            "currency": "USD",
        }
        for it in shown["fuller"]["found"]
    ]
    timed(f"requesting {count}", "plans/request", sender_id=shown["hotel_id"], quotes=quotes)
    after = timed("the screen afterward", "overflow/tonight")[1]
    assert len(after["sent"]) == count and after["to_place"] == []


def check_confirm_all(hotel_id):
    work_at(hotel_id)
    before = call("offers/ours")
    ids = [it["id"] for it in before["received"]]
    press = {"key": uuid.uuid4().hex, "hotel_id": hotel_id, "ids": ids, "message": LONGEST_NOTE}
    outcomes = timed(f"confirming {len(ids)}", "confirmations/confirm_all", **press)[1]
    after = timed("our rooms afterward", "offers/ours")[1]
    status_after = {"confirmed": "confirmed", "too_few_rooms": "requested"}
    assert [status_after[it] for it in outcomes] == [it["status"] for it in after["received"]]
    assert "too_few_rooms" in outcomes

    # All of this hotel's rooms are step-free, so only their number can stop a party.
    left, needs = before["left"]["rooms"], [it["party"]["need"] for it in before["received"]]
    for need, outcome in sorted(zip(needs, outcomes), key=lambda it: it[0]["step_free"] == 0):
        assert (outcome == "confirmed") == (need["rooms"] <= left)
        if outcome == "confirmed":
            left -= need["rooms"]
    assert after["left"]["rooms"] == left

    # A page whose reply was lost asks again, and has to be told the same, however long that is.
    assert call("confirmations/confirm_all", **press) == outcomes


with running_server():
    first_sender, second_sender, cheapest, *others = [add_numbered_hotel(number) for number in range(102)]

    # Nearly any hotel can take any group, which is the most work. The suggestions fill the only
    # hotel that has step-free rooms, just before the parties that need them.
    for number, hotel_id in enumerate(others):
        post_rooms(hotel_id, 999, 0, priced_at(300 - number))
    post_rooms(cheapest, 22, 22, priced_at(100))
    list_parties(first_sender, with_longest_references([(2, 0)] * 11 + [(1, 1)]), LONGEST_NOTE)
    check_plan(12)

    post_rooms(cheapest, 999, 999, priced_at(100))
    list_parties(second_sender, with_longest_references([(2, 0)] * 499 + [(1, 1)] * 501), LONGEST_NOTE)
    check_plan(1000)
    check_confirm_all(cheapest)
