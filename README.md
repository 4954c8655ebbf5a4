# Rooms for Tonight's Overflow

This is a web app for the front desks of the hotels in one city. When a hotel is overbooked, it helps the desk to find rooms nearby for the extra guests, and keeps each traveling party under one roof.

Desks post tonight's spare rooms on a shared board, and say how many are step-free, for guests who can't use stairs. An overbooked desk lists the parties that it has to move, and the board suggests a hotel for each. That desk requests the placement, and the receiving desk confirms it. The guests get a printed slip, and a monthly ledger shows what the hotels owe each other.

## Starting it
It's written in Stet. This starts it with one admin, and saves its data in the folder data/:

    ADMIN_EMAIL=admin@example.com ADMIN_PASSWORD=a-password stet run

Then open http://127.0.0.1:8080. It has no mail settings, so it prints each mail in the terminal. That password is only for trying it on your own machine, and "Putting it online", below, has the settings for real use.

## A first night
In this example the Astor is overbooked, and the Birch takes one of its parties. You play both desks, and each needs an account of its own, since a hotel that has nobody at its desk can't be asked. So use an ordinary window for the admin, and a private one for Bo.

1. **Add the hotels.** Sign in as admin@example.com, with the password `a-password`. Under Hotels, press "Add a hotel", and add Astor, at 1 Quay Road, with the phone 555 0101. Then add Birch, at 2 Park Lane, with 555 0102. Leave the city's time zone as UTC and its currency as USD. On a real board, set those first.
2. **Add a clerk.** In the private window, open the same address and press "Create an account". Enter bo@example.com, the name Bo and the password `a-password`, and press "Join". Copy the code from the mail in the terminal, and press "Join" again. Bo sees "You aren't at a desk yet".
3. **Give each a desk.** As the admin, under People, change "No desk" to Astor for Admin, and to Birch for Bo.
4. **Post rooms.** As Bo, under "Our rooms", enter 5 spare rooms, 1 of them step-free, a rate of 100 and a taxi fare of 10. Press "Post rooms".
5. **List a party.** As the admin, under Overflow, enter the booking reference AS-1, with 3 rooms, 1 of them step-free. Press "Add party". The Birch is suggested for **$310.00**, which is "3 × $100.00 + $10.00 taxi".
6. **Request it.** Press "Request". AS-1 moves to "Waiting for an answer".
7. **Confirm it.** The request appears in Bo's window. Press "Confirm", and then "Confirm rooms". AS-1 moves to "Staying with us", and the Birch has **2** rooms left, **0** of them step-free.
8. **Print the slip.** In the admin's window, AS-1 is now under "Placed". Press "Guest slip". It has the Birch's address and phone, the reference AS-1, and "3 rooms, 1 step-free".
9. **Read the ledger.** Under Ledger, the Astor has one line: tonight's date, AS-1, "To Birch", 3 rooms, a room charge of **$300.00** and a taxi of **$10.00**. The fare goes to the driver, so its balance reads "We pay $300.00", and Bo's reads "They pay $300.00".

A night ends at 6:00 in the morning, city time. If that comes while you're trying it, start again at step 4.

## On a busier night
The suggestions take the largest party first. If they leave a party out, the desk is also offered a fuller plan, which moves some parties to place more. That plan, or all of the suggestions, can be requested at once.

The receiving desk can answer each request on its own, or press "Confirm all". That lists the waiting requests, with those that need step-free rooms first, confirms them in that order, and says which it didn't and why. If they don't all fit, the list warns of it, and each one that doesn't fit at its turn stays waiting. The desk checks each party in when it arrives.

A coordinator keeps the lists of hotels and people, and can invite clerks by mail under People. An admin also gives out roles, and admins can demote or disable each other. NOTES.md has the rest of the rules.

## Limits
Plans and "Confirm all":
- With up to 12 parties to place, a fuller plan is the best one. If there's none, the screen says that no rearranging would place more.
- With more than 12, it may not be the best. One is offered whenever moving one suggested party to another hotel makes room for one that's left out. A plan that takes more moves than that can be missed, so the screen then says only that none was found.
- A plan is sent in one call, and the server takes up to 2 MB. That's over 1,000 parties with the longest notes, or several thousand with short ones. "Confirm all" is one call too, and 2 MB is over 50,000 requests.
- The warning in "Confirm all" is for the moment that the list opens, and doesn't appear if rooms go while it's being read.
- "Go back" doesn't stop a press that's already on its way, so after a short outage the requests may be confirmed though the list was closed.

What a desk isn't shown:
- A request's own card doesn't show the receiving hotel's note.
- A canceled party goes back on its desk's list with no sign of the cancellation or its message, and can be suggested for the same hotel again.
- If a hotel confirms while the sender has "Withdraw request?" open, that closes with no message, and the party is placed and charged for unless someone cancels.
- A tab in the background changes its title for a request that the desk gets, but not for a decline of one of its own.

What the board can't tell:
- It can't know whether guests stayed, so canceling is free until they're checked in or the night ends. If the receiving desk forgets to check them in, the sender can cancel at 5:55 and owe nothing. Both ledgers then list the stay under "Confirmed, then canceled", for the two hotels to settle between them.
- A desk can't list a reference twice in a night, and two hotels can't share a name. Case, extra spaces, full-width letters and invisible marks, such as a soft hyphen, don't count. Every hyphen, dash and minus sign counts as a plain hyphen, and curly apostrophes and quotation marks count as straight ones. The text is still saved and shown as it was typed. The board guesses no further: AS1 and AS-1 are different, and so are look-alike letters from different alphabets, such as a Latin and a Cyrillic A. A booking that's listed in two such ways can go to two hotels.
- Any three capitals are accepted as a currency, so a slip such as EUT for EUR is shown on every price, and can't be corrected after the first request.
- The time zone can't change at an hour when that would end, reopen or step over a night that has postings or parties. One that's accepted can still bring tonight's end closer by hours.
- A phone link keeps everything that was typed but the spaces, so a number with "(0)" or an extension in it may not dial.

## What's proved
A proof covers every input, where a test covers those that it tries. These proofs are about what the server saves and answers, and three things are true of them all:
- They say nothing of the page. That it draws an answer truly, and sends just what the clerk saw, is only tested.
- They trust Stet's store and its sign-in, and the one function that says which night it is.
- They don't rule out a call that's slow, or that stops with an internal error and saves nothing.

**Every change keeps these rules,** whoever makes it and however many act at once. They're also checked as each change is saved.
- A hotel never has more rooms confirmed than it has posted, or more step-free ones, or more ordinary ones. A step-free room that goes to guests who don't need it counts as taken until they cancel.
- Only someone at the receiving hotel's desk confirms, declines or checks in, and only someone at the sending one's requests, withdraws or cancels.
- A listed party is requested whole, from one hotel at a time, and can't change while that request or its confirmation stands. That a reference is listed only once is only tested.
- A request has its party's night, reference and note, and the hotel's posted price. Those never change, and it's never erased.
- When a request is made, it fits the rooms and the step-free rooms that are left, and its hotel is attended: someone who isn't disabled is assigned to its desk.
- Each step is added to the placement's history, with who took it and when. No earlier step is changed.
- No hotel or posting is ever removed, and nothing refers to one that doesn't exist.
- Only a hotel's own desk changes its posting and its parties, and only a coordinator changes the hotels, the desks or the city's settings.
- Only tonight's postings, parties and placements change.

What an earlier release saved is only checked for too many rooms or step-free rooms confirmed, and for missing hotels and postings.

**A request or an answer goes through** exactly when the right desk takes the next step, tonight, and:
- for a request, the party, price and currency are as the desk sent them, the party has no request or confirmation that stands, and the hotel is another one, is attended and has room;
- for a confirmation, the hotel still has room.

A party only gets step-free rooms beyond its needs if no ordinary ones are left. If a hotel has room for several parties together, it can confirm them in any order.

**The suggestions** list each of the desk's parties that has no hotel once, largest first. Each gets the cheapest hotel that can take it, counting rooms and taxi, and gets none only if no hotel can.

A hotel can take a party if it's another hotel, is attended, hasn't declined the party, and has enough rooms and step-free rooms. That's after its confirmations, the desk's own open requests that still fit there, and the parties higher on the list.

**A fuller plan** places every party that the suggestions do and at least one more, each at a hotel that can take it. That's checked on every call, and a plan that fails the check is never sent. Whenever a party is left out, the desk gets a plan or is told that there's none, and with over 12 parties it's only told that none was found. That a plan is the best, or is found when there is one, is only tested.

**A plan is requested** exactly when the clerk is at the sending desk, and:
- it's for tonight, in the board's currency, with no party twice;
- each party is the desk's own, is as the plan describes it, and has no request or confirmation that stands;
- each hotel asks the plan's price, and can take all of the parties that the plan gives it.

Each party then has a new request, to that hotel at that price, and no other placement is added or changed. If the plan is refused, nothing changes.

**"Confirm all" goes through** exactly when the clerk is at the receiving desk, and the list has only requests that were sent to that hotel for tonight, each once. It never changes a placement that isn't in the list, and if it's refused, nothing changes. The server's answer for each request is true:
- If it says "confirmed", the request was waiting. It's now confirmed at the same price, with the clerk, the time and the message in its history.
- Any other request is unchanged, and the reason is right. Either it was no longer waiting, or too few rooms or step-free rooms are left for it.
- If the hotel had room for all of the waiting ones together, none is left waiting.
- A party in the list that needs step-free rooms is never left waiting because of one that needs none. It only waits if the hotel had no room for it beside the other step-free parties that were confirmed. That holds in whatever order the list is sent.

**The ledger** lists each of the desk's placements that was ever confirmed exactly once, in the month of its night, and no others. It's charged unless it was canceled. A canceled one says who canceled it and when, and the latest is first. What one hotel owes another is the rooms times the rate of all that are charged, so their two statements for a month agree.

**What a desk can read gives away nothing private** of other hotels' guests:
- Nothing that it reads depends on another hotel's list of parties. A hotel that's asked sees only the party as it was in that request.
- Nothing that it reads depends on a placement between two other hotels, apart from the rooms that it takes off the board. For the ledger, it's only proved that such a placement has no line and is in no balance.

That covers the queries listed in src/privacy.stet, which today are all that a clerk can call. It doesn't cover how long they take, the replies to changes, or the coordinators' screens.

**A new time zone is refused** if, at that moment, it would end or reopen a night that has postings or parties.

## What's only tested
Tests check each of the following, and no proof does.

**What's saved and answered:**
- The server knows which night it is, even when the clocks change.
- Valid postings, parties and settings are accepted and saved as they were typed, for the hotel that they were typed at, and a desk's queries answer at all.
- The board, "Our rooms", a guest slip and the sender's list of placements match what's saved, including the flag on a request that no longer fits. The references and notes in an answer are right, and so are the counts in the menu.
- A desk can't list one reference twice, and two hotels can't share a name. Every mark and symbol in Unicode is tried as a hyphen and as a quote.

**Plans and "Confirm all":**
- The suggestions break ties as NOTES.md says.
- A fuller plan is the best for up to 12 parties, there's none when the screen says so, and one move is always found among more. The searches are compared with models that try every plan, and every move, on small nights.
- The page shows and sends one unchanging copy of a plan. A plan that's shown can be requested, and then confirmed in any order.
- "Confirm all" shows and sends one unchanging list, in the right order, and its report stays until it's dismissed. Each of its two groups is confirmed in that order, which is compared with confirming them one at a time.
- The overflow screen's query takes under a second with 100 hotels, and 12 or 1,000 parties. test/largest_night.py times the built server, which takes 0.15 s or less.

**Privacy and access:**
- A third hotel's ledger gives no hint of a placement between two others, canceled or not. Only its having no line for it is proved.
- A hotel learns nothing of the rest of a plan, even from its requests' ids.
- No mutation, and none of the coordinators' queries, gives a party away. The outsiders that are tried are the receiving hotel, a third hotel, a coordinator and an admin with no desk, a former clerk and a newcomer. NOTES.md has the one exception. The compiler also checks that only two functions in src/access.stet can open a reference or a note.
- No route lets one pair of hotels use another's ids. test/access_coverage.sh fails if that test can't try a route.
- Someone with no desk doesn't see the board unless they're a coordinator, and only those who may change accounts and roles can do so. That only a coordinator sets someone else's name is also checked on every change.

**The page:**
- No text is cut off or runs over its neighbor, and an amount's digits are on one line. test/readable.py looks at each screen that shows a name or an amount, in Chromium, with the longest text and the largest amounts, at eight widths from 390 to 1,920 pixels and on paper. It also checks the order of phone numbers, names, references and addresses, with Hebrew and Arabic ones. It doesn't look inside a form's fields, where long text scrolls.
- A hotel's note is beside it wherever it can be chosen. The compiler also checks that a suggestion, "Compare" and a plan only draw a hotel's line through the view that adds its note.
- Everything else on the page is only tested too, including its totals, a plan's marks, the ledger's search, the marks on unattended hotels, the list of hotels to call and the wording of refusals. So is how it copes with stale screens, lost replies and restarts. src/first_night.tests follows the example above.

## Running the checks
    stet prove
    stet test --scripts

The tests and `stet run --watch` need Node 22.15 or later. The tests of the tables and test/readable.py need Chromium, and the Python scripts in test/ need Python 3.9 or later.

## Reading the code
The server is in src/, the page is in site/src/, and share/ has what both use.
- Start at src/state.stet and src/rules.stet, for the data and its rules. src/access.stet says who may do what, and src/attendance.stet which hotels can answer.
- src/overflow.stet is the sending desk's query. It calls src/suggestions.stet, which gets the suggestions from src/planner.stet, and a fuller plan from src/rearranger.stet and src/best_plan.stet. src/sent_requests.stet works out what a desk can still ask for.
- src/placements.stet makes a request and takes each step after it, src/plans.stet requests a plan, and src/confirmations.stet is "Confirm all". Most other files in src/ export what a screen calls.
- The files that end in _spec.stet, and src/privacy.stet, never run, and say exactly what's proved of the answers. Those that end in _proof.stet are only the prover's scaffolding.
- The .tests files are the tests, and src/testing/ has the helpers that they share.

The page uses Stet's look, data table, dialogs, menus, combobox, toasts and tooltips. Parties, people and the comparison of hotels are lists and not data tables, since their order is fixed and each row has controls that need to wrap. So is a plan, which is read whole, largest first, and mustn't be paged or filtered while it's being accepted. The same goes for the list in "Confirm all".

## Putting it online
Stet's pages are experimental, and `stet doc KNOWN.pages` lists their known bugs.

For a hosting service, run `stet release --verify --target x86_64-linux-gnu` and then `stet deploy docker`, which adds a Dockerfile and out/backup. Ship everything in out/, and give it these settings. `stet doc DEPLOY BACKUPS` has the rest.
- HOST=0.0.0.0 serves other machines, and PORT is 8080 by default. HOSTS lists the names that people call it by, separated by commas, such as notes.example.com or a router's nas.lan or nas.fritz.box. The server refuses any other, apart from an address or a local name such as localhost.
- STET_BEHIND_PROXY=https says that a proxy in front of it handles TLS. With no proxy, as on a local network, set it to `none`. Passwords and cookies then travel unencrypted.
- DATA is the folder that it saves in, which has to be on a disk that lasts. After the first start, set DATA_THERE=1, so that it won't start empty if that disk is missing. Back it up with `out/backup --from FOLDER --to NEW_FOLDER`, and never with cp.
- ADMIN_EMAIL and ADMIN_PASSWORD add an admin. Use an address that's yours, since its mail can reset the password. If no admin can sign in, a new address adds another.
- SMTP is the mail relay's HOST:PORT, and SMTP_LOGIN is user:password@HOST if it needs a login. MAIL_FROM is the sender's address, and SITE_URL is where a mail's links lead.
