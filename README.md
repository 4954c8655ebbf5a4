# Rooms for Tonight's Overflow

A board where an overbooked hotel places its extra guests in nearby hotels' spare rooms, and keeps each party together. Desks post tonight's rooms and list the parties that they have to move. The board suggests a hotel for each, the sending desk requests it, and the receiving desk confirms. Guests get a printed slip, and a monthly ledger shows what the hotels owe each other. NOTES.md has the rules.

If the suggestions leave a party out, the desk is also offered a fuller plan, which moves some parties to place more. That plan, or all of the suggestions, can be requested at once.
- **With up to 12 parties to place,** the plan is the best one. If there's none, the screen says that no rearranging would place more.
- **With more than 12,** it may not be the best. One is offered whenever moving one suggested party to another hotel makes room for one that's left out. A plan that takes more moves than that can be missed, so the screen then says only that none was found.
- A plan is sent in one call, and the server takes up to 2 MB. That's over 1,000 parties with the longest notes, or several thousand with short ones.

The receiving desk can answer each request on its own, or press "Confirm all". That lists the waiting requests, with those that need step-free rooms first, confirms them in that order, and says which it didn't and why. If they don't all fit, the list warns of it, and each one that doesn't fit at its turn stays waiting. It's one call too, and 2 MB is over 50,000 requests.

A desk can't list a reference twice in a night, and two hotels can't share a name. Case, extra spaces, full-width letters and invisible marks, such as a soft hyphen, don't count. Every hyphen, dash and minus sign counts as a plain hyphen, and curly apostrophes and quotation marks count as straight ones. The text is still saved and shown as it was typed. The board guesses no further: AS1 and AS-1 are different, and so are look-alike letters from different alphabets, such as a Latin and a Cyrillic A. A booking that's listed in two such ways can go to two hotels.

The board can't know whether guests stayed, so canceling is free until they're checked in or the night ends. If the receiving desk forgets to check them in, the sender can cancel at 5:55 and owe nothing. Both ledgers then list the stay under "Confirmed, then canceled", for the two hotels to settle between them.

## Starting it
It's written in Stet. Its tests and `stet run --watch` need Node 22.15 or later, the tests of its tables and test/readable.py need Chromium, and the Python scripts in test/ need Python 3.9 or later.

    ADMIN_EMAIL=you@example.com ADMIN_PASSWORD=… stet run    # then open http://127.0.0.1:8080
    stet prove
    stet test

1. Sign in as that admin. Under Hotels, set the time zone and the currency, and add the hotels.
2. Clerks create their own accounts, or you invite them under People. With no mail settings, the server prints each mail.
3. Under People, put each clerk at a desk. To try both sides alone, move yourself from one desk to another.

Admins give out roles, and can demote or disable each other.

## What's proved
The proofs are about what the server saves and answers. These limits apply to all of them:
- They say nothing of the page. That it draws an answer truly, and sends just what the clerk saw, is only tested.
- They trust Stet's store and its sign-in, and the one function that says which night it is.
- They don't rule out a call that's slow, or that stops with an internal error and saves nothing.

**Every change keeps these rules,** whoever makes it and however many act at once. They're also checked as each change is saved.
- A hotel never has more rooms confirmed than it has posted, or more step-free ones, or more ordinary ones. A step-free room that goes to guests who don't need it counts as taken until they cancel.
- Only someone at the receiving hotel's desk confirms, declines or checks in, and only someone at the sending one's requests, withdraws or cancels.
- A listed party is requested whole, from one hotel at a time, and can't change while that request or its confirmation stands. That a reference is listed only once is only tested.
- A request has its party's night, reference and note, and the hotel's posted price. Those never change, and it's never erased.
- When a request is made, it fits the rooms and the step-free rooms that are left, and its hotel is attended: someone who isn't disabled is assigned to its desk.
- Each step is added to the placement's history, with who took it and when. No earlier step is changed.
- No hotel or posting is ever removed, and nothing refers to one that doesn't exist.
- Only a hotel's own desk changes its posting and its parties, and only a coordinator changes the hotels, the desks or the city's settings.
- Only tonight's postings, parties and placements change.

What an earlier release saved is only checked for too many rooms or step-free rooms confirmed, and for missing hotels and postings.

**A request or an answer goes through** exactly when the right desk takes the next step, tonight, and:
- for a request, the party, price and currency are as the desk sent them, the party has no request or confirmation that stands, and the hotel is another one, is attended and has room;
- for a confirmation, the hotel still has room.

A party only gets step-free rooms beyond its needs if no ordinary ones are left. If a hotel has room for several parties together, it can confirm them in any order.

**The suggestions** list each of the desk's parties that has no hotel once, largest first. Each gets the cheapest hotel that can take it, counting rooms and taxi, and gets none only if no hotel can.

A hotel can take a party if it's another hotel, is attended, hasn't declined the party, and has enough rooms and step-free rooms. That's after its confirmations, the desk's own open requests that still fit there, and the parties higher on the list.

**A fuller plan** places every party that the suggestions do and at least one more, each at a hotel that can take it. That's checked on every call, and a plan that fails the check is never sent. Whenever a party is left out, the desk gets a plan or is told that there's none, and with over 12 parties it's only told that none was found. That a plan is the best, or is found when there is one, is only tested.

**A plan is requested** exactly when the clerk is at the sending desk, and:
- it's for tonight, in the board's currency, with no party twice;
- each party is the desk's own, is as the plan describes it, and has no request or confirmation that stands;
- each hotel asks the plan's price, and can take all of the parties that the plan gives it.

Each party then has a new request, to that hotel at that price, and no other placement is added or changed. If the plan is refused, nothing changes.

**"Confirm all" goes through** exactly when the clerk is at the receiving desk, and the list has only requests that were sent to that hotel for tonight, each once. It never changes a placement that isn't in the list, and if it's refused, nothing changes. The server's answer for each request is true:
- If it says "confirmed", the request was waiting. It's now confirmed at the same price, with the clerk, the time and the message in its history.
- Any other request is unchanged, and the reason is right. Either it was no longer waiting, or too few rooms or step-free rooms are left for it.
- If the hotel had room for all of the waiting ones together, none is left waiting.
- A party in the list that needs step-free rooms is never left waiting because of one that needs none. It only waits if the hotel had no room for it beside the other step-free parties that were confirmed. That holds in whatever order the list is sent.

**The ledger** lists each of the desk's placements that was ever confirmed exactly once, in the month of its night, and no others. It's charged unless it was canceled. A canceled one says who canceled it and when, and the latest is first. What one hotel owes another is the rooms times the rate of all that are charged, so their two statements for a month agree.

**What a desk can read gives away nothing private** of other hotels' guests:
- Nothing that it reads depends on another hotel's list of parties. A hotel that's asked sees only the party as it was in that request.
- Nothing that it reads depends on a placement between two other hotels, apart from the rooms that it takes off the board. For the ledger, it's only proved that such a placement has no line and is in no balance.

That covers the queries listed in src/privacy.stet, which today are all that a clerk can call. It doesn't cover how long they take, the replies to changes, or the coordinators' screens.

**A new time zone is refused** if, at that moment, it would end or reopen a night that has postings or parties. One that's accepted can still bring tonight's end closer.

## What's only tested
- Which night it is, including when the clocks change.
- That valid postings, parties and settings are accepted and saved as they were typed, for the hotel that they were typed at, and that a desk's queries answer at all.
- That the board, "Our rooms", a guest slip and the sender's list of placements match what's saved, including the flag on a request that no longer fits.
- That a third hotel's ledger gives no hint of a placement between two others, canceled or not, beyond having no line for it.
- How the planner breaks ties, the references and notes in an answer, and the counts in the menu.
- That a fuller plan is the best for up to 12 parties, that there's none when the screen says so, and that one move is always found among more. The searches are compared with models that try every plan, and every move, on small nights.
- That the page shows and sends one unchanging copy of a plan, and the whole way from a plan that's shown to its confirmations in any order.
- That "Confirm all" shows and sends one unchanging list, and that its report stays until it's dismissed. So is the list's order, and that each of its two groups is confirmed in that order, which is compared with confirming them one at a time.
- That a hotel learns nothing of the rest of a plan, even from its requests' ids.
- That the overflow screen's query takes under a second with 100 hotels, and 12 or 1,000 parties. test/largest_night.py times the built server, at about 0.15 s.
- That no mutation, and none of the coordinators' queries, gives a party away. The outsiders that are tried are the receiving hotel, a third hotel, a coordinator and an admin with no desk, a former clerk and a newcomer. NOTES.md has the one exception. The compiler also checks that only two functions in src/access.stet can open a reference or a note.
- That no route lets one pair of hotels use another's ids. test/access_coverage.sh fails if that test can't try a route.
- That someone with no desk doesn't see the board, and who may change accounts and roles.
- That a desk can't list one reference twice, and that two hotels can't share a name. Every mark and symbol in Unicode is tried as a hyphen and as a quote.
- That no text is cut off or runs over its neighbor, and that an amount's digits are on one line. test/readable.py looks at each screen that shows a name or an amount, in Chromium, with the longest text and the largest amounts, at eight widths from 390 to 1,920 pixels and on paper. It also checks the order of phone numbers, names, references and addresses, with Hebrew and Arabic ones. It doesn't look inside a form's fields, where long text scrolls.
- That a hotel's note is beside it wherever it can be chosen. The compiler also checks that a suggestion, "Compare" and a plan only draw a hotel's line through the view that adds its note.
- The wording of refusals, and everything on the page, including its totals, a plan's marks, the ledger's search, the marks on unattended hotels, the list of hotels to call, stale screens, lost replies and restarts.

That only a coordinator sets someone else's name isn't proved, but is checked on every change.

## Reading the code
Start at src/state.stet and src/rules.stet for the data and its rules, src/access.stet for who may do what, src/attendance.stet for which hotels can answer, src/planner.stet for the suggestions, src/rearranger.stet and src/best_plan.stet for a fuller plan, src/plans.stet for requesting one, and src/confirmations.stet for "Confirm all". Most other files in src/ export what the screens in site/src/ call, and share/ has what both sides use. The .tests files are the tests. src/overflow_spec.stet, src/ledger_spec.stet and src/privacy.stet never run, and say exactly what's proved of the answers.

The page uses Stet's look, data table, dialogs, menus, combobox, toasts and tooltips. Parties, people and the comparison of hotels are lists and not data tables, since their order is fixed and each row has controls that need to wrap. So is a plan, which is read whole, largest first, and mustn't be paged or filtered while it's being accepted. The same goes for the list in "Confirm all".

## Putting it online
Stet's pages are experimental, and `stet doc KNOWN.pages` lists their known bugs.

For a hosting service, run `stet release --verify --target x86_64-linux-gnu` and then `stet deploy docker`, which adds a Dockerfile and out/backup. Ship everything in out/, and give it these settings. `stet doc DEPLOY BACKUPS` has the rest.
- HOST=0.0.0.0 serves other machines, and PORT is 8080 by default. HOSTS lists the names that people call it by, separated by commas, such as notes.example.com or a router's nas.lan or nas.fritz.box. The server refuses any other, apart from an address or a local name such as localhost.
- STET_BEHIND_PROXY=https says that a proxy in front of it handles TLS. With no proxy, as on a local network, set it to `none`. Passwords and cookies then travel unencrypted.
- DATA is the folder that it saves in, which has to be on a disk that lasts. After the first start, set DATA_THERE=1, so that it won't start empty if that disk is missing. Back it up with `out/backup --from FOLDER --to NEW_FOLDER`, and never with cp.
- ADMIN_EMAIL and ADMIN_PASSWORD add an admin. Use an address that's yours, since its mail can reset the password. If no admin can sign in, a new address adds another.
- SMTP is the mail relay's HOST:PORT, and SMTP_LOGIN is user:password@HOST if it needs a login. MAIL_FROM is the sender's address, and SITE_URL is where a mail's links lead.
