# Rooms for Tonight's Overflow

A board where an overbooked hotel places its extra guests in nearby hotels' spare rooms, and keeps each party together. Desks post tonight's rooms and list the parties that they have to move. The board suggests a hotel for each, the sending desk requests it, and the receiving desk confirms. Guests get a printed slip, and a monthly ledger shows what the hotels owe each other. NOTES.md has the rules.

If the suggestions leave a party out, the desk is also offered a fuller plan, which moves some parties to place more. That plan, or all of the suggestions, can be requested at once.
- **With up to 12 parties to place,** the plan is the best one. If there's none, the screen says that no rearranging would place more.
- **With more than 12,** it may not be the best. One is offered whenever moving one suggested party to another hotel makes room for one that's left out. A plan that takes more moves than that can be missed, so the screen then says only that none was found.
- A plan is sent in one call, and the server takes up to 2 MB. That's over 1,000 parties with the longest notes, or several thousand with short ones.

The receiving desk can answer each request on its own, or press "Confirm all". That lists the waiting requests, confirms them in that order, and says which it didn't and why. If they don't all fit, the list warns of it, and each one that doesn't fit at its turn stays waiting. It's one call too, and 2 MB is over 50,000 requests.

The board can't know whether guests stayed, so canceling is free until they're checked in or the night ends. If the receiving desk forgets to check them in, the sender can cancel at 5:55 and owe nothing. Both ledgers then list the stay under "Confirmed, then canceled", for the two hotels to settle between them.

## Starting it
It's written in Stet. Its tests and `stet run --watch` need Node 22.15 or later, the tests of its tables need Chromium, and test/largest_night.py needs Python 3.9 or later.

    ADMIN_EMAIL=you@example.com ADMIN_PASSWORD=… stet run    # then open http://127.0.0.1:8080
    stet prove
    stet test

1. Sign in as that admin. Under Hotels, set the time zone and the currency, and add the hotels.
2. Clerks create their own accounts, or you invite them under People. With no mail settings, the server prints each mail.
3. Under People, put each clerk at a desk. To try both sides alone, move yourself from one desk to another.

Admins give out roles, and can demote or disable each other.

## What's proved
The proofs trust Stet's store and its sign-in. They're about what the server saves and answers, and not about the page. They take "tonight" from one function, which is only tested. What they say of the board and the overflow screen is proved of the very answer that's sent, for the caller, the time, and the rows and accounts that the store gave.

**Every mutation keeps these,** whoever calls it and however many call at once. They're also checked on every change as it's saved.
- A hotel never has more rooms confirmed than it has posted, or more step-free ones, or more ordinary ones. So a step-free room that goes to guests who don't need it counts as taken, and stays so until they cancel.
- Only someone at the receiving hotel's desk confirms, declines or checks in, and only someone at the sending one's requests, withdraws or cancels.
- A party is requested whole, from one hotel at a time, and can't change while that request or its confirmation stands.
- A request has its party's night, reference and note. It's at the hotel's posted price, and fits the rooms and the step-free rooms that are left. Those terms never change, and it's never erased.
- A request is only made to an attended hotel: one that has someone at its desk who isn't disabled.
- Each step is added to the placement's history, with who took it and when. No earlier step is changed.
- No hotel or posting is ever removed, and each one that a saved row names exists.
- Only a hotel's own desk changes its posting and its parties, and only a coordinator changes the hotels, the desks or the city's settings.
- Only tonight's postings, parties and placements change.

A new release tests the rows that it starts with for the limits on rooms and on step-free rooms, and for missing hotels and postings. The other rules are about changes, so they say nothing of rows that an earlier release saved.

**Requests and answers go through** exactly when they should: the right desk takes the next step, tonight, on the party, price and currency that its screen showed. A request also needs a party that's free and another hotel that's attended and that it fits, and a confirmation needs the rooms. A party only gets step-free rooms beyond its needs if no ordinary ones are left.

**The suggestions that a desk is sent** are right for the saved rows. Each of its parties that has no hotel is listed once, largest first. Each gets the cheapest other hotel that's attended, hasn't declined it and has its rooms and its step-free rooms, after that hotel's confirmations, those of the desk's own open requests that still fit there, and the suggestions above it. A party gets none only if there's no such hotel.

**A fuller plan that a desk is sent** has the same parties as its suggestions, and places each one that they do and at least one more. Each of its hotels is attended, hasn't declined its party, and has the rooms and the step-free rooms for all of its share, counted as for the suggestions. That's checked on every call: the searches aren't proved, and the query panics sooner than send a plan that fails the check. The answer has no plan and no word of one just if everyone has a suggestion, and it never says that none is possible for more than 12 parties.

**A plan is requested** exactly when the clerk is at its desk, and it's tonight's, in the board's currency, with no party twice, and:
- each party is the desk's own, is as the call describes it, and has no request or confirmation that stands;
- each hotel is another, is attended, asks the price in the call, and hasn't declined its party;
- each hotel has the rooms and the step-free rooms for all of its share, after its confirmations and those of the desk's open requests that still fit.

Each of its parties then has a new request, to that hotel at that price, and no other placement is added or changed. If it's refused, nothing changes. A hotel that has room for a party and others together still has room for the others once it has confirmed that one, so the order doesn't matter.

**"Confirm all" goes through** exactly when the clerk is at its desk, and each request in the call was sent to that hotel for tonight and comes once. If it's refused, nothing changes, and it never changes a placement that isn't in the call. What it answers for each request is true:
- One that it says it confirmed was waiting, and is now confirmed at the same price, with one more step that has the clerk, the time and the message. It only has step-free rooms beyond its needs if no ordinary ones are left at the end.
- Any other is unchanged. Either it had the status that's given, and wasn't waiting, or it's waiting and the rooms or step-free rooms that are left at the end are too few for it.
- If the hotel had room for all of the waiting ones together, none is left waiting.

That the call has just the requests that the clerk was shown, and the words for its answer, are the page's job and only tested.

**The ledger** lists each of the desk's own placements that was ever confirmed exactly once, in the month of its night, and no others. It's charged unless it was canceled. A canceled one says who took its last step and when, and the latest is first. What's owed to or by a hotel is the rooms times the rate of all the charged ones between the two. So two hotels' statements for a month agree.

**No query that a clerk can call** gives a different answer or refusal, to anyone, because of another hotel's party. That includes a party that was edited after their hotel declined it. Nor does one depend on a placement between two other hotels, apart from the rooms that it takes off the board. That second proof leaves out the ledger. Both cover just the queries that are listed in src/privacy.stet, and say nothing of timing or panics.

**The form for the city's settings** never accepts a time zone that would end or reopen a night that has postings or parties.

## What's only tested
- Which night it is, including when the clocks change.
- That a desk's valid postings and parties are accepted and saved as they were typed, for the hotel that they were typed at, and that its queries answer at all. The proofs above say what's in an answer.
- That a third hotel's ledger gives no hint of a placement between two others, canceled or not, beyond having no line for it.
- How the planner breaks ties, the references and notes in an answer, and the counts in the menu.
- That a fuller plan is the best for up to 12 parties, that there's none when the screen says so, and that one move is always found among more. The searches are compared with models that try every plan, and every move, on small nights.
- That the page shows and sends one unchanging copy of a plan, and the whole way from a plan that's shown to its confirmations in any order.
- That "Confirm all" shows and sends one unchanging list, and that its report stays until it's dismissed. So is which requests it confirms when they don't all fit, which is compared with confirming them one at a time.
- That a hotel learns nothing of the rest of a plan, even from its requests' ids.
- That the overflow screen's query takes under a second with 100 hotels, and 12 or 1,000 parties. test/largest_night.py times the built server, at about 0.15 s.
- That no mutation, and none of the coordinators' queries, gives a party away. The outsiders that are tried are the receiving hotel, a third hotel, a coordinator and an admin with no desk, a former clerk and a newcomer. NOTES.md has the one exception. The compiler also checks that only two functions in src/access.stet can open a reference or a note.
- That no route lets one pair of hotels use another's ids. test/access_coverage.sh fails if that test can't try a route.
- That someone with no desk doesn't see the board, and who may change accounts and roles.
- That a desk can't list one booking twice, and that two hotels can't share a name.
- The wording of refusals, and everything on the page, including its totals, a plan's marks, the ledger's search, the marks on unattended hotels, the list of hotels to call, stale screens, lost replies and restarts.

That only a coordinator sets someone else's name isn't proved, but is checked on every change.

## Reading the code
Start at src/state.stet and src/rules.stet for the data and its rules, src/access.stet for who may do what, src/attendance.stet for which hotels can answer, src/planner.stet for the suggestions, src/rearranger.stet and src/best_plan.stet for a fuller plan, src/plans.stet for requesting one, and src/confirmations.stet for "Confirm all". Most other files in src/ export what the screens in site/src/ call, and share/ has what both sides use. The .tests files are the tests. src/overflow_spec.stet, src/ledger_spec.stet and src/privacy.stet never run, and say exactly what's proved of the answers.

The page uses Stet's look, data table, dialogs, menus, combobox, toasts and tooltips. Parties, people and the comparison of hotels are lists and not data tables, since their order is fixed and each row has controls that need to wrap. So is a plan, which is read whole, largest first, and mustn't be paged or filtered while it's being accepted. The same goes for the list in "Confirm all".

## Putting it online
Stet's pages are experimental, and `stet doc KNOWN.pages` lists their known bugs.

For a hosting service, run `stet release --verify --target x86_64-linux-gnu` and then `stet deploy docker`, which adds a Dockerfile and out/backup. Ship everything in out/, and give it these settings. `stet doc DEPLOY BACKUPS` has the rest.
- HOST=0.0.0.0 serves other machines, and PORT is 8080 by default. HOSTS lists the names that people call it by, separated by commas, such as notes.example.com or a router's nas.lan or nas.fritz.box. The server refuses any other, apart from an address or a local name such as localhost.
- STET_BEHIND_PROXY=https says that a proxy in front of it handles TLS. With no proxy, as on a local network, set it to `none`. Passwords and cookies then travel unencrypted.
- DATA is the folder that it saves in, which has to be on a disk that lasts. After the first start, set DATA_THERE=1, so that it won't start empty if that disk is missing. Back it up with `out/backup --from FOLDER --to NEW_FOLDER`, and never with cp.
- ADMIN_EMAIL and ADMIN_PASSWORD add an admin. Use an address that's yours, since its mail can reset the password. If no admin can sign in, a new address adds another.
- SMTP is the mail relay's HOST:PORT, and SMTP_LOGIN is user:password@HOST if it needs a login. MAIL_FROM is the sender's address, and SITE_URL is where a mail's links lead.
