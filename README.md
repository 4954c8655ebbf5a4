# Rooms for Tonight's Overflow

A board where an overbooked hotel places its extra guests in nearby hotels' spare rooms, and keeps each party together. Desks post tonight's rooms and list the parties that they have to move. The board suggests a hotel for each, the sending desk requests it, and the receiving desk confirms. Guests get a printed slip, and a monthly ledger shows what the hotels owe each other. NOTES.md has the rules and the open questions.

## Starting it
It's written in Stet. Its tests and `stet run --watch` need Node 22.15 or later, and the tests of its tables need Chromium.

    ADMIN_EMAIL=you@example.com ADMIN_PASSWORD=… stet run    # then open http://127.0.0.1:8080
    stet prove
    stet test

1. Sign in as that admin. Under Hotels, set the time zone and the currency, and add the hotels.
2. Clerks create their own accounts, or you invite them under People. With no mail settings, the server prints each mail.
3. Under People, put each clerk at a desk. To try both sides alone, move yourself from one desk to another.

Admins give out roles, and can demote or disable each other.

## What's proved
These hold for every mutation, whoever calls it and however many call at once. The proofs trust Stet's store and its sign-in.
- A hotel never has more rooms confirmed than it has posted, or more step-free ones.
- Only someone at the receiving hotel's desk confirms a placement.
- A party is requested whole, from one hotel at a time, and can't change while that request or its confirmation stands.
- A request is at the hotel's posted price, and fits the rooms and the step-free rooms that it has left. Its price never changes, and it's never erased.
- Only a hotel's own desk changes its posting and its parties, and only a coordinator changes the hotels, the desks or the city's settings.
- Only tonight's postings, parties and placements change. Working out which night it is is only tested.

The planner takes the largest party first, and gives each the cheapest hotel that has its rooms and its step-free rooms and hasn't declined it. It leaves a party out only if there's no such hotel, and its suggestions together never overfill one. Gathering the parties and the rooms to give it is only tested.

## What's only tested
- That a valid request or confirmation goes through, and which desk may decline, withdraw or cancel.
- That no reply shows a party to a third hotel. References and notes are also saved as private values, which only two functions in src/access.stet can open.
- That a desk can't list one booking twice.
- The ledger's sums, the wording of refusals, and everything on the page, including stale screens, lost replies and restarts.

## Reading the code
Start at src/state.stet and src/rules.stet for the data and its rules, src/access.stet for who may do what, and src/planner.stet for the suggestions. Most other files in src/ export what the screens in site/src/ call, and share/ has what both sides use. The .tests files are the tests.

The page uses Stet's look, data table, dialogs, menus, combobox, toasts and tooltips. Parties, people and the comparison of hotels are lists and not data tables, since their order is fixed and each row has controls that need to wrap.

## Putting it online
Stet's pages are experimental, and `stet doc KNOWN.pages` lists their known bugs.

For a hosting service, run `stet release --verify --target x86_64-linux-gnu` and then `stet deploy docker`, which adds a Dockerfile and out/backup. Ship everything in out/, and give it these settings. `stet doc DEPLOY BACKUPS` has the rest.
- HOST=0.0.0.0 serves other machines, and PORT is 8080 by default. HOSTS lists the names that people call it by, separated by commas, such as notes.example.com or a router's nas.lan or nas.fritz.box. The server refuses any other, apart from an address or a local name such as localhost.
- STET_BEHIND_PROXY=https says that a proxy in front of it handles TLS. With no proxy, as on a local network, set it to `none`. Passwords and cookies then travel unencrypted.
- DATA is the folder that it saves in, which has to be on a disk that lasts. After the first start, set DATA_THERE=1, so that it won't start empty if that disk is missing. Back it up with `out/backup --from FOLDER --to NEW_FOLDER`, and never with cp.
- ADMIN_EMAIL and ADMIN_PASSWORD add an admin. Use an address that's yours, since its mail can reset the password. If no admin can sign in, a new address adds another.
- SMTP is the mail relay's HOST:PORT, and SMTP_LOGIN is user:password@HOST if it needs a login. MAIL_FROM is the sender's address, and SITE_URL is where a mail's links lead.
