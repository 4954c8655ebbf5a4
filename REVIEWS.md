# Reviews

## 2027-01-08, second review, at f6cfc9d
This looked where the review below didn't. There are two more bugs, both in how the page draws text. I found no wrong charge, leak or lost change. The code hasn't changed, so the three bugs below still stand.

### Bugs, worst first
**1. The board shows a phone number backward if the hotel's address is in Arabic or Hebrew.**
- Input: a hotel has the address `רחוב הירקון 99` and the phone `03 520 2525`. Another has `12 شارع التحرير` and `02-2578-0444`. Both post rooms. Open the board in Chromium.
- Right answer: each number as it was typed, as the Hotels screen shows it. A clerk reads it off the board to call that desk.
- It did: showed "2525 520 03" and "0444-2578-02", so a clerk who dials what they read gets a wrong number. `+20 2 2578 0444` reads "0444 2578 2 20+", and the house number 12 is parted from its street and drawn beside the phone. The link's digits are in the right order, and so are a slip's.

**2. The coordinators' screens can't show a hotel's name of ordinary length.**
- Input: add "Holiday Inn Express London City" and "Holiday Inn Express London Southwark", and put a clerk at each. Open Hotels and People, 1,280 pixels wide.
- Right answer: names that can be read and told apart. The form takes 60 characters, and the board shows longer ones whole.
- It did: on Hotels, both rows read "Holiday Inn Express Lon…", and the second is still cut at 2,560. On People, the name runs out of the desk's box, over its arrow and over the "…" button that has Disable. That button still works, but can hardly be seen.

### For the owner to decide
I saw each of these. They break no written rule, but could hurt someone.
- **A hotel's note is missing where a clerk chooses that hotel.** The Birch posts a step-free room with the note "Lift broken: step-free room is up one flight". The board and a suggestion's card show it. "Compare", the list in "Request all" and the request's own card don't, so a wheelchair user can be sent there by a clerk who never saw it.
- **A canceled party goes back on the list with no trace.** The Birch phones to say that it's flooded, and Ann cancels with that message. The party is at once suggested for the Birch again, and its card shows neither the cancellation nor the message, as it would a decline. A colleague can't tell that the guests may already hold a slip.
- **"Withdraw request?" closes with no message if the hotel confirms meanwhile.** That looks much like a withdrawal that worked. The card moves down to "Placed", and the rooms are charged unless someone notices and cancels.
- **A tab in the background doesn't show a decline.** Its title changes for a request that the desk gets, but stays "Our overflow" when one of its own is declined, while the guests wait.
- **A currency that doesn't exist is accepted.** EUT, a slip for EUR, is saved and shown on every price. By the rule in NOTES.md, it can't be corrected after the first request.
- **A phone link keeps everything but the spaces.** `+44 (0)20 7946 0100 ext. 2` links to a number that still has "(0)" and "ext.2". I had no phone to try that on.

### What I tried
- Accounts: a changed password ends other sessions, and disabling someone ends their sessions and their reset link. A coordinator can't take over or withdraw an admin's invitation. People stayed quick with 600 accounts and 100 hotels.
- A shared computer: Back after signing out, and another hotel's clerk signing in over an ended session that had typed text and a "Confirm all" report. Neither showed anything of the first clerk's.
- Data saved by the release at 9f08451, opened by this one with a page still open. Its charges were kept, and its requests could be confirmed and its stays canceled. A second server on the same folder waited.
- Dialogs left open across an edit, a request, a check-in and 6:00. Two clerks editing one posting, typing on a slow network, a held Enter, odd room counts, and signing in before the script has loaded.
- A tab in the background through a restart and a freeze, nine tabs at once, a slip printed in dark mode and beside a notice, seven browser languages, and the ledger's sorts and searches.
- Not tried: a backup and its restore, since this toolchain lacks the tool that `stet deploy docker` needs. Nor could I leave a tab in the background for a day, which was too long for a scene.

## 2027-01-08, at 04ddbf9
There are three bugs, none of them in "Confirm all". I found no overfilled hotel, wrong suggestion, wrong charge, leak or lost change.

### Bugs, worst first
**1. One booking can be confirmed at two hotels, if its reference is pasted with another kind of hyphen.**
- Input: the Astor lists `AS-1` for 3 rooms. It's then listed again, pasted with a non-breaking hyphen (U+2011), which mail and documents use to keep a reference on one line. One is requested from the Birch and the other from the Crown, and both confirm.
- Right answer: "That reference is already on tonight's list", as for a pasted no-break space. NOTES.md says that a desk can't list the same reference twice. Its list of what doesn't count leaves out hyphens, but these two look the same on the screen.
- It did: accepted both. "Placed" has two cards that each read "AS-1, 3 rooms, Confirmed", at different hotels, and 6 rooms are held for a party of 3. An en dash (U+2013) is accepted too.

**2. The ledger cuts off hotels, references and amounts, so that lines can't be told apart.**
- Input: the Birch confirms `RES-20270108-0043` from "Holiday Inn Airport" and `RES-20270108-0044` from "Holiday Inn Central", and both cancel. Open the Birch's ledger in Chromium.
- Right answer: each line's reference and hotel can be read. NOTES.md says that a line has them, and README.md has the two hotels settle these stays from this list. Once the night is over, no other screen lists them.
- It did: in a window 1,280 pixels wide, both lines read "RES-202701…" and "From Holida…". At 1,920 they read "RES-20270108-00…" and "From Holiday Inn …", and they're still cut at 2,560. Pointing at a cell shows nothing more. At 768 or less, the text is whole.
- "Placements" cuts those hotels' names too at 1,280, and such references at 1,024. At 820, as on a tablet, a balance of $1,295.00 reads "They pay $1,29…".

**3. The board cuts off ordinary prices in a currency that has large figures.**
- Input: the currency is IDR. The Birch posts a rate of 1,250,000 and a fare of 150,000, and the Crown a rate of 950,000. Open the board, 1,280 pixels wide.
- Right answer: the whole amounts. NOTES.md says that a clerk sees every hotel's prices, and the form takes up to 100,000,000 for the sake of such currencies.
- It did: showed the rates as "IDR 1,250,…" and "IDR 950,00…", and the fare as "IDR 150,00…", with half of the row empty. The overflow screen's cards show them whole.

### For the owner to decide
I saw each of these. They follow the rules as written, but could hurt someone.
- **The warning in "Confirm all" is only for the moment that the list opens.** The Birch has 5 rooms, and Bo is reading a list of a party of 3 and a wheelchair user. A colleague confirms another party of 2, or lowers the posting. No warning appears, so Bo accepts, and only then learns that the wheelchair user was left waiting. He can't take back the other confirmation. This bears on the open question in NOTES.md, whose answer relies on that warning.
- **"Go back" doesn't stop a press that's on its way.** With the network down, Bo presses "Confirm requests", and "Go back" five seconds later. The list closes. The network returns five seconds after that, and all are confirmed, as he's then told. After an outage of over a minute, none was.
- **A new time zone can bring the end of a night forward by hours.** At 22:58 in UTC, with a request waiting, Asia/Bangkok is accepted, since it's 5:58 of the same night there. Two minutes later the night is over and the request has gone from the list, seven hours early.
- **An invitation that was never accepted makes a hotel attended.** If a hotel's only working clerk leaves after posting, it's still suggested, though nobody there can sign in.
- **The two limits at the end of a night are as the notes say.** A stay that wasn't checked in can be canceled for free at 5:55. At 6:01 an open request has gone with no warning, and a confirmed stay is charged and can't be canceled.

### What I tried
- On the built server, about 700 random rounds of postings, declines, cancellations, plans and "Confirm all" among four hotels, with three restarts. The suggestions, the 24 fuller plans and each outcome matched a separate model that tries every plan, and the hotels' ledgers agreed.
- "Confirm all" from a visitor, a newcomer, the sender, a third hotel and an admin, and 16 calls at once for more rooms than there were. A kill during a run of calls lost nothing that was answered, and a repeat got the same answer. With its log cut short, the server refused to start.
- In scenes, a lost reply followed by a change of desk, the night's end, a restart, an ended session or a second press. The clerk was never told anything false. Typed text didn't pass to another request, desk or night's posting.
- In Chromium, 999 requests made and answered together (under 2 s a step), the report beside later toasts and in a printed slip, double clicks, a long ledger scrolled and printed, windows from 390 to 2,560 pixels, amounts typed in English and German ways, and whether the browser knows every time zone on offer.
- Odd references, the ledger's first and last months, and joining with an address that's been invited.
