# Reviews

## 2027-01-08, at 04ddbf9
There are three bugs, none of them in "Confirm all". I found no overfilled hotel, wrong suggestion, wrong charge, leak or lost change.

### Bugs, worst first
**1. One booking can be confirmed at two hotels, if its reference is pasted with another kind of hyphen.**
- Input: the Astor lists `AS-1` for 3 rooms. It's then listed again, pasted with a non-breaking hyphen (U+2011), which mail and documents use to keep a reference on one line. One is requested from the Birch and the other from the Crown, and both confirm.
- Right answer: "That reference is already on tonight's list", as for a pasted no-break space. NOTES.md says that a desk can't list the same reference twice. Its list of what doesn't count leaves out hyphens, but these two look the same on the screen.
- It did: accepted both. "Placed" has two cards that each read "AS-1, 3 rooms, Confirmed", at different hotels, and 6 rooms are held for a party of 3. An en dash (U+2013) is accepted too.

**2. The ledger cuts off hotels, references and amounts, so that lines can't be told apart.**
- Input: the Birch confirms `RES-20270108-0043` from "Holiday Inn Airport" and `RES-20270108-0044` from "Holiday Inn Central", and both cancel. Open the Birch's ledger in Chromium.
- Right answer: each line's reference and hotel can be read. NOTES.md says that a line has them, and README.md has the two hotels settle these stays from this list. Once the night is over, no other screen lists them.
- It did: in a window 1,280 pixels wide, both lines read "RES-202701…" and "From Holida…". At 1,920 they read "RES-20270108-00…" and "From Holiday Inn …", and they're still cut at 2,560. Pointing at a cell shows nothing more. At 768 or less, the text is whole.
- "Placements" cuts those hotels' names too at 1,280, and such references at 1,024. At 820, as on a tablet, a balance of $1,295.00 reads "They pay $1,29…".

**3. The board cuts off ordinary prices in a currency that has large figures.**
- Input: the currency is IDR. The Birch posts a rate of 1,250,000 and a fare of 150,000, and the Crown a rate of 950,000. Open the board, 1,280 pixels wide.
- Right answer: the whole amounts. NOTES.md says that a clerk sees every hotel's prices, and the form takes up to 100,000,000 for the sake of such currencies.
- It did: showed the rates as "IDR 1,250,…" and "IDR 950,00…", and the fare as "IDR 150,00…", with half of the row empty. The overflow screen's cards show them whole.

### For the owner to decide
I saw each of these. They follow the rules as written, but could hurt someone.
- **The warning in "Confirm all" is only for the moment that the list opens.** The Birch has 5 rooms, and Bo is reading a list of a party of 3 and a wheelchair user. A colleague confirms another party of 2, or lowers the posting. No warning appears, so Bo accepts, and only then learns that the wheelchair user was left waiting. He can't take back the other confirmation. This bears on the open question in NOTES.md, whose answer relies on that warning.
- **"Go back" doesn't stop a press that's on its way.** With the network down, Bo presses "Confirm requests", and "Go back" five seconds later. The list closes. The network returns five seconds after that, and all are confirmed, as he's then told. After an outage of over a minute, none was.
- **A new time zone can bring the end of a night forward by hours.** At 22:58 in UTC, with a request waiting, Asia/Bangkok is accepted, since it's 5:58 of the same night there. Two minutes later the night is over and the request has gone from the list, seven hours early.
- **An invitation that was never accepted makes a hotel attended.** If a hotel's only working clerk leaves after posting, it's still suggested, though nobody there can sign in.
- **The two limits at the end of a night are as the notes say.** A stay that wasn't checked in can be canceled for free at 5:55. At 6:01 an open request has gone with no warning, and a confirmed stay is charged and can't be canceled.

### What I tried
- On the built server, about 700 random rounds of postings, declines, cancellations, plans and "Confirm all" among four hotels, with three restarts. The suggestions, the 24 fuller plans and each outcome matched a separate model that tries every plan, and the hotels' ledgers agreed.
- "Confirm all" from a visitor, a newcomer, the sender, a third hotel and an admin, and 16 calls at once for more rooms than there were. A kill during a run of calls lost nothing that was answered, and a repeat got the same answer. With its log cut short, the server refused to start.
- In scenes, a lost reply followed by a change of desk, the night's end, a restart, an ended session or a second press. The clerk was never told anything false. Typed text didn't pass to another request, desk or night's posting.
- In Chromium, 999 requests made and answered together (under 2 s a step), the report beside later toasts and in a printed slip, double clicks, a long ledger scrolled and printed, windows from 390 to 2,560 pixels, amounts typed in English and German ways, and whether the browser knows every time zone on offer.
- Odd references, the ledger's first and last months, and joining with an address that's been invited.
