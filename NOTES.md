# Notes

## Open question
- Should "Confirm all" hold a room for a step-free party that asks while the list is being read? That party isn't in the list, which doesn't change, so for now the list is confirmed as it was shown, and may use up the room.

## Rules that always hold
Who may see and do what:
- A visitor sees only the sign-in page. Someone who has joined sees nothing of the board until a coordinator puts them at a desk.
- A clerk works at one hotel's desk. They see every hotel's spare rooms and prices, post their own hotel's, list its parties, request placements for them, and answer the requests that it gets.
- Only a coordinator adds or edits hotels, puts people at desks, and sets the city's time zone and currency. Without a desk, they see the board but no parties or placements.
- A coordinator is trusted to say who works where. They can put anyone at any desk, themselves included, and then act for that hotel.
- An admin is a coordinator who also gives out roles.
- Our parties and our plans are seen only by our desk. A hotel that we ask sees that one party, as it was when we asked, and learns nothing of the rest of a plan.
- A coordinator with no desk may learn that the board is in use. A refused currency tells them that some placement has been requested, and a refused time zone that some hotel has a posting or a party that night. Neither says whose, or how many.

Rooms and parties:
- A desk can't list the same reference twice in a night, whichever hyphen it's written with.
- A party is never split. It's requested whole, from one hotel at a time, and can't be edited or removed while that request or its confirmation stands.
- A party is never suggested for, or requested from, a hotel that lacks the rooms or the step-free rooms that it needs.
- Suggestions take the largest party first, and give each the cheapest attended hotel that can still hold it and hasn't declined it. A request that no longer fits never changes that choice.
- A fuller plan places every party that the suggestions do, and at least one more. It has the same parties, hotels and rooms to work with, and never moves a request or a confirmation.
- If nothing else changes, the hotels can confirm all of a plan's requests, in any order.
- A plan is requested exactly as the clerk saw it, or not at all.
- No request is ever made to an unattended hotel, which is one that has nobody at its desk, or only people who are disabled.
- A hotel never has more rooms confirmed than it has posted, of either kind, step-free or ordinary, even when several desks ask together. So it can't post fewer of either kind than it has confirmed.
- A step-free room that a party has been given isn't offered to another, whether or not that party needed it, and even before it arrives. A desk that has moved those guests can post one more of its rooms as step-free.
- Only the receiving hotel confirms, declines or checks in. Only the sending hotel requests, withdraws or cancels.
- "Confirm all" never confirms a request that the clerk wasn't shown, and what the clerk is told afterward is what happened.
- "Confirm all" never leaves a party in its list that needs step-free rooms waiting because it confirmed one that needs none.
- A hotel can't take back a confirmation, since the guests may be in the taxi. It phones the sending desk, which can cancel.
- Only a hotel's own desk changes its posting and its parties.
- A placement's price is the one that was posted when it was requested, and never changes. No placement is ever erased.
- A placement's history records each step, with who took it and when, and is never rewritten.
- Every placement that was ever confirmed is in both hotels' ledgers exactly once, as charged or as canceled. No third hotel learns anything from either.
- No hotel is ever removed, and nor is a night's posting, though it can be lowered to no rooms.
- Once a night is over, its postings, parties and placements stay as they were.

What a clerk can read:
- On every screen, a name, reference, amount or phone number can be read whole, up to the longest that the forms take, in any window from 390 pixels wide. Text may wrap, and a table may scroll sideways, but nothing runs over its neighbor, and an amount's digits stay on one line.
- A phone number reads left to right as it was typed, even in Arabic digits. A name, a reference or an address stays in one piece whatever is beside it, and runs the way that its first letter does.

## Other rules
- A night ends at 6:00 in the morning, city time, so a guest who turns up at 2:00 belongs to the evening before. At 6:00 both desks' lists empty with no warning. An open request is never answered, and a party that's still in the taxi can't be checked in or canceled, though it's charged.
- A placement costs its rooms times the rate, plus one taxi fare, however large the party is.
- Step-free access is counted by the room. A hotel says how many of its spare rooms are step-free, and a party says how many of its rooms have to be.
- Access needs don't put a party before a larger one. So a large party can be suggested for the only hotel that has step-free rooms, and leave a wheelchair user with none. A fuller plan is then offered beside the suggestions, if one is found.
- The best fuller plan places the most parties that need step-free rooms. Ties go to the most rooms placed, then the lowest total cost, then the fewest parties moved from their suggested hotel. The same facts always give the same plan.
- With more than 12 parties to place, each that's left out gets one chance, those that need step-free rooms first and then the largest. It takes rooms that an earlier move has freed, or else the cheapest single move that makes room for it.
- A fuller plan's total, and the suggestions' total that it's compared with, leave out the requests and confirmations that stand.
- The offer has "Request this plan", and the suggestions have "Request all" if two or more parties have one. Each first shows the parties, hotels and total, which don't change while they're read.
- A hotel's note is beside it on the board, on a suggestion, in "Compare", in a fuller plan, and in those two lists, which keep the note that they opened with.
- Accepting makes an ordinary request for each party that has a hotel in the plan, all or none. Each is then answered or withdrawn on its own. They count as made at the same moment, so both desks list them in no particular order.
- A plan is refused, naming the party, if one in it has been edited or removed, or has a request or a confirmation that stands. It's refused, naming the hotel, if one in it has changed its price, is unattended, has declined its party, or can't hold all of its share after our open requests that still fit. It's also refused if the night has ended, the currency has changed or the clerk has left that desk.
- Nothing else stops a plan, not even a hotel's changed note. A party that it leaves out isn't in it, and a party or a price that's been changed and changed back counts as unchanged.
- A request holds no rooms. Only a confirmation does. A desk's suggestions leave out the rooms of its own open requests, but not those of other desks. Each request is judged alone against what the hotel has left, so all that fit count, even if they don't fit together.
- "Our rooms" offers "Confirm all" when two or more requests are waiting, counting any that no longer fit. It first lists them, with their total rooms and room charges, without taxis. Those that need any step-free room come first, and then the rest, each group in the screen's order. That list doesn't change while it's read, and the screen's cards keep their order.
- Accepting makes an ordinary confirmation of each one in turn, with the same message, which every one of those senders sees. One that's been withdrawn or answered meanwhile, or that doesn't fit at its turn, is left as it is and doesn't stop the others. Nothing is confirmed if the night has ended or the clerk has left that desk.
- The clerk is then told how many they confirmed, which leaves out a colleague's, and each other request's reference, hotel and reason. That stays until they dismiss it or reload the page, even if they go to another screen.
- As a party is confirmed, it's given ordinary rooms first, and step-free ones beyond its needs only once those have gone. It keeps them unless it cancels, and the receiving desk's card says so.
- Of two parties with as many rooms, the one that needs more step-free rooms goes first, and then the one that was listed first. Of two hotels that cost the same, the one with the lower taxi fare is suggested.
- A desk can still choose to ask a hotel that has declined the party, though not as part of a plan.
- Two hotels can't share a name. Names are compared as references are, which README.md describes.
- Two names or references that are already saved, and count as the same, both stay. The rest of either hotel or party can still be edited.
- The currency can't change once any placement has been requested, even if it's still the default, USD. Until then, postings keep their figures in a new one, so $100 becomes £100.
- The time zone can't change at an hour when that would end, reopen or step over a night that has postings or parties.
- An amount has at most two decimals in any currency, and is never rounded when it's shown.
- The ledger charges for every confirmed room that wasn't canceled, whether or not the guests were checked in. It leaves taxi fares out of what hotels owe each other, and records no payments.
- The ledger has a separate list, "Confirmed, then canceled", for the month of each placement's night. A line has the night, the reference, the other hotel, the rooms, the room charge that was dropped, and who canceled and when, in city time. The latest cancellation is first. The list is hidden if it's empty, and adds nothing to any total or balance.
- The ledger's search covers both lists. It finds a line by the text of any of its cells, or by its plain date and figures, such as 2027-03-01. A line has to contain each word.
- What a clerk types or presses at one desk is never saved for another, if they're moved meanwhile.
- An unattended hotel's posting stays on the board, in the board's totals and in the comparison of hotels. It's marked "Nobody at the desk", as are the open requests to it, which can still be withdrawn. The hotel is left off the list of hotels to call, and its confirmations, slips and charges stand.
- Anyone at a desk who isn't disabled makes its hotel attended, even if they're signed out or haven't accepted their invitation.
- The receiving desk checks a party in when it arrives. The sending desk can cancel for free until then, or until the night ends.
- A request that no longer fits, for rooms or for step-free rooms, is flagged to both desks and stays open until one of them ends it. Once it fits again, it loses the flag and counts in the suggestions.
- Only a confirmed placement has a guest slip, and that shows no prices or notes.
