# Notes

## Rules that always hold
Who may see and do what:
- A visitor sees only the sign-in page. Someone who has joined sees nothing of the board until a coordinator puts them at a desk.
- A clerk works at one hotel's desk, and sees every hotel's spare rooms and prices. Only a hotel's own desk changes its posting and its parties.
- Only the sending hotel requests, withdraws or cancels, and only the receiving hotel confirms, declines or checks in. So a hotel can't take back a confirmation, since the guests may be in the taxi. It phones the sending desk, which can cancel.
- Only a coordinator adds or edits hotels, puts people at desks, and sets the city's time zone and currency. They can put anyone at any desk, themselves included, and then act for that hotel. An admin is a coordinator who also gives out roles.
- A desk's parties and plans are seen only by that desk. A hotel that's asked sees that one party, as it was in the request, and learns nothing of the rest of a plan.
- A coordinator with no desk sees the board, but no parties or placements. They may learn that it's in use: a refused currency tells them that some placement has been requested, and a refused time zone that some hotel has a posting or a party that night. Neither says whose, or how many.

Rooms and parties:
- A desk can't list the same reference twice in a night, whichever hyphen it's written with.
- A party is never split. It's requested whole, from one hotel at a time, and can't be edited or removed while that request or its confirmation stands.
- A party is never suggested for, or requested from, a hotel that lacks the rooms or the step-free rooms that it needs, or that's unattended. A hotel is attended if anyone at its desk isn't disabled, even if they're signed out or haven't accepted their invitation.
- Suggestions take the largest party first, and give each the cheapest hotel that can still hold it and hasn't declined it. A request that no longer fits never changes that choice.
- A fuller plan places every party that the suggestions do, and at least one more. It has the same parties, hotels and rooms to work with, and never moves a request or a confirmation.
- A plan is requested exactly as the clerk saw it, or not at all. If nothing else changes, the hotels can confirm all of its requests, in any order.
- A hotel never has more rooms confirmed than it has posted, of either kind, step-free or ordinary, even when several desks ask together. So it can't post fewer of either kind than it has confirmed.
- A step-free room that a party has been given isn't offered to another, whether or not that party needed it, and even before it arrives. A desk that has moved those guests can post one more of its rooms as step-free.
- "Confirm all" never confirms a request that the clerk wasn't shown, and what the clerk is told afterward is what happened. It never leaves a party in its list that needs step-free rooms waiting because it confirmed one that needs none. It holds no room for a party that isn't in its list.

What's kept:
- A placement is never erased. Its price is the one that was posted when it was requested, and never changes. Its history records each step, with who took it and when, and is never rewritten.
- Every placement that was ever confirmed is in both hotels' ledgers exactly once, as charged or as canceled. No third hotel learns anything from either.
- No hotel is ever removed, and nor is a night's posting, though it can be lowered to no rooms.
- Once a night is over, its postings, parties and placements stay as they were.

What a clerk can read:
- On every screen, a name, reference, amount or phone number can be read whole, up to the longest that the forms take, in any window from 390 pixels wide. Text may wrap, and a table may scroll sideways, but nothing runs over its neighbor, and an amount's digits stay on one line.
- A phone number reads left to right as it was typed, even in Arabic digits. A name, a reference or an address stays in one piece whatever is beside it, and runs the way that its first letter does.

## Other rules
Nights and money:
- A night ends at 6:00 in the morning, city time, so a guest who turns up at 2:00 belongs to the evening before. At 6:00 both desks' lists empty with no warning. An open request is never answered, and a party that's still in the taxi can't be checked in or canceled, though it's charged.
- A placement costs its rooms times the rate, plus one taxi fare, however large the party is.
- An amount has at most two decimals in any currency, and is never rounded when it's shown.
- The currency can't change once any placement has been requested, even if it's still the default, USD. Until then, postings keep their figures in a new one, so $100 becomes £100.

Suggestions and plans:
- Step-free access is counted by the room. A hotel says how many of its spare rooms are step-free, and a party says how many of its rooms have to be.
- Access needs don't put a party before a larger one, so the suggestions can give a large party the only hotel that has step-free rooms, and leave a wheelchair user with none. Of two parties with as many rooms, the one that needs more step-free rooms goes first, and then the one that was listed first. Of two hotels that cost the same, the one with the lower taxi fare is suggested.
- The best fuller plan places the most parties that need step-free rooms. Ties go to the most rooms placed, then the lowest total cost, then the fewest parties moved from their suggested hotel. The same facts always give the same plan.
- With more than 12 parties to place, each that's left out gets one chance, those that need step-free rooms first and then the largest. It takes rooms that an earlier move has freed, or else the cheapest single move that makes room for it.
- A fuller plan has "Request this plan", and the suggestions have "Request all" if two or more parties have one. Each first lists the parties, hotels and total, which don't change while they're read. A plan's total, and the suggestions' total that it's compared with, leave out the requests and confirmations that stand.
- A plan's requests count as made at the same moment, so both desks list them in no particular order.
- A plan that's refused names the party or the hotel that's the cause, if one is. A party or a price that's been changed and changed back counts as unchanged.
- A hotel's note is beside it on the board, on a suggestion, in "Compare", in a fuller plan, and in a plan's list, which keeps the note that it opened with.
- A desk can choose to ask a hotel that has declined the party, though not as part of a plan.

Requests and confirmations:
- A request holds no rooms, and is judged alone against what the hotel has left. One that no longer fits, for rooms or for step-free rooms, is flagged to both desks, and stays open until one of them ends it. The sending desk's suggestions leave out the rooms of all its open requests that aren't flagged, even if they don't fit together, but not those of other desks.
- An unattended hotel is marked "Nobody at the desk" on the board, in "Compare" and on the open requests to it. Its posting counts in the board's totals, and it's left off the list of hotels to call.
- "Our rooms" offers "Confirm all" when two or more requests are waiting, counting any that are flagged. Its list has their total rooms and room charges, without taxis, and doesn't change while it's read. The step-free parties, and then the rest, are each in the screen's order, and every sender whose request is confirmed sees the same message. The clerk is then told how many they confirmed, which leaves out a colleague's, and each other request's reference, hotel and reason. That stays until they dismiss it or reload the page, even if they go to another screen.
- A party keeps the step-free rooms that it was given beyond its needs unless it cancels, and the receiving desk's card says that it has them.
- Only a confirmed placement has a guest slip, and that shows no prices or notes.

The ledger:
- It charges for a stay whether or not the guests were checked in, leaves taxi fares out of what hotels owe each other, and records no payments. A canceled stay is in a separate list, "Confirmed, then canceled", which is hidden if it's empty. A line there has the night, the reference, the other hotel, the rooms, the room charge that was dropped, and who canceled and when, in city time.
- Its search covers both lists. It finds a line by the text of any of its cells, or by its plain date and figures, such as 2027-03-01. A line has to contain each word.

Desks and names:
- What a clerk types or presses at one desk is never saved for another, if they're moved meanwhile.
- Two hotels' names, or two references, that are already saved and count as the same both stay. The rest of either hotel or party can still be edited.
