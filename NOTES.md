# Notes

## Open questions
- **Is a pause part of the change that sets it off?** Taken as no, so that nothing depends on whether the job or a request comes first. If a pause sends a confirmed party back to waiting, and the very next request brings it back to the same departure, it's asked again.

## What must always hold
1. My party travels together on one boat, or not at all.
2. My boat never carries more people than its limit.
3. The fares add up to exactly the trip's price.
4. We're never asked for more than our limit, nor for a day or a landing place that we didn't choose.
5. The fare that we confirmed never goes up unless we agree again, whoever withdraws.
6. My boat is never promised to two groups on one day.
7. Only our own host answers for us, and nobody else is shown our limit. Staff are trusted with her token.
8. Every landing that a party or a departure names is on the list, even when requests race.
9. No new landing has the same name as a listed one, once white space and the case of A to Z are ignored.
10. Only the admin can give anyone the powers of staff.
11. We're never paused before the `answer_by` that we were shown, nor while we're confirmed or booked.
12. A confirmation that races its deadline either counts, and we aren't paused, or is refused and counts for nothing.
13. A paused party has no place until its own host resumes it.
14. Changing our size never costs us our turn.
15. A resize that's refused changes nothing, for us or for anyone else.
16. A silent party never makes a trip lapse, if those ahead of it could go by themselves on what they've confirmed.
17. We're never booked at more than the last fare that we confirmed while we weren't booked.
18. Once we have a confirmed fare, nobody's resize costs us our place.

## Other rules
- Everyone pays the same per person. A party with a high limit never pays extra to carry one with a low limit.
- The captain's minimum is the trip's price. More passengers lower the fares, and don't raise his takings.
- There may be any number of captains, each with one boat.
- A party may answer until its `answer_by`, or until the captain gives up on it. It holds its seats meanwhile, and its group holds the boat.
- All who are overdue are paused together, before any later change, so each group is made again once. Their boats are refilled in the order in which they're offered to parties. A party that one lets go is offered to the later of them that can keep a party of their own, before any other departure, even an earlier one. A fare that ends that no higher than it began hasn't risen.
- A request that's refused saves nothing, not even a pause. So a party may be refused as `paused` up to a minute before the lists say so. If its boat's time comes first, it goes back to waiting instead.
- A paused party is shown as `expired` after its last free day. Resuming it then gets `not_paused`, but confirming or declining for it still gets `paused`.
- A captain who gives up on a party after its `answer_by` gets `no_place`, and the party isn't barred.
- People look for changes. Nothing is sent to them, even when a booking is undone, and no money is collected.
- Groups are first come, first served. Those already in the group come first, and then the longest waiting. A party is passed over only if no group works with it and those taken before it, even if others would fill the boat better.
- A party gets the earliest day that works. Within a day it joins a boat that has a group before it starts another, and then the lowest price for the boat comes first. It isn't moved if something better turns up.
- After a withdrawal, a decline, a giving up or a pause, a departure that can keep one of its parties is refilled first. If it can keep none, its boat is free, and it's offered in the usual order with the others.
- A party has to be free on every day of a trip, including the day that it lands.
- The exact share has to be within a party's limit, so 100.00 among three needs a limit of 33.34. Odd piastres fall on those who joined last.
- A newcomer never raises a booked party's share. If rounding would, which takes a trip of under 36 pounds, that piastre falls on another booked party.
- A confirmation names the fare that's now asked. Any other is refused, even a higher one. The latest counts, even if it's lower, but a booked party's changes nothing.
- A confirmation also covers any lower fare for the whole party on that departure, whatever its size. It ends if the party loses its place, unless the party ends that change on the same departure. Such a party still takes its turn with the newcomers, and if it's asked, its time starts afresh.
- Where a change would leave a trip unbooked, its first parties are booked if they could go by themselves, with confirmations that cover the shares they'd then have. As many are taken as that's true of, and the rest are newcomers.
- Whenever parties are booked, each one's confirmed fare drops to its share among them. Going back up takes fresh agreement.
- A booked trip with spare seats takes newcomers, and stays booked while they're asked. Fares drop only once all of them have confirmed.
- If a booked party withdraws or declines, the trip is no longer booked until the rest cover the price again. Waiting parties may fill the gap. Those who can't afford what's left go back to waiting, and keep their turn.
- That goes for a booked newcomer too. Two couples at 1,200 drop to 800 with a third, and if it leaves, both have to agree to 1,200 afresh, since they've been told 800.
- A party that declined a departure, or was given up on, isn't asked about it again or counted toward its shortfall.
- A captain may offer alternatives for the same days. The first to get a group takes the boat, for whole days.
- Nothing on a departure can be changed once its time comes, even by a request that was sent before. If that comes while a change to it is being saved, the whole request gets a 409 with no code, and can be sent again. In about a minute, its parties that aren't booked go back to waiting.
- A shortfall counts only parties that are waiting, and needs at least one. The same party may count toward several departures. Its price tells the captain that they'd pay that much, but not who they are.
- A captain sees the names, hosts, sizes and fares of the parties on his boat. A host sees the captain's name, and nothing of other hosts' parties.
- If a party is booked before its resize, or would be after it, everyone up to the last party with a confirmed fare keeps their place. Those behind it, and then the waiting parties, are taken in turn by the usual rule. Any other resize keeps every place, in the same order, or is refused.
- A refused resize's code goes by the whole group, including any who could have given way.
- After a resize, waiting parties may join, and then the price is shared out once. Resizing a booked party reopens the booking, which may be made again at once, and resizing a newcomer doesn't.
- A confirmation stands in full when its party shrinks, even over its limit. Four with a limit of 600 who confirmed 1,600 still show that as a couple, and needn't confirm again if they go back to four. As a couple they're never asked for, or booked at, more than 1,200.
- Only a party's size can be edited, and nothing about a departure. Withdrawing or canceling deletes one, and entering it again starts afresh.
- A landing's name is shown as it was entered. Doubles that an older build listed stay separate landings, with their own parties and departures. Their name is taken until the last is removed.
- A removed landing's name can be added again, under a new id.
- Sizes: 60 seats, 30 nights, prices and limits from 1 to 10,000,000 pounds, 100 free days and 100 landings for a party, and days up to two years ahead.
- Quotas: 1,000 upcoming departures for a captain, and 500 parties with a free day still to come for a host.
