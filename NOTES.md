# Notes

## What must always hold
1. My party travels together on one boat, or not at all.
2. My boat never carries more people than its limit, and is never promised to two groups on one day.
3. The fares add up to exactly the trip's price.
4. We're never asked for more than our limit, nor for a day or a landing place that we didn't choose.
5. The fare that we confirmed never goes up unless we agree again, whoever withdraws. We're never booked at more than the last fare that we confirmed while we weren't booked.
6. A silent party never makes a trip lapse, if those ahead of it could go by themselves on what they've confirmed.
7. We're never paused before the `answer_by` that we were shown, nor while we're confirmed or booked. A confirmation that races its deadline either counts, and we aren't paused, or is refused and counts for nothing.
8. A paused party has no place until its own host resumes it.
9. Changing our size never costs us our turn, and once we have a confirmed fare, nobody's resize costs us our place. A resize that's refused changes nothing for anyone.
10. Only our own host answers for us, and nobody else is shown our limit. Staff are trusted with her token.
11. Only the admin can give anyone the powers of staff.
12. Every landing that a party or a departure names is on the list, even when requests race.
13. No new landing has the same name as a listed one, once white space and the case of A to Z are ignored.

## Other rules
These are the ones that neither SPEC.md nor README.md gives.

### Fares
- Everyone pays the same per person, so a party with a high limit never pays extra to carry one with a low limit. More passengers lower the fares, and don't raise the captain's takings.
- The exact share has to be within a party's limit, so 100.00 among three needs a limit of 33.34.
- Odd piastres fall on those who joined last. But a newcomer never raises a booked party's share. If rounding would, which takes a trip of under 36 pounds, that piastre falls on another booked party.

### Who goes on which boat
- There may be any number of captains, each with one boat. Of a captain's alternatives for the same days, the first to get a group takes the boat, for whole days. A party holds its seats while it's asked, and its group holds the boat.
- A party has to be free on every day of a trip, including the day that it lands.
- Groups are first come, first served. Those already in the group come first, and then the longest waiting. A party is passed over only if no group works with it and those taken before it, even if others would fill the boat better.
- A party gets the earliest day that works. Within a day it joins a boat that has a group before it starts another, and then the lowest price for the boat comes first. It isn't moved if something better turns up.
- After a withdrawal, a decline, a giving up or a pause, a departure that can keep one of its parties is refilled first. Those who can't afford what's left go back to waiting, and keep their turn. If it can keep none, its boat is free, and it's offered in the usual order with the others.
- A party that declined a departure, or was given up on, isn't asked about it again or counted toward its shortfall.
- A shortfall counts only parties that are waiting, and needs at least one. The same party may count toward several departures. Its price tells the captain that they'd pay that much, but not who they are.

### Confirming and booking
- A confirmation names the fare that's now asked, and any other is refused, even a higher one. It also covers any lower fare for the whole party on that departure, whatever its size. It ends if the party loses its place, unless the party ends that change on the same departure. Such a party still takes its turn with the newcomers, and if it's asked, its time starts afresh.
- When only a group's first parties can be booked, as many of them are booked as can be. Whenever parties are booked, each one's confirmed fare drops to its share among them, and going back up takes fresh agreement.
- A booked trip with spare seats takes newcomers, and its booked fares drop only once all of them have confirmed. If a booked party withdraws or declines, the trip is no longer booked until the rest cover the price again.

### Resizing
- A resized party keeps its limit and its declines. If it's waiting, it's matched at once, and if it's paused or expired, it stays so. If its boat's time has come, it gets `has_left`. Otherwise, giving the size that it has changes nothing.
- If a party is booked before its resize, or would be after it, everyone up to the last party with a confirmed fare keeps their place. Those behind it, and then the waiting parties, are taken in turn. One that's let go keeps its turn, isn't barred, and is matched at once. Any other resize keeps every place, in the same order, or is refused. A refusal's code goes by the whole group, including any who could have given way.
- The price is shared out once, after any waiting parties have joined. Resizing a booked party reopens the booking, which is made again at once if the confirmations still cover the shares. Resizing a newcomer leaves it standing.

### Pausing and sailing
- A deadline is rounded up to a second, and nobody is paused once the boat's own time has come.
- A paused party counts toward its host's quota, and can be withdrawn. Once resumed, it pushes nobody out, and may be asked about the same departure again.
- All who are overdue are paused together, so each group is made again once. Their boats are refilled in the order in which they're offered to parties. A party that one lets go is offered to the later of them that can keep a party of their own, before any other departure, even an earlier one. A fare that ends the pause no higher than it began hasn't risen.
- A pause and the request that sets it off are two changes, and the pause comes first. So if a pause sends a confirmed party back to waiting, and that request brings it back to the same departure, it's asked again.
- A request that's refused saves nothing, not even a pause. So a party may be refused as `paused` up to a minute before the lists say so. If its boat's time comes first, it goes back to waiting instead.
- Once a paused party has expired, resuming it gets `not_paused`, but confirming or declining for it still gets `paused`.
- A captain who gives up on a party after its `answer_by` gets `no_place`, and the party isn't barred.
- Nothing on a departure can be changed once its time comes, even by a request that was sent before. If that comes while a change to it is being saved, the whole request gets a 409 with no code, and can be sent again. In about a minute, its parties that aren't booked go back to waiting.

### What's shown and stored
- People look for changes. Nothing is sent to them, even when a booking is undone, and no money is collected.
- A captain sees the names, hosts, sizes and fares of the parties on his boat. A host sees the captain's name, and nothing of other hosts' parties.
- A departure can't be edited. Withdrawing a party or canceling a departure deletes it, and entering it again starts afresh.
- A landing's name is shown as it was entered, and a removed one's can be added again, under a new id. Doubles that an older build listed stay separate landings, with their own parties and departures, and their name is taken until the last is removed.
- A departure has at most 60 seats and 30 nights, and a party at most 100 free days and 100 landings. Prices and limits are from 1 to 10,000,000 pounds, days are up to 730 ahead, and names have up to 100 characters.
- A captain may have 1,000 upcoming departures, and a host 500 parties with a free day still to come.
