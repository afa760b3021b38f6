# Reviews

## 2027-01-08, after resizing (48b7027)
**No bug was found.**

### What was tried
All of it was over HTTP, against the running server.
- 200 random towns, with about 11,000 changes, of which 4,000 were resizes. After each change, every status, size, fare and deadline, and how many people each departure needed, matched a model that was written for this review. Prices went down to one pound.
- Ten hosts and three captains at once, on two copies, one of which was killed every 7 seconds. Cut-off requests were sent again with their keys. In 33,000 requests there was no 500, no lost or doubled party, no overfull boat and no confirmed fare that its host hadn't sent.
- Strangers, other roles, reused keys, and odd sizes, ids, names, money, times and pages.
- Deadlines and sailings on the real clock.
- 4,785 waiting parties of mixed sizes and limits, 9,990 departures and 30,000 past trips. In the built program, entering a party took under 2 s, withdrawing one 5 to 6 s, and pausing and resuming one 7 s. README.md says "a second or two" of a town that size.

Upgrading from an older build wasn't tried.

### For the owner to decide
Each of these follows the ticket, README.md or NOTES.md, but could hurt someone. The worst is first. The boat has 8 seats and costs 2,400, and limits are 600, unless it says otherwise.

1. **A resize can lose a trip whose whole price is agreed.** A, a party of four, is booked alone at 2,400, with no `answer_minutes`. A couple is asked to join, and never answers. A friend joins A, which gets 200 and is now `confirmed`, still for 2,400. At the boat's time the departure is `lapsed`, and A is `waiting`. Without the resize it sails. The same happens if a booked party shrinks and a silent waiting party is drawn in. Nobody is told, and only the captain can give up on the silent party. Should a group sail if those who have confirmed cover the price?
2. **A host can put off her deadline for as long as she likes.** Couples A and B are asked, with `answer_minutes` 1, and B confirms. Every 35 seconds A is resized to 3 and back to 2. Each rise starts its time afresh, so after more than two minutes it's still `asked` for the same 1,200, holding B and the boat. Left alone, it's paused. The captain has to notice and give up on it. Should a party's own resize give it more time?
3. **A newcomer that hasn't answered can block a booked party's resize** (the first open question in NOTES.md). A, a party of four, is booked alone, and four more are asked to join. A to 5 gets `no_room`. If A is five and the newcomers are three with a limit of 300, A to 4 gets `too_few`, though A has agreed to pay for the whole boat. The way out that README.md gives, declining, costs A its booking.
4. **A family with one ill may be unable to say so** (the same question). A, a party of four, is booked alone at 2,400. A to 3 gets `too_few`, even if they'd still pay 2,400, since a limit can't be edited. The captain goes on seeing four.
5. **A mistyped size may be impossible to undo.** A and B, parties of four, are booked, and a couple waits. A is resized to 2, and at once back to 4, which gets `no_room`, since the couple has been asked. B's booking stays reopened too.
6. **A host can narrow down another party's limit, unseen.** On a boat of 20, A has 18 people and a high limit, and B is a couple with a limit of 210. A's host tries sizes from 1 up. 1 to 9 get `too_few` and change nothing, and 10 is accepted. Her fare tells her the price per person, so if she knows the boat's price, she knows that the lowest limit aboard is from 200 to 218. README.md mentions only a single refusal.

Two other named gaps were seen to work as NOTES.md says, and seem harmless: a confirmation stands over the limit of a party that has shrunk, and booked parties are asked again when a booked newcomer leaves.

## 2027-01-08, second review (acf73db)
**One bug was found.** Below, a boat has 8 seats and limits are 600, unless it says otherwise.

### Bug: when a whole group leaves, a waiting party gets the dearer or later of a captain's alternatives
**Input.** Both departures are one captain's, to the same landing, on the same day a week ahead.
1. He offers X at 2,400. A, a party of six, is entered, and is asked for X.
2. He offers Y at 1,200, which is `boat_taken`.
3. B, a party of four, is entered, and waits.
4. A withdraws.

**The right answer.** B is asked for Y, at 1,200. Nobody is left on X, so the boat is free, and B starts a new group on either. NOTES.md says: "A party gets the earliest day that works. Within a day it joins a boat that has a group before it starts another, and then the lowest price for the boat comes first." Its only exception is for refilling after a pause. B does get Y if A was never entered.

**What the program did.** B is asked for X, at 2,400, and Y stays `boat_taken`. If B confirms, it's booked at twice the price, and its host is never shown Y. If B declines X, it's then asked for Y at 1,200.

- B also gets X if A declines, or if the captain gives up on A.
- The day goes wrong too. Let X leave on day 8, and Y on day 7 with one night, both at 2,400. A is free on day 8, and B on both. When A withdraws, B is asked for day 8. Without A, it's asked for day 7.
- It came up 10 times in the random towns below. src/model.tests reads the same way as the program here, so agreeing with it doesn't settle this.

### What else was tried
All of it was over HTTP, against the built program. Nothing else went wrong.
- **Upgrades** from the first full build (a64c498) and from the last before resizing (da10f49), with 80 random towns each. Every list was the same afterward, an old idempotency key got its old reply, and boats that left meanwhile were closed. The old builds then refused to start.
- **About 9,000 more random changes** in those towns, with overlapping alternatives, several nights, prices from one pound, and deadlines brought forward by SQL. After each, the seats, sums, limits, confirmations and deadlines were checked, and that no waiting parties could have gone.
- **A failing database:** 1,270 connections cut, 114 of them at a commit, with retries by key. No party was lost or doubled, and 12,000 lists read meanwhile were each consistent. One cut got 500, and the other failures 503. After 130 s with no database, a missed deadline and a sailing were dealt with in 2 s. That database had an odd time zone, date style and default isolation.
- **Two copies** started together on an empty database, and one frozen during its turn.
- **Days and pages:** both of Aswan's clock changes, a leap day, the last day allowed, fractions of a second, and paging through ties and past a canceled departure.
- **A busy town,** with 5,000 mixed parties entered one by one for 9,900 departures. No entry took over 0.1 s, and pausing 2,154 at once took 2.5 s.

### For the owner to decide
These follow NOTES.md or README.md, but could hurt someone. The worst is first, and the price is 2,400.

1. **Booked parties that could still go can lose their seats to a waiting party.** Couples A, with a limit of 300, and B, C and D are booked at 600 each, in that order. E, six with a limit of 300, waits. D withdraws. A stays, E is asked, and B and C go back to `waiting`, unasked and untold. Without E, B and C stay and are asked for 1,200. If E then declines, B and C are asked again, with their confirmations gone. Should keeping the first party come before keeping more of those who had booked?
2. **A party can lose its confirmation and be asked for the same boat at the same fare.** Couples A and B are on X, and C and D on Y a day later. Only C is free on both days. A and C confirm 1,200, and B and D are paused together. A and C are then on X, and A is `asked` for 1,200 with no `confirmed_fare`. Its host, who saw it confirmed, has to notice before it's paused too. Should a confirmation last if the party ends the change on the same departure?
3. **Confirming a lower fare doesn't replace the higher one.** Couples A and B are asked, and A confirms 1,200. C joins, and A confirms 800, which gets 200 and leaves `confirmed_fare` at 1,200. C withdraws, B confirms, and A is booked at 1,200, though the last fare that its host sent was 800. Should the latest confirmation count?
4. **A confirmation that arrives in time can be refused as `paused`.** One copy froze during its turn. A confirmation reached the other 11 s before its `answer_by`, waited 20 s, and got 409 `paused`. Should it count from when it arrived?
