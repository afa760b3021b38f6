# Reviews

## 2027-01-08, after resizing (48b7027)
**No bug was found.**

### What was tried
All of it was over HTTP, against the running server.
- 200 random towns, with about 11,000 changes, of which 4,000 were resizes. After each change, every status, size, fare and deadline, and how many people each departure needed, matched a model that was written for this review. Prices went down to one pound.
- Ten hosts and three captains at once, on two copies, one of which was killed every 7 seconds. Cut-off requests were sent again with their keys. In 33,000 requests there was no 500, no lost or doubled party, no overfull boat and no confirmed fare that its host hadn't sent.
- Strangers, other roles, reused keys, and odd sizes, ids, names, money, times and pages.
- Deadlines and sailings on the real clock.
- 4,785 waiting parties of mixed sizes and limits, 9,990 departures and 30,000 past trips. In the built program, entering a party took under 2 s, withdrawing one 5 to 6 s, and pausing and resuming one 7 s. README.md says "a second or two" of a town that size.

Upgrading from an older build wasn't tried.

### For the owner to decide
Each of these follows the ticket, README.md or NOTES.md, but could hurt someone. The worst is first. The boat has 8 seats and costs 2,400, and limits are 600, unless it says otherwise.

1. **A resize can lose a trip whose whole price is agreed.** A, a party of four, is booked alone at 2,400, with no `answer_minutes`. A couple is asked to join, and never answers. A friend joins A, which gets 200 and is now `confirmed`, still for 2,400. At the boat's time the departure is `lapsed`, and A is `waiting`. Without the resize it sails. The same happens if a booked party shrinks and a silent waiting party is drawn in. Nobody is told, and only the captain can give up on the silent party. Should a group sail if those who have confirmed cover the price?
2. **A host can put off her deadline for as long as she likes.** Couples A and B are asked, with `answer_minutes` 1, and B confirms. Every 35 seconds A is resized to 3 and back to 2. Each rise starts its time afresh, so after more than two minutes it's still `asked` for the same 1,200, holding B and the boat. Left alone, it's paused. The captain has to notice and give up on it. Should a party's own resize give it more time?
3. **A newcomer that hasn't answered can block a booked party's resize** (the first open question in NOTES.md). A, a party of four, is booked alone, and four more are asked to join. A to 5 gets `no_room`. If A is five and the newcomers are three with a limit of 300, A to 4 gets `too_few`, though A has agreed to pay for the whole boat. The way out that README.md gives, declining, costs A its booking.
4. **A family with one ill may be unable to say so** (the same question). A, a party of four, is booked alone at 2,400. A to 3 gets `too_few`, even if they'd still pay 2,400, since a limit can't be edited. The captain goes on seeing four.
5. **A mistyped size may be impossible to undo.** A and B, parties of four, are booked, and a couple waits. A is resized to 2, and at once back to 4, which gets `no_room`, since the couple has been asked. B's booking stays reopened too.
6. **A host can narrow down another party's limit, unseen.** On a boat of 20, A has 18 people and a high limit, and B is a couple with a limit of 210. A's host tries sizes from 1 up. 1 to 9 get `too_few` and change nothing, and 10 is accepted. Her fare tells her the price per person, so if she knows the boat's price, she knows that the lowest limit aboard is from 200 to 218. README.md mentions only a single refusal.

Two other named gaps were seen to work as NOTES.md says, and seem harmless: a confirmation stands over the limit of a party that has shrunk, and booked parties are asked again when a booked newcomer leaves.
