# Notes

## Rules that must always hold

1. I'm never offered or allocated a batch unless every day of every handling step was certified by a body that I accept. My order is delivered only if every day from slaughter to delivery is accounted for, and certified by a body that I accept.
2. A certificate that ran out after a step had ended never counts against that step.
3. A suspension's notice lists exactly the orders that lost their coverage. If suspensions have left an order uncovered, by the steps and bodies that it goes by, it's on the notice of the one to blame, and nobody is alarmed for nothing.
4. A certificate counts only once staff have verified it, and only for its own premises, activities and meats.
5. The record that my order was judged on isn't rewritten afterward. No day after my delivery, and no step added since, ever counts against it.
6. No caterer sees another's orders or contact details. No supplier sees or changes another's batches, or learns anything about a batch's orders by adding steps to it.
7. Once a certificate is suspended, no other entry of it covers those days, however its number is spaced or punctuated, unless staff said that only one entry was meant.
8. A batch always begins with its slaughter, and accounts for every day from its first to its last.
9. Only staff can take a step back, and a request takes only the step that it names. That step then never keeps its batch from being offered.
10. Only the admin can give anyone a staff member's access.
11. Within README.md's sizes, neither long steps nor a colleague's work keeps my suspension from being saved.

## Other rules

- Periods are whole days, and include both their first and their last. A certificate covers its last day, and a suspension spoils every day that it touches.
- Today's date plays no part. A step or a delivery may be in the future, and is judged by the certificates and suspensions known so far.
- One body has to cover each step from end to end, though it may do so with several certificates, and different steps may have different bodies. If premises changed certifier partway, the supplier enters two steps.
- A batch has one slaughter, which comes first, and at most 100 steps, in the order that they began. Steps may overlap.
- A batch's steps have to account for every day from the first to the last. There's no step for transport, so days on the road belong to the step before or after. Nothing is known about a batch after its last step.
- A batch's supplier or staff may add steps after its others, certified or not, unless it's withdrawn. The whole list has to pass the rules for a new batch, or none is added. A step never changes, so a longer stay is another step. The supplier sees those that staff add.
- Staff may take back a batch's last step, whoever entered it, and whatever orders have the batch. It's refused with 404, or as `withdrawn`, `not_last` or `only_step`, in that order. A sold-out batch stays sold out. The next step to be added takes the number that was freed, and only those that are left count toward the 100.
- A step that's been taken back still counts for the delivered orders and the notices' lines that went by it, and for nothing else. So a later suspension at its premises may list such an order.
- Nobody checks a supplier's steps. They may name any premises, and a batch with only a slaughter is offered.
- A supplier may store any number of batches. A list of offers has to read past every uncovered one that's still available, so past README.md's sizes it fails until staff withdraw them.
- A batch is offered until it's sold out or withdrawn. Quantities aren't tracked, so any number of orders may have it.
- A sold-out batch may still be delivered to the orders that have it. A withdrawn one may not.
- To correct a batch's reference, meat or slaughter, its supplier withdraws it and enters it again. That makes no notice, and the new batch isn't linked to the old one's orders. Those are listed in `GET /withdrawals` for as long as they have the old batch, and their coverage and notices still go by its steps.
- A supplier can't use one reference for two batches, unless the first is withdrawn.
- In a name, an address, a reference or a certificate's number, any run of spaces or line breaks is saved as one space, and invisible characters around words are dropped. Two that differ only in those, or in how an accent was typed, are the same. One that was stored with such a spelling keeps it, and apart from premises, a new one isn't refused as its duplicate.
- New premises are refused if their name and their address both match a listing's, as two numbers do. A body's name and a batch's reference aren't compared so loosely: "H.M.C." may be listed beside "HMC", and is another body.
- An order is for one meat, and has one batch, which staff may swap until it's delivered.
- A delivery names its day, which can't be before the batch's first, or after the last that any of its steps includes. It's refused as `closed`, `no_batch`, `withdrawn`, `unaccounted_day` or `not_covered`, in that order. An order's `delivered_on` is null until then, and never changes afterward.
- Offers, allocations and an allocated order go by all of the batch's steps, as they are now. A delivery, and the order from then on, go by the steps that the batch had at that moment, up to and including its day: a step that begins later is left out, and one that runs past it ends on it. An order's report shows just the steps that it goes by.
- An order that was delivered before days were recorded has a null `delivered_on`. It goes by the whole of the steps that its batch had then, and so does a notice's line from that time.
- Offers, allocations and deliveries go by the bodies that the customer accepts at that moment. A new customer accepts none.
- Until it's delivered, an order's report and notices go by the bodies that its customer accepts now. After that they go by those at delivery. The order's own `accepted_body_ids` are those that it was allocated or delivered under.
- Entries with the same body, premises and number are one certificate, whatever their days and scope, so a renewal that keeps its number is one too. Two numbers are the same if they differ only in case, spaces, punctuation, dashes or invisible characters. An entry keeps its spelling.
- Punctuation is all that Unicode calls so, every dash and minus sign, the Arabic tatweel, and every sign in ASCII, such as `+` and `|`. Other symbols, such as `€` or `№`, count as letters do. So `A+17` is `A-17`, and `A€17` isn't.
- A suspension that's recorded on any entry, verified or not, reaches them all on its days, including those entered or verified later. So does lifting or rescinding it. One with `entry_only` reaches its own entry alone, as do all that were stored before there was a choice.
- An entry can't be made twice with the same details. For that, a number's case doesn't matter, but its punctuation does, so `A17` may be entered beside `A-17`. To correct a verified one, staff enter and verify the right one, and then suspend the wrong one from its first day, with `entry_only`. If the body's own suspension is stored with `entry_only`, as an old one is, they first record it again without. If the body, the premises, or a letter or digit of the number was wrong, they record each standing suspension on the right entry before verifying it.
- An entry that a suspension was ever recorded on can't be rejected, even if it's unverified. Another unverified entry of that certificate can.
- When it's recorded, a suspension has to include at least one day of an entry that it reaches, verified or not.
- A notice covers allocated and delivered orders. It leaves out one that had already lost its coverage, or that another certificate still covers.
- Nothing is taken off a notice. Each line keeps the batch, the steps and the bodies that it was first judged by, and `is_covered_again` goes by those. `is_covered_now` is what the order's report says now, with whatever batch it has, or null if it has none.
- An uncovered order owes its loss to the first standing suspension that, with those before it, leaves it uncovered. When a lift, a rescind, a newly verified certificate, a change of bodies, or a step that's added or taken back leaves it owing that to another suspension, the order is added to that one's notice, and stays on the first. If it would be uncovered with no suspension at all, it's added to none, until something else leaves it owing that to one.
- A suspension keeps its list of customers, even once it's rescinded or their orders are covered again. Only the notice's lines tell them apart.
- Allocations, deliveries, rejections and changes of bodies wait while a suspension, a lift, a rescind, a verification or a change to a batch's steps is being saved, and those wait for each other.
- Replacing a staff member's token ends only that token. Those that they've issued for suppliers and customers go on working until each is replaced, and so does any that they issued for staff while they could.
- A customer or staff may change that customer's contact details, which may be blank, and have at most 2,000 characters. Every list shows the latest.
- The service sends no messages. Staff contact the customers on a notice.
- Ids are given out in turn, so a business can tell from the gaps how many orders or batches the others have. Adding steps takes longer if the batch has many allocated orders. Rule 6 is about what's in the rows and the replies.
