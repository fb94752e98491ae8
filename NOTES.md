# Notes

## Rules that must always hold

1. I'm never offered or allocated a batch unless every day of every handling step was certified by a body that I accept. My order is delivered only if every day from slaughter to delivery is accounted for, and certified by a body that I accept.
2. A certificate that ran out after a step had ended never counts against that step.
3. A suspension's notice lists exactly the orders that lost their coverage. If suspensions have left an order uncovered, by the steps and bodies that it goes by, it's on the notice of the one to blame, and nobody is alarmed for nothing.
4. A certificate counts only once staff have verified it, and only for its own premises, activities and meats.
5. The record that my order was judged on isn't rewritten afterward. No day after my delivery, and no step added since, ever counts against it.
6. No caterer sees another's orders or contact details. No supplier sees or changes another's batches, or learns anything about a batch's orders by adding steps to it.
7. Once a certificate is suspended, no other entry of it covers those days, however its number is spaced or punctuated, unless staff said that only one entry was meant.
8. A batch always begins with its slaughter, and accounts for every day from its first to its last.
9. Only staff can take a step back, and a request takes only the step that it names. That step then never keeps its batch from being offered.
10. Only the admin can give anyone a staff member's access.
11. Within README.md's sizes, neither long steps nor a colleague's work keeps my suspension from being saved.

## Other rules

These are the ones that neither SPEC.md nor README.md gives.

### Days

- Periods are whole days, and include both their first and their last. A certificate covers its last day, and a suspension spoils every day that it touches.
- Today's date plays no part. A step or a delivery may be in the future, and is judged by the certificates and suspensions known so far.
- A body may cover one step with several certificates, and different steps may have different bodies. If premises changed certifier partway, the supplier enters two steps.

### Batches

- Steps may overlap, and never change, so a longer stay is another step. There's no step for transport, so days on the road belong to the step before or after.
- A step may name any premises, and is recorded whether or not it's certified. The supplier sees those that staff add. A batch with only a slaughter is offered.
- Staff may take back a step whoever entered it, and whatever orders have the batch. It's refused with 404, or as `withdrawn`, `not_last` or `only_step`, in that order. Only the steps that are left count toward the 100.
- A batch that's sold out never becomes available again, even if its steps change, and one that's withdrawn stays withdrawn.
- Quantities aren't tracked, so any number of orders may have one batch.
- A supplier may store any number of batches. A list of offers has to read past every uncovered one that's still available, so past README.md's sizes it fails until staff withdraw them.
- A supplier can't use one reference for two batches, unless the first is withdrawn. To correct a reference, a meat or a slaughter, they withdraw the batch and enter it again. That makes no notice.

### Orders

- An order is for one meat, and has one batch, which staff may swap until it's delivered. A canceled order gives up its batch.
- An allocation is refused as `closed`, with 400 for a batch that doesn't exist, or as `unavailable`, `wrong_meat` or `not_covered`, in that order.
- A delivery is refused as `closed`, `no_batch`, `withdrawn`, `unaccounted_day` or `not_covered`, in that order. The order's `delivered_on` is null until it's delivered.
- Offers, allocations and an allocated order go by all the steps that the batch has now, and the bodies that the customer accepts now. A new customer accepts none.
- A delivery, and the order from then on, go by the steps and the bodies at that moment, up to and including its day. A step that begins later is left out, and one that runs past it ends on it.
- An order's report shows just the steps and bodies that it goes by. The order's own `accepted_body_ids` are those that it was allocated or delivered under.
- A step that's been taken back still counts for the delivered orders and the lines that went by it, and for nothing else. So a later suspension at its premises may list such an order.

### Spellings

- In a name, an address, a reference or a certificate's number, any run of spaces or line breaks is saved as one space, and invisible characters around words are dropped. Otherwise it keeps its spelling. Two that differ only in those, or in how an accent was typed, are the same. One that an older build stored with such a spelling keeps it, and apart from premises, a new one isn't refused as its duplicate.
- Punctuation is all that Unicode calls so, every dash and minus sign, the Arabic tatweel, and every sign in ASCII, such as `+` and `|`. Other symbols, such as `€` or `№`, count as letters do. So `A+17` is `A-17`, and `A€17` isn't.
- New premises are a `duplicate` if their name and their address both match a listing's. A body's name and a batch's reference aren't compared so loosely, so "H.M.C." may be listed beside "HMC", and is another body.
- An entry can't be made twice with the same details. For that, a number's case doesn't matter, but its punctuation does, so `A17` may be entered beside `A-17`.

### Suspensions and notices

- A suspension may be recorded on any entry, verified or not, and has to include at least one day of an entry that it reaches, verified or not. Unless it's `entry_only`, it also reaches entries that are made or verified later. A lift or a rescind applies to all that it reaches.
- An entry that a suspension was ever recorded on can't be rejected, even if it's unverified. Another unverified entry of that certificate can.
- To correct a verified entry, staff enter and verify the right one, and then suspend the wrong one from its first day, with `entry_only`. If the body's own suspension is stored with `entry_only`, as an old one is, they first record it again without. If the body, the premises, or a letter or digit of the number was wrong, they record each standing suspension on the right entry before verifying it.
- A notice has both allocated and delivered orders. One that would be uncovered with no suspension at all joins none, until a change leaves it owing its loss to one.
- A suspension keeps its list of customers, even once it's rescinded or their orders are covered again. Only the notice's lines tell them apart.
- Allocations, deliveries, rejections and changes of bodies wait while a suspension, a lift, a rescind, a verification or a change to a batch's steps is being saved, and those wait for each other.

### Accounts

- Replacing a staff member's token ends only that token. Any that they've issued go on working until each is replaced.
- Contact details may be blank, and have at most 2,000 characters. Every list shows the latest.
- Ids are given out in turn, so a business can tell from the gaps how many orders or batches the others have. Adding steps takes longer if the batch has many allocated orders. Rule 6 is about what's in the rows and the replies.
