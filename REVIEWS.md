# Reviews

Since these were written, both bugs and gaps 3, 9 and 12 have been fixed. Gap 11, and the mistaken step and the mistyped day in gap 1, are now limits that README.md states.

## 2027-01-07, at d51a904

**No bug found.**

### What was tried

All of it was against the built server, on Postgres.

- 600 random histories against a new day-by-day model, with about 2,600 steps taken back and 700 deliveries. Offers, refusals, reports, notices and their customers all agreed.
- 24 callers at once, allocating, delivering, suspending, changing bodies, and adding and taking back steps. Every order that ended uncovered was on a notice. 64 callers entering and changing batches all succeeded.
- A stranger, another supplier and another caterer on 25 routes, and repeats with an `Idempotency-Key`.
- Killing the server partway through a notice of 20,000 orders, and sending the request again. There was one suspension, with a whole notice.
- The first and last days of the calendar, odd step numbers and cursors, misspelled fields, and odd or very long text.
- A notice of 100,000 orders amid other work took under 3 s, and taking back a step under 20,000 orders took under 1 s.

### For the owner to decide

These follow README.md and NOTES.md, so they aren't bugs, but each was seen and could hurt a caterer. They begin as TICKET.md's cases do: slaughter at the Abattoir on the 2nd, and storage at the Store from the 2nd to the 5th. The Depot has no certificate.

1. **A delivered order can't be corrected, so a notice can miss it.** In each of these the notice leaves the order out:
   - Storage from the 6th to the 8th is entered at the Store, and the order is delivered on the 8th. Staff take that step back and enter it at the Shop, which is then suspended from the 6th. The order's report still says covered. This is the open question in NOTES.md.
   - The order is delivered on the 5th. Cutting at the Shop on the 4th is entered afterward, and the Shop is suspended from the 4th. The report still says covered.
   - Staff type the 3rd for a delivery on the 5th. Delivering it again gives 409 `closed`. The Store is suspended from the 4th.
   - The order is delivered, and its batch is withdrawn and entered again with the slaughter at other premises, which are then suspended. The order is in `GET /withdrawals`, but its report still says covered.
2. **Uncertified meat can go out while staff reorder steps.** The batch has storage at the Depot from the 5th to the 6th, so it can't be allocated. Staff take that back, to put in a cutting on the 4th. Before they add it again, an order is allocated, and delivered on the 5th. Its report still says covered once the Depot is back.
3. **A suspended certificate comes back if its number is typed differently.** With `A-17` suspended, an entry of `A–17` (a long dash), `A - 17`, or `A-17` with an invisible character after the hyphen is another certificate. Once staff verify it, the batch is offered. The last of these looks just the same on a screen.
4. **A repeated take-back can take the correction.** Staff take back step 3 and add the right step 3. If the first request is then sent again, it gives 200 and takes the right one. With an `Idempotency-Key` it doesn't.
5. **An order that's already uncovered isn't on a new notice.** A delivered order is on the notice for the Store's suspension. The Abattoir is then suspended for the day of slaughter, and that notice leaves it out, so its caterer may never hear about the slaughter. Likewise, a supplier's added step at the Depot leaves an allocated order uncovered, on no notice, and off the Abattoir's. Its report shows it.
6. **An old notice can grow, and nothing tells staff.** In 5, rescinding the Store's suspension or taking back the Depot's step adds the order to the Abattoir's notice. Staff who have already called that notice's customers would have to read it again.
7. **Nobody checks a supplier's steps.** A batch whose only step is a slaughter from the 2nd to the 30th was allocated, and delivered on the 30th. One supplier's 30,000 uncovered batches of 100 steps made a list of offers take 3 s.

## 2027-01-07, at d735cee

**Two bugs found.** In each, a valid suspension can't be recorded, so its meat can still go out. Staff do get an error, and both need a lot of data. The sizes are from four cores, so a slower machine may need less.

### Bug 1: a suspension that reaches only 200 orders gets 500 every time, and a supplier can bring that about

The input, all through the API, with no other caller. The meat is lamb, and day 0 is 2026-10-31.

1. There are 50 premises. Each has verified certificates from HMC and from HFA for all activities, renewed every 365 days from day 0 to day 1824. That's 500 entries.
2. 30 of the premises have had their HFA certificate suspended, for days 5 and 6.
3. A batch is slaughtered at the first premises on day 0, and allocated to 200 orders of a caterer who accepts only HMC.
4. Its supplier adds 98 steps of storage from day 0 to day 1824, two at each of the other premises, and then one at the first premises for days 1 and 2. That gives 200.
5. Staff suspend the first premises' HMC certificate from day 1, until further notice.

**The right answer** is 201, with all 200 orders on the notice, as SPEC.md requires. The batch is within the limit of 100 steps, and README.md reports notices a thousand times as long.

**The program** gave 500 after 0.3 s, on all three tries: "this needs more CPU time than a request's limit of 250 ms". No suspension was saved, and delivering one of the orders on day 2 then gave 200. With 20 premises, the suspension worked.

The same failure came in two other ways, on three tries each:

- **With batches of only two steps.** One plant has a one-day entry of its certificate for each of 730 days, and 20 earlier suspensions, all for day 0. It slaughters a batch on each of days 1 to 200, and stores it for another 365 days, when its one order is delivered. Suspending the certificate from day 0 gave 500, and one of those batches was then allocated. It worked with 100 batches, or with weekly entries.
- **In a caterer's offers.** There are 100 premises as in 1, with ten years each. One supplier enters 200 uncovered batches. Each has 99 steps at the last premises for all ten years, and a last step that runs a day longer, at each of the premises in turn. `GET /orders/:id/offers` then gave 500, where it should list the shop's one covered batch. NOTES.md says that it takes many more than 30,000 batches to make that fail.

### Bug 2: a long notice can't be saved while staff are rejecting unrelated certificates

The input has the premises and certificates of TICKET.md's cases.

1. 200,000 delivered orders, four to a batch, were slaughtered at the Abattoir in November. They were added by SQL, much as test/busy_shop.py does.
2. There are 40 unverified HFA certificates for the Depot, where no batch has been.
3. One of the staff rejects those with `DELETE /certificates/:id`, one every 3 s.
4. Meanwhile, another suspends the Abattoir's certificate from the 1st.

**The right answer** is 201 with the whole notice, which takes under 5 s when nobody is rejecting. README.md says that "a busy shop can't hold off a notice", and gives times at this size. The rejected certificates bear on no order.

**The program** gave 503 after 30 s, on all three tries, and saved no suspension. Every rejection succeeded. In another run, a delivery of the Abattoir's meat that was sent a second after the suspension gave 200, and its batch was still offered afterward. Once the rejections stopped, the suspension worked, and listed that order too. A lift and a rescind that had to hand those orders on each gave 503 in the same way.

It also failed with 100,000 orders and a rejection every 2 s, or one every second with 500 other certificates on the register. It worked with 50,000 orders, or with 3,000 other certificates.

### What else was tried

These are things that the first review left out, all against the built server on Postgres. None gave a wrong answer.

- 300 random histories that began on one of the five earlier releases, and were upgraded about 600 times in all, against a new day-by-day model. Offers and reports agreed, no order was missing from its notice, and no upgrade lost a line or added a wrong one.
- Killing the server several times during an upgrade of 100,000 orders, and then starting two copies at once. Restoring from a dump. The previous release refuses an upgraded database.
- Cutting the database's connections about 2,000 times, while requests were repeated with their keys. Each was done once.
- A long notice amid cancellations, withdrawals, new orders and new batches on another copy, amid new certificates, and with 30 allocations waiting.
- A key reused by another caller, for another request or after its token was replaced, and repeated, null or empty fields.

### For the owner to decide

Like the seven above, these were seen and aren't counted as bugs. They begin in the same way.

8. **A caterer can lose their place on a notice before the delivery is typed in.** The meat has gone out, but the order is still allocated. If the caterer cancels it, it forgets its batch, and the delivery gives 409 `closed`. If they switch from HMC to HFA, it gives 409 `not_covered`. Either way, a later suspension of the Abattoir leaves them out.
9. **Premises that are listed twice escape a suspension.** With the Abattoir suspended, its supplier lists it again with a full stop after the address, and enters the same body and number there. `GET /suspensions?certificate_id=` shows nothing against that entry. Once staff verify it, meat slaughtered there is offered and delivered, and another suspension of the first entry doesn't list the order.
10. **An order has only one line on a notice.** It's on the Store's notice, and staff give it another batch. That one then gains storage at the Store, which is still suspended. The line still names the first batch, and only `is_covered_now` changes, so staff who have dealt with it aren't told.
11. **Case can matter in a number that isn't in English.** A suspension of `KIRMIZI-1` doesn't reach `kırmızı-1`, nor does one of `ΟΔΟΣ` reach `οδος`. One of `É-1` does reach `é-1`.
12. **Replacing a staff member's token may not lock them out.** They can first issue a token for another staff account. It goes on working, and a certificate that they verify with it is recorded under that account.
