# Reviews

## 2027-01-07, at d51a904

**No bug found.**

### What was tried

All of it was against the built server, on Postgres.

- 600 random histories against a new day-by-day model, with about 2,600 steps taken back and 700 deliveries. Offers, refusals, reports, notices and their customers all agreed.
- 24 callers at once, allocating, delivering, suspending, changing bodies, and adding and taking back steps. Every order that ended uncovered was on a notice. 64 callers entering and changing batches all succeeded.
- A stranger, another supplier and another caterer on 25 routes, and repeats with an `Idempotency-Key`.
- Killing the server partway through a notice of 20,000 orders, and sending the request again. There was one suspension, with a whole notice.
- The first and last days of the calendar, odd step numbers and cursors, misspelled fields, and odd or very long text.
- A notice of 100,000 orders amid other work took under 3 s, and taking back a step under 20,000 orders took under 1 s.

### For the owner to decide

These follow README.md and NOTES.md, so they aren't bugs, but each was seen and could hurt a caterer. They begin as TICKET.md's cases do: slaughter at the Abattoir on the 2nd, and storage at the Store from the 2nd to the 5th. The Depot has no certificate.

1. **A delivered order can't be corrected, so a notice can miss it.** In each of these the notice leaves the order out:
   - Storage from the 6th to the 8th is entered at the Store, and the order is delivered on the 8th. Staff take that step back and enter it at the Shop, which is then suspended from the 6th. The order's report still says covered. This is the open question in NOTES.md.
   - The order is delivered on the 5th. Cutting at the Shop on the 4th is entered afterward, and the Shop is suspended from the 4th. The report still says covered.
   - Staff type the 3rd for a delivery on the 5th. Delivering it again gives 409 `closed`. The Store is suspended from the 4th.
   - The order is delivered, and its batch is withdrawn and entered again with the slaughter at other premises, which are then suspended. The order is in `GET /withdrawals`, but its report still says covered.
2. **Uncertified meat can go out while staff reorder steps.** The batch has storage at the Depot from the 5th to the 6th, so it can't be allocated. Staff take that back, to put in a cutting on the 4th. Before they add it again, an order is allocated, and delivered on the 5th. Its report still says covered once the Depot is back.
3. **A suspended certificate comes back if its number is typed differently.** With `A-17` suspended, an entry of `A–17` (a long dash), `A - 17`, or `A-17` with an invisible character after the hyphen is another certificate. Once staff verify it, the batch is offered. The last of these looks just the same on a screen.
4. **A repeated take-back can take the correction.** Staff take back step 3 and add the right step 3. If the first request is then sent again, it gives 200 and takes the right one. With an `Idempotency-Key` it doesn't.
5. **An order that's already uncovered isn't on a new notice.** A delivered order is on the notice for the Store's suspension. The Abattoir is then suspended for the day of slaughter, and that notice leaves it out, so its caterer may never hear about the slaughter. Likewise, a supplier's added step at the Depot leaves an allocated order uncovered, on no notice, and off the Abattoir's. Its report shows it.
6. **An old notice can grow, and nothing tells staff.** In 5, rescinding the Store's suspension or taking back the Depot's step adds the order to the Abattoir's notice. Staff who have already called that notice's customers would have to read it again.
7. **Nobody checks a supplier's steps.** A batch whose only step is a slaughter from the 2nd to the 30th was allocated, and delivered on the 30th. One supplier's 30,000 uncovered batches of 100 steps made a list of offers take 3 s.
