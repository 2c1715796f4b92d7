# Reviews

## 2027-01-06, at 283b89d

No bug was found. Tried on the built server:
- 8,000 balances of 400 random towns, with reports shuffled and repeated. Their totals, `customers`
  and rates matched a separately written model, with `provisional=true` and without.
- Odd times (offsets, leap seconds, nanoseconds, years 0 and 9999), numbers, ids, text and fields,
  the largest reading, and the edges of the 5-minute and 364-day limits.
- A stranger and a technician on every route, repeats, and 24 callers at once.
- Four kills while writing, which lost no acknowledged reading. A second server on the same data
  won't start, nor will one whose journal is halved, altered, emptied or missing.
- A zone of 300,000 meters (3 s), and one of 20,000 whose section moved 730 times (13 s).

### For the owner to decide
Each was seen, and could hurt a user. Day 0 is 2024-01-01T00:00:00Z. Sections trunk and mill begin in
north, `works` supplies trunk, `h` is a customer on mill, and balances are north's unless it says so.

1. **A leak that the readings prove can be withheld.** `works` counts 2,000 from day 0 to day 30.
   `h` reads 0, 1,000, 2,000 and 2,100 on days 0, 10, 20 and 30. Mill is in south, except for a day
   from each of days 1, 3 and 21. So `h` used at most 1,100 in north, which lost at least 900. The
   balance has `consumed.most` 2,100, and is `uncertain_transfer`. NOTES.md allows wide bounds.
2. **A move that leaves no doubt can still withhold a loss.** `works` counts 1,400 from day 10 to
   day 20. Mill moves south on day 15. `h` reads 0 on day 0, and 1,500 both a minute before the move
   and a minute after. The balance is `uncertain_transfer`, though its only doubt is about day 10.
   Adding 1,500 at the move itself gives an `estimated` loss of 900. NOTES.md counts all the usage of
   a meter that wasn't read at its move, but also says that other doubt only shows in the bounds.
3. **A large customer's new meter looks like a leak.** On mill, two houses use 100 a day, and a
   factory 10,000. Its meter is replaced on day 90, and the new one reads 0 then. Nothing leaks, but
   days 90 to 100 have a `provisional` loss of 99,000, since the new meter gets the section's median.
   That's the rule, but README.md only warns about seasons.
4. **A move at exactly `to` doesn't follow the ticket** (the open question in NOTES.md). With one
   customer on trunk, two on mill and a loss of 7,000 in days 0 to 10, move mill south on day 10.
   The ticket gives 1 customer and a rate of 700. The program gives 3 and 233, to keep rule 3.
5. **A withdrawn mistake comes back if it's resent.** A supervisor withdraws a reading, and a
   technician sends it again with no idempotency key. It gets 201, and is in the balance again.
6. **Replacing the data folder under a running server goes unnoticed.** After the folder was moved
   and a copy put in its place, a new zone got 201. It was saved in the moved folder, so a restart
   didn't have it. Also, a journal that lacked its last 300 bytes after a kill opened without five
   acknowledged readings, and only the log said that it was cut. Both are the store's behavior.

These follow from rules that are already settled:
- **A boundary with no meter shows transfer as a `measured` loss.** `works` and `h` each count 1,000
  in days 0 to 10. Mill moves south on day 5, when `h` reads 500. With no link entered, north loses
  500 and south -500. With a link, a two-day gap while it's replaced makes north lose 200.
- **An unread move at a period's edge can show an estimated leak.** Nothing leaks, `h` reads 0 and
  1,000 on days 0 and 10, and mill moves south on day 5. If `works` and a link into mill read 900
  then, days 0 to 5 have an `estimated` loss of 400. For a period a second longer, it's withheld.
- **A late move can multiply the rate.** With a loss of 10,000 in days 0 to 10, moving 99 of 100
  customers out on day 9 takes the rate from 10 to 1,000, and it isn't labeled an estimate.
- **`PUT /meters/:id` rewrites the past.** Using it to put `h` on a section of south turned an old
  `measured` loss of 0 into 1,000.
