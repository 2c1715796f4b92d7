# Reviews

## 2027-01-06, at 283b89d

No bug was found. Tried on the built server:
- 8,000 balances of 400 random towns, with reports shuffled and repeated. Their totals, `customers`
  and rates matched a separately written model, with `provisional=true` and without.
- Odd times (offsets, leap seconds, nanoseconds, years 0 and 9999), numbers, ids, text and fields,
  the largest reading, and the edges of the 5-minute and 364-day limits.
- A stranger and a technician on every route, repeats, and 24 callers at once.
- Four kills while writing, which lost no acknowledged reading. A second server on the same data
  won't start, nor will one whose journal is halved, altered, emptied or missing.
- A zone of 300,000 meters (3 s), and one of 20,000 whose section moved 730 times (13 s).

### For the owner to decide
Each was seen, and could hurt a user. Day 0 is 2024-01-01T00:00:00Z. Sections trunk and mill begin in
north, `works` supplies trunk, `h` is a customer on mill, and balances are north's unless it says so.

1. **A leak that the readings prove can be withheld.** `works` counts 2,000 from day 0 to day 30.
   `h` reads 0, 1,000, 2,000 and 2,100 on days 0, 10, 20 and 30. Mill is in south, except for a day
   from each of days 1, 3 and 21. So `h` used at most 1,100 in north, which lost at least 900. The
   balance has `consumed.most` 2,100, and is `uncertain_transfer`. NOTES.md allows wide bounds.
2. **A move that leaves no doubt can still withhold a loss.** `works` counts 1,400 from day 10 to
   day 20. Mill moves south on day 15. `h` reads 0 on day 0, and 1,500 both a minute before the move
   and a minute after. The balance is `uncertain_transfer`, though its only doubt is about day 10.
   Adding 1,500 at the move itself gives an `estimated` loss of 900. NOTES.md counts all the usage of
   a meter that wasn't read at its move, but also says that other doubt only shows in the bounds.
3. **A large customer's new meter looks like a leak.** On mill, two houses use 100 a day, and a
   factory 10,000. Its meter is replaced on day 90, and the new one reads 0 then. Nothing leaks, but
   days 90 to 100 have a `provisional` loss of 99,000, since the new meter gets the section's median.
   That's the rule, but README.md only warns about seasons.
4. **A move at exactly `to` doesn't follow the ticket** (the open question in NOTES.md). With one
   customer on trunk, two on mill and a loss of 7,000 in days 0 to 10, move mill south on day 10.
   The ticket gives 1 customer and a rate of 700. The program gives 3 and 233, to keep rule 3.
5. **A withdrawn mistake comes back if it's resent.** A supervisor withdraws a reading, and a
   technician sends it again with no idempotency key. It gets 201, and is in the balance again.
6. **Replacing the data folder under a running server goes unnoticed.** After the folder was moved
   and a copy put in its place, a new zone got 201. It was saved in the moved folder, so a restart
   didn't have it. Also, a journal that lacked its last 300 bytes after a kill opened without five
   acknowledged readings, and only the log said that it was cut. Both are the store's behavior.

These follow from rules that are already settled:
- **A boundary with no meter shows transfer as a `measured` loss.** `works` and `h` each count 1,000
  in days 0 to 10. Mill moves south on day 5, when `h` reads 500. With no link entered, north loses
  500 and south -500. With a link, a two-day gap while it's replaced makes north lose 200.
- **An unread move at a period's edge can show an estimated leak.** Nothing leaks, `h` reads 0 and
  1,000 on days 0 and 10, and mill moves south on day 5. If `works` and a link into mill read 900
  then, days 0 to 5 have an `estimated` loss of 400. For a period a second longer, it's withheld.
- **A late move can multiply the rate.** With a loss of 10,000 in days 0 to 10, moving 99 of 100
  customers out on day 9 takes the rate from 10 to 1,000, and it isn't labeled an estimate.
- **`PUT /meters/:id` rewrites the past.** Using it to put `h` on a section of south turned an old
  `measured` loss of 0 into 1,000.

## 2027-01-07, at 1806f78

No bug was found. This review looked where the last one didn't, on the built server:
- 33,000 reports, withdrawals and `PUT`s in 150 random towns. Each got the expected status, and
  2,700 balances matched a second server that was given only the final rows, after restarts too.
- The lists, page by page, with filters, ids that begin alike, and another list's cursor.
- Idempotency keys across callers, routes, roles and a kill. Eight callers opening or closing one
  investigation, a removal racing a reading, and 10,000 balances while a move came and went.
- Misspelled, misplaced and repeated fields of a meter, and odd settings for the tokens.
- Writes that the disk refused, by a limit on file size. They got 507, nothing acknowledged was
  lost, and writing resumed. Also a linked data folder, and data saved by the build at e0d6727.
- 1.1 million readings and 93,000 moves (a balance in 0.1 s, a restart in 0.8 s). A zone of 100,000
  meters took 0.6 s at most beside 32 writers, and 40 of its balances at once took 6 s.

### For the owner to decide
Each was seen, and none breaks a rule as it's been settled. Day 0, trunk, mill, `works` and `h` are
as above, and `tee` is a link from trunk into mill.

1. **A tiny real leak lets a large transfer show as loss.** Mill moves south on day 9, unread. In
   days 0 to 10, `tee` counts 10,000, all of it after the move, and `works` 10,001. North lost 1
   liter, but has an `estimated` loss of 9,001, with `least` 1. With `works` at 10,000, the balance
   is `uncertain_transfer`. NOTES.md allows this, but SPEC.md says that transfer must never appear
   as loss, and the loss per customer per day, which picks where a crew goes, comes from the 9,001.
2. **An estimated transfer can hide a whole leak.** Mill is in south. `works` counts 5,000 in days
   0 to 10, and `tee` reads 0 and 10,000 on days 0 and 20. North's loss is an `estimated` 0, from
   -5,000 to 5,000. If `tee` still read 0 on day 10, it lost 5,000. Only a loss above zero is ever
   withheld, so nothing names `tee` as needing a reading.
3. **One supervisor's `PUT` can undo another's, unnoticed.** `h` reads 0, 3,000 and 3,500 on days
   -30, 0 and 5, and one supervisor removes it on day 5. Its replacement counts 100 by day 10, and
   `works` 1,000, for a `measured` loss of 400. Another then mends `h`'s section from an older copy,
   with no `removed_at`, and gets 200, even with an `If-Match`. The house now counts twice, and the
   `provisional` loss is -100.
4. **A mistyped year turns a missing reading into a leak.** Nothing leaks, `works` counts 1,000 in
   days 0 to 10, and `h` reads 1,000 on day 10. Its 0 for day 0 is sent as 2014-01-01, and gets 201.
   The balance goes from `incomplete` to an `estimated` loss of 997. A projection stops at 364 days,
   but usage is divided over a gap of any length.
5. **`last_year` can ignore the seasons too,** though README.md warns only of the two averages.
   `h` is read just on days 0 and 364, at 0 and 72,800. It uses 3,000 in summer's days 544 to 554,
   and is projected 2,000. Nothing leaks, but the `provisional` loss is 1,000.
6. **A meter that was replaced for being stuck can set its replacement's rate to 0.** One house on
   mill uses 100 a day. Another's meter reads 50 on days 0 and 90, and is replaced then. The new one
   is projected 0, so if both houses use 100 a day, days 90 to 100 have a `provisional` loss of
   1,000. The ticket put removed meters in the median, but README.md and NOTES.md don't say so.
7. **Rounding each dial down looks like a leak in a short period.** 100 houses use 270 a day each,
   and nothing leaks. The hour after their last reading has a `provisional` rate of 6 liters per
   customer per day, and the first five minutes have one of 267.
