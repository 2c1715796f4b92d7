# Notes

## Open questions about the spec
- **Should a retry under its first `idempotency-key` get `withdrawn`?** For a day, such a retry gets
  the first reply again, as on every route. So it can get 201 for a reading or a move that has since
  been withdrawn. It stores nothing, so rule 12 holds. With another key, or none, it gets 409.

## Rules that must always hold
1. Water passed between zones leaves one and enters the other in equal amounts, and is never
   mistaken for a leak.
2. A section and its customers are in their new zone from the moment that the valve moved, however
   late, and in whatever order, moves are reported.
3. Reporting a move never changes a balance for a period that ended by the moment of that move.
4. If readings are missing, the balance says that it's incomplete, and gives no figure for loss. The
   one exception is a customer's use after their last reading, which is projected on request.
5. A figure that divides usage between two readings is labeled an estimate, and dividing makes no
   water and loses none.
6. Only a supervisor opens or closes an investigation.
7. A reading or a move that was acknowledged is kept, and one that's sent twice counts once.
8. A projection never passes for a reading. Any balance that rests on one says so, and a balance
   that lacks no readings is the same with `provisional=true` as without.
9. The rules about moves hold for provisional balances too: a move makes no leak, changes no period
   that ended by its moment, and neither makes nor loses water, projected or read.
10. The loss per customer per day says no more than the loss: there's none without a loss, and it's
    an estimate exactly when the loss is.
11. When only boundary estimates are in doubt, at least half of any loss shown above zero is real,
    and a zone that's shown zero or less lost nothing.
12. Only a supervisor can bring back a withdrawn reading or move.
13. A `PUT` with an outdated tag changes nothing, even when two supervisors race.

## Other rules that a user would notice
- A period includes its start and not its end. If either falls between two readings, their usage is
  divided by time and shown with its bounds. So a zone that lost nothing can show an estimated loss.
- A supervisor may do everything. A technician sees no balances or investigations.
- A pipe with no meter in service is taken to be shut, even during a replacement.
- Ids are the utility's own: 1 to 64 letters, digits, hyphens or underscores. A name has up to 200
  bytes, and a note up to 4,000.
- A reading is a whole number of liters, of up to 15 digits. Estimates of a dial are rounded down.
- Readings may come in any order, but one that would make its meter run backward gets 409.
- A meter counts one way, so a pipe that flows both ways has two. A meter that's replaced or rolls
  over is given a `removed_at`, and goes on under a new id with an `installed_at`.
- A meter counts only while it's in service, and needs a reading at each end of that time. Without
  `installed_at` it has always been there, so balances before its first reading are incomplete.
- With `provisional=true`, a customer's meter is projected for up to 364 days after its last
  reading, or until its removal. The basis is `last_year` if its readings span 364 days,
  `own_average` if they span 28, and else `section_median`. Any value but `true` or `false` gets 400.
- If a section moves at the very moment that an unread meter on it is removed, the removal is what
  ends that meter's time in the zone. So its projection leaves the loss `provisional`.
- A projection rests on all of the readings that are stored, even those from after the period.
- An incomplete balance still shows the entries that could be projected, and their sum.
- `PUT /meters/:id` replaces the whole description, for the past as well. It's refused if the meter
  has readings from outside the new time in service.
- A meter's tag depends only on its id and description, so one that's put back as it was has its old
  tag again. A bad body's 400 and an unknown meter's 404 come before 412, and other refusals after.
- Sending the same reading or move again gets 200. A different one for the same moment gets 409,
  until a supervisor withdraws the first. A move differs if it names another zone, or a valve that
  the first didn't, so name all of a move's valves in its one `valve`.
- A report that would repeat a withdrawn one only gets `withdrawn` if nothing else refuses it. A
  move that names a valve doesn't repeat one that named none.
- Withdrawals that were made before the server began to remember them block nothing.
- A reading or a move more than 5 minutes ahead of the server's clock gets 422.
- A time outside the years 0000 to 9999 that older data holds is still shown with a sign and a
  six-digit year. Such a reading or move can be withdrawn by that time, and a `PUT` mends a meter's.
- A move names only the zone that the section joins, and holds until the section's next move. One
  to the zone that it's already in is accepted, since an earlier move may not be reported yet.
- A balance is worked out afresh each time, so a late or withdrawn reading can change an old one.
- A loss below zero is shown as it is. It means that a meter, or an estimate, is off.
- Only doubt about transfers and moves makes an estimated balance incomplete. Other doubt shows in
  the loss's `least` and `most`. Those bounds may be wider than they need to be.
- A total too large for 64 bits gets 422.
- Every balance has `customers`: the zone's customer meters that are in service at `to`, read or
  not. One installed at that moment counts, and one removed at it doesn't. If a section moves at
  exactly `to`, its customers count in the zone that it's leaving.
- `loss_per_customer_day` divides each of the loss's numbers by `customers` and the period's exact
  days, and rounds down once. It's null with no loss, no customers, or a number beyond 64 bits.
- An investigation can be opened whatever the balance says, and a zone can have several. A closed
  one can't be reopened. To retry opening one safely, send an `idempotency-key` header, which is
  remembered for a day.
- Zones, sections and meters are never deleted.
- Tokens are read at startup, so revoking one takes a restart. No token may have both roles.
