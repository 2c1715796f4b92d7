# Notes

## Rules that must always hold
Each rule about a balance holds for a provisional one too.

1. Water passed between zones leaves one and enters the other in equal amounts, and is never
   mistaken for a leak. When only boundary estimates are in doubt, at least half of any loss shown
   above zero is real, and a zone that's shown zero or less lost nothing.
2. A section and its customers are in their new zone from the moment that the valve moved, however
   late, and in whatever order, moves are reported.
3. Reporting a move never changes a balance for a period that ended by the moment of that move.
4. If readings are missing, the balance says that it's incomplete, and gives no figure for loss. The
   one exception is a customer's use after their last reading, which is projected on request.
5. A figure that divides usage between two readings is labeled an estimate. Dividing makes no water
   and loses none, whether that water was read or projected.
6. Only a supervisor opens or closes an investigation.
7. A reading or a move that was acknowledged is kept unless a supervisor withdraws it, and then only
   a supervisor can bring it back. One that's sent twice counts once.
8. A projection never passes for a reading. Any balance that rests on one says so, and a balance
   that lacks no readings is the same with `provisional=true` as without.
9. The loss per customer per day says no more than the loss: there's none without a loss, and it's
   an estimate exactly when the loss is.
10. A `PUT` with an outdated tag changes nothing, even when two supervisors race.

## Other rules that a user would notice
These are the ones that neither SPEC.md nor README.md gives.

### Requests
- Ids are the utility's own: 1 to 64 letters, digits, hyphens or underscores. A name has up to 200
  bytes, and a note up to 4,000.
- A page has 100 items, or as many as a `limit` of 1 to 1,000 asks for. Readings, moves and
  investigations are listed newest first.
- For a day, a write that's retried under its first `idempotency-key` header gets the first reply,
  and stores nothing. That holds even if its reading or move has since been withdrawn.
- Tokens are read at startup, so revoking one takes a restart. No token may have both roles.
- A time outside the years 0000 to 9999 that older data holds is shown with a sign and a six-digit
  year. Such a reading or move can be withdrawn by that time, and a `PUT` mends a meter's.

### Meters
- A meter counts one way, so a pipe that flows both ways has two. A meter that's replaced or rolls
  over is given a `removed_at`, and goes on under a new id with an `installed_at`.
- A meter counts only while it's in service, and needs a reading at each end of that time. Without
  `installed_at` it has always been there, so balances before its first reading are incomplete.
- `PUT /meters/:id` replaces the whole description, for the past as well. It's refused if the meter
  has readings from outside the new time in service.
- A meter's tag depends only on its id and description, so one that's put back as it was has its old
  tag again. A bad body's 400 and an unknown meter's 404 come before 412, and other refusals after.

### Readings and moves
- A reading is a whole number of liters, of up to 15 digits. Readings may come in any order, but one
  that would make its meter run backward gets 409.
- A move names only the zone that the section joins, and holds until the section's next move. One
  to the zone that it's already in is accepted, since an earlier move may not be reported yet.
- A reading or a move more than 5 minutes ahead of the server's clock gets 422.
- Sending the same reading or move again gets 200. A different one for the same moment gets 409,
  until a supervisor withdraws the first. A move differs if it names another zone, or a valve that
  the first didn't, so name all of a move's valves in its one `valve`.
- A report that repeats a withdrawn one, in that same sense, only gets `withdrawn` if nothing else
  refuses it.

### Balances and investigations
- A period includes its start and not its end.
- A balance is worked out afresh each time, so a late or withdrawn reading can change an old one.
- Any figure's bounds may be wider than they need to be.
- A loss below zero is shown as it is. It means that a meter, or an estimate, is off.
- A total too large for 64 bits gets 422, and a `provisional` other than `true` or `false` gets 400.
- A projection rests on all of the readings that are stored, even those from after the period.
- A meter that was removed unread is projected up to its removal. If its section moves at that very
  moment, the removal is what ends its time in the zone, so the loss stays `provisional`.
- An incomplete balance still shows the entries that could be projected, and their sum.
- An investigation can be opened whatever the balance says, and a zone can have several.
