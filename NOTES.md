# Notes

## Open questions about the spec
- **What if a period starts or ends between two readings?** The spec speaks only of readings that
  straddle a move, but offers a balance "for any period". Such usage is divided in the same way, in
  proportion to time, and labeled an estimate. Nothing is guessed before a meter's first reading or
  after its last. So a zone that lost nothing can show an estimated loss, with `least` at or below
  0, even if all of its water came from another zone. The alternative is to withhold such a loss,
  but then most balances would be incomplete wherever customers are read on different days.
- **When is it "impossible to separate transfer from leakage"?** Taken to be in two cases: a meter
  that counts for the zone has no reading on one side of the time that it's needed for, or the
  estimated loss is above zero and could be nothing but error in the estimated transfers. Those
  include the usage of a section that moved in the period, if its meters weren't read at the move.
  So moving a large section unread can withhold a real loss, even if the link that feeds it was
  read. The alternative is to show that loss as an estimate, and sometimes report a leak in a zone
  that has none. An unread customer's meter makes a balance incomplete too, since that water would
  otherwise look lost.
- **Should every estimated transfer make a balance incomplete?** Taken to be no, since the spec
  allows estimates. Say that 200 liters are estimated to have left a zone, of a possible 0 to 400.
  If it was supplied 401, its loss is an estimated 201, of which 200 may be transferred water. If it
  was supplied 200, its loss is an estimated 0, which may hide a leak of 200. `least` and `most`
  show both. The alternative is no loss figure until the boundary is read at each move and each end.
- **May a technician see balances, and may a supervisor post readings?** A supervisor may do
  everything. A technician posts readings and moves, and sees the network, but not balances or
  investigations.
- **Can water pass between zones without a meter?** Taken to be no: a boundary is a shut valve or a
  meter. An open pipe with no meter should be entered as a meter that has no readings, which makes
  both zones' balances incomplete. That goes for the time between a meter's removal and its
  replacement's installation too, or water that passed then shows as a `measured` loss. The
  alternative is to make every such gap incomplete, even if the pipe was shut.

## Rules that must always hold
1. Water passed between zones leaves one and enters the other in equal amounts, and is never
   mistaken for a leak.
2. A section and its customers are in their new zone from the moment that the valve moved, however
   late, and in whatever order, moves are reported.
3. Reporting a move never changes a balance for a period that ended by the moment of that move.
4. If readings are missing, the balance says that it's incomplete, and gives no figure for loss.
5. A figure that divides usage between two readings is labeled an estimate, and dividing makes no
   water and loses none.
6. Only a supervisor opens or closes an investigation.
7. A reading or a move that was acknowledged is kept, and one that's sent twice counts once.

## Other rules that a user would notice
- A period includes its start and not its end.
- Ids are the utility's own: 1 to 64 letters, digits, hyphens or underscores. A name has up to 200
  bytes, and a note up to 4,000.
- A reading is a whole number of liters, of up to 15 digits. Estimates of a dial are rounded down.
- Readings may come in any order, but one that would make its meter run backward gets 409.
- A meter counts one way, so a pipe that flows both ways has two. A meter that's replaced or rolls
  over is given a `removed_at`, and goes on under a new id with an `installed_at`.
- A meter counts only while it's in service, and needs a reading at each end of that time. Without
  `installed_at` it has always been there, so balances before its first reading are incomplete.
- `PUT /meters/:id` replaces the whole description, for the past as well. It's refused if the meter
  has readings from outside the new time in service.
- Sending the same reading or move again gets 200. A different one for the same moment gets 409,
  until a supervisor withdraws the first. A move differs if it names another zone, or a valve that
  the first didn't, so name all of a move's valves in its one `valve`.
- A reading or a move more than 5 minutes ahead of the server's clock gets 422.
- A move names only the zone that the section joins, and holds until the section's next move. One
  to the zone that it's already in is accepted, since an earlier move may not be reported yet.
- A balance is worked out afresh each time, so a late or withdrawn reading can change an old one.
- A loss below zero is shown as it is. It means that a meter, or an estimate, is off.
- Only doubt about transfers and moves makes an estimated balance incomplete. Other doubt shows in
  the loss's `least` and `most`. Those bounds may be wider than they need to be.
- A total too large for 64 bits gets 422.
- An investigation can be opened whatever the balance says, and a zone can have several. A closed
  one can't be reopened. To retry opening one safely, send an `idempotency-key` header, which is
  remembered for a day.
- Zones, sections and meters are never deleted.
- Tokens are read at startup, so revoking one takes a restart. No token may have both roles.
