# Notes

## Open questions about the spec
- **What if a period starts or ends between two readings?** The spec speaks only of readings that
  straddle a move, but offers a balance "for any period". Such usage is divided in the same way, in
  proportion to time, and labeled an estimate. Nothing is guessed before a meter's first reading or
  after its last.
- **When is it "impossible to separate transfer from leakage"?** Taken to be in two cases: a meter
  that counts for the zone has no reading on one side of the time that it's needed for, or the
  estimated loss is above zero and could be nothing but error in the estimated transfers. An unread
  customer's meter makes a balance incomplete too, since that water would otherwise look lost.
- **May a technician see balances, and may a supervisor post readings?** A supervisor may do
  everything. A technician posts readings and moves, and sees the network, but not balances or
  investigations.
- **Can water pass between zones without a meter?** Taken to be no: a boundary is a shut valve or a
  meter. An open pipe with no meter should be entered as a meter that has no readings, which makes
  both zones' balances incomplete.

## Rules that must always hold
1. Water passed between zones leaves one and enters the other in equal amounts, and is never
   mistaken for a leak.
2. A section and its customers are in their new zone from the moment that the valve moved, however
   late, and in whatever order, moves are reported.
3. Reporting a move never changes a balance for a period that ended by the moment of that move.
4. If readings are missing, the balance says that it's incomplete, and gives no figure for loss.
5. A figure that divides usage between two readings is labeled an estimate, and dividing makes no
   water and loses none.
6. Only a supervisor opens or closes an investigation.
7. A reading or a move that was acknowledged is kept, and one that's sent twice counts once.
