# Notes

## Open questions about the spec
- **Does every fault stop a telescope?** The spec doesn't say. A fault or a schedule blocks unless
  whoever enters it says `"blocks": false`.
- **Which checks does a swap need?** Each position lists its own, and says whether it needs a
  calibration. Taking a part out creates no check, and a swap creates none at other positions.
- **May a faulty or overdue part be installed?** It may, since a swap records what the crew did. The
  telescope that receives it is then not ready.
- **Who may do what?** Operators read and report faults. Technicians also do the maintenance. Admins
  also manage the accounts, telescopes and positions.

## Rules that must always hold
1. A part is in at most one position, and a position holds at most one part, of a model it accepts.
2. A part's faults and schedules follow it everywhere, and a position's stay behind. A swap never
   closes or loses one.
3. A calibration stops counting once its part is removed, even if the part comes back.
4. Every part that's put in gets the checks that its position needs.
5. A telescope is never called ready while something blocks it, and the operator is told every
   blocking record, with its reason.
6. A swap is recorded whole or not at all, and only if it matches where the parts really were.
