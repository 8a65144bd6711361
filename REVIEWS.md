# Reviews

## 2027-01-07, at 1cedfb6

**No bug found.** All of this was tried on the built server.
- A fresh model, on 24 random canals in real time: about 10,000 bookings, orders, placings,
  supplies, cancellations, records, taken-back records and kills. Refusals, charges, flags, flows,
  order statuses and every figure of the report matched.
- Odd times, numbers, fields and cursors; strangers and wrong roles; repeated keys; and 16 to 24
  callers at once booking, accepting one offer, or taking back one record.
- A season of 2,400,000 turns with a restart, and a handover at which 1,000 gates close late.
- Not tried: a full disk, a clock that's set back, and data from an earlier version.

### For the owner to decide
README.md or NOTES.md allows each of these, but each could hurt someone. All were seen, worst first.
Unless it says otherwise, the supply is 100, the minimum is 10, and gates a, b and c draw 40.

1. **A wrong record can erase someone else's flag for good, once the canal has changed.** a closes
   late, and b is flagged. The manager enters draws of 20, and the flag stays. A gatekeeper then
   records, on a later turn of c's, an opening during a's overrun. b's flag goes, and taking that
   record back doesn't restore it. Should the past be judged by the canal as it was then?
2. **A wrong opening can cost an earlier booking its turn.** b and then a book the same hour. a's
   turn is wrongly recorded as open, and the supply becomes 50, so b gives way. Once the record is
   taken back, a is `booked`, and b can't book that hour. Without the slip, b would have kept it.
3. **In a drought, a wrong record can't be taken back.** a's turn is wrongly opened two hours early,
   and the supply becomes 17. Taking it back gets `below_minimum_flow`, and cancelling gets
   `not_booked`. There's no other turn to cancel. So the manager has to enter water that isn't
   coming, wait for the start, or close it at zero length, which the ticket set out to avoid. Should
   it give way instead? This is NOTES.md's first open question.
4. **Taking a record back can charge for time that another farmer had.** a's turn is wrongly closed
   before its start, and b books that gate and uses it. Once the time is over, taking a's record
   back charges both for it, until the manager cancels a's turn. This is the second open question.
5. **A farmer who gets no water can lose their flag.** b is flagged for a's late closing. A
   gatekeeper records b's turn as opened and closed at its start, and the flag goes.
6. **A turn that's cancelled after its time still counts as having drawn water.** c never opens, and
   the manager cancels it afterward. The past flow is still 40 lower, and b is flagged for a late
   closing that left it enough. Only a record of zero length would say that c stayed shut.
7. **Minutes can be used and traded too.** a has 120, books 1, and has the gate open for an hour
   outside that turn. a trades away 119 before the closing, and ends at -59.
8. **A new canal changes what minutes buy.** a's 120 are worth 15 at b while a draws 5, and 120 once
   it draws 40.
9. **A new token doesn't undo all that a thief did.** After 2,000 bookings that were cancelled, the
   farmer has all of their minutes, but gets `too_many_turns` for the rest of that season at that
   gate. An order from before the new token is still placed.
10. **A turn that has started keeps its charge with no water.** The supply becomes 0 a second after
    its start. It never opened, its farmer can't cancel it, and it holds 60 minutes until staff act.

### Also noticed
- Extending a season of 2,400,000 turns got 422 `over_cpu` in 4 tries of 8, and one of 1,800,000 in
  1 of 6. It saves nothing, and can't be done in parts. README.md doesn't give this limit.
- When 1,000 gates closed late as 1,000 others began, the records took 154 s in all on the largest
  canal, and up to 0.4 s each, for 375,500 flags. On one stretch it was 306 s, for 1,000,000 flags.
  README.md's 0.05 s is for 25,000. With 300 gates it took 1 s in all.
- Under "Reports", NOTES.md reads as if a turn that gave way is never a late closing. It counts as
  one if it closes late. What it no longer counts in is `turns_given_way`.
