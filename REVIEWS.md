# Reviews

## 2027-01-07, at 1cedfb6

**No bug found.** All of this was tried on the built server.
- A fresh model, on 24 random canals in real time: about 10,000 bookings, orders, placings,
  supplies, cancellations, records, taken-back records and kills. Refusals, charges, flags, flows,
  order statuses and every figure of the report matched.
- Odd times, numbers, fields and cursors; strangers and wrong roles; repeated keys; and 16 to 24
  callers at once booking, accepting one offer, or taking back one record.
- A season of 2,400,000 turns with a restart, and a handover at which 1,000 gates close late.
- Not tried: a full disk, a clock that's set back, and data from an earlier version.

### For the owner to decide
README.md or NOTES.md allows each of these, but each could hurt someone. All were seen, worst first.
Unless it says otherwise, the supply is 100, the minimum is 10, and gates a, b and c draw 40.

1. **A wrong record can erase someone else's flag for good, once the canal has changed.** a closes
   late, and b is flagged. The manager enters draws of 20, and the flag stays. A gatekeeper then
   records, on a later turn of c's, an opening during a's overrun. b's flag goes, and taking that
   record back doesn't restore it. Should the past be judged by the canal as it was then?
2. **A wrong opening can cost an earlier booking its turn.** b and then a book the same hour. a's
   turn is wrongly recorded as open, and the supply becomes 50, so b gives way. Once the record is
   taken back, a is `booked`, and b can't book that hour. Without the slip, b would have kept it.
3. **In a drought, a wrong record can't be taken back.** a's turn is wrongly opened two hours early,
   and the supply becomes 17. Taking it back gets `below_minimum_flow`, and cancelling gets
   `not_booked`. There's no other turn to cancel. So the manager has to enter water that isn't
   coming, wait for the start, or close it at zero length, which the ticket set out to avoid. Should
   it give way instead? This is NOTES.md's first open question.
4. **Taking a record back can charge for time that another farmer had.** a's turn is wrongly closed
   before its start, and b books that gate and uses it. Once the time is over, taking a's record
   back charges both for it, until the manager cancels a's turn. This is the second open question.
5. **A farmer who gets no water can lose their flag.** b is flagged for a's late closing. A
   gatekeeper records b's turn as opened and closed at its start, and the flag goes.
6. **A turn that's cancelled after its time still counts as having drawn water.** c never opens, and
   the manager cancels it afterward. The past flow is still 40 lower, and b is flagged for a late
   closing that left it enough. Only a record of zero length would say that c stayed shut.
7. **Minutes can be used and traded too.** a has 120, books 1, and has the gate open for an hour
   outside that turn. a trades away 119 before the closing, and ends at -59.
8. **A new canal changes what minutes buy.** a's 120 are worth 15 at b while a draws 5, and 120 once
   it draws 40.
9. **A new token doesn't undo all that a thief did.** After 2,000 bookings that were cancelled, the
   farmer has all of their minutes, but gets `too_many_turns` for the rest of that season at that
   gate. An order from before the new token is still placed.
10. **A turn that has started keeps its charge with no water.** The supply becomes 0 a second after
    its start. It never opened, its farmer can't cancel it, and it holds 60 minutes until staff act.

### Also noticed
- Extending a season of 2,400,000 turns got 422 `over_cpu` in 4 tries of 8, and one of 1,800,000 in
  1 of 6. It saves nothing, and can't be done in parts. README.md doesn't give this limit.
- When 1,000 gates closed late as 1,000 others began, the records took 154 s in all on the largest
  canal, and up to 0.4 s each, for 375,500 flags. On one stretch it was 306 s, for 1,000,000 flags.
  README.md's 0.05 s is for 25,000. With 300 gates it took 1 s in all.
- Under "Reports", NOTES.md reads as if a turn that gave way is never a late closing. It counts as
  one if it closes late. What it no longer counts in is `turns_given_way`.

## 2027-01-07, again, at 2e470af

**Two bugs found.** This review looked where the first didn't.
- On the built server: other callers during a long write; what ids give away; full memory, with
  restarts; data saved by 3070ccb and 6279692; data files that are cut short, damaged, replaced in
  use or reached through a link; a second server on one folder; turns of 15 minutes to a week mixed
  together, with a supply for each quarter of an hour; misspelt fields; and keys across a new token.
- In scenes that aren't committed: a full disk and a clock that's set back, each with a restart.
- Not tried: a record or a new token that takes over 10 s.

### Bugs
1. **A supply, canal or placing that takes over about 10 s is thrown away if anyone else writes
   meanwhile,** even if that other write is refused.
   - *Input.* Take 50 stretches in a line, and 300 gates that draw 10. With no supply, 200 of the
     gates make 1,000 orders of a day, all for one week. Enter a supply of 100,000, and have the
     other 100 gates book 27,900 half hours across that week. The manager sends
     `POST /seasons/dry/orders/place` with `{}`. Two seconds later, a farmer books five minutes in
     another week.
   - *Right answer.* 200 with 1,000 placed, and then the farmer's 201. README.md says that a placing
     gets 60 s, that other writes wait, and that this very case places all in 21 s. NOTES.md says
     that these orders "go through at once". With no other write, they do, in 23 to 26 s.
   - *What it did.* The farmer got 201 after 9 s. The manager got 503 `unavailable`, "it can't be
     done now", after 23 s, and nothing was placed. It was the same when the booking came after
     15 s, and when the other write only got 403 or 404. So any farmer can stop it, by accident or
     on purpose. The log says "it took more than 10 s and other writers that were waiting went
     first".
   - *A drought can't be entered either.* Take slow/drought.py's canal, with 300,000 turns booked as
     it books them. With one booking sent 2 s into each try, a supply of 1,140 got 503 three times
     of three, and so did a canal whose gates draw 175. With nobody else writing, they went through
     in 21 s and 26 s. Until then the old supply stays, and bookings are accepted against it. A
     canal can't be entered in parts.
2. **Anyone who's signed in can tell from a turn's id that it was ordered.**
   - *Input.* Farmer a books one turn, and orders another, which is placed at once. Another farmer
     or a gatekeeper reads `GET /seasons/dry/turns`, and takes each id's first 14 hex digits as a
     number.
   - *Right answer.* Nothing tells the two apart. NOTES.md says that the timetable "doesn't say
     which turns were ordered", and its rule 10 keeps orders private. README.md lists it as proved
     that the timetable gives away nobody else's orders.
   - *What it did.* In decimal, the number ends in 000 for a booking (`06647b52b33840…`), and in 001
     for an order's turn (`06647b52b7d3f1…`). Among 400 turns made one at a time, that picked out
     all 210 that were ordered, and none of the 190 that were booked. The turns of one placing have
     consecutive numbers, so they show too. An order's windows don't show.

### For the owner to decide
README.md or NOTES.md allows each of these, and each was seen. The canal is the first review's.

1. **One mistyped supply loses the season's bookings for good.** The manager enters 10 for 100, and
   corrects it at once. a's booking and b's ordered turn have given way, and stay so. c and a then
   book that hour, and b's order stays waiting. Should there be a preview, or a way to undo it?
2. **A closing that's sent in time can be saved as late.** During the long placing above, a
   gatekeeper sent `/close` with `{}` 3 s before a turn's end. It waited, and was saved as 7 s after
   the end. That cost an extra minute, counted as a late closing, and flagged the gate's next turn.
   A cancellation sent 3 s before a start got 409 `started`. Should "now" be when the request
   arrives? If bug 1 is mended by making writes wait longer, this gets worse.
3. **The order in which a forecast is entered decides who keeps a turn.** a books two hours, and b
   then books the first of them. The supply is to be 50 for the first hour and 0 for the second,
   which takes two requests. In that order, both give way. In the other, b keeps the turn.
4. **A farmer can be named for a shortage that they didn't cause.** The supply becomes 0 during b's
   turn. a's gate is then recorded as open for half a second outside its turn, and a is flagged as
   having shorted b, who had no water either way.

### Also noticed
- After a kill, a journal that was cut in half started with 138 of its 300 turns. The log only
  mentions 143 bytes. That's the store's way, and after a clean stop it refuses a file that's cut.
- With memory full at 300,000 turns, staff could still record, but sending the same canal got 507.
