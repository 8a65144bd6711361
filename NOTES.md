# Notes

## Open questions about the spec
- **Should a gatekeeper's closing with no `at` count, if it's received before the turn's start and
  carried out after?** Its time would be before the start, so it would end the whole turn, against
  rule 9. Here it gets 403, as it would have with no wait. One with an `at` is judged when it's
  carried out.

## Rules that must always hold
1. No booking takes a flow downstream of its gate below the minimum, at any moment. A refusal says
   where and when.
2. A trade never creates water.
3. My minutes move only if I offered them and the other farmer accepted, and only once. Once I'm
   given a new token, no offer of mine from before it can be accepted.
4. I can't book or give away minutes that I don't have.
5. I pay for the time that my gate was really open, and for nobody else's.
6. If someone's late closing leaves too little water for my gate during my turn, my turn is flagged,
   whether or not my gate had opened.
7. Only the manager changes the canal, the supply and the allotments, and no farmer records a
   gate's times.
8. After a new canal or supply, the turns that are still waiting fit. I only give way if my turn
   hasn't started or opened, and doesn't fit beside those that have and the earlier bookings that
   are kept.
9. My turn keeps the gate, start and length that I booked. I can't cancel it once it has started,
   and no gatekeeper can cancel it, or end it before its start has come.
10. Only I and the manager can see my balances and my orders, and only its two farmers and the
    manager can see a trade.
11. A turn is never counted as drawing water at a time when its record shows its gate shut, except
    to judge its own flags.
12. On an unchanged canal and supply, the same records give the same flags in whatever order they
    arrive.
13. Nobody else books a turn in my name, except for my own order: at its gate, of its length and
    inside one of its windows.
14. My order never gets another turn while it has one that hasn't given way or that has a record, or
    once it's cancelled.
15. An order's turn passes every check that my own booking would.
16. Only the manager takes a record back.
17. Taking one back changes nothing about any other turn, except its flags.
18. On an unchanged canal and supply, the charges and flags are then those that the remaining
    records alone would give.
19. The manager's supply, canal or placing is never thrown away because someone else wrote
    meanwhile.
20. A preview changes nothing, and lists exactly the turns that the real request would.
21. Another turn's record only changes a flag if that record itself makes the difference.

## Other rules
**Water**
- Each branch at a fork takes a fixed share, as at a proportional weir, so water that one branch
  leaves unused doesn't go to another.

**Turns**
- A turn can't start in the past, lies inside one season, and has its gate to itself. Seasons
  don't overlap, and a season's dates can't be changed to leave out one of its turns, unless that
  was withdrawn and has no record. If it's recorded afterward, it's still charged to that season.
- A booking is refused if a flow downstream of it is short already. A shortage upstream or on
  another branch doesn't refuse it.
- Where no supply has been entered, there's none. A negative flow means that the gates ask for more
  than arrives.
- A farmer can cancel until the turn's start, and the manager until its opening is recorded. A turn
  that's never opened or cancelled keeps its booked charge.

**Records and flags**
- Any gatekeeper can record any gate. A time can't be in the future, or over a day before the
  turn's start, and two turns can't have had one gate open at once. A time within the server's
  current millisecond is saved as the start of that millisecond.
- Until a turn has closed, any gatekeeper can correct its opening. Its record names only the last
  person who changed it.
- Until a turn's start, a gatekeeper's closing gets 403 whatever its times, and even if the turn
  isn't open, unless it was cancelled or gave way.
- If the clock is set back by up to a minute, a record with no `at` has the time of the last change
  until the clock catches up.
- A closing ends the turn, and frees the rest of its time. A turn that was cancelled or gave way is
  charged if its gate was opened all the same.
- The manager can move a closing, but can only take it back along with its opening. If someone has
  booked the water that it freed, moving it later within the turn flags nobody.
- A gate that's open outside its turn holds no extra minutes. It's charged at its closing, so its
  farmer can trade those minutes away first.
- A farmer pays for the time that the gate was open, so an hour's turn that opens and closes ten
  minutes late still costs an hour.
- A late closing can take a balance below zero. The debt stays in that season's report, and isn't
  carried to the next season.
- A late opening frees none of the turn's time for bookings, even if the clock is set back.
- While a gate is open outside its turn, bookings take it to stay open for one more hour.
- A turn is shorted if its gate was still held, or if its stretch couldn't feed the open gates and
  keep its minimum. It's judged from its booked start until it ends, closes or is withdrawn, as
  though its own gate were open throughout.
- An early opening flags turns as a late closing does. Flags appear once the closing is recorded.
- Each pair of turns is taken by itself, so some of an overrun's flags may stay while the rest
  follow a record. A flag counts as judged differently even if only its moment would differ.
- A flag refunds nothing. The manager can allot more minutes.

**Taking a record back**
- If the closing freed time that's still to come, the turn only gets that back if a booking could
  have its gate and its water. That counts gates that are open outside their turns, so an overdue
  gate's closing may have to be recorded first.
- Nor does it get such time back if its charge would take the balance below zero, or further below.
- A turn that would be waiting again has to fit beside all of the turns that are due, as after a new
  supply. It doesn't give way instead. One that has started keeps the time that it has, even if
  it's short.
- If it's refused, the manager can first cancel the other turn, enter more supply or allot more
  minutes.
- Time that's over isn't checked, just as a closing can be moved later. So two turns may have had
  one gate booked, the past flows may be short, and the balance may go below zero. The manager can
  then cancel the turn, which gives back its minutes.
- A turn that gave way to the wrongly recorded one isn't restored.
- Nothing is kept of the record. A fresh one takes the gate's draw from the canal as it is then.

**Giving way**
- After a new canal or supply, the waiting turns are taken in the order of booking. Each is kept if
  it leaves no flow at or below its gate short, beside the turns that stay and those already kept.
  Otherwise it gives way, and counts against nobody. Only the changed time to come is checked.
- A turn gives way whole, gets its minutes back, and isn't restored if water comes free. If it was
  for an order, that order waits for a new turn.
- A turn whose start has come stays, as one that has opened does, and keeps its status and its
  charge. Either is in `must_close` if it's left short in its booked time.
- Nobody gives way to a gate that's open outside its turn. It's in `must_close`, once, if a flow at
  or below it is short at any moment of the changed time within the next hour. That counts the gates
  that a booking would, once turns have given way.
- A preview doesn't use up its `Idempotency-Key`, so sending it again works it out afresh.

**Orders**
- All of an order's windows lie inside one season, even those that are past. One window may begin as
  another ends, but a turn can't run from one into the other.
- A window still has room if a turn that started now would end inside it, or it hasn't begun.
- A waiting order doesn't stop its season's dates from changing. It then only gets a turn inside the
  new dates.
- Expired orders don't count among an allotment's 20 waiting ones, and every order counts among its
  2,000. Turns that give way, and records that are taken back, can leave more than 20 waiting.
- An order's turns count among its allotment's 2,000 bookings, including those that gave way. Once
  those are used up, an order is still accepted, and waits until it expires or is cancelled.
- A cancelled order stays `cancelled` even if one of its turns is then recorded. That turn is
  charged.
- A turn that's placed again is a new booking, so it's the first to give way the next time.
- An order gets its old start back even if that's under an hour away, but not once it has passed.
  Only the start of its latest turn is tried.
- Placing with an empty list of `orders` tries none, and an id that's given twice is tried once.
- A gatekeeper who tries to cancel an order gets 403, as for a turn.

**Trades and allotments**
- A trade goes one way, within a season that hasn't ended, to an allotment that exists (it may be
  of 0 minutes). A farmer can trade between two of their own gates.
- An offer holds no minutes. It can't be accepted while the giver lacks them or has no token, or if
  a new canal has changed what it's worth. One that's worth less than a minute is refused.
- A new token withdraws every open offer that its farmer made, in every season. Revoking a token
  only holds them back. A token that an earlier version replaced withdrew nothing.
- An allotment can't be lowered below what has been spent. A gate that has ever had an allotment
  can't be left out of the canal.
- Minutes aren't converted when the canal changes. If a gate goes from 5 L/s to 40, its minutes buy
  eight times as many in a trade, until they're reallotted.

**Reports**
- A late closing is any closing after the booked end. A turn that gave way doesn't count as that
  while it has a record.

**Privacy**
- The timetable, with each turn's charge, is open to everyone who's signed in. It doesn't say which
  turns were ordered, and the id of a new order's turn is just like a booking's.
- Ids show when turns were made, so they can show that the turns of one placing were made together,
  and so were ordered. Ids that an earlier version saved stay as they are, and still show an order.
- Making an offer shows whether the other farmer has an allotment at that gate, but not its size.
- Trying to accept an offer shows whether its giver still has those minutes, and still has a token.

**Sizes**
- A canal has up to 500 stretches and 2,000 gates, a share is 1 to 1,000, and a flow is at most
  10,000,000 L/s. A name is 1 to 64 of a-z, 0-9, - and _. A time is in the years 0 to 9999, in UTC.
- A turn lasts up to a week, and an allotment or a trade is up to 1,000,000 minutes. Each allotment
  can make 2,000 bookings and 2,000 offers.
- One change can save 64 MiB, which is under 250,000 turns giving way if names are at their longest.
  A larger one gets 413 and saves nothing, so the manager has to enter such a supply in parts.
- A change that runs out of its own time gets 503 and saves nothing. A supply can be entered in
  parts, and orders placed in parts, but a canal can't.
- On 50 stretches and 300 gates, 1,000 orders go through at once unless the new turns overlap more
  than about 12,000,000 others in all.
- A new token gets 413 if it would withdraw too many offers, which is somewhere between 100,000 and
  200,000 if names are at their longest. The old token can still be revoked, which holds them back.
- Once the disk or the memory is full, farmers' writes get 507. Small changes by the manager and
  gatekeepers are still saved, until the store's reserve runs out.
