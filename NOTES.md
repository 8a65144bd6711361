# Notes

## Rules that must always hold
1. No booking takes a flow downstream of its gate below the minimum, at any moment. A refusal says
   where and when.
2. A trade never creates water.
3. My minutes move only if I offered them and the other farmer accepted, and only once. Once I'm
   given a new token, no offer of mine from before it can be accepted.
4. I can't book or give away minutes that I don't have.
5. I pay for the time that my gate was really open, and for nobody else's.
6. If someone's late closing leaves too little water for my gate during my turn, my turn is flagged,
   whether or not my gate had opened.
7. Only the manager changes the canal, the supply and the allotments, or takes a record back. No
   farmer records a gate's times.
8. After a new canal or supply, the turns that are still waiting fit. I only give way if my turn
   hasn't started or opened, and doesn't fit beside those that have and the earlier bookings that
   are kept.
9. My turn keeps the gate, start and length that I booked. I can't cancel it once it has started,
   and no gatekeeper can cancel it, or end it before its start has come.
10. Only I and the manager can see my balances and my orders, and only its two farmers and the
    manager can see a trade.
11. A turn is never counted as drawing water at a time when its record shows its gate shut, except
    to judge its own flags.
12. On an unchanged canal and supply, the charges and flags are those that the remaining records
    give, in whatever order the records arrived, and whichever were taken back.
13. Taking a record back changes nothing about any other turn, except its flags. Another turn's
    record only changes a flag if that record itself makes the difference.
14. Nobody else books a turn in my name, except for my own order. That turn is at the order's gate,
    of its length and inside one of its windows, and passes every check that my own booking would.
15. My order never gets another turn while it has one that hasn't given way or that has a record, or
    once it's cancelled.
16. The manager's supply, canal or placing is never thrown away because someone else wrote
    meanwhile.
17. A preview changes nothing, and lists exactly the turns that the real request would.

## Other rules
**Water**
- Water that one branch leaves unused doesn't go to another, as at a proportional weir.
- Where no supply has been entered, there's none. A negative flow means that the gates ask for more
  than arrives.

**Turns**
- A booking is refused if a flow downstream of it is short already. A shortage upstream or on
  another branch doesn't refuse it.
- Seasons don't overlap. A withdrawn turn that a season's new dates left out is still charged to
  that season if it's recorded afterward.
- A turn that's never opened or cancelled keeps its booked charge.

**Records**
- Any gatekeeper can record any gate. A time can't be over a day before the turn's start, and one
  within the server's current millisecond is saved as the start of that millisecond.
- Until a turn has closed, any gatekeeper can correct its opening. Its record names only the last
  person who changed it.
- A gatekeeper's closing before a turn's start gets 403 whatever its times, and even if the turn
  isn't open. One with no `at` is judged by when it was received, so it gets 403 even if the start
  comes while it waits. One with an `at` is judged when it's carried out.
- If the clock is set back by up to a minute, a record with no `at` has the time of the last change
  until the clock catches up.
- A closing frees the rest of the turn's time. A late opening frees none of it for bookings, even if
  the clock is set back.
- A turn that was cancelled or gave way is charged if its gate was opened all the same.
- The manager can move a closing, but can only take it back along with its opening. If someone has
  booked the water that it freed, moving it later within the turn flags nobody.
- A gate that's open outside its turn holds no extra minutes. It's charged at its closing, so its
  farmer can trade those minutes away first.
- A late closing can take a balance below zero. The debt stays in that season's report, and isn't
  carried to the next season.

**Flags**
- A turn is shorted if its gate was still held, or if its stretch couldn't feed the open gates and
  keep its minimum. It's judged from its booked start until it ends, closes or is withdrawn, as
  though its own gate were open throughout.
- Each pair of turns is taken by itself, so some of an overrun's flags may be out of date while the
  rest follow a record. A flag is out of date even if only its moment would now differ.
- A flag refunds nothing. The manager can allot more minutes.

**Taking a record back**
- The check of the time that a closing freed counts gates that are open outside their turns, so an
  overdue gate's closing may have to be recorded first.
- A turn that would be waiting again has to fit beside all of the turns that are due, and doesn't
  give way instead. One that has started keeps the time that it has, even if it's short.
- If it's refused, the manager can first cancel the other turn, enter more supply or allot more
  minutes.
- Nothing is kept of the record. A correction keeps the draw that the record was first made with,
  and a fresh record takes the gate's draw from the canal as it is then.

**Giving way**
- After a new canal or supply, the waiting turns are taken in the order of booking. One that gives
  way counts against nobody. Only the changed time to come is checked.
- A turn gives way whole.
- A turn in `must_close` keeps its status.
- A gate that's open outside its turn is in `must_close`, once, if a flow at or below it is short at
  any moment of the changed time within the next hour. That counts the gates that a booking would,
  once turns have given way.
- A preview doesn't use up its `Idempotency-Key`, so sending it again works it out afresh.

**Orders**
- All of an order's windows lie inside one season, even those that are past. One window may begin as
  another ends, but a turn can't run from one into the other.
- A window still has room if a turn that started now would end inside it, or it hasn't begun.
- A waiting order doesn't stop its season's dates from changing. It then only gets a turn inside the
  new dates.
- Expired orders don't count among an allotment's 20 waiting ones, and every order counts among its
  2,000. Turns that give way, and records that are taken back, can leave more than 20 waiting.
- An order's turns count among its allotment's 2,000 bookings, including those that gave way. Once
  those are used up, an order is still accepted, and waits until it expires or is cancelled.
- A cancelled order stays `cancelled` even if one of its turns is then recorded. That turn is
  charged.
- A turn that's placed again is a new booking, so it's the first to give way the next time.
- An order gets its old start back even if that's under an hour away, but not once it has passed.
  Only the start of its latest turn is tried.
- Placing with an empty list of `orders` tries none, and an id that's given twice is tried once.
- A gatekeeper who tries to cancel an order gets 403, as for a turn.

**Trades and allotments**
- A trade goes one way, within a season that hasn't ended, to an allotment that exists (it may be
  of 0 minutes). A farmer can trade between two of their own gates.
- An offer holds no minutes. It can't be accepted while the giver lacks them or has no token, or if
  a new canal has changed what it's worth. One that's worth less than a minute is refused.
- Revoking a token only holds back its farmer's open offers. A new one withdraws them in every
  season.
- An allotment can't be lowered while that would leave its balance below zero, and can always be
  raised. A gate that has ever had an allotment can't be left out of the canal.
- Minutes aren't converted when the canal changes. If a gate goes from 5 L/s to 40, its minutes buy
  eight times as many in a trade, until they're reallotted.

**Reports**
- A late closing is any closing after the booked end, even of a turn that gave way. While such a
  turn has a record, it doesn't count in `turns_given_way`.

**Privacy**
- The timetable shows each turn's charge, and doesn't say which turns were ordered.
- Making an offer shows whether the other farmer has an allotment at that gate, but not its size.
- Trying to accept an offer shows whether its giver still has those minutes, and still has a token.

**Sizes**
- A share is 1 to 1,000, and a flow is at most 10,000,000 L/s. A name is 1 to 64 of a-z, 0-9, - and
  _. A time is in the years 0 to 9999, in UTC.
- A turn lasts up to a week, and an allotment or either side of a trade is up to 1,000,000 minutes.
- One change can save 64 MiB, which is under 250,000 turns giving way if names are at their longest.
  A larger one gets 413 and saves nothing, so the manager has to enter such a supply in parts.
- A change that runs out of its own time gets 503 and saves nothing. A supply can be entered in
  parts, and orders placed in parts, but a canal can't.
- A new token gets 413 if it would withdraw too many offers, which is somewhere between 100,000 and
  200,000 if names are at their longest. The old token can still be revoked, which holds them back.
- Once the disk or the memory is full, farmers' writes get 507. Small changes by the manager and
  gatekeepers are still saved, until the store's reserve runs out.
