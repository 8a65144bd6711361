# Paddy Water Turns

An HTTP service where rice farmers book and trade turns at canal gates. The manager enters the canal
and its supply, and allots minutes. A booking that would leave a downstream flow below its minimum
is refused. A farmer can also order water, and leave it to the service to find the time. Gatekeepers
record when gates really opened and closed, and balances follow that.

## Running it

    stet build
    export MANAGER_TOKEN=choose-a-long-random-token
    tmp/main &

It listens on `HOST` and `PORT` (127.0.0.1:8080), and keeps its data in the folder `DATA` (data).
`MANAGER_TOKEN` needs at least 16 bytes. In the same shell:

    api() { curl -s -X "$2" "127.0.0.1:8080$3" -H "Authorization: Bearer $1" --json "${4-}"; echo; }
    field() { sed "s/.*\"$1\":\"\([^\"]*\)\".*/\1/"; }
    dates='"from": "2027-01-01T00:00:00Z", "until": "2100-01-01T00:00:00Z"'

    api $MANAGER_TOKEN PUT /canal '{
      "stretches": [{"name": "main", "loss": 0.1, "minimum_flow": 10},
                    {"name": "east", "parent": "main", "loss": 0.2, "minimum_flow": 25}],
      "gates": [{"name": "top", "stretch": "main", "draw": 40},
                {"name": "low", "stretch": "east", "draw": 20}]}'
    api $MANAGER_TOKEN POST /supply "{$dates, \"flow\": 100}"
    api $MANAGER_TOKEN PUT /seasons/dry "{$dates}"
    ann=$(api $MANAGER_TOKEN POST /people '{"name": "ann", "role": "farmer"}' | field token)
    bo=$(api $MANAGER_TOKEN POST /people '{"name": "bo", "role": "farmer"}' | field token)
    api $MANAGER_TOKEN PUT /seasons/dry/allotments/ann/top '{"minutes": 300}'
    api $MANAGER_TOKEN PUT /seasons/dry/allotments/bo/low '{"minutes": 300}'

    # Bo gets his turn. Ann's is refused, since east would be down to 20 L/s at 07:00.
    api $bo POST /turns '{"gate": "low", "start": "2099-03-01T07:00:00Z", "minutes": 60}'
    api $ann POST /turns '{"gate": "top", "start": "2099-03-01T06:00:00Z", "minutes": 90}'

    # Ann orders her 90 minutes instead, and gets 08:00.
    api $ann POST /orders '{"gate": "top", "minutes": 90,
      "windows": [{"from": "2099-03-01T06:00:00Z", "until": "2099-03-01T12:00:00Z"}]}'

    # Ann's 100 minutes are worth 160 at Bo's gate.
    trade=$(api $ann POST /trades '{"season": "dry", "gate": "top", "minutes": 100,
      "to_farmer": "bo", "to_gate": "low"}' | field id)
    api $bo POST /trades/$trade/accept

## How the water is counted

The supply enters at the head. Each stretch loses its `loss`, and then its open gates draw from it.
What's left is that stretch's flow, which has to be at least its `minimum_flow`, and which divides
among its branches by their `share`s (equal unless given). Flows are in litres a second, with three
decimal places, and are rounded down at each stretch. A loss has four places.

Once a turn's opening is recorded, it draws nothing before that, in the flows or in other turns'
flags. Its own flags are judged as though its gate were open, so a farmer who was kept waiting is
still flagged. A turn with no record counts as drawing for its booked time, since nobody knows that
it stayed shut. Until it's recorded, the flows may be too low, and a neighbour flagged for nothing.

A farmer's minutes belong to one gate and one season. In a trade, a minute is worth the water that
has to enter the head for it: the gate's draw, divided by the fraction that survives the way there.

## Routes

Send `Authorization: Bearer TOKEN`. Times are RFC 3339. A list has `items` and `next`, and takes
`limit` and `cursor`. A refusal has an `error` code and a `message`. A write that repeats an
`Idempotency-Key` header isn't done twice.

| Route | Who | Body, or what it does |
|-|-|-|
| `POST /people` | manager | `name`, `role` (farmer or gatekeeper). The reply has their `token`, once |
| `POST`, `DELETE /people/:name/token` | manager | Replaces or revokes a token. Replacing it withdraws that farmer's open offers |
| `PUT /canal` | manager | The whole network, as above, with each parent before its branches |
| `POST /supply` | manager | `from`, `until`, `flow`. It replaces the supply for that time |
| `POST /canal/preview`, `/supply/preview` | manager | The same bodies. Each gets the answer or the refusal that the real request would, and changes nothing |
| `PUT /seasons/:season` | manager | `from`, `until` |
| `PUT /seasons/:season/allotments/:farmer/:gate` | manager | `minutes` |
| `POST /turns` | farmer | `gate`, `start`, `minutes`. The refusal `below_minimum_flow` has `stretch`, `at`, `flow` and `minimum_flow` |
| `POST /turns/:id/cancel` | its farmer, manager | Gives back its minutes |
| `POST /orders` | farmer | `gate`, `minutes`, and `windows`: 1 to 14 of `from` and `until`, on whole minutes, in order and within a week. The reply has its `status` and its latest `turn`, or null |
| `POST /orders/:id/cancel` | its farmer, manager | Only while it's waiting. Once it's placed, cancel its turn |
| `POST /seasons/:season/orders/place` | manager | `orders`, or `{}` for all. The reply has the ids that were `placed`, and those still `waiting` |
| `GET /orders/:id`, `/seasons/:season/orders` | a farmer for their own, the manager for all | The list is oldest first, and takes `status` |
| `POST /turns/:id/open`, `/close` | gatekeeper, manager | `at`, or `{}` for when the service receives it |
| `PUT /turns/:id/record` | gatekeeper, manager | `opened`, `closed`. Leave out `closed` to correct an open turn and keep it open. Only the manager can correct a closed turn |
| `DELETE /turns/:id/record` | manager | Takes back a record that was put on the wrong turn |
| `POST /trades` | farmer | `season`, `gate`, `minutes`, `to_farmer`, `to_gate`. The reply has `to_minutes` |
| `POST /trades/:id/accept`, `/decline` | the farmer it's offered to | |
| `POST /trades/:id/withdraw` | the farmer who offered it | |
| `GET /people`, `/canal`, `/supply`, `/seasons`, `/flows?at=` | everyone signed in | |
| `GET /turns/:id`, `/seasons/:season/turns` | everyone signed in | A turn's flags are `shorted` and `shorted_by`. The list takes `farmer`, `gate`, `from` and `until` |
| `GET /trades/:id`, `/seasons/:season/trades`, `/seasons/:season/balances`, `/seasons/:season/report` | a farmer for their own, the manager for all | |
| `GET /healthz` | anyone | |

Until a turn's start has come, only the manager can record its closing, unless it was cancelled or
gave way. If a gate really did open and shut before then, the gatekeeper should record the opening,
and tell the manager when it shut. The manager can record that at once. Otherwise the gatekeeper can
record the closing, with its true time, once the start has come. Until then the gate counts as open.
The closing ends the turn, so a farmer who still wants the water has to book again.

A turn whose record is taken back is `booked`, `cancelled` or `gave_way` again, as it was before its
first record. Its charge, its order's status and the flags follow, and it can be recorded afresh.
No other turn is moved to make room for it, so the request may get 409, which changes nothing:

| Code | Why |
|-|-|
| `no_record` | There's no record to take back |
| `not_enough_minutes` | Its closing freed time that's still to come, and its farmer has spent the minutes |
| `gate_taken` | Another turn has its gate for some of that time |
| `below_minimum_flow` | There's no longer water for that time, or the turn hasn't started and no longer fits. It says where and when, as for a booking |

A new canal or supply answers with the turns that `gave_way`, and those that `must_close`.
**A turn that gave way isn't restored, even if the supply was mistyped, so preview it first.** A
preview holds nothing, so turns that are booked after it may give way too. NOTES.md says how the
turns are chosen, and has the other rules that the spec left open.

## Flags after a new canal or supply

A new canal or supply changes no flag. If it would judge a flag differently, or the lack of one,
that stays as it is through other turns' records. It only changes when the manager sends the late
turn's own record again, or takes it back. All other flags follow each record. An early opening
counts as a late closing does.

The service doesn't keep earlier canals or supplies, so this is still inexact:
- A flag that stays does so even if a later record shows that it was wrong, and a missing one isn't
  added even if a later record shows that it was deserved.
- Whatever is worked out goes by the present canal and supply, and not by those of the time. That
  covers a late closing that's first recorded or sent again after the change, and any flag that
  still follows records.
- If a record happens to make the present canal agree with a flag that stayed, that flag follows
  records from then on. So taking that record back may not put things back as they were.

## Orders

A start fits an order if it's on a whole minute, the turn lies inside one window, and the farmer's
own booking of it would be accepted. A new order gets the earliest start that fits, or else waits.

| Status | The order |
|-|-|
| `placed` | has an ordinary turn, or one of its turns has a record |
| `waiting` | has had no turn, or its latest gave way. It holds no minutes or water |
| `cancelled` | was cancelled while it waited, or its turn was |
| `expired` | would be waiting, but no window still has room. The report counts it in `orders_expired` |

A waiting order is only placed when the manager asks. First, each order whose turn gave way gets the
same start back if it fits, in the order that those turns were booked. Then the rest, oldest first,
get the earliest start that fits and is at least an hour away. No other turn moves or gives way.

An allotment can make 2,000 orders, and none while 20 are waiting.

Orders are private, and the id of a new order's turn looks just like a booking's. But an id shows
when it was made, so **others can tell that the turns of one placing were made together.** The ids
that an earlier version gave to orders' turns are kept, and still give them away.

## Writes that wait

A canal, a supply or a placing gets 90 s, and a record or a new token gets 30 s. Each of those runs
alone, after the writes that came before it, and later writes wait for it while reads carry on. It
waits for its turn as long as that takes, and its time only begins then, so nothing that others send
can stop it. A preview does all of the real request's work, so it takes as long, and runs alone too.

**Any other write waits for up to 2 minutes,** and then gets 503 and changes nothing. That's longer
than any one change may run, so it takes several long ones in a row.

An opening or a closing with no `at` has the time that the service received it, however long it then
waits. The service can't know of any delay before that: on the network, in a proxy, behind an
earlier request on the same connection, or while the server is down, overloaded or stuck on its
disk. A request that's sent again has the later time, unless the first was saved. **So gatekeepers
should send `at`** whenever they have the time to hand, and always when they try again.

**A cancellation is judged when it's carried out,** as a booking and an order are. One that's sent
just before its turn's start may wait, and get 409 `started`. The manager can still cancel it.

## What's proved, and what's tested

The proofs trust the library's store, and take it as given who's calling. Finding whose token it is
and what role they have, and refusing an old token, are only tested. The proofs are about requests
that finish, and one that panics saves nothing.

They go by the canal and the supply as they're now entered, even for times that are past. A turn
with no record counts as drawing water until it ends or is withdrawn (cancelled, or made to give
way). For a booking, a gate that's open outside its turn counts as open for one more hour.

**Proved for every route,** so a new route can't break these either:
- *Bookings.* At every moment of a new turn, booked or ordered, no other booking has its gate, and
  every flow at or below that gate is at its minimum or more. It leaves no stretch short, on any
  branch, that wasn't short already. This goes by all of the stored turns and supply, so it covers
  finding them. No allotment gets more than 2,000 turns.
- *Orders.* Only its farmer makes an order, its terms don't change, and only they or the manager
  cancel it, for good. Its turn is at its gate, of its length, inside one of its windows, and within
  its farmer's minutes. It gets no turn once it's cancelled, or while it has one that hasn't given
  way or that has a record.
- *Giving way.* A turn never gives way once its start has come or its opening is recorded, even by
  mistake. Any other only does if it would leave a flow short at or below its gate, beside those
  turns and the earlier bookings that are kept. After a new canal, and wherever a new supply
  differs, each turn that's still waiting to start has its water. None of this counts gates that are
  open outside their turns. That the service knows which booking was earlier is only tested.
- *Flags.* Once a turn's closing is recorded, it has a flag for exactly the turns that it shorted,
  each at the first moment that it did. Until then it flags nobody. No change adds a wrong flag or
  drops a right one, and every record leaves right the flags that were right. A new canal, or a new
  supply for a past time, changes what's right, but changes no flag. When another turn's record
  changes, a flag that's out of date stays as it is, and any other only changes if that record makes
  a difference to that shortage. An earlier version, or a clock that's set back, can also leave
  flags out of date. That nothing else does is only tested.
- *The order of records.* Only one set of flags is right for the same turns, records, canal and
  supply, unless the clock is set back. So flags that were right end up the same in any order.
- *Turns.* A new turn is for a time to come, and is in its booker's own name unless the manager is
  placing an order. A farmer changes nobody else's turn. A turn never changes its farmer, gate,
  start or length, and is never removed. Its farmer can only cancel it before its start, the manager
  only while it has no record, and a gatekeeper never. Until it starts or is withdrawn, no
  gatekeeper can end or shorten it.
- *Seasons.* A new turn is inside its season, and new dates only leave out one that was withdrawn
  and has no record.
- *Records.* No farmer records a gate's times or changes a flag. A record names who made it and
  isn't of the future, and only the manager corrects a closed turn. It never has a gate open at a
  time when another turn's record has.
- *Taking a record back.* Only the manager does. The turn loses its record and nothing else, and no
  other turn changes, except in its flags. The charges are then those that the remaining records
  give, and so are the flags, unless they were out of date. The turn only gets back time to come if
  its gate and its water are free, and its farmer has the minutes for any extra charge. If it's
  `booked` again and hasn't started, it has its water beside the other bookings. Time that's past
  isn't checked, so it can leave a debt, or two past turns booked at one gate.
- *Minutes.* An account is charged for its own turns and nothing else, and gives and receives
  exactly what its accepted trades say. Nothing that a farmer does takes a balance below zero, or
  further below.
- *Trades.* Only the giver makes an offer, only the taker accepts it, its terms don't change, and
  it's answered once. On the canal as it is when it's accepted, it gives what it's worth and creates
  no water. A new token withdraws all of its farmer's open offers, and nothing else lets a third
  person change a trade.
- Only the manager changes people, the canal, the supply, seasons and allotments.

The proofs about flows rest on supply periods never overlapping, which is proved of an empty store
and of every change. Data that an earlier version saved isn't checked.

**Proved of the functions that the routes call.** That each route gives them the right values, and
puts their answers in its reply, is only tested.
- A booking is refused for its gate or its water only if that's true. A shortage is given with its
  first moment, a stretch that's short then, and that stretch's flow.
- A record that's sent again unchanged puts right that turn's own flags, and no other old ones.
- Taking a record back is refused for its gate or its water only if the turn wouldn't fit.
- The start that's found for an order is the earliest that fits within the time that's searched, and
  one is found if any fits. A placing lists as `placed` just the orders that got a turn. The order
  in which it tries them, the old starts and the hour's notice are only tested.
- Only the changed time decides who gives way. `must_close` has just the started or open turns that
  are left short in their booked time, and the gates that are open outside their turns with a flow
  short at or below them within the hour. That it lists each only once is only tested.
- The flows shown are those of the supply and all of the stored turns. No turn draws in them while
  its record shows its gate shut.
- A new supply replaces the old one for its own time, and for no other.
- Converting minutes loses less than a minute. On an unchanged canal, minutes that are converted
  there and back never come to more than there were.
- A closed turn costs the minutes that its gate was open, rounded up.
- When a farmer or a gatekeeper reads a trade, an order, a turn, the timetable or the flows, the
  answer gives away nobody else's balances, trades or orders. That takes the turns and their ids
  as given. That a new order's turn has an id like a booking's is only tested. A line of the report
  gives away no balances or trades, and that it gives away no orders is only tested.
- Trying to answer someone else's offer, or cancel their order, doesn't show that it exists. What
  other writes give away isn't proved, and NOTES.md lists what's meant to show.
- Each item in a farmer's list of balances, trades, orders or report lines is their own. That a
  list's order and cursor give nothing away is only tested.

**Only tested:** all the rest, including that a valid request is accepted, an order's status, the
figures in the reports, and that what was confirmed survives a crash or a full disk. How long a
reply takes isn't checked for leaks at all.
- The server is compared with a plain model of five small canals, with turns from a minute to a
  week. Bookings, cancellations, trades, records, gates left open, new canals and supplies, and
  crashes come in any order, and records are taken back. It's also compared after each record of a
  busy handover, as a busy day's supply falls, and when others have used what a wrong record freed.
  Flags are compared as canals and past supplies change between records. For orders and placings,
  the model tries every minute in turn. Each canal and supply is previewed first, which has to give
  the same answer and leave every stored row as it was.
- Scenes are played with and without a secret balance, trade or order, and another farmer and a
  gatekeeper have to get the same replies from the routes that they may use. NOTES.md lists what is
  meant to show.
- The line of writes is tried with long and short ones in any order, and package.stet lets no route
  go round it. test/long_writes.py has others write during a placing of 20 s. slow/busy_drought.py,
  which the gate doesn't run, does so during a canal and a supply among 300,000 turns. Openings and
  closings are made to wait, in scenes and behind that placing, and have to keep their times.
- On the largest canal, with 120 gates open at once and 150,000 turns booked, a booking took 3 ms. A
  record during 1,000 overruns at once took about 0.05 s, with some 25,000 flags among them.
- Other writes wait for each write. Booking a week that has 28,000 turns takes about 0.6 s, even if
  it's refused, and a booking gets 2 s. A record that works out overruns again takes about 0.25 s
  for each month that they cover at 720 turns a day, or 0.15 s for each day at 4,000. It takes up to
  twice that if many of their flags change or are out of date. Taking one back does the same work,
  and takes up to 1.5 s more if its turn is a week that has 28,000 others.
- A new token that withdraws 100,000 offers takes 1.5 s, and gets 30 s. NOTES.md gives its limit.
- These are the times for a new supply on 500 stretches and 2,000 gates, and a new canal does the
  same work. On a slower machine, those of 50 s or more may not go through. slow/drought.py, which
  the gate doesn't run, has a smaller case.

| Turns to come | Booked | Canal | Gates open at once | Give way | Time |
|-:|-|-|-:|-:|-:|
| 150,000 | in order of time | one line | 120 | 77,500 | 3 s |
| 360,000 | in order of time | one line | 120 | all | 8 s |
| 1,800,000 | in order of time | one line | 120 | none | 30 s |
| 150,000 | in any order | one line | 120 | 81,000 | 5 s |
| 150,000 | in any order | ten branches | 120 | 87,000 | 10 s |
| 720,000 | in any order | one line | 120 | 390,000 | 31 s |
| 720,000 | in any order | ten branches | 120 | 418,000 | 50 s |
| 250,000 | in any order | ten branches | 1,900 | 132,000 | 27 s |
| 250,000 | in any order | a fork at every stretch | 1,900 | 155,000 | 50 to 60 s |

**Placing 1,000 orders on 50 stretches and 300 gates takes about 0.1 s,** or about a second among
tens of thousands of other turns. test/orders.py times it. A new order takes up to 1 s in a week
that has 28,000 turns on the largest canal, and gets 10 s.

**On the largest canal, the limit is about 40,000 orders of an hour at once.**
Each turn that's placed is checked against every turn that it overlaps, so long orders in a crowded
week reach the limit sooner: at about 3,000,000 such overlaps in all on the largest canal, and
12,000,000 on the smaller one. **A placing that's too large can hold up other writes for 90 s,** and
then saves nothing. So name the orders in `orders`, some at a time.

| Stretches and gates | Orders | Each of about | Other turns | Placed | Time |
|-|-:|-|-|-:|-:|
| 50 and 300 | 1,000 | an hour | none | all | 0.1 s |
| 50 and 300 | 1,000 | a day | none | 955 | 1 s |
| 50 and 300 | 1,000 | an hour | 150,000 in their 30 weeks | none | 1 s |
| 50 and 300 | 1,000 | half an hour | 28,000 in their week | all | 1 s |
| 50 and 300 | 1,000 | a day | 28,000 in their week | all | 21 s |
| 50 and 300 | 1,000 | a day | 100,000 in their week | | too long |
| 500 and 2,000 | 1,000 | an hour | none | all | 0.3 s |
| 500 and 2,000 | 10,000 | two hours | none | 9,500 | 17 s |
| 500 and 2,000 | 40,000 | an hour | none | 39,000 | 45 to 55 s |
| 500 and 2,000 | 1,000 | a week | 10,000 in their week | | too long |
