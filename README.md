# Paddy Water Turns

Rice farmers along a branching canal share its water by taking turns to open the gates to their
fields. This HTTP service keeps their timetable and counts their minutes. It refuses any turn that
would leave too little water flowing downstream.

- **The manager** enters the canal, the supply of water that's expected and the seasons. The manager
  also gives everyone else a token to sign in with, and allots each farmer some minutes at a gate.
- **A farmer** spends those minutes by booking a *turn*, which is a time to have that gate open. A
  farmer can instead make an *order*, and leave the service to find the time. Two farmers can trade
  minutes if both agree.
- **A gatekeeper** makes a turn's *record*, which says when its gate really opened and closed. The
  farmer pays for that time, and their *balance* is the minutes that they have left.

If a gate is open outside its turn, and another turn goes short of water meanwhile, both turns get a
*flag* that says who *shorted* whom. If the supply falls, and the booked turns no longer all fit,
the latest bookings *give way*: they lose their time and get their minutes back.

## Running it

    stet build
    export MANAGER_TOKEN=choose-a-long-random-token
    tmp/main &
    sleep 1

The server listens on `HOST` and `PORT` (127.0.0.1:8080), and keeps its data in the folder `DATA`
(data). It won't start unless `MANAGER_TOKEN` has at least 16 bytes.

The example below takes just over a minute. Run it in the same shell, on a new data folder. It needs
curl 7.82 or later and GNU date. First the manager sets up the district.

    api() { curl -s -X "$2" "127.0.0.1:8080$3" -H "Authorization: Bearer $1" --json "${4-}"; echo; }
    field() { sed "s/.*\"$1\":\"\([^\"]*\)\".*/\1/"; }
    dates='"from": "2020-01-01T00:00:00Z", "until": "2100-01-01T00:00:00Z"'

    api $MANAGER_TOKEN PUT /canal '{
      "stretches": [{"name": "main", "loss": 0.1, "minimum_flow": 10},
                    {"name": "east", "parent": "main", "loss": 0.2, "minimum_flow": 25}],
      "gates": [{"name": "top", "stretch": "main", "draw": 40},
                {"name": "low", "stretch": "east", "draw": 20}]}'
    api $MANAGER_TOKEN POST /supply "{$dates, \"flow\": 100}"
    api $MANAGER_TOKEN PUT /seasons/dry "{$dates}"
    ann=$(api $MANAGER_TOKEN POST /people '{"name": "ann", "role": "farmer"}' | field token)
    bo=$(api $MANAGER_TOKEN POST /people '{"name": "bo", "role": "farmer"}' | field token)
    kim=$(api $MANAGER_TOKEN POST /people '{"name": "kim", "role": "gatekeeper"}' | field token)
    api $MANAGER_TOKEN PUT /seasons/dry/allotments/ann/top '{"minutes": 300}'
    api $MANAGER_TOKEN PUT /seasons/dry/allotments/bo/low '{"minutes": 300}'

Ann books one minute, starting in two seconds. There isn't water for both gates, so Bo can't have
the same time, and he books half an hour from the end of her turn.

    soon=$(date -u -d '+2 seconds' +%FT%TZ)
    next=$(date -u -d "$soon +1 minute" +%FT%TZ)
    turn=$(api $ann POST /turns '{"gate": "top", "start": "'$soon'", "minutes": 1}' | field id)
    api $bo POST /turns '{"gate": "low", "start": "'$soon'", "minutes": 30}'
    # {"error":"below_minimum_flow",…,"stretch":"east","at":"…","flow":20.000,…}
    api $bo POST /turns '{"gate": "low", "start": "'$next'", "minutes": 30}'
    # {"id":"…",…,"status":"booked","charged":30,"shorted":[],"shorted_by":[]}

Kim records Ann's gate as it opens, and again when it closes a few seconds late. Ann pays for two
minutes, and her turn is flagged as having shorted Bo's.

    sleep 2; api $kim POST /turns/$turn/open '{}'
    sleep 65; api $kim POST /turns/$turn/close '{}'
    # {…,"status":"closed",…,"charged":2,"shorted":[{"turn":"…","at":"…"}],"shorted_by":[]}

Ann gives Bo 100 of her minutes, which are worth 160 at his gate. The manager then reads the
balances, and stops the server.

    trade=$(api $ann POST /trades '{"season": "dry", "gate": "top", "minutes": 100,
      "to_farmer": "bo", "to_gate": "low"}' | field id)
    api $bo POST /trades/$trade/accept
    api $MANAGER_TOKEN GET /seasons/dry/balances
    # {"items":[{"farmer":"ann",…,"received":0,"given":100,"charged":2,"balance":198},
    #           {"farmer":"bo",…,"received":160,"given":0,"charged":30,"balance":430}],…}
    kill $!

## Routes

Send `Authorization: Bearer TOKEN`. Times are RFC 3339. A list has `items` and `next`, and takes
`limit` and `cursor`. A refusal has an `error` code and a `message`. A write that repeats an
`Idempotency-Key` header isn't done twice. NOTES.md has the finer rules and the largest sizes.

| Route | Who | Body, or what it does |
|-|-|-|
| `POST /people` | manager | `name`, `role` (farmer or gatekeeper). The reply has their `token`, once |
| `POST`, `DELETE /people/:name/token` | manager | Replaces or revokes a token |
| `PUT /canal` | manager | The whole network, as above, with each parent before its branches |
| `POST /supply` | manager | `from`, `until`, `flow`. It replaces the supply for that time |
| `POST /canal/preview`, `/supply/preview` | manager | The same bodies. Each answers as the real request would, and changes nothing |
| `PUT /seasons/:season` | manager | `from`, `until`. They can only leave out a turn that was cancelled or gave way, and has no record |
| `PUT /seasons/:season/allotments/:farmer/:gate` | manager | `minutes` |
| `POST /turns` | farmer | `gate`, `start`, `minutes`. It has to be in the future, inside one season and alone at its gate |
| `POST /turns/:id/cancel` | its farmer until its start, the manager until it has a record | Gives back its minutes |
| `POST /orders` | farmer | `gate`, `minutes`, and `windows`: 1 to 14 of `from` and `until`, on whole minutes, in order and within a week. The reply has its `status` and its latest `turn`, or null |
| `POST /orders/:id/cancel` | its farmer, manager | Only while it's waiting. Once it's placed, cancel its turn |
| `POST /seasons/:season/orders/place` | manager | `orders`, or `{}` for all. The reply has the ids that were `placed`, and those still `waiting` |
| `GET /orders/:id`, `/seasons/:season/orders` | a farmer for their own, the manager for all | The list is oldest first, and takes `status` |
| `POST /turns/:id/open`, `/close` | gatekeeper, manager | `at`, or `{}` for when the service receives it |
| `PUT /turns/:id/record` | gatekeeper, manager | `opened`, `closed`. Leave out `closed` to correct an open turn and keep it open. Only the manager can correct a closed turn |
| `DELETE /turns/:id/record` | manager | Takes back a record that was put on the wrong turn |
| `POST /trades` | farmer | `season`, `gate`, `minutes`, `to_farmer`, `to_gate`. The reply has `to_minutes` |
| `POST /trades/:id/accept`, `/decline` | the farmer it's offered to | |
| `POST /trades/:id/withdraw` | the farmer who offered it | |
| `GET /people`, `/canal`, `/supply`, `/seasons`, `/flows?at=` | everyone signed in | |
| `GET /turns/:id`, `/seasons/:season/turns` | everyone signed in | A turn's flags are `shorted` and `shorted_by`. The list takes `farmer`, `gate`, `from` and `until` |
| `GET /trades/:id`, `/seasons/:season/trades`, `/seasons/:season/balances`, `/seasons/:season/report` | a farmer for their own, the manager for all | |
| `GET /healthz` | anyone | |

## How the water is counted

A canal is made of stretches, and the supply enters at its head. Each stretch loses its `loss`, and
then its open gates take their `draw`. What's left is that stretch's flow, which has to be at least
its `minimum_flow`. It divides among the branches by their `share`s, which are equal unless given.
Flows are in litres a second, with three decimal places, and are rounded down at each stretch. A
loss has four places.

A turn draws nothing before its recorded opening. A turn with no record counts as drawing for its
booked time, since nobody knows that it stayed shut, and **cancelling it once that time is over
doesn't change that.** So the flows may be too low, and a neighbour flagged for nothing, until it's
recorded. A record of zero length says that it stayed shut. While a gate is open outside its turn,
bookings allow it one more hour.

A farmer's minutes belong to one gate and one season. In a trade, a minute is worth the water that
has to enter the head for it: the gate's draw, divided by the fraction that survives the way there.

## When the canal or the supply changes

The reply lists the turns that `gave_way`. A turn that has started or opened never gives way, and is
listed in `must_close` if it's left short. So is a gate that's open outside its turn and leaves a
flow short, though nobody gives way to that.

- **A turn that gave way isn't restored, even if the supply was mistyped, so preview it first.** A
  preview holds nothing, so turns that are booked after it may give way too.
- **The order in which a forecast is entered can decide who keeps a turn,** since each request is
  settled by itself. A turn may give way to an earlier booking that the next request then removes.
- A turn that has started keeps its charge even with no water, until the manager cancels it or it's
  recorded.

## Records and flags

A record can't be of the future, or have a gate open while another turn's record has. A turn flags
others once its closing is recorded, whether it closed late or opened early. A farmer who was kept
waiting is flagged as shorted too, but **loses that flag if their turn is recorded as closed at its
start.** A flag doesn't prove blame, since it's given even if there was no water either way.

Until a turn's start has come, only the manager can record its closing, unless it was cancelled or
gave way. If a gate really did open and shut before then, the gatekeeper should record the opening,
and either tell the manager or record the closing once the start has come. Until then the gate
counts as open. The closing ends the turn, so a farmer who still wants the water has to book again.

**A new canal or supply changes no flag.** If it would judge a flag differently, or the lack of one,
that flag is *out of date*. It stays as it is until the manager sends the late turn's own record
again, or takes it back. All other flags follow each record. The service doesn't keep earlier canals
or supplies, so this is inexact:
- An out-of-date flag stays even if a later record shows that it was wrong, and a missing one isn't
  added even if it was deserved.
- Any flag that's worked out goes by the present canal and supply, and not by those of the time.
- If a record makes the present canal agree with an out-of-date flag, that flag follows records from
  then on. So a wrong record, even one that's taken back, can erase someone else's flag for good.

### Taking a record back

The turn is then `booked`, `cancelled` or `gave_way` again, and can be recorded afresh. Its charge,
its order's status and the flags follow. No other turn is moved to make room for it, so the request
may get 409, which changes nothing.

| Code | Why |
|-|-|
| `no_record` | There's no record to take back |
| `not_enough_minutes` | Its closing freed time that's still to come, and its farmer has spent the minutes |
| `gate_taken` | Another turn has its gate for some of that time |
| `below_minimum_flow` | There's no longer water for that time, or the turn hasn't started and no longer fits. It says where and when, as for a booking |

- **In a drought, a wrong opening may be impossible to take back,** and a turn with a record can't
  be cancelled. The manager has to enter more supply, wait for its start, or close it at zero
  length.
- A wrongly opened turn can make an earlier booking give way, and that one isn't restored.
- Time that's over isn't checked. So two farmers may be charged for the same time at one gate, a
  farmer left in debt, or a past flow left short. The manager can cancel the turn, which gives back
  its minutes.

## Orders

A start fits an order if it's on a whole minute, the turn lies inside one window, and the farmer's
own booking of it would be accepted. A new order gets the earliest start that fits, or else waits.
An allotment can make 2,000 orders, and none while 20 are waiting.

| Status | The order |
|-|-|
| `placed` | has an ordinary turn, or one of its turns has a record |
| `waiting` | has had no turn, or its latest gave way. It holds no minutes or water |
| `cancelled` | was cancelled while it waited, or its turn was |
| `expired` | would be waiting, but no window still has room. The report counts it in `orders_expired` |

A waiting order is only placed when the manager asks, which is called a *placing*. First, each order
whose turn gave way gets the same start back if it fits, in the order that those turns were booked.
Then the rest, oldest first, get the earliest start that fits and is at least an hour away. No other
turn moves or gives way.

Orders are private, and the id of a new order's turn looks just like a booking's. But an id shows
when it was made, so **others can tell that the turns of one placing were made together.** The ids
that an earlier version gave to orders' turns still give them away.

## If a token is stolen

A new token withdraws its farmer's open offers, though one that an earlier version issued didn't.
**It undoes nothing else that a thief did.** Their bookings and accepted trades stand, and their
orders can still be placed. An allotment can make 2,000 bookings and 2,000 offers, counting those
that were cancelled or withdrawn, so a thief can use those up for the rest of the season.

## Waiting, and the limits of size

A canal, a supply, a preview or a placing gets 90 s, and a record or a new token gets 30 s. Each of
those waits as long as it takes for the writes ahead of it, and its time only begins then. It runs
alone, while reads carry on. **Any other write waits for up to 2 minutes,** and then gets 503 and
changes nothing. A new order gets 10 s of work, and the rest get 2 s.

An opening or a closing with no `at` has the time that the service received it, however long it then
waits. The service can't know of a delay before that, as on the network or while the server is down
or overloaded, and a request that's sent again has the later time unless the first was saved. **So
gatekeepers should send `at`** whenever they can, and always when they try again.

**A cancellation is judged when it's carried out,** as a booking and an order are. One that's sent
just before its turn's start may wait, and get 409 `started`. The manager can still cancel it.

These times are for the largest canal, which has 500 stretches and 2,000 gates. On a slower machine,
those of 50 s or more may not go through.

| Job | Time |
|-|-|
| A booking | 3 ms, or 0.6 s for a whole week that has 28,000 turns |
| A record, when 1,000 gates close late at once | 0.05 s with 25,000 flags among them. With 375,000 it's up to 0.4 s, and 154 s for all of them. A million flags on one stretch took 306 s |
| A record of a gate that was left open | 0.25 s for each month at 720 turns a day, or 0.15 s for each day at 4,000, and up to twice that |
| A new canal or supply, or its preview, with 150,000 turns to come | 3 to 10 s |
| The same with 720,000, or with 250,000 and nearly every gate open at once | 30 to 60 s |
| Placing 1,000 orders of an hour | 0.3 s |
| Placing 40,000, which is about the limit | 45 to 55 s |

- **A placing that's too large can hold up other writes for 90 s,** and then saves nothing. So name
  the orders in `orders`, some at a time. Long orders in a crowded week reach the limit sooner, when
  the new turns overlap about 3,000,000 others in all, or 12,000,000 on 50 stretches and 300 gates.
- **Extending a season of about 1,800,000 turns or more may get 422 `over_cpu`.** That saves nothing
  and can't be done in parts, though another try may go through.
- Once the memory is full, gatekeepers can still record, but a new canal may get 507.
- If the data's journal file is cut short after a crash, the server starts with only the changes
  that are left in it, and logs little. After a clean stop, it refuses such a file.

## What's proved, and what's tested

The proofs trust the library's store, and take it as given who's calling. They cover requests that
finish, and one that panics saves nothing. They go by the canal and the supply as they're now
entered, even for past times. They rely on supply periods never overlapping, which is proved of
every change, but isn't checked in data that an earlier version saved.

**These are proved of every route,** so a new route can't break them either.
- *Bookings.* A new turn is in the future and in its season, has its gate to itself, and keeps every
  flow at or below that gate at its minimum. It leaves no stretch short that wasn't already.
- *Turns.* A turn keeps its farmer, gate, start and length. A farmer books or changes only their
  own, and can't cancel one that has started. No gatekeeper cancels a turn, or shortens one that's
  waiting to start.
- *Orders.* Only its farmer makes an order, and its terms don't change. Its turn keeps to those
  terms and to the farmer's minutes. It gets no turn once it's cancelled, or while it has one that
  hasn't given way or that has a record.
- *Giving way.* A turn only gives way if it hasn't started or opened, and doesn't fit beside those
  that have and the earlier bookings that are kept. The turns that are still waiting have their
  water wherever the canal or supply changed. None of this counts gates that are open outside their
  turns.
- *Records.* No farmer records a gate's times, and only the manager corrects a closed turn. No
  record is of the future, or overlaps another at its gate.
- *Flags.* When a turn's closing is recorded, it flags exactly the turns that it shorted, each at
  the first moment that it did. No change adds a wrong flag or drops a right one. Another turn's
  record keeps right flags right, and leaves out-of-date ones alone. So flags that were right end up
  the same in any order of records, unless the clock is set back.
- *Taking a record back.* Only the manager does it, and it changes no other turn except in its
  flags. The turn only gets back time to come if its gate and its water are free, and its farmer has
  the minutes for any extra charge.
- *Minutes and trades.* A farmer is charged for their own turns alone, and nothing that a farmer
  does takes a balance below zero, or further below. Minutes only pass between farmers by an offer
  that was accepted, and only once. On the canal as it is then, a trade creates no water. A new
  token withdraws its farmer's open offers.
- *Setting up.* Only the manager changes people, the canal, the supply, seasons and allotments.

**These are proved of the functions that the routes call.** That each route passes them the right
values, and puts their answers in its reply, is only tested.
- A booking, or taking a record back, is only refused for its gate or its water if that's true. A
  booking's refusal gives the shortage's first moment, a stretch that's short then, and its flow.
- An order gets the earliest start that fits in the time that's searched, if there is one.
- `must_close` has just the turns that are described above, and the flows that are shown count the
  supply and all of the stored turns.
- A closed turn costs the minutes that its gate was open, rounded up. Converting minutes for a trade
  loses less than one, and on an unchanged canal a round trip gains none.
- Reading a trade, an order, a turn, the timetable or the flows gives away nobody else's balances,
  trades or orders, taking the turns and their ids as given. A farmer's lists of balances, trades,
  orders and report lines have only their own items. Trying to answer someone else's offer, or to
  cancel their order, doesn't show that it exists.

**Everything else is only tested,** including these:
- The service finds whose token it is and what role they have, and refuses an old token.
- A valid request is accepted, and what was confirmed survives a crash or a full disk.
- The service knows which booking was earlier, and `must_close` lists each turn once.
- A placing tries orders in the right order, with their old starts and the hour's notice.
- An order's status and the report's figures are right, and a preview matches the real request.
- Flags only go out of date through a new canal or supply, an earlier version, or a clock that's set
  back.
- Writes wait in line as described above, and records keep their times meanwhile.
- Ids, cursors, a list's order, the report's count of orders and other writes give away no more than
  this page and NOTES.md say. How long a reply takes isn't checked for leaks at all.

The tests compare the server with a plain model of five small canals, on generated requests and
crashes in any order. The scripts in test/ and slow/ run the built server at the largest sizes.
