# Paddy Water Turns

An HTTP service where rice farmers book and trade turns at canal gates. The manager enters the canal
and its supply, and allots minutes. A booking that would leave a downstream flow below its minimum
is refused. Gatekeepers record when gates really opened and closed, and balances follow that.

## Running it

    stet build
    export MANAGER_TOKEN=choose-a-long-random-token
    tmp/main &

It listens on `HOST` and `PORT` (127.0.0.1:8080), and keeps its data in the folder `DATA` (data).
`MANAGER_TOKEN` needs at least 16 bytes. In the same shell:

    api() { curl -s -X "$2" "127.0.0.1:8080$3" -H "Authorization: Bearer $1" --json "${4-}"; echo; }
    field() { sed "s/.*\"$1\":\"\([^\"]*\)\".*/\1/"; }
    dates='"from": "2027-01-01T00:00:00Z", "until": "2100-01-01T00:00:00Z"'

    api $MANAGER_TOKEN PUT /canal '{
      "stretches": [{"name": "main", "loss": 0.1, "minimum_flow": 10},
                    {"name": "east", "parent": "main", "loss": 0.2, "minimum_flow": 25}],
      "gates": [{"name": "top", "stretch": "main", "draw": 40},
                {"name": "low", "stretch": "east", "draw": 20}]}'
    api $MANAGER_TOKEN POST /supply "{$dates, \"flow\": 100}"
    api $MANAGER_TOKEN PUT /seasons/dry "{$dates}"
    ann=$(api $MANAGER_TOKEN POST /people '{"name": "ann", "role": "farmer"}' | field token)
    bo=$(api $MANAGER_TOKEN POST /people '{"name": "bo", "role": "farmer"}' | field token)
    api $MANAGER_TOKEN PUT /seasons/dry/allotments/ann/top '{"minutes": 300}'
    api $MANAGER_TOKEN PUT /seasons/dry/allotments/bo/low '{"minutes": 300}'

    # Bo gets his turn. Ann's is refused, since east would be down to 20 L/s at 07:00.
    api $bo POST /turns '{"gate": "low", "start": "2099-03-01T07:00:00Z", "minutes": 60}'
    api $ann POST /turns '{"gate": "top", "start": "2099-03-01T06:00:00Z", "minutes": 90}'

    # Ann's 100 minutes are worth 160 at Bo's gate.
    trade=$(api $ann POST /trades '{"season": "dry", "gate": "top", "minutes": 100,
      "to_farmer": "bo", "to_gate": "low"}' | field id)
    api $bo POST /trades/$trade/accept

## How the water is counted

The supply enters at the head. Each stretch loses its `loss`, and then its open gates draw from it.
What's left is that stretch's flow, which has to be at least its `minimum_flow`, and which divides
among its branches by their `share`s (equal unless given). Flows are in litres a second, with three
decimal places, and are rounded down at each stretch. A loss has four places.

A farmer's minutes belong to one gate and one season. In a trade, a minute is worth the water that
has to enter the head for it: the gate's draw, divided by the fraction that survives the way there.

## Routes

Send `Authorization: Bearer TOKEN`. Times are RFC 3339. A list has `items` and `next`, and takes
`limit` and `cursor`. A refusal has an `error` code and a `message`. A write that repeats an
`Idempotency-Key` header isn't done twice.

| Route | Who | Body, or what it does |
|-|-|-|
| `POST /people` | manager | `name`, `role` (farmer or gatekeeper). The reply has their `token`, once |
| `POST`, `DELETE /people/:name/token` | manager | Replaces or revokes a token |
| `PUT /canal` | manager | The whole network, as above, with each parent before its branches |
| `POST /supply` | manager | `from`, `until`, `flow`. It replaces the supply for that time |
| `PUT /seasons/:season` | manager | `from`, `until` |
| `PUT /seasons/:season/allotments/:farmer/:gate` | manager | `minutes` |
| `POST /turns` | farmer | `gate`, `start`, `minutes`. The refusal `below_minimum_flow` has `stretch`, `at`, `flow` and `minimum_flow` |
| `POST /turns/:id/cancel` | its farmer, manager | Gives back its minutes |
| `POST /turns/:id/open`, `/close` | gatekeeper, manager | `at`, or `{}` for now |
| `PUT /turns/:id/record` | gatekeeper, manager | `opened`, `closed`. Only the manager can correct a closed turn |
| `POST /trades` | farmer | `season`, `gate`, `minutes`, `to_farmer`, `to_gate`. The reply has `to_minutes` |
| `POST /trades/:id/accept`, `/decline` | the farmer it's offered to | |
| `POST /trades/:id/withdraw` | the farmer who offered it | |
| `GET /people`, `/canal`, `/supply`, `/seasons`, `/flows?at=` | everyone signed in | |
| `GET /turns/:id`, `/seasons/:season/turns` | everyone signed in | A turn's flags are `shorted` and `shorted_by`. The list takes `farmer`, `gate`, `from` and `until` |
| `GET /trades/:id`, `/seasons/:season/trades`, `/seasons/:season/balances`, `/seasons/:season/report` | a farmer for their own, the manager for all | |
| `GET /healthz` | anyone | |

A new canal or supply answers with the turns that `gave_way`, and the open ones that `must_close`.
NOTES.md says how those are chosen, and has the other rules that the spec left open.

## What's proved, and what's tested

**Proved**
- Given the supply and the other open gates, the check on a booking refuses it exactly when a flow
  at or below its gate would be under its minimum at some moment of the turn, and gives the first
  such moment and a stretch that's short then. A booking that it accepts leaves no stretch short, on
  any branch, that wasn't short already. Finding that supply and those gates, and that the route
  obeys the check, are only tested.
- Converting minutes never creates water, and loses less than a minute. On an unchanged canal,
  minutes that are converted there and back never come to more than there were.
- A closed turn costs the minutes that its gate was open, rounded up.
- Given the supply and the open gates, the search for flags finds exactly the turns that an overrun
  shorted, and the first moment that it did. Finding the overruns and the turns, and keeping the
  flags up to date, are only tested.
- For every route, trusting the library's store and sign-in:
  - An account is charged for its own turns and nothing else, and gives and receives exactly what
    its accepted trades say.
  - Only the giver makes an offer, only the taker accepts it, its terms don't change, and it's
    answered once.
  - Nothing that a farmer does takes a balance below zero, or further below.
  - Nobody books for someone else, and a farmer changes nobody else's turn.
  - No farmer records a gate's times or changes a flag.
  - Only the manager changes people, the canal, the supply, seasons and allotments.

**Checked on every change:** that a trade is accepted at what the conversion gives for it then.

**Only tested:** all the rest, including who gives way, who may read what, the reports, and that
what was confirmed survives a crash or a full disk. Bookings, trades, records and flags are also
compared with a plain model. On the largest canal, with 120 gates open at once and 150,000 turns
booked, a booking took 2 ms and a drop in supply took 2 s, during which other writes wait.
