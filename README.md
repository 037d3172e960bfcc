# consolidate

A worker for a sourcing agent's warehouse. It holds suppliers' parcels for each overseas client, and combines them into boxes once waiting would cost more in storage than it saves in freight. It takes messages from the benches, plans boxes, books them and prints packing lists all at once, and picks up where it left off after a crash.

    stet build
    demo/run.sh tmp/main

The demo takes in four parcels, ships three in one box through a stand-in carrier (which needs Python), and holds a disputed one.

## Running it
Make a folder with a `terms.json` like [demo/terms.json](demo/terms.json), and set `BOOKING_URL` and `BOOKING_TOKEN`.

    tmp/main run FOLDER       # works until Ctrl-C or SIGTERM
    tmp/main status FOLDER    # says why each parcel is still here, even while the worker runs

Packing lists go to standard output and the log to standard error. The exit code is 2 for bad settings, and 1 for any other failure, such as a full disk. Starting again is always safe.

| In FOLDER | |
|-|-|
| `terms.json` | The agent's terms and the carriers' tables, read at the start |
| `photos/` | A bench saves a parcel's photo here before it sends `weigh` |
| `inbox/` | One JSON message in each file. Write it under a name that begins with a dot, and rename it to one that no other message uses |
| `rejected/`, `rejected.log` | Messages that weren't taken, and why. Someone should watch these |
| `notices/CLIENT.PARCEL.txt` | The weight, photo and deadline, for the agent to pass on to the client |
| `packing-lists/box-N.txt` | Each booked box's contents and costs |
| `journal/` | Everything that has happened. Back it up |

### Messages
[demo/messages.jsonl](demo/messages.jsonl) has examples. `cm` is three sides, and `goods` counts restricted goods, as in `{"battery":2}`, or is `{}`.

| `type` | Fields | Meaning |
|-|-|-|
| `client` | `id`, `name`, `country`, `address` | Adds or changes a client |
| `announce` | `parcel`, `client`, `due` (a date), `grams`, `cm`, `goods` | A parcel is on its way |
| `weigh` | `parcel`, `client`, `bench`, `photo`, `description`, `grams`, `cm`, `goods` | It has arrived, or was measured again |
| `approve` | `parcel` | It may go without waiting for the deadline |
| `object` | `parcel`, and optionally `reason` | The client disputes it |
| `settle` | `parcel` | The dispute is over |
| `retry` | `parcel` | Forgets the carriers' refusals of it |
| `remove` | `parcel` | It was sent back, or isn't coming |

### Terms and tables
Money is in yuan. A client has `objection_hours` from their notice. Each parcel pays `storage_fee` for each whole day after `free_storage_days`, until it's packed.

A box weighs its parcels plus `carton_grams`, and may not exceed `max_grams`. No parcel may be longer than `max_side_cm`. `allows` limits each kind of restricted goods in one box, and forbids any kind that it doesn't list. With `cubic_cm_per_kg`, the service charges for bulk (the parcels' volume plus `padding_percent`) if that comes to more than the weight. The result is rounded up to `step_grams`, and the first of the `bands` that covers it charges `base`, plus `per_kg` for all of it.

### Bookings
The worker sends `POST $BOOKING_URL/bookings` with a bearer token, an `idempotency-key` header, and JSON with `box`, `service`, `client`, `grams`, `charged_grams`, `freight` and `parcels`. The gateway must give a repeated key its first answer.
- 200 or 201 with `{"tracking":"…"}` books the box at that freight.
- 422 with `{"reason":"…","parcels":["…"]}` refuses it, and it's regrouped. `parcels`, which is optional, names those at fault.
- After anything else the box stays sealed, and is offered again with the same key.

## How sure it is
**Proved**
- A box holds only one client's parcels, and is within its service's limits on weight and on each kind of restricted goods.
- A box's freight is its service's quote, and is no more than the sum of its parcels' cheapest quotes alone. The arithmetic of a quote is only tested.
- In the worker's records, no parcel is in two boxes, and no parcel in a box is disputed.
- An objection that's made in time, to a parcel not yet in a box, disputes it. Only `settle` or `remove` ends a dispute.
- A box waits only if the saving that the planner works out is more than the extra storage, and never if the planner expects nothing. Working out those amounts is only tested.

**Checked at run time.** The first two hold because every box that the search proposes goes through one proved check. The search itself isn't proved, and the worker would stop if it proposed a bad box.

**Only tested**
- The limits on countries, length and bulk, the regrouping of refused boxes, and what's printed.
- That the search leaves out no parcel that could go. It doesn't always find the cheapest grouping: over 100 shelves of eight parcels, its total is within 2% of that.
- That the inbox is read before a deadline is acted on, and that what's booked is what was recorded.
- That each parcel ships once despite kills, power cuts, disk failures and lost replies, on a simulated machine. The built program is also run on 2,000 parcels, and killed partway.
