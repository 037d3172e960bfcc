# consolidate

This program runs the warehouse of a sourcing agent, who receives many small parcels from suppliers for clients abroad. It tells each client what has arrived, and gives them time to object. It then combines their parcels into boxes to save freight, and sends a box once waiting for more would cost more in storage than it saves. It books each box with a carrier, and prints its packing list.

You run it as a worker that watches a folder. The weighing benches, the clients and the agent talk to it by putting small JSON files there, and it picks up where it left off after a crash.

## A first run
This example takes two parcels from the scale to one packing list. It needs Python 3 for a stand-in carrier. Run `stet build` at the top of the project, which writes the program to `tmp/main`, and then paste each step into the same shell.

**1. Set up an empty folder** with the agent's terms and the carriers' prices. Then start the stand-in carrier and the worker.

```sh
w=$(mktemp -d)
mkdir "$w/inbox" "$w/photos"
cp demo/terms.json "$w"

python3 demo/gateway.py > "$w/url" & gateway=$!
until [ -s "$w/url" ]; do sleep 1; done
BOOKING_URL=$(cat "$w/url") BOOKING_TOKEN=demo tmp/main run "$w" > "$w/log" 2>&1 & worker=$!
```

**2. Add a client, and weigh two parcels for her.** `send` puts a message in the inbox, and waits until the worker has taken it.

```sh
send() {
  echo "$2" > "$w/inbox/.$1"
  mv "$w/inbox/.$1" "$w/inbox/$1"
  while [ -e "$w/inbox/$1" ]; do sleep 1; done
}

send 001 '{"type":"client","id":"ana","name":"Ana Lima","country":"BR","address":"Rua Augusta 10"}'
echo "a photo" | tee "$w/photos/SF1.jpg" > "$w/photos/SF2.jpg"
send 002 '{"type":"weigh","parcel":"SF1","client":"ana","bench":"1","photo":"SF1.jpg",
  "description":"phone cases","grams":1400,"cm":[30,20,10],"goods":{}}'
send 003 '{"type":"weigh","parcel":"SF2","client":"ana","bench":"2","photo":"SF2.jpg",
  "description":"teapot","grams":900,"cm":[20,20,15],"goods":{}}'
cat "$w/notices/ana.SF1.txt"
```

Each weighing gets a notice, which the agent passes on to the client. Your dates will differ from the ones here.

```text
Parcel SF1 has arrived: phone cases
Weighing: 1
Weighed at bench 1: 1.400 kg, 30x20x10 cm
Restricted goods: none
Photo: photos/SF1.jpg
Unless you object before 2027-01-10 18:00 UTC, it counts as approved.
```

**3. Approve the first parcel.** It's now free to go, but it waits for the second, since they cost less in one box.

```sh
send 004 '{"type":"approve","parcel":"SF1"}'
tmp/main status "$w"
```

```text
ana  SF1  waiting until 2027-01-10 18:00 UTC, to save 95.00 for 0.00 of storage
ana  SF2  open to objection until 2027-01-10 18:00 UTC
2 parcels to ship, 0 boxes booked
```

**4. Approve the second.** The worker packs the box, books it and saves its packing list.

```sh
send 005 '{"type":"approve","parcel":"SF2"}'
until [ -e "$w/packing-lists/box-1.txt" ]; do sleep 1; done
cat "$w/packing-lists/box-1.txt"
```

```text
PACKING LIST, box 1
To:       Ana Lima (ana), Rua Augusta 10, BR
Service:  air, tracking DEMO000001
Packed:   2027-01-08 18:00 UTC
Weight:   2.600 kg, charged as 3.000 kg

Parcel  Contents     Restricted  cm           kg   Alone  Freight  Storage
SF1     phone cases  none        30x20x10  1.400  200.00   147.95     0.00
SF2     teapot       none        20x20x15  0.900  165.00   122.05     0.00

Freight:  CNY 270.00 (365.00 if sent separately)
Storage:  CNY 0.00
Total:    CNY 270.00
```

**5. Stop the worker and the carrier.**

```sh
kill $worker $gateway
```

`demo/run.sh tmp/main` plays a longer story by itself, in which three parcels ship and a fourth is disputed.

## Running it
Make a folder with a `terms.json` like [demo/terms.json](demo/terms.json). Set `BOOKING_URL` and `BOOKING_TOKEN` to the address and token of the gateway that books your boxes (see "Bookings").

    tmp/main run FOLDER       # works until Ctrl-C or SIGTERM
    tmp/main status FOLDER    # says why each parcel is still here, even while the worker runs

Packing lists go to standard output and the log to standard error. The exit code is 2 for bad settings, and 1 for any other failure, such as a full disk. Starting again is always safe.

- The worker reads `terms.json` only when it starts, so restart it after a change. `status` reads the file afresh each time, and until the restart it may show plans that the worker won't follow.
- The worker trusts its machine's clock for deadlines and storage. A wrong clock can cut short a client's time to object, or charge for days that never passed.
- Don't delete `rejected/` while the worker runs, or it will stop at the next bad message. You can delete the files in it.
- Earlier versions of the program, which had no step of releasing a box (see "Bookings"), can't open a journal once this one has released a box.

| In FOLDER | |
|-|-|
| `terms.json` | The agent's terms and the carriers' tables |
| `photos/` | A bench saves a parcel's photo here before it sends `weigh` |
| `inbox/` | One JSON message in each file. Write it under a name that begins with a dot, and rename it to one that no other message uses. Links, folders and names that end in `~` are ignored |
| `rejected/`, `rejected.log` | Messages that weren't taken, and why. Someone should watch these |
| `notices/CLIENT.PARCEL.txt` | The weighing's number, and the weight, photo and deadline, for the agent to pass on to the client |
| `packing-lists/box-N.txt` | Each booked box's contents and costs. A box is packed and handed over only once it has one |
| `journal/` | Everything that has happened. Back it up |

### Messages
[demo/messages.jsonl](demo/messages.jsonl) has examples. `cm` is three sides, and `goods` counts restricted goods, as in `{"battery":2}`, or is `{}`.

| `type` | Fields | Meaning |
|-|-|-|
| `client` | `id`, `name`, `country`, `address` | Adds or changes a client. See "Correcting a client's details" |
| `announce` | `parcel`, `client`, `due` (a date), `grams`, `cm`, `goods` | A parcel is on its way |
| `weigh` | `parcel`, `client`, `bench`, `photo`, `description`, `grams`, `cm`, `goods` | It has arrived, or was measured again |
| `approve` | `parcel`, and `weighing`, which is 1 if it's left out or null | It may go without waiting for the deadline. It's rejected unless `weighing` is the number on the parcel's latest notice |
| `object` | `parcel`, and optionally `reason`, which may be null | The client disputes it |
| `settle` | `parcel` | The dispute is over |
| `retry` | `parcel` | Forgets the carriers' refusals of it |
| `remove` | `parcel` | It was sent back, or isn't coming |
| `cancel` | `box` (its number) | The agent vouches that the carrier holds no live booking for it. See "Canceling a box" |
| `hold` | `client`, `until` (a date, or null) | Keeps that client's parcels on the shelf until that date |
| `ship_by` | `parcels` (a list of ids), `date` (a date, or null) | These parcels wait for no others past that date |

A parcel is *free to go* once it isn't disputed, and its client has approved it or let the time to object run out. The weighing's number, which an approval names, is on the second line of the notice.

A new photo needs a new name. The worker compares only the names, so a `weigh` that's otherwise the same is dropped as a repeat, and gives no new time to object. A shipped parcel's id can't be used again. A `weigh` for it is dropped if it repeats the last one, and rejected if it differs.

Waiting files are taken in the order of their modification times, and none is taken before an older one that was in the inbox before it. A file that's dated in the future doesn't wait for its time. Files that are written within a few milliseconds often get exactly the same time. Among those, every `cancel` is taken first, every `object` last, and otherwise they go by the bytes of their names. **So use names that sort in the order of writing,** such as a timestamp and a counter, both padded with zeros.

### Terms and tables
Money is in yuan. A client has `objection_hours` from their notice. Each parcel pays `storage_fee` for each whole day after `free_storage_days`, until it's packed. The fee is worked out when the parcel is packed, so a new storage fee applies to its past days too.

A box weighs its parcels plus `carton_grams`, and may not exceed `max_grams`. No parcel may be longer than `max_side_cm`. `allows` limits each kind of restricted goods in one box, and forbids any kind that it doesn't list. With `cubic_cm_per_kg`, the service charges for bulk (the parcels' volume plus `padding_percent`) if that comes to more than the weight. The result is rounded up to `step_grams`, and the first of the `bands` that covers it charges `base`, plus `per_kg` for all of it.

A client's parcels that leave together never cost more than one box that could take them all. Otherwise the search for the cheapest boxes can miss. It merges boxes in pairs, and then, for each service, lines up the parcels that have the most to save by it and cuts that line in the cheapest places. So it finds bulk boxes that only pay when they're well filled, but can miss one that needs a particular selection from that line, such as where parcels differ much in bulk, restricted goods or refusals, or only an exact fit reaches a cheaper band. A box also waits only for its own saving, so parcels may leave before there are enough for a bulk box.

### When goods leave
A box goes as soon as its parcels are free to go, unless waiting for an expected parcel saves more freight than it adds in storage. Three things change that. A date begins at midnight in Shenzhen, which is 16:00 UTC the day before, and the worker may notice a time up to a minute late.

**A hold** keeps a client's parcels on the shelf until its date begins, whatever the storage costs. Then they're planned as usual.

    {"type":"hold","client":"ana","until":"2027-03-20"}

It covers later arrivals too, and parcels that come back from a refused or canceled box. A box that's already sealed goes on. Storage and the time to object run on, and `status` shows the storage that's still to come.

**A ship-by date** is for parcels that are announced or on the shelf.

    {"type":"ship_by","parcels":["a","b"],"date":"2027-03-05"}

The whole message is rejected if it names no parcel, or one that's unknown or in a box. A parcel keeps its date until it's removed. If that's earlier than the date of its client's hold, the parcel is exempt, and doesn't wait for those that stay behind. Its line in `status` ends with `(ship by 2027-03-05)`, or `(late: ship by 2027-03-05)` once that day has ended.

In both messages, a new date replaces the old one, null clears it, and leaving the field out is rejected. A date that has begun means now.

**The longest wait** is the optional `longest_wait_days` in terms.json, from 0 to 1,000,000. It counts in 24 hours from a parcel's arrival. A hold outranks it.

A parcel's *limit* is the earlier of its ship-by date's beginning and the end of its longest wait. A box may wait until exactly the earliest limit among its parcels, and one that may not wait goes whole. The client's other boxes decide for themselves, but don't count on a parcel that its own limit will have sent. A limit approves nothing, so a parcel that's past it goes as soon as it's free to go and no hold covers it.

### Large clients
Each client is planned separately, so nobody waits for another's plan to end, though they share the machine's cores. A large client's own boxes wait for theirs. With the demo's terms, 2,000 approved parcels take a second or two to plan if none is expected. With 500 approved and 500 announced over a month it takes about 15 seconds, and with 1,000 of each about two minutes, or longer on a slower machine. What that client sends meanwhile goes into their next plan. `status` plans every shelf itself, one after another, so it takes as long as all of them.

### Bookings
Every carrier is booked through one gateway. The worker sends `POST $BOOKING_URL/bookings` with a bearer token, an `idempotency-key` header, and JSON with `box`, `service`, `client`, `grams`, `charged_grams`, `freight` and `parcels`. The gateway has ten seconds to answer. It must give a repeated key its first answer, and either book at the quoted freight or refuse.
- 200 or 201 with `{"tracking":"…"}` books the box at that freight, unless the number is empty or all white space.
- 422 with `{"reason":"…","parcels":["…"]}` refuses it, and it's regrouped. `parcels`, which is optional, names those at fault.
- After anything else, or no answer in time, the box stays sealed, and is offered again with the same key.

If a parcel in a sealed box is disputed, the box isn't offered again, and gets no packing list, until that's settled. Other boxes don't wait for it. If the parcel has to go back, cancel the box.

A readable objection that's in time counts if it's in the inbox before the gateway's answer comes, whatever waits ahead of it. If it's there before the approval is taken, the parcel isn't offered at all. So a booked box is *released* for its packing list only once the worker has looked in the inbox again, and found no objection to it. That takes about a second, or until it has taken the messages that were waiting. From then on, an objection is rejected.

### Correcting a client's details
A `client` message is a *correction* if it changes a known client's name, country or address in any way. One that changes nothing frees nothing.

    {"type":"client","id":"ana","name":"Ana Roth","country":"DE","address":"Weg 2"}

All of that client's parcels on the shelf start over together. Their refusals are forgotten, as by `retry`, and they're grouped and priced afresh for the new details. They may wait for others as usual, and one that no service takes to the new country reads `stuck: no service takes it`. A refusal under the new details counts until the next correction. Weighings, approvals, disputes, deadlines, holds, dates and storage are unaffected, and so are other clients.

A booked box and its packing list stay as they are. **An unconfirmed box keeps the old details too,** since its carrier may have booked it, and it's still offered with them. If it's refused or canceled, its parcels start over then, and neither that refusal nor an earlier one counts. The client's other parcels don't wait for them. So look at `status` first: if it shows such a box, follow "Canceling a box", and put the correction in the inbox along with `cancel`. All the parcels then start over together.

A correction that's already in a journal counts too, so parcels that were stuck despite one may go as soon as the worker starts. A box that was packed since then stands.

### Canceling a box
`cancel` is taken for a box that's unconfirmed, or held back by a dispute, booked or not. Its parcels return to the shelf with their disputes, approvals and deadlines, and are grouped afresh. The box is never offered again, listed or counted as booked.

The worker can't ask the carrier, and an unconfirmed box may have been booked. So to cancel safely:
1. Stop the worker, so that it makes no more offers.
2. Check with `status` that the box is still unconfirmed or held back.
3. Have the carrier void any booking for that box's number, and confirm that no request for it is still being dealt with.
4. Put `cancel` in the inbox, and after it a `remove` for any parcel that's going back. An undisputed parcel may otherwise be packed again at once.
5. Start the worker. It reads the inbox before it offers anything.

If you cancel while the worker runs, an offer may be under way. If it's booked first and has no dispute, `cancel` is rejected and the box is listed. If it's booked afterward, nothing changes, but the log has the tracking number. Have the carrier void that booking, since the parcels will be booked again.

## How sure it is
A rule that's *proved* is shown by the compiler to hold for every input. One that's *only tested* has held in the cases that were tried. In short:

| Subject | What's proved | What's only tested |
|-|-|-|
| Boxes | A box is one client's, keeps its carrier's limits, and costs no more than its parcels apart. A proved check sees to this for each box. | The grouping is close to the cheapest. |
| Objections | A disputed parcel isn't packed, offered or listed. | Every waiting objection is found in the inbox. |
| Holds and dates | Nothing on hold is packed, and no box plans to wait past a limit. | A limit doesn't send a box too early. |
| Corrections | Old refusals are forgotten, and no other client is affected. | The freed parcels leave together. |
| Waiting | A box waits only if it's forecast to save more than it costs. | The final bill is seldom higher for it. |
| Records and bookings | In the records, no parcel is lost or in two boxes. | Each parcel ships once, whatever crashes. |

Three gaps apply to every proof.
- **The proofs begin once a message has been read.** Reading messages, ordering them and passing each to the worker's records are only tested. So are reading terms.json and the gateway's answers, and writing bookings, notices, packing lists and `status`.
- **They don't reach across a restart.** That the records come back the same is only tested. Nothing covers restoring an older journal, which can book a parcel twice and use a box's number again.
- **They don't say when things happen,** or that the worker keeps running. That it packs, books and lists a box when it should is only tested.

The sections below say exactly where each proof stops.

### Boxes
The search that groups parcels isn't proved to keep the rules for a box. Instead, a proved check tests each box that it proposes, and the worker would stop if one failed. A box that's read from the journal is checked again for its client, weight, goods and price against the separate prices, by the table and prices that were saved with it.

Proved:
- A box holds only one client's parcels, each as it was last weighed.
- Every box that the worker packs goes by a service in the tables that it read at the start. It's within that service's limits on country, weight, length and restricted goods, and any limit that a refusal left on a parcel.
- Its freight is that service's quote, and is no more than the sum of its parcels' cheapest quotes alone.
- The boxes that one plan sends cost no more in all than any service's quote for one box of their parcels.
- A proposed box is accepted if its parcels are one client's, all different, free to go and not on hold, each could go alone, and a service takes them together for no more. Its client and parcels must not have changed since it was planned, and no objection to them may be waiting.

Only tested:
- A refusal leaves the right limits on its parcels, and they're then regrouped.
- Over 100 shelves of eight parcels, with a minimum charge or without, the total freight is within 2% of the cheapest. A single shelf can be further off.
- On random tables, the search finds a bulk box beside parcels that can't go in it, and the cheapest boxes for parcels that are all alike. The parcels' order makes no difference.

### Objections
Proved:
- A parcel is packed only if it's undisputed, and was approved or its deadline had come. No ship-by date or longest wait changes that.
- Each new weighing takes the next number from 1, even after `remove`, and no approval or deadline carries over to it. A parcel is approved only by an `approve` that names its latest weighing, and such a message is always taken.
- A deadline is `objection_hours` from the clock's time, and is recorded only after a file has been saved. It counts as passed only if it had come when the worker began a reading of the inbox.
- An objection that's made in time disputes its parcel, unless its box has been released. Only `settle` or `remove` ends a dispute.
- No offer of a box begins while one of its parcels is disputed, or before the worker has read the inbox since it started.
- A box is packed, offered or released only if the worker has listed the inbox since it last took a message, and that listing showed no objection to it. For a release, the listing began after the booking. Neither a booking nor a `settle` releases a box by itself.
- Only a box that's booked, undisputed and released gets a packing list, and it can't be disputed afterward.

Only tested:
- The file that's saved before a deadline is the parcel's notice, and each parcel in the journal gets one.
- An objection is dated by its file, a listing shows every readable one, and the worker reads those that came before a deadline before it packs.
- An objection counts at random moments around the approval and the gateway's answer, behind bad files and across kills. A box with none is released.
- A held-back box delays no other, even with twenty held back.

### Holds and dates
Proved:
- No parcel is packed while a hold covers it, and no box waits for such a parcel.
- A known client's hold is always taken, and stands until their next one.
- `ship_by` is taken exactly when it names some parcels, and all are announced or on the shelf. Otherwise it changes nothing. A parcel keeps its date until the next one, or `remove`.
- No box plans to wait past the ship-by date or the longest wait of any parcel in it.

Only tested:
- A limit doesn't send a box off too early, and one box's limit doesn't send off another.
- A rejected `ship_by` is given the right reason.

### Corrections
Proved:
- A `client` message is always taken, and changes nothing but that client's details and their parcels' refusals. Every box stays as it was, so a sealed one keeps the old address.
- A correction leaves none of that client's parcels with a refusal, even those in a sealed box. Any other `client` message changes no parcel.
- A parcel gets a refusal only from a box that holds it and has its client's present details, and keeps none once those change.

Only tested:
- The freed parcels leave together, and a refusal under the new details does count.

### Waiting
These are about each plan, which is made afresh as things change. A plan starts from a client's parcels that are free to go, and those that are expected.

Proved:
- Each parcel that's free to go, and that some service takes, is in a box that goes or waits.
- A box waits only until an expected parcel is ready, and only if it's forecast to save more freight than the terms would add in storage. The forecast is its freight now, less what it would add to the freight of the parcels that it counts on joining.
- A wait counts only on parcels that will be there when it ends: expected ones that are ready by then and haven't been sent by their limits, and ones that wait as long. If no limit gets in the way, it counts on all of them.
- If any of a client's boxes would gain by waiting within its limit, at least one of them waits. This covers waiting for the next expected parcel, the last of each day in UTC, and the last that's ready by the box's limit.

Only tested:
- A plan starts from the right parcels (holds aside), with the right ready time and limit for each expected one.
- With one parcel that comes as announced, the final bill is no higher for waiting. With several it can be higher, which a test allows in one case of 1,000.
- Two boxes that wait until different times don't count on joining the same parcel.
- Another client's parcel is offered within ten seconds while large clients are being planned, even on one core.

### Records and bookings
Proved:
- In the worker's records, no parcel is in two boxes, or twice in one. Each stays on the shelf or in a box that's booked or waiting to be, unless a `remove` takes it out.
- Every attempt to book a box offers the same box. Its parcels, address and price never change, and only a refusal or a `cancel` opens it, which can't happen once it's released.
- A booking or a refusal is recorded only as it was answered, with the same tracking number or blame. No booking with a blank tracking number is ever added to the journal.
- `cancel` is taken for exactly the boxes that are unconfirmed or held back. It puts their parcels back on the shelf with nothing else about them changed, and a parcel on the shelf can always be removed.
- No offer of a canceled box begins, it gets no packing list, and its number isn't used again. An answer for it changes nothing. That the carrier holds no live booking is the agent's word.
- The worker writes to the journal before each change to its records, and writes nothing there for a change that the records turn down.

Only tested:
- Each parcel ships once, even from a canceled box, despite kills, power cuts, disk failures and lost replies, on a simulated machine whose gateway honors idempotency keys. The built program is also run on 2,000 parcels and killed partway, with a hold, with a correction and with neither.
- The right things are written to the journal, and the right messages are rejected. Random histories are compared with a plain model, and with their own replay, at each step.
- Journals from earlier versions still open. Their approvals are numbered, their corrections count and their boxes stand.
- No message overtakes an older one, even in an inbox of thousands that's still being written to.
- Bad messages don't stop other parcels, a disk failure stops the worker, and a canceled box's late booking is logged.
- Every field of a booking is right, and so is each row's share and storage in a packing list.

## Finding your way in the code
`src/main.stet` starts four tasks, which share the records through `ledger.stet`: `inbox.stet` takes messages, `planner.stet` packs boxes, `booking.stet` books them and `printing.stet` prints their lists. The rules for the records are in `warehouse.stet`, the grouping in `packing.stet` and the waiting in `timing.stet`. [NOTES.md](NOTES.md) has the rules that must always hold, and finer points that this page leaves out.

`src/scenes/` tests the whole program on a simulated machine, with a file for each subject, and `test/` runs the built one. A change has to pass `stet prove --thorough` and `stet test --thorough --scripts`.
