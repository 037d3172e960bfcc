# Notes

## Open questions for the owner
- **Should a late objection still stop a parcel that's on the shelf?** The spec gives a limited time, so it's rejected. The agent can still take the parcel out with `remove`, or weigh it again with a new photo, which opens a new window.
- **Does silence mean approval?** It's taken to, once the time to object has run out.
- **How do carriers take bookings?** The spec names no API, so README.md defines one gateway. It has to honor idempotency keys, and either book at the quoted price or refuse.
- **Should an approval name the weighing that it's for?** It names only the parcel. So one that's sent for an old notice, and is taken after the parcel was weighed again, approves the new weighing unseen, and the parcel may be booked at once. The alternative is to have `approve` repeat the notice's weight and photo, which every sender would have to change for.
- **Should a message that can't be read stop anything?** It's rejected and the rest go on. If it was an objection, its parcel ships at the deadline, unless someone sees `rejected.log` first.
- **Should an early approval give up the rest of the time to object?** It does once the box is booked, which may be seconds later. An objection is then rejected, and only `rejected.log` tells the agent. The alternative is to ship nothing before its deadline.
- **How should a dispute in a sealed box end, if the parcel has to go back?** The box may already be booked, and the gateway has no way to ask or to cancel. So the whole box is held until `settle`, and `remove` is rejected. A way to cancel a booking would let the other parcels go.
- **Is a forecast good enough to wait on?** Each box has to earn its own wait, so one can count on a parcel that later doesn't wait with it. With the demo's rates, a 6 kg parcel waited 16 days, shipped alone, and cost ¥19.50 more. That kind of loss came up in 5 of 40,000 drawn shelves. The planner also tries only the next expected parcel and the last of each day, which can miss a gain of about a day's storage. Trying boxes together, and every time, would make planning much slower.

## Rules that must always hold
1. My box holds only my goods.
2. No box is over its carrier's weight limit, or holds goods that its carrier doesn't allow.
3. A parcel that I've disputed never ships, and an objection that I make in time counts, even if the worker was down, unless I approved the parcel and its box is already booked.
4. A combined box never costs more than sending its parcels separately.
5. No parcel is lost or shipped twice, and no box is booked twice, whatever crashes.
6. My parcels wait for others only while the freight that's expected to be saved is more than the storage that it costs me.

## Other rules
- Messages that are waiting together are taken in the order of their files' modification times, so the benches' clocks decide which of two waiting weighings is the latest.
- A file that can't be read as a message holds up those behind it for about five seconds, in case it's still being written. Then it's rejected.
- An objection counts from its file's modification time. Every other message counts from when the worker takes it.
- A client who approved early can still object until the deadline, as long as the parcel's box isn't booked, or is held back by another dispute. A box that's held back runs up no more storage, unless the carrier refuses it.
- Once a parcel is in a box, it can't be weighed again or removed, and the box keeps its address and price, unless the carrier refuses it.
- A parcel that's weighed again with any different detail gets a new notice and deadline, and loses its approval and refusals. It keeps its arrival time and any dispute, and the notice says if a dispute stands.
- A parcel's id belongs to one client. To mend a wrong one, remove the parcel and weigh it again.
- An announced parcel is expected at the end of its day in Shenzhen, plus the time to object. After that day, nothing waits for it unless it's announced again.
- Boxes also wait for parcels that are open to objection, but never for disputed ones. On a tie, a box goes. There's no longest wait, so with free storage it waits for any announced parcel that saves freight.
- Parcels are combined even if the charge is exactly the same as apart.
- "Separately" means by each parcel's cheapest service, among those that haven't barred it.
- A parcel that a refusal blames, or that's refused alone, is barred from that service. If a refusal blames none, those parcels are next offered there in boxes of at most half as many, rounded up.
- A parcel that no service takes stays on the shelf, and `status` lists it as stuck. Storage runs on for stuck and disputed parcels.
- A packing list shares the freight among parcels in proportion to what each would cost alone.
