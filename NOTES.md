# Notes

## Rules that must always hold
1. My box holds only my goods.
2. No box is over its carrier's weight limit, or holds goods that its carrier doesn't allow.
3. A parcel that I've disputed never ships, and no date or limit changes that or cuts short my time to object. An objection that I make in time counts, even if the worker was down, unless I approved the parcel and its box was booked and undisputed before I objected. So if it's readable and in the inbox before the booking, my parcel gets no packing list until it's settled.
4. A combined box never costs more than sending its parcels separately.
5. Whatever crashes, no parcel is lost or shipped twice, even from a canceled box. No box is booked twice, and a canceled one never gets a packing list.
6. Unless I hold them, my parcels wait for others only while the freight that's expected to be saved is more than the storage that it costs me, and never past their limits.
7. Once my hold is taken, nothing that it covers is packed before it ends, whatever crashes.
8. My approval counts only for the weighing that it names.
9. Once I've corrected my details, a refusal under the old ones never counts against my parcels. My correction changes nothing for any other client.
10. My message is never taken before an older one that was already waiting.
11. A held-back box never delays another, and planning another client's parcels never holds up mine.

## Other rules
**Messages**
- An objection counts from its file's modification time. Every other message counts from when the worker takes it, though the benches' clocks decide which of two waiting weighings is the latest.
- A file that can't be read as a message holds up those behind it, and new packing lists, for about five seconds, in case it's still being written. Then it's rejected, and stops nothing. If it was an objection, its parcel ships at the deadline, unless someone sees `rejected.log` first.
- A crash just after a `cancel` is taken can leave its file to be read again, and then rejected as a repeat. The box is canceled even so, as `status` shows.
- One `ship_by` may name several clients' parcels, or a parcel twice.

**Weighings and objections**
- A parcel's id belongs to one client. To mend a wrong one, remove the parcel and weigh it again.
- A parcel that's weighed again with any different detail gets a new notice and deadline, and loses its approval and refusals. It keeps its arrival time and any dispute, and the notice says if a dispute stands.
- A repeated weighing that changes nothing takes no number. The count goes on even if the parcel is removed and comes back under another client. From 2 on, the number ends the "open to objection" line of `status`.
- A client who approved early can still object until the deadline, or until the parcel's box is released if that's sooner. Until then even an objection that comes after the booking counts, as does one that's waiting behind a `settle`.
- A late objection is rejected, even if the parcel is still on the shelf, and can delay the packing of its box by up to a minute. The agent can take the parcel out with `remove`, or weigh it again with a new photo, which opens a new window.

**Waiting**
- An announced parcel is expected at the end of its day in Shenzhen, plus the time to object. After that day, nothing waits for it unless it's announced again.
- Boxes also wait for parcels that are open to objection, but never for disputed ones. On a tie, a box goes. With free storage and no limit, it waits for any announced parcel that saves freight.
- A box goes by a forecast of its own saving, at a few chosen times. So now and then a wait costs more than it saves, or a small gain is missed.
- A client's boxes wait until one and the same time, unless a limit rules out some of the times. Then a box that this leaves out may wait until a time of its own, for parcels that no other box is going to take.
- A limit counts only until a parcel is packed, and says nothing of when the carrier books or collects the box. So it frees no parcel from a box that's held back by a dispute over another. `status` shows a dated one as late, and the agent can cancel the box.

**Boxes and charges**
- Parcels are combined even if the charge is exactly the same as sending them separately. "Separately" means by each parcel's cheapest service, among those that haven't barred it.
- Once a parcel is in a box, it can't be weighed again or removed, and the box keeps its price, unless it's refused or canceled.
- A parcel that a refusal blames, or that's refused alone, is barred from that service. If a refusal blames none, those parcels are next offered there in boxes of at most half as many, rounded up.
- A refusal counts only if its box has the client's details as they are when the answer comes. Changing them back is a correction too, and brings back no refusal that was forgotten.
- A parcel that no service takes stays on the shelf, and `status` lists it as stuck.
- Storage runs on for stuck and disputed parcels on the shelf, but not for a box that's held back. If a box is refused or canceled, its parcels pay from their arrival until they're packed again.
- A packing list shares the freight among parcels in proportion to what each would cost alone.

**Journals from earlier versions**
- Their weighings are numbered too, and an approval with no number counts for the weighing before it, even if that wasn't the first.
- A booking in one is listed even if its tracking number is blank.
