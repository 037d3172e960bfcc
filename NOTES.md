# Notes

## Rules that must always hold
1. My box holds only my goods.
2. No box is over its carrier's weight limit, or holds goods that its carrier doesn't allow.
3. A parcel that I've disputed never ships, and an objection that I make in time counts, even if the worker was down, unless I approved the parcel and its box was booked and undisputed before I objected.
4. A combined box never costs more than sending its parcels separately.
5. No parcel is lost or shipped twice, and no box is booked twice, whatever crashes.
6. My parcels wait for others only while the freight that's expected to be saved is more than the storage that it costs me. My own hold is the one exception.
7. My approval counts only for the weighing that it names.
8. A canceled box never gets a packing list, and each of its parcels ships at most once, whatever crashes.
9. A held-back box never delays another.
10. Once my hold is taken, nothing that it covers is packed before it ends, whatever crashes.
11. Unless I hold it, my parcel never waits for others past its limit.
12. No date or limit cuts short my time to object, or ships a disputed parcel.
13. A refusal under my old details never counts against my parcels once I've corrected them.
14. My correction changes nothing for any other client.
15. My message is never taken before an older one that was already waiting.
16. If my objection is in time, readable, and in the inbox before my box is booked, my parcel gets no packing list until that's settled.
17. Planning another client's parcels never holds up mine.

## Other rules
- Since waiting files go by their times, the benches' clocks decide which of two waiting weighings is the latest.
- A file that can't be read as a message holds up those behind it, and new packing lists, for about five seconds, in case it's still being written. Then it's rejected, and stops nothing. If it was an objection, its parcel ships at the deadline, unless someone sees `rejected.log` first.
- An objection counts from its file's modification time. Every other message counts from when the worker takes it.
- Silence is approval, once the time to object has run out.
- A late objection is rejected, even if the parcel is still on the shelf. The agent can take the parcel out with `remove`, or weigh it again with a new photo, which opens a new window.
- A client who approved early can still object until the deadline, but gives that up once the parcel's box is released for its packing list, which may be seconds later. Until then even an objection that comes after the booking counts, as does one that's waiting behind a `settle`.
- An objection that turns out to be late can delay the packing of its parcel's box by up to a minute.
- Every carrier is booked through the one gateway that README.md defines. It has to honor idempotency keys, and either book at the quoted price or refuse.
- A box that's held back runs up no more storage, unless it's refused or canceled. Its parcels then pay from their arrival until they're packed again.
- Once a parcel is in a box, it can't be weighed again or removed, and the box keeps its address and price, unless it's refused or canceled.
- A crash just after a `cancel` is taken can leave its file to be read again, and then rejected as a repeat. The box is canceled even so, as `status` shows.
- A parcel that's weighed again with any different detail gets a new notice and deadline, and loses its approval and refusals. It keeps its arrival time and any dispute, and the notice says if a dispute stands.
- A parcel's weighings are numbered from 1, in old journals too. A repeat that changes nothing takes no number, and the count goes on after `remove`, even under another client. The number is on a notice's second line, and from 2 on it ends the "open to objection" line of `status`.
- An approval that's already in a journal stands, even if it has no number and followed a later weighing. Notices from before weighings had numbers aren't rewritten, and `status` has the number.
- A booking that's already in a journal stands, and is listed, even if its tracking number is blank. A gateway that keeps answering with a blank one leaves the box unconfirmed until it's canceled.
- A parcel's id belongs to one client. To mend a wrong one, remove the parcel and weigh it again.
- An announced parcel is expected at the end of its day in Shenzhen, plus the time to object. After that day, nothing waits for it unless it's announced again.
- A box waits on a forecast of its own saving, at the next expected parcel, the last of each day, and the last that's ready by its limit. So now and then a wait costs more than it saves, or a small gain is missed.
- Boxes also wait for parcels that are open to objection, but never for disputed ones. On a tie, a box goes. With free storage and no limit, it waits for any announced parcel that saves freight.
- A client's boxes wait until one and the same time, unless a limit rules out some of the times. Then a box that this leaves out may wait until a time of its own, for parcels that no other box is going to take.
- A limit counts only until a parcel is packed. It says nothing of when the carrier books or collects the box.
- A limit doesn't free a parcel from a sealed box that's held back by a dispute over another parcel, since the box may have been booked (rules 3 and 5). `status` shows a dated one as late, and the agent can cancel the box.
- A parcel that's dated the very day that its client's hold ends is covered by the hold.
- One `ship_by` may name several clients' parcels, or a parcel twice.
- Parcels are combined even if the charge is exactly the same as apart.
- "Separately" means by each parcel's cheapest service, among those that haven't barred it.
- A parcel that a refusal blames, or that's refused alone, is barred from that service. If a refusal blames none, those parcels are next offered there in boxes of at most half as many, rounded up.
- A refusal counts only if its box has the client's details as they are when the answer comes. Changing them back is a correction too, and brings back no refusal that was forgotten.
- A correction doesn't reopen a box that's sealed but unconfirmed, since the carrier may have booked it, and its parcels would then ship twice (rule 5). It's still offered under the old details, and goes to the old address if it's booked.
- A box that an old journal packed after a correction stands, at its price, even if earlier refusals chose its service. If it's refused or canceled, those earlier refusals don't count against its parcels (rule 13).
- A parcel that no service takes stays on the shelf, and `status` lists it as stuck. Storage runs on for stuck and disputed parcels.
- A packing list shares the freight among parcels in proportion to what each would cost alone.
