# Notes

## Open questions for the owner
- **Should a late objection still stop a parcel that's on the shelf?** The spec gives a limited time, so it's rejected. The agent can still take the parcel out with `remove`, or weigh it again with a new photo, which opens a new window.
- **Does silence mean approval?** It's taken to, once the time to object has run out.
- **How do carriers take bookings?** The spec names no API, so README.md defines one gateway. It has to honor idempotency keys, and either book at the quoted price or refuse.

## Rules that must always hold
1. My box holds only my goods.
2. No box is over its carrier's weight limit, or holds goods that its carrier doesn't allow.
3. A parcel that I've disputed never ships, and an objection that I make in time counts, even if the worker was down.
4. A combined box never costs more than sending its parcels separately.
5. No parcel is lost or shipped twice, and no box is booked twice, whatever crashes.
6. My parcels wait for others only while the freight saved is more than the storage that it costs me.
