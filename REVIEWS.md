# Reviews

## 2027-01-08, at 945ba37
I ran the built program with the demo's terms and a stand-in gateway. Unless it says otherwise, the client is `ana` in DE, and a parcel is plain, 1,000 g and 10x10x10 cm.

These found nothing: odd file names, photo paths and text, a 300 MB file in the inbox, dates in the years 0 and 9999, odd answers from the gateway, a misspelled key in the terms, and a journal that's garbled, emptied or missing a file. So did four drawn runs of 250 parcels for three clients, with kills, lost replies, refusals, disputes, holds, dates and corrections. In those, each undisputed parcel was booked once, no disputed one was, and every packing list's freight added up. I didn't move the clock, so long waits were seen only in `status`.

### Bugs
**1. A parcel ships despite an objection that was made in time, before its box was booked or even packed.**
- Input: start the worker, and weigh `a`. Put a file that holds `{oops` in the inbox, and straight after it `approve` for `a`. Two seconds later, while `status` still says `open to objection until` two days from now, put in `object` for `a`.
- Right answer: `a` is disputed, and gets no packing list. An objection counts from its file's modification time (NOTES.md), and rule 3 makes an exception only for a box that's "already booked". At that time there was no box. SPEC.md says that a disputed parcel never ships.
- What it did, in two runs of two: it packed `a`, first offered the box 3.5 s after the objection was written, booked it and printed its list. Then it rejected the objection with `that parcel's box is already booked`.
- It needs no bad file. Weigh and approve `a`, and write the objection half a second before the gateway answers 201. It was rejected in the same way in four runs of eight.

**2. One client with many parcels, ready and announced, stops everyone's packing for minutes.**
- Input: with the worker stopped, add clients `ana` and `bo`. For each i from 0 to 999, announce `e<i>` for `ana`, due in 1 + i % 30 days. Then weigh and approve `a<i>` for her. All are 20x20x10 cm and 200 + (37 × i) % 2800 g. Last, weigh and approve one parcel for `bo`, and start the worker.
- Right answer: `bo`'s parcel is offered within seconds. README.md says that a box goes as soon as its parcels are free to go, that a time is noticed at most a minute late, and that the program is run on 2,000 parcels. With 2,000 approved and none announced, it takes 4 s.
- What it did: `bo`'s parcel was offered 398 s after the inbox was empty. With 500 of each it took 34 s, or 72 s if every third had a battery, and with 300 of each and batteries, 12 s. These ran three at a time on four cores.

### For the owner to decide
README.md or NOTES.md allows each of these, or is silent. I saw each happen, and each could hurt someone.
1. **A box goes to an address that was already corrected.** The gateway answered 503 for box 1, and I corrected "Weg 1" to "Weg 2". When the gateway came back, the box was booked and listed for "Weg 1". Neither `status` nor the log said that its address was out of date. This is the open question in NOTES.md.
2. **An older journal books a parcel twice.** README.md says to back the journal up, and the error for a damaged one says to restore it. I restored one from before `a` was approved and booked, and approved `a` again. It was booked under a new key. Another client's box had taken the number 1 again, and replaced `packing-lists/box-1.txt`. Nothing warned of either. A journal that was cut off before its box also booked the parcel again, and logged only that 48 bytes were removed.
3. **An objection that can't be read lets its parcel ship.** One with an unescaped quote in its reason was rejected, and the approved parcel was booked at once, with no time to see `rejected.log`. One that's a link is ignored, with no line there at all.
4. **A bench whose clock is ahead can undo a later weighing.** Two weighings waited together, and the first was stamped two minutes ahead. The notice gave its 1 kg and no restricted goods, though the later one found 2 kg and a battery.
5. **A deadline can run that the client was never told.** If a disputed parcel is weighed again, its notice gives no deadline. After `settle`, `status` shows one, and the notice still says that the objection stands.
6. **A repeated `settle` ends a newer dispute.** Unlike `approve`, it doesn't say what it answers. `object`, `settle`, a second `object` and the same `settle` again left the parcel undisputed.
7. **A late objection is rejected, though its parcel is on hold for another week.** The parcel shipped when the hold was lifted.
8. **A `cancel` during an offer leaves two live bookings for one parcel.** Only a line in the log says to void the first, and `status` counts one.
9. **One refusal that blames no parcel raises the price.** Twelve parcels of 500 g were refused once with "try later", and went in two boxes for 610.00, where one costs 515.00.
10. **With free storage and no longest wait, a mistyped year keeps a parcel waiting.** An announcement for 2072 made an approved parcel wait until then.
