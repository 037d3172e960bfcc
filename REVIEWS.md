# Reviews

## 2027-01-08, at 945ba37
I ran the built program with the demo's terms and a stand-in gateway. Unless it says otherwise, the client is `ana` in DE, and a parcel is plain, 1,000 g and 10x10x10 cm.

These found nothing: odd file names, photo paths and text, a 300 MB file in the inbox, dates in the years 0 and 9999, odd answers from the gateway, a misspelled key in the terms, and a journal that's garbled, emptied or missing a file. So did four drawn runs of 250 parcels for three clients, with kills, lost replies, refusals, disputes, holds, dates and corrections. In those, each undisputed parcel was booked once, no disputed one was, and every packing list's freight added up. I didn't move the clock, so long waits were seen only in `status`.

### Bugs
**1. A parcel ships despite an objection that was made in time, before its box was booked or even packed.**
- Input: start the worker, and weigh `a`. Put a file that holds `{oops` in the inbox, and straight after it `approve` for `a`. Two seconds later, while `status` still says `open to objection until` two days from now, put in `object` for `a`.
- Right answer: `a` is disputed, and gets no packing list. An objection counts from its file's modification time (NOTES.md), and rule 3 makes an exception only for a box that's "already booked". At that time there was no box. SPEC.md says that a disputed parcel never ships.
- What it did, in two runs of two: it packed `a`, first offered the box 3.5 s after the objection was written, booked it and printed its list. Then it rejected the objection with `that parcel's box is already booked`.
- It needs no bad file. Weigh and approve `a`, and write the objection half a second before the gateway answers 201. It was rejected in the same way in four runs of eight.

**2. One client with many parcels, ready and announced, stops everyone's packing for minutes.**
- Input: with the worker stopped, add clients `ana` and `bo`. For each i from 0 to 999, announce `e<i>` for `ana`, due in 1 + i % 30 days. Then weigh and approve `a<i>` for her. All are 20x20x10 cm and 200 + (37 × i) % 2800 g. Last, weigh and approve one parcel for `bo`, and start the worker.
- Right answer: `bo`'s parcel is offered within seconds. README.md says that a box goes as soon as its parcels are free to go, that a time is noticed at most a minute late, and that the program is run on 2,000 parcels. With 2,000 approved and none announced, it takes 4 s.
- What it did: `bo`'s parcel was offered 398 s after the inbox was empty. With 500 of each it took 34 s, or 72 s if every third had a battery, and with 300 of each and batteries, 12 s. These ran three at a time on four cores.

### For the owner to decide
README.md or NOTES.md allows each of these, or is silent. I saw each happen, and each could hurt someone.
1. **A box goes to an address that was already corrected.** The gateway answered 503 for box 1, and I corrected "Weg 1" to "Weg 2". When the gateway came back, the box was booked and listed for "Weg 1". Neither `status` nor the log said that its address was out of date. This is the open question in NOTES.md.
2. **An older journal books a parcel twice.** README.md says to back the journal up, and the error for a damaged one says to restore it. I restored one from before `a` was approved and booked, and approved `a` again. It was booked under a new key. Another client's box had taken the number 1 again, and replaced `packing-lists/box-1.txt`. Nothing warned of either. A journal that was cut off before its box also booked the parcel again, and logged only that 48 bytes were removed.
3. **An objection that can't be read lets its parcel ship.** One with an unescaped quote in its reason was rejected, and the approved parcel was booked at once, with no time to see `rejected.log`. One that's a link is ignored, with no line there at all.
4. **A bench whose clock is ahead can undo a later weighing.** Two weighings waited together, and the first was stamped two minutes ahead. The notice gave its 1 kg and no restricted goods, though the later one found 2 kg and a battery.
5. **A deadline can run that the client was never told.** If a disputed parcel is weighed again, its notice gives no deadline. After `settle`, `status` shows one, and the notice still says that the objection stands.
6. **A repeated `settle` ends a newer dispute.** Unlike `approve`, it doesn't say what it answers. `object`, `settle`, a second `object` and the same `settle` again left the parcel undisputed.
7. **A late objection is rejected, though its parcel is on hold for another week.** The parcel shipped when the hold was lifted.
8. **A `cancel` during an offer leaves two live bookings for one parcel.** Only a line in the log says to void the first, and `status` counts one.
9. **One refusal that blames no parcel raises the price.** Twelve parcels of 500 g were refused once with "try later", and went in two boxes for 610.00, where one costs 515.00.
10. **With free storage and no longest wait, a mistyped year keeps a parcel waiting.** An announcement for 2072 made an approved parcel wait until then.

## 2027-01-08, second review, at 0a92615
The code is the same as above, so I looked where that review didn't, with the same terms, client and parcels. All three bugs were seen in the built program. To move the clock, I ran the real `main` on the tests' simulated machine.

These found nothing:
- 40,000 parcels for 200 clients. Each was booked once and every box was listed, and a restart or `status` then took under a second.
- Ids of 100 characters, an objection of 80 MB, a hangup under `nohup`, and a journal that's replaced while in use, which stops the worker.
- Answers from the gateway with extra fields, `"parcels":null` or no length.
- Waits that run to their end, an announced parcel that never comes, and a clock that's set back ten hours during a wait.
- 400 drawn shelves of eight parcels, priced again by a separate program. Every freight matched, and the grouping cost 0.4% more than the cheapest on average, and 7.6% at worst.

I didn't try real power cuts, a full disk, or an inbox on a network share.

### Bugs
**1. Messages that are written one straight after another can be taken backward, so a dispute vanishes, or a parcel ships that was removed.** Each file below was written under a dotted name and renamed, as README.md says. Files that are written within a few milliseconds often get the same modification time (ext4 here).
- Input: weigh and approve `a`, let the gateway answer 503 for box 1, and stop the worker. Follow step 4 of "Canceling a box" by running this line with `sh` in `inbox/`. Then start the worker, with a gateway that books.

      echo '{"type":"cancel","box":1}' > .m; mv .m cancel-1; echo '{"type":"remove","parcel":"a"}' > .m; mv .m a-remove

- Right answer: box 1 is canceled, and `a` is removed and never ships. That's what README.md gives these steps for.
- What it did: it rejected `remove` with `that parcel is already in a box`, took `cancel`, and booked and listed `a` as box 2. That happened in 2 runs of 10, which were the two whose files had the same time. It happened in 10 of 20 when a program wrote the files, under random names. To see it every time, give both files one time with `touch -r`.
- With `a` disputed, a program wrote `settle` and then a new `object`, under random names. `a` should end up disputed (rule 3). In 11 runs of 20 it didn't. In the one that I followed, `rejected.log` had nothing, `status` said `open to objection`, and `a` shipped on an `approve`, which ends no dispute.
- A program wrote a `weigh` with no restricted goods, and then one with a battery. The second should stand. In 12 runs of 20 the first did. In the one that I followed, it was numbered 2, and once that was approved the battery was booked by air, which forbids it (rule 2).

**2. Parcels aren't combined at all where one box would cost less than half as much.** It takes only a small-packet service beside a bulk one with a minimum charge.
- Input: use these `services`. With the worker stopped, weigh and approve 20 parcels of 1,500 g, and then start it.

      [{"id":"packet","countries":["DE"],"max_grams":2000,
        "bands":[{"up_to_grams":2000,"base":25,"per_kg":80}]},
       {"id":"bulk","countries":["DE"],"max_grams":30000,"step_grams":1000,
        "bands":[{"up_to_grams":21000,"base":945,"per_kg":0},{"up_to_grams":30000,"base":0,"per_kg":45}]}]

- Right answer: one box by `bulk` for 1,350.00, or something near it. The worker books just that if `packet` is taken out of the terms. README.md says that the search doesn't always find the cheapest, but the figure that it gives is 2%, and saving this freight is what SPEC.md has the worker for.
- What it did: it booked and listed 20 boxes by `packet`, for 2,900.00. With 200 such parcels it booked 200 boxes for 29,000.00, against 13,500.00 by `bulk` alone. Twenty of 1,000 g went in ten boxes for 1,850.00, against 945.00.

**3. While the worker reads a full inbox, it can take a message before an older one, and reject it.** Unlike in bug 1, the files' times differ, and their names are in order too.
- Input: a program writes `weigh` and then `approve` for one parcel after another, for 50 clients, with no pause. Start the worker after the first 1,000 parcels, while 400 more are written.
- Right answer: nothing is rejected. NOTES.md says that messages are taken in the order of their times, and each `weigh` was in the inbox before its `approve` was begun.
- What it did: it rejected good approvals with `no such parcel has arrived`, though their files were 40 to 280 µs newer than the weighings. Starting after 300, 1,000 or 1,500 parcels, it rejected from one to eight in 8 runs of 9. I saw none in four runs where the worker was already running, with an empty inbox.

### For the owner to decide
README.md or NOTES.md allows each of these, or is silent. I saw each happen.
1. **A new storage fee is charged for days that are already past.** For a parcel on hold for a month, `status` said 40.50 of storage. I raised the fee from 1.50 to 5.00 on the hold's last day, and its packing list charged 135.00.
2. **A new photo under the old name opens no new window.** NOTES.md offers "weigh it again with a new photo" as the cure for a late objection, and the demo names each photo after its parcel. I replaced the photo and sent the same `weigh`. It was dropped as a repeat, with no word, and the parcel stayed free to go but for its hold.
3. **A second parcel with a shipped one's id can't be taken in.** If it weighs the same and has the same details, as a replacement might, its `weigh` is dropped with no word, and `status` doesn't show it. Otherwise it's rejected as `already in a box`.
4. **A supplier who keeps slipping can cost more than the wait saves.** An announcement was put off by 20 days, five times. After 100 days, and over 140.00 of storage, `a` was still waiting "to save 95.00 for 33.00 of storage". Only a longest wait or a ship-by date stops this.
5. **A wrong clock on the worker's machine takes away the time to object, and is billed.** A parcel was weighed while the clock was a year behind. Two minutes after the clock was put right, the parcel had shipped unapproved, with 543.00 of storage.
6. **The gateway has 10 s to answer, which README.md doesn't say.** One that took 12 s over every answer booked the box, and after five offers it was still unconfirmed and unlisted. While one service hung on 40 boxes, another client's box by another service waited 48 s for its turn.
7. **The demo's own tables can cost 6% too much.** 42 parcels went as 29 and 13 for 2,834.00. Two boxes of 21 cost 2,666.00.
8. **`status` goes by a terms.json that the worker hasn't read.** After I added a country for a stuck parcel, it said `ready to go by air`, but the running worker never packed it. Nothing said to restart.
9. **A parcel that's moved to its right client leaves the wrong one's notice in `notices/`.** An objection names no client, so one from the first client then disputed the second's parcel.
10. **Deleting `rejected/` stops the worker at the next bad message.** The error says that the message's file in `inbox/` is missing, and doesn't name the folder.
