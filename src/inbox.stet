// The task that reads the inbox. About once a second it
// 1. lists the waiting files in the order that they're to be taken (letters.stet),
// 2. delivers or rejects each (delivery.stet), with a notice for a weighing (notices.stet), and
// 3. looks again for objections, and releases the booked boxes that have none (release.stet).
import tasks
import ./delivery
import ./folders { Folders }
import ./ledger { Ledger }
import ./letters
import ./notices
import ./release
import ./terms { Terms }

const poll_interval = 1s

pub fn watch(layout: Folders, agreed: Terms) {
  notices.write_missing(layout, agreed)
  loop {
    take_all(layout, agreed)
    if tasks.sleep(poll_interval) is not :woke { return }
  }
}

fn take_all(layout: Folders, agreed: Terms) {
  // The inbox counts as read only up to a time from before it was listed.
  claim before letters.list(_) { Clock.now called }
  claim before Ledger.mark_inbox_read(until, _) {
    letters.list returned _ and Clock.now.calls.first() is some(first) and first.result == until
  }

  claim before delivery.try_to_take(_, _, _, _) { not Ledger.mark_inbox_read called }

  listed_at = Clock.now()
  for letter in letters.next_batch(() => letters.list(layout)) {
    // Listing again here would let a stream of bad messages keep the batch from ever ending.
    while not delivery.try_to_take(letter, listed_at, layout, agreed) {
      if tasks.sleep(poll_interval) is not :woke { return }
    }
  }

  release.look_and_release(listed_at, layout)
}
