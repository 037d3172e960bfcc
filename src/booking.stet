// Books each packed box, in a task of its own. A box stays sealed until its carrier says yes or no,
// or the agent cancels it, since regrouping one that may be booked could ship its parcels twice.
import backoff
import error
import queue
import semaphore
import tasks
import ./gateway { Answer, Gateway }
import ./ledger { Ledger }
import ./warehouse { Event, Shipment }

const calls_at_once = 8
const first_retry = 2s
const longest_retry = 5m

shared port Calls = semaphore.Semaphore

pub fn run(carriers: Gateway) {
  with Calls = semaphore.Semaphore.new(calls_at_once) {
    queue.Queue<(Int, Shipment)>.new(calls_at_once).feed_workers(
      max_tasks: tasks.unlimited,
      start => {
        var newest = 0
        while ledger.changed.wait_for_item(() => Ledger.pending_after(newest)) is :ok(pending) {
          newest = pending.0
          if not start(pending) { break }
        }
      },
      ((number, shipment)) => book_until_answered(carriers, number, shipment),
    )
  }
}

fn book_until_answered(carriers: Gateway, number: Int, shipment: Shipment) {
  // Every attempt is for this same box and key, and all that's recorded is the gateway's answer.
  claim before Gateway.book(_, offered_as, offered) {
    offered_as == number and identical(offered, shipment)
  }

  // A box isn't offered while one of its parcels is disputed, or once it's canceled.
  claim before Gateway.book(_, _, _) { last Ledger.may_offer(number) returned true }

  claim before Ledger.record(event) {
    match event {
      :booked(box, tracking) => box == number and last Gateway.book returned Answer.booked(tracking)
      :refused(box, refusal) => box == number and last Gateway.book returned Answer.refused(refusal)
      else => false
    }
  }

  var failures = 0
  while not try_to_book(carriers, number, shipment) {
    failures += 1
    if tasks.sleep(backoff.delay_after(failures, first_retry, longest_retry)) is not :woke {
      return
    }
  }
}

// Returns true once the box has an answer or is canceled.
fn try_to_book(carriers: Gateway, number: Int, shipment: Shipment) -> Bool {
  answer = offer_once_undisputed(carriers, number, shipment) catch e {
    if not Ledger.has_box(number) { return true }
    if not tasks.is_canceled() {
      Log.line("box {number} isn't confirmed, so trying again: {e}")
    }

    return false
  }

  record_answer(number, answer) catch _ {}  // `ledger.watch_disk` stops the worker.
  true
}

// A box that's held back waits without a permit, and may be disputed while it waits for one.
fn offer_once_undisputed(carriers: Gateway, number: Int, shipment: Shipment) -> Answer {
  while ledger.inbox_read.wait_until(() => Ledger.may_offer(number) or not Ledger.has_box(number)) {
    if not Ledger.has_box(number) { fail error.other("the box is canceled") }
    answer = semaphore.with_permit(Calls, () => {
      if Ledger.may_offer(number) { some(carriers.book(number, shipment)) } else { none }
    })

    if answer is some(given) { return given }
  }

  fail error.other("the worker is stopping")
}

// The ledger turns an answer down only if the box was canceled while its carrier considered it.
fn record_answer(number: Int, answer: Answer) {
  match answer {
    :booked(tracking) => if Ledger.record(:booked(number, tracking)) is none {
      Log.line("box {number} is booked as {tracking}")
    } else {
      Log.line("box {number} is canceled, so have its carrier void the late booking {tracking}")
    }
    :refused(refusal) => if Ledger.record(:refused(number, refusal)) is none {
      Log.line("box {number} was refused, so regrouping it: {refusal.reason}")
    }
  }
}
