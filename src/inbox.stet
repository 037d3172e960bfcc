// Takes the messages in the inbox, oldest first. A file is removed only once all of its work is
// done, so after a crash it's simply taken again.
import io
import json
import printf { replace_control_chars }
import system { FileTime }
import tasks
import ./documents
import ./folders { Folders }
import ./ledger { Ledger }
import ./messages { Message }
import ./terms { Terms }

const poll_interval = 1s

// A file that can't be parsed is given this long, in case it's still being written.
const writing_time = 5s

// A file as it was when the inbox was listed. `message` is none if it couldn't be read as one.
data Letter { name: Text, written: FileTime, message: Message? }

data Rejection { reason: Text }
data StillBeingWritten {}

pub fn watch(layout: Folders, agreed: Terms) {
  // The last run may have stopped between a weighing and its notice, and the message may be gone.
  for id in Ledger.awaiting_notice() { notify(id, layout, agreed) }
  loop {
    take_all(layout, agreed)
    if tasks.sleep(poll_interval) is not :woke { return }
  }
}

fn take_all(layout: Folders, agreed: Terms) {
  // The inbox counts as read only up to a time from before it was listed.
  claim before letters(_) { Clock.now called }
  claim before Ledger.mark_inbox_read(until, _) {
    letters returned _ and Clock.now.calls.first() is some(first) and first.result == until
  }

  claim before deliver(_, _, _, _) { not Ledger.mark_inbox_read called }

  listed_at = Clock.now()
  for letter in next_batch(() => letters(layout)) {
    // Listing again here would let a stream of bad messages keep the batch from ever ending.
    while not try_to_take(letter, listed_at, layout, agreed) {
      if tasks.sleep(poll_interval) is not :woke { return }
    }
  }

  finish_batch(listed_at, layout)
}

// Objections may have come while the batch was being taken. They wait their turn, but their parcels
// go no further meanwhile. Waiting for an empty inbox instead would let any stream of messages stop
// every box.
fn finish_batch(listed_at: Moment, layout: Folders) {
  claim before Ledger.mark_inbox_read(_, objected) {
    last letters returned waiting and every letter in waiting {
      if letter.message is some(:object(objection)) { objected.has(objection.parcel) }
    }
  }

  // A box is released only on a listing that began after it was booked.
  claim before Ledger.unreleased() { not letters called }
  claim before Ledger.record(event) {
    event is :released(number)
      and (last Ledger.unreleased returned booked and booked.has(number))
      and Ledger.mark_inbox_read called
  }

  booked = Ledger.unreleased()
  var objected = Set<Text>()
  for letter in letters(layout) {
    if letter.message is some(:object(objection)) { objected.add(objection.parcel) }
  }

  Ledger.mark_inbox_read(listed_at, objected)

  // The ledger turns down those that are held back or objected to.
  for number in booked.sorted() { _ = Ledger.record(:released(number)) }
}

// Delivers or rejects a letter, or returns false if it may still be being written.
fn try_to_take(letter: Letter, listed_at: Moment, layout: Folders, agreed: Terms) -> Bool {
  deliver(letter, listed_at, layout, agreed) catch e {
    match e {
      StillBeingWritten(_) => return false
      Rejection(rejection) => reject(letter, rejection.reason, layout)
      else => fail e
    }
  }

  true
}

// The letters to take next, in order. A listing can show one file that came while it was being
// made, and miss an earlier one. The next listing has that, so whatever it adds ahead of the last
// letter is taken too, and is checked in the same way. Each round reaches less far, so a steady
// stream of messages can't keep this going.
fn next_batch<E>(list: fn() -> List<Letter> fails E) -> List<Letter> {
  var batch = Map<Text, Letter>(), added = list()
  while added.map(letter => letter.place()).max() is some(last) {
    for letter in added { batch[letter.name] = letter }
    added = list().filter(letter => letter.place() < last and not batch.has(letter.name))
  }

  batch.values().sorted_by(letter => letter.place())
}

fn letters(layout: Folders) -> List<Letter> {
  io.list(layout.of(:inbox))
    .filter(entry => entry.stat.kind == :file and not is_temporary(entry.name))
    .map(entry => Letter {
      name: entry.name,
      written: entry.stat.modified,
      message: peek(entry.name, layout),
    })
}

// `deliver` reads the file again when its turn comes, and deals with whatever is wrong with it.
fn peek(name: Str, layout: Folders) -> Message? {
  contents = io.read(layout.file(:inbox, name)) catch e {
    if e.reason is :missing | :denied { return none }
    fail e
  }

  some(json.decode<Message>(contents)) catch _ { none }
}

// Files that are written in quick succession can have the same time. Then a `cancel` has to open
// its box before its parcels are dealt with, and nothing may undo an objection.
fn Letter.place(self) -> (FileTime, Int, Text) {
  rank = match @message {
    some(:cancel(_)) => 0
    some(:object(_)) => 2
    else => 1
  }

  (@written, rank, @name)
}

fn is_temporary(name: Str) -> Bool { name.starts_with(".") or name.ends_with("~") }

fn is_recent(moment: Moment, now: Moment) -> Bool {
  now - writing_time < moment < now + writing_time
}

fn deliver(letter: Letter, listed_at: Moment, layout: Folders, agreed: Terms) {
  // A message is removed only after the ledger has accepted and saved it.
  claim before io.remove(_, _) { Ledger.record returned none }

  file = layout.file(:inbox, letter.name)
  contents = io.read(file) catch e {
    if e.reason is :missing { return }
    if e.reason is :denied { fail Rejection { reason: "the worker may not read it" } }
    fail e
  }

  now = Clock.now()
  written = letter.written.moment()
  message = json.decode<Message>(contents) catch e {
    if is_recent(written, now) and is_recent(listed_at, now) { fail StillBeingWritten {} }
    fail Rejection { reason: "{e}" }
  }

  if message is :weigh(weighing) and not has_photo(weighing.photo, layout) {
    fail Rejection { reason: "its photo isn't in photos/" }
  }

  // An objection counts from when it was written, so a stopped worker can't make it late. The rest
  // count from now, so a bench with a wrong clock can't run up a client's storage fees.
  at = if message is :object(_) { min(written, now) } else { now }
  if Ledger.record(:received(at, message)) is some(problem) {
    fail Rejection { reason: problem.message }
  }

  if message is :weigh(weighing) { notify(weighing.parcel, layout, agreed) }
  io.remove(file)
}

fn has_photo(name: Str, layout: Folders) -> Bool {
  found = io.stat(layout.file(:photos, name)) catch e {
    if e.reason is :invalid | :denied { return false }
    fail e
  }

  found is some(photo) and photo.kind == :file and photo.size > 0
}

// The time to object starts only once the notice is on disk.
fn notify(id: Str, layout: Folders, agreed: Terms) {
  claim before Ledger.record(event) {
    io.save returned _
      and event is :notified(_, end)
      and any Clock.now() returned now { end == now + 1h * agreed.objection_hours }
  }

  held = Ledger.stored(id) else panic("only this task removes parcels")
  if held.object_by is not none { return }
  object_by = Clock.now() + agreed.objection_time()
  name = "{held.parcel.client}.{id}.txt"
  io.save(layout.file(:notices, name), documents.notice(held, object_by))
  ledger.record_own(:notified(id, object_by))
}

fn reject(letter: Letter, reason: Str, layout: Folders) {
  line = replace_control_chars("{letter.name}: {reason}")
  io.append_lines(layout.rejection_log(), "{documents.minute(Clock.now())} {line}\n")
  io.rename(layout.file(:inbox, letter.name), layout.file(:rejected, letter.name))
  Log.line("rejected {system.unquoted_line(line)}")
}
