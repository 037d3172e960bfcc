// Hands one letter's message to the ledger, or rejects it. A file is removed only once all of its
// work is done, so after a crash it's simply taken again.
import io
import json
import printf { replace_control_chars }
import system
import ./documents
import ./folders { Folders }
import ./ledger { Ledger }
import ./letters { Letter }
import ./messages { Message }
import ./notices
import ./terms { Terms }

// A file that can't be parsed is given this long, in case it's still being written.
const writing_time = 5s

data Rejection { reason: Text }
data StillBeingWritten {}

// Delivers or rejects a letter, or returns false if it may still be being written.
pub fn try_to_take(letter: Letter, listed_at: Moment, layout: Folders, agreed: Terms) -> Bool {
  deliver(letter, listed_at, layout, agreed) catch e {
    match e {
      StillBeingWritten(_) => return false
      Rejection(rejection) => reject(letter, rejection.reason, layout)
      else => fail e
    }
  }

  true
}

fn deliver(letter: Letter, listed_at: Moment, layout: Folders, agreed: Terms) {
  // A message is removed only after the ledger has accepted and saved it.
  claim before io.remove(_, _) { Ledger.record returned none }

  file = layout.file(:inbox, letter.name)
  contents = io.read(file) catch e {
    if e.reason is :missing { return }
    if e.reason is :denied { fail Rejection { reason: "the worker may not read it" } }
    fail e
  }

  now = Clock.now()
  written = letter.written.moment()
  message = json.decode<Message>(contents) catch e {
    if is_recent(written, now) and is_recent(listed_at, now) { fail StillBeingWritten {} }
    fail Rejection { reason: "{e}" }
  }

  if message is :weigh(weighing) and not has_photo(weighing.photo, layout) {
    fail Rejection { reason: "its photo isn't in photos/" }
  }

  // An objection counts from when it was written, so a stopped worker can't make it late. The rest
  // count from now, so a bench with a wrong clock can't run up a client's storage fees.
  at = if message is :object(_) { min(written, now) } else { now }
  if Ledger.record(:received(at, message)) is some(problem) {
    fail Rejection { reason: problem.message }
  }

  if message is :weigh(weighing) { notices.notify(weighing.parcel, layout, agreed) }
  io.remove(file)
}

fn is_recent(moment: Moment, now: Moment) -> Bool {
  now - writing_time < moment < now + writing_time
}

fn has_photo(name: Str, layout: Folders) -> Bool {
  found = io.stat(layout.file(:photos, name)) catch e {
    if e.reason is :invalid | :denied { return false }
    fail e
  }

  found is some(photo) and photo.kind == :file and photo.size > 0
}

fn reject(letter: Letter, reason: Str, layout: Folders) {
  line = replace_control_chars("{letter.name}: {reason}")
  io.append_lines(layout.rejection_log(), "{documents.minute(Clock.now())} {line}\n")
  io.rename(layout.file(:inbox, letter.name), layout.file(:rejected, letter.name))
  Log.line("rejected {system.unquoted_line(line)}")
}
