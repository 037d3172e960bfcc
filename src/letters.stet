// Lists the files in the inbox, and puts them in the order that they're to be taken: oldest first.
import io
import json
import system { FileTime }
import ./folders { Folders }
import ./messages { Message }

// A file as it was when the inbox was listed. `message` is none if it couldn't be read as one.
pub data Letter { name: Text, written: FileTime, message: Message? }

// The letters to take next, in order. A listing can show one file that came while it was being
// made, and miss an earlier one. The next listing has that, so whatever it adds ahead of the last
// letter is taken too, and is checked in the same way. Each round reaches less far, so a steady
// stream of messages can't keep this going.
pub fn next_batch<E>(list_inbox: fn() -> List<Letter> fails E) -> List<Letter> {
  var batch = Map<Text, Letter>(), added = list_inbox()
  while added.map(letter => letter.place()).max() is some(last) {
    for letter in added { batch[letter.name] = letter }
    added = list_inbox().filter(letter => letter.place() < last and not batch.has(letter.name))
  }

  batch.values().sorted_by(letter => letter.place())
}

// Files that are written in quick succession can have the same time. Then a `cancel` has to open
// its box before its parcels are dealt with, and nothing may undo an objection.
fn Letter.place(self) -> (FileTime, Int, Text) {
  rank = match @message {
    some(:cancel(_)) => 0
    some(:object(_)) => 2
    else => 1
  }

  (@written, rank, @name)
}

pub fn list(layout: Folders) -> List<Letter> {
  io.list(layout.of(:inbox))
    .filter(entry => entry.stat.kind == :file and not is_temporary(entry.name))
    .map(entry => Letter {
      name: entry.name,
      written: entry.stat.modified,
      message: peek(entry.name, layout),
    })
}

fn is_temporary(name: Str) -> Bool { name.starts_with(".") or name.ends_with("~") }

// The file is read again when it's delivered, which deals with whatever is wrong with it.
fn peek(name: Str, layout: Folders) -> Message? {
  contents = io.read(layout.file(:inbox, name)) catch e {
    if e.reason is :missing | :denied { return none }
    fail e
  }

  some(json.decode<Message>(contents)) catch _ { none }
}
