import random { Rng }
import ./messages { About, Cancellation, Objection }

// A folder that others write to. A listing shows every file that was there when it began, and any
// of those that come while it's being made.
type BusyFolder {
  rng: Rng,
  files: List<Letter>,  // in the order that they come
  arrived: Size = 0,
  taken: List<Text> = [],
}

fn BusyFolder.list(edit self) -> List<Letter> {
  certain = @arrived
  @arrived = min(@arrived + @rng.below(5), @files.size)
  var shown = List<Letter>()
  for at in 0..@arrived {
    if at < certain or @rng.below(2) == 0 { shown.push(@files[at]) }
  }

  shown.filter(file => not @taken.has(file.name))
}

// Whatever its time, a file that was there beforehand is in the batch.
fn BusyFolder.take_batch(edit self) {
  waiting = @files[..@arrived].map(file => file.name)
  batch = next_batch(() => @list())
  @taken.extend(batch.map(letter => letter.name))
  expect waiting.all(name => @taken.count(each => each == name) == 1)
}

// The writers' clocks tick slowly, and some are wrong.
fn draw_files(edit rng: Rng, count: Size) -> List<Letter> {
  kinds: [Message] = [
    :cancel(Cancellation { box: 1 }),
    :settle(About { parcel: "a" }),
    :object(Objection { parcel: "a" }),
  ]
  List.filled_by(count, at => Letter {
    name: "{rng.below(3)}-{at}",
    written: FileTime.from_seconds(at / 3 + [0, 0, 0, -2, 2, 1_000_000][rng.below(6)]),
    message: kinds[rng.below(3)],
  })
}

test "no file is taken before an older one that was there first, whatever a listing misses" (
  seed: u64,
) {
  var rng = random.new(seed)
  files = draw_files(edit rng, 30)
  var folder = BusyFolder { rng, files }
  while folder.taken.size < files.size { folder.take_batch() }
  turns = files.map(file => folder.taken.find(file.name) else panic("every file is taken"))
  for at, file in files {
    for earlier in 0..at {
      if files[earlier].place() < file.place() { expect turns[earlier] < turns[at] }
    }
  }
}

test "a file that's dated in the future waits neither for its time nor for the writers to pause" (
  seed: u64,
) {
  var rng = random.new(seed)
  future = Letter { name: "future", written: FileTime.from_seconds(9_000_000), message: none }
  files = [future] + draw_files(edit rng, 200)
  var folder = BusyFolder { rng, files, arrived: 1 }
  folder.take_batch()
  expect folder.taken.has("future") and folder.arrived < 100
}
