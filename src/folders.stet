// The layout of a warehouse's folder.
import io

pub table Place | folder_name: Str {
  inbox         | "inbox"
  photos        | "photos"
  rejected      | "rejected"
  notices       | "notices"
  packing_lists | "packing-lists"
  journal       | "journal"
}

pub data Folders { top: Path }

pub fn Folders.create(self) {
  for place in Place.all { io.make_folders(@of(place)) }
}

pub fn Folders.of(self, place: Place) -> Path { "{@top}/{place.folder_name}" }
pub fn Folders.file(self, place: Place, name: Str) -> Path { "{@of(place)}/{name}" }
pub fn Folders.terms(self) -> Path { "{@top}/terms.json" }
pub fn Folders.rejection_log(self) -> Path { "{@top}/rejected.log" }
