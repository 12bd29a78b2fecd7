// All that the server refuses for lack of memory, and when.
//
// Once 75% of the limit is in use, the runtime stops any task that holds much, and allows each less
// as memory gets shorter. That would cut off whichever client came next, so things are refused with
// `try_later` before it comes to that. The three limits here are percentages of the memory limit.
import runtime { Reservation }
import serving
import server/slots
import ./messages { max_report_size }
import ./rejection { Rejection }

// The store itself would take 75%. What's left is for the connections, since a reviewer's reading
// is never refused: at 128 MB, 64 that each follow 1,000 papers and stall take 20 MB.
const percent_for_data = 65

// Editors have no quota of papers, so what they follow can grow without end. It counts as data.
const percent_for_following = 75

// This one counts all that's used or reserved. At that point a task can still hold 1.5 MB of 128,
// which is enough to check the largest text.
const percent_for_large_texts = 78.125

// Every connection has room for this much, however full the server is.
const papers_followed_when_full = 100
const max_small_text_size = 16 << 10

// Saving the largest text takes over 2 MB, which a task can only hold well below 75%.
const room_to_save_large_text = 8 << 20

// ## Following

// Whether an editor's connection that follows that many papers may follow another.
pub fn has_room_to_follow(followed: Size) -> Bool {
  followed < papers_followed_when_full or not serving.lasts_past(percent_for_following, 0)
}

// ## Reports and letters
//
// A large one needs room three times: as it arrives, when its turn comes to be checked, and while
// it's saved.

// A text that's arriving. It's dropped if it becomes large when there's no room for it.
pub type HeldText = small(List<u8>) | large(List<u8>, Reservation) | dropped

pub fn HeldText.extend(edit self, bytes: [u8]) {
  match edit self {
    :small(text) if text.size + bytes.size > max_small_text_size => self = enlarge(text, bytes)
    :small(text) | :large(text, _) => text.extend(bytes)
    :dropped => {}
  }
}

fn enlarge(start: [u8], rest: [u8]) -> HeldText {
  room = reserve_for_large_text(max_report_size) else return :dropped
  var text = List<u8>()
  text.reserve(max_report_size + 1)  // Growing would take twice as much.
  text.extend(start)
  text.extend(rest)
  :large(text, room)
}

// Passes the text to `command`, or refuses if memory is short. Checking and saving a text makes
// several copies of it, so large ones take turns. A turn never waits for a client.
pub fn HeldText.run<R: Owned, E>(self, command: fn([u8]) -> R fails E | Rejection) -> R {
  match self {
    :small(text) => command(text)
    :dropped => fail Rejection.try_later
    :large(text, _) => slots.run_when_free("large texts", () => 1, forever, () => {
      if reserve_for_large_text(0) is none { fail Rejection.try_later }
      command(text)
    }) else fail Rejection.try_later
  }
}

fn reserve_for_large_text(bytes: Size) -> Reservation? {
  room = try runtime.reserve(bytes, is_lasting: false)
  if is_use_within(percent_for_large_texts) { room } else { none }
}

// Whether all that's used or reserved is within that percentage. None of the runtime's readings
// counts reservations, so this asks whether the gap between there and the runtime's own ceiling
// is free.
fn is_use_within(percent: F64) -> Bool {
  limit = runtime.read(:memory_limit) else return true
  allowed = (F64(limit) * percent / 100.0).to_int() else panic("it's less than the limit")
  runtime.reserve(serving.Split.cut.of(limit) - allowed, is_lasting: false) is not none
}

// ## Saving

// Whether a change may add to the data. Keep this until the change has been saved.
pub type RoomToSave { pub readonly may_add: Bool, reservation: Reservation? }

// `text_size` is the size of any report or letter in the change.
pub fn room_to_save(text_size: Size) -> RoomToSave {
  is_large = text_size > max_small_text_size
  reservation = if is_large { reserve_for_large_text(room_to_save_large_text) } else { none }
  is_short = serving.lasts_past(percent_for_data, 0) or (is_large and reservation is none)
  RoomToSave { may_add: not is_short, reservation }
}
