// Whether there's memory for what a client asks. Once three quarters of the limit is in use, the
// runtime stops any task that holds over an eighth of what's left below seven eighths. That would
// cut off whichever client came next, so large things are refused before it comes to that.
import runtime { Reservation }
import serving
import ./messages { max_report_size }

// The store itself would take 75%. What's left is for the connections, since a reviewer's reading
// is never refused: at 128 MB, 64 that each follow 1,000 papers and stall take 20 MB.
const percent_for_data = 65

// Editors have no quota of papers, so their cursors can grow without end. They count with the data.
const percent_for_data_and_cursors = 75

pub fn is_full() -> Bool { serving.lasts_past(percent_for_data, 0) }

pub fn has_room_for_cursors() -> Bool { not serving.lasts_past(percent_for_data_and_cursors, 0) }

// Sets room aside, unless all that's used and reserved would then pass 25/32 of the limit. There a
// task can still hold 1.5 MB of 128, which is enough to check the largest text.
fn reserve(bytes: Size) -> Reservation? {
  room = try runtime.reserve(bytes, is_lasting: false)
  limit = runtime.read(:memory_limit) else return room

  // The runtime itself goes up to 29/32.
  if runtime.reserve(limit / 8, is_lasting: false) is none { none } else { room }
}

pub fn reserve_for_upload() -> Reservation? { reserve(max_report_size) }

pub fn has_room_to_check_upload() -> Bool { reserve(0) is not none }

// Saving the largest text takes over 2 MB, which a task can only hold well below three quarters.
pub fn reserve_for_large_save() -> Reservation? { reserve(8 << 20) }
