// What a run saves of a group's lessons, so that a later one can keep them.
//
// A new record is pending until its workbook and key are saved. If the run is cut short, the
// workbook that's there settles which of the two records is in force.
import bytes { Bytes }
import sha256
import ./built_lesson { BuiltLesson }
import ./page_format

data Record { lessons: List<BuiltLesson> }
Record is Bytes { is_saved = true }

const checksum_size = 32

pub fn encode(lessons: [BuiltLesson]) -> List<u8> {
  contents = bytes.encode(Record { lessons })
  concat([sha256.sha256(contents), contents])
}

// Returns none if the record is damaged.
fn decode(saved: [u8]) -> List<BuiltLesson>? {
  contents = try saved.slice(checksum_size, saved.size)
  if not saved.starts_with(sha256.sha256(contents)) { return none }
  (try bytes.try_decode<Record>(contents)).lessons
}

// Whether the run that left this record got as far as saving its workbook.
pub fn is_in_force(pending: [u8], workbook: [u8]?) -> Bool {
  (some(lessons), some(page)) = (decode(pending), workbook) else return false
  page_format.lessons_in(page) == lessons.map(lesson => lesson.page)
}

// A group's files in the output folder. One that isn't there is none.
pub data Found { record: List<u8>?, pending: List<u8>?, workbook: List<u8>?, key: List<u8>? }

pub table Trouble | message: Str {
  not_built       | "the output folder has no record of an earlier build with that many"
  damaged         | "what was saved of them is damaged"
  edited_workbook | "they've changed in the workbook. Restore it, or remove it to have it made again"
  edited_key      | "they've changed in the key. Restore it, or remove it to have it made again"
  lost_workbook   | "the last run was cut short, and only the missing workbook shows how far it got"
}

// Returns the first lessons, just as they stand in the workbook and the key.
pub fn first_lessons(found: Found, count: Size) -> List<BuiltLesson> {
  claim if succeeds { result.size == count }
  claim if succeeds and found.workbook is some(workbook) {
    page_format.lessons_in(workbook).first_items(count) == result.map(lesson => lesson.page)
  }

  claim if succeeds and found.key is some(key) and not page_format.is_stopgap(key) {
    page_format.lessons_in(key).first_items(count) == result.map(lesson => lesson.key)
  }

  is_pending_in_force = found.pending is some(pending) and is_in_force(pending, found.workbook)
  saved =
    (if is_pending_in_force { found.pending } else { found.record }) else fail Trouble.not_built
  var lessons = decode(saved) else fail Trouble.damaged
  if lessons.size < count { fail Trouble.not_built }
  lessons.truncate(count)

  if found.workbook is some(workbook) {
    if not starts_with(workbook, lessons.map(lesson => lesson.page)) {
      fail Trouble.edited_workbook
    }
  } else if found.pending is some(pending) {
    others = decode(pending) else fail Trouble.damaged
    if others.first_items(count) != lessons { fail Trouble.lost_workbook }
  }

  if found.key is some(key) {
    // More lessons may have been handed out since a run left its stopgap.
    shown = if page_format.is_stopgap(key) { page_format.lessons_in(key).size } else { count }
    if not starts_with(key, lessons.first_items(shown).map(lesson => lesson.key)) {
      fail Trouble.edited_key
    }
  }

  lessons
}

fn starts_with(page: [u8], lessons: [Text]) -> Bool {
  page_format.lessons_in(page).first_items(lessons.size) == lessons
}
