// Locks the output folder, reads back what an earlier run saved there, and replaces it.
//
// A run may be cut short anywhere. Each file is written whole or not at all, so the order of the
// steps in `save` and `save_group` decides all that can be left. After any of them:
// - each workbook has its record, and each kept lesson has its answers
// - no key is beside another edition's workbook, nor the requests beside another run's
// - no more people can read a file than could read the one that it replaces
import file_details
import io
import ./built_lesson { BuiltLesson }
import ./course { Course }
import ./pages
import ./record
import ./requests
import ./workbook { Workbook }

// Other runs wait until the lock is dropped.
pub fn lock(folder: Path, may_create: Bool) -> io.Lock {
  if may_create { io.make_folders(folder) }
  io.lock("{folder}/")
}

pub fn read_back(folder: Path, group: Str) -> record.Found {
  files = GroupFiles(folder, group)
  record.Found {
    record: read_if_there(files.record.path),
    pending: read_if_there(files.record.pending),
    workbook: read_if_there(files.workbook),
    key: read_if_there(files.key.path),
  }
}

// `lessons` has all of each book's lessons. The folder has to be locked.
pub fn save(course: Course, books: [Workbook], lessons: [List<BuiltLesson>], folder: Path) {
  // 1. Refuse any group's links. Nothing has changed yet.
  files = books.map(book => GroupFiles(folder, book.group))
  for of_group in files { of_group.refuse_links() }

  // 2. Withdraw the old requests. This leaves the groups' old files, with no requests.
  sheet = Withdrawable(folder, "requests.csv", mode_file: "requests.mode")
  sheet.withdraw()

  // 3. Save each group in turn. Cut short, some have their new files and some their old ones.
  for at, book in books { save_group(course, book, lessons[at], files[at]) }

  // 4. Save the new requests, now that all the workbooks are those that they describe.
  sheet.save(requests.render(course, books))
}

fn save_group(course: Course, book: Workbook, lessons: [BuiltLesson], files: GroupFiles) {
  // 1. If an earlier run stopped after step 4 or 5, finish its record, since step 2 would overwrite
  // it. This leaves the old workbook with its record in the usual place.
  if read_if_there(files.record.pending) is some(left)
      and record.is_in_force(left, read_if_there(files.workbook)) {
    files.record.recover(left)
  }

  // 2. Save the new record as pending. The old one is still in force, since it fits the workbook.
  bound = pages.bind(course, book.group, lessons)
  files.record.save_pending(record.encode(lessons))

  // 3. Take the old key away. This leaves the old workbook with no key, or with a stopgap that has
  // just the kept lessons, which are the same in both editions.
  if book.kept.is_empty() {
    files.key.withdraw()
  } else {
    files.key.save(pages.stopgap_key(course, book.group, book.kept))
  }

  // 4. Replace the workbook, which puts the pending record in force. The key is as step 3 left it.
  io.save(files.workbook, bound.workbook)

  // 5. Save the new key. This leaves both pages finished, and their record still pending.
  files.key.save(bound.key)

  // 6. Put the pending record in the old one's place. The group is finished.
  io.rename(files.record.pending, files.record.path)
}

data GroupFiles { workbook: Path, key: Withdrawable, record: RecordFile }

fn GroupFiles.new(folder: Path, group: Str) -> GroupFiles {
  GroupFiles {
    workbook: "{folder}/{group}-workbook.html",
    key: Withdrawable(folder, "{group}-key.html", mode_file: "{group}-key.mode"),
    record: RecordFile {
      folder,
      path: "{folder}/{group}-lessons.dat",
      pending: "{folder}/{group}-lessons.new",
    },
  }
}

// A rename would put a file in a link's place, where more people might read it.
fn GroupFiles.refuse_links(self) {
  for file in [@workbook, @key.path, @key.mode_file, @record.path, @record.pending] {
    if is_link(file) {
      Log.line("workbooks: {file} is a link, which can't be replaced")
      fail io.error(file, :denied)
    }
  }
}

// A key or the requests, which may be missing for part of a run, or after one that's cut short.
// Meanwhile the empty `mode_file` holds its permissions.
data Withdrawable { folder: Path, path: Path, mode_file: Path }

fn Withdrawable.new(folder: Path, name: Str, mode_file: Str) -> Withdrawable {
  Withdrawable { folder, path: "{folder}/{name}", mode_file: "{folder}/{mode_file}" }
}

// There's no telling who could read through a link, so the file that replaces one is private.
fn Withdrawable.withdraw(self) {
  if is_link(@path) {
    io.save_private(@mode_file, [])
  } else if io.exists(@path) {
    write(@folder, @mode_file, [], like: @path, or_like: @mode_file)
  }

  io.remove(@path)
}

fn Withdrawable.save(self, contents: [u8]) {
  write(@folder, @path, contents, like: @path, or_like: @mode_file)
  io.remove(@mode_file)
}

// A group's record. `pending` is a whole new record, which waits there until its pages are saved.
data RecordFile { folder: Path, path: Path, pending: Path }

fn RecordFile.save_pending(self, contents: [u8]) {
  write(@folder, @pending, contents, like: @path, or_like: @pending)
}

// Makes what an earlier run left pending the record. This isn't a rename, since the record may have
// been made private after that run.
fn RecordFile.recover(self, left: [u8]) {
  write(@folder, @path, left, like: @path, or_like: @pending)
  io.remove(@pending)
}

// Writes `target` whole or not at all. From its first byte it has the permissions of `like`, or of
// `or_like` if that's missing. One draft serves all the files, since the folder is locked.
fn write(folder: Path, target: Path, contents: [u8], like: Path, or_like: Path) {
  draft: Path = "{folder}/.workbooks-draft"
  io.remove(draft, durable: false)
  io.stage(if io.exists(like) { like } else { or_like }, contents, at: draft)
  io.rename(draft, target)
}

fn is_link(file: Path) -> Bool { file_details.metadata(file, follow: false)?.kind == :link }

fn read_if_there(file: Path) -> List<u8>? {
  some(io.read(file)) catch io.Error { reason: :missing, .. } { none }
}
