// The part of a workbook's and a key's HTML that's a saved format. To keep lessons, a run reads the
// pages that an earlier one wrote, perhaps with an earlier version of the program.
//
// So the three markers below can't change. Nor may anything come between two lessons, or between
// the last one and `lessons_end`. The rest of the layout is in pages.stet, and is free to change.
import markup

const lesson_start: Html = "<section class='lesson'>"
const lessons_end: Html = "</main>"
const stopgap_start: Html = "<main class='stopgap'>"

pub fn lesson(contents: Html) -> Html { "{lesson_start}{contents}</section>\n" }

pub fn workbook(lessons: Html) -> Html { "<main class='workbook'>\n{lessons}{lessons_end}" }

pub fn key(note: Html, lessons: Html) -> Html { "<main>{note}\n{lessons}{lessons_end}" }

// A key that only has the kept lessons.
pub fn stopgap(note: Html, lessons: Html) -> Html {
  "{stopgap_start}{note}\n{lessons}{lessons_end}"
}

pub fn is_stopgap(page: [u8]) -> Bool { page.contains(stopgap_start.text()) }

// Takes a workbook or a key apart again. The tutor's text is escaped, so it has no markers.
pub fn lessons_in(page: [u8]) -> List<Text> {
  html = page.utf8_lossy()
  start = lesson_start.text()
  html.cut_text(lessons_end.text()).0.split_text(start).map(rest => start + rest)[1..]
}
