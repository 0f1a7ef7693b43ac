// What the readers of the tutor's files have in common.
import unicode

pub const outline_file = "outline.txt"

// Something for the tutor to correct. It has no line if it's about the whole file.
pub data Problem { file: Text, line: Int?, message: Text }

pub fn Problem.describe(self) -> Text {
  if @line is some(line) { "{@file}:{line}: {@message}" } else { "{@file}: {@message}" }
}

// Puts typed text in one form, so that it matches however its accents and spaces were typed.
pub fn tidy(text: Str) -> Text {
  normal = unicode.nfc(text)
  unicode.words(normal).join(" ")
}

// Splits a list at its commas, including those of Chinese, Japanese and Arabic.
pub fn split_list(text: Str) -> List<Text> {
  unicode
    .split_where(text, c => c is ',' | '，' | '、' | '،')
    .map(item => tidy(item))
    .filter(item => not item.is_empty())
}

expect tidy("  Tu\u{308}r \t zu\n") == "Tür zu"
expect split_list("ich,  Guten Tag ,, 我、你,") == ["ich", "Guten Tag", "我", "你"]
