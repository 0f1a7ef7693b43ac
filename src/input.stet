// What the readers of the tutor's files have in common.
import csv
import unicode

pub const outline_file = "outline.txt"
pub const words_file = "words.csv"
pub const sentences_file = "sentences.csv"

// Something for the tutor to correct. It has no line if it's about the whole file.
pub data Problem { file: Text, line: Int?, message: Text }

pub fn Problem.describe(self) -> Text {
  if @line is some(line) { "{@file}:{line}: {@message}" } else { "{@file}: {@message}" }
}

// Why a sentence has to be left out of the bank.
pub data BadSentence { message: Text }

// Puts typed text in one form, so that it matches however its accents and spaces were typed.
pub fn tidy(text: Str) -> Text {
  normal = unicode.nfc(text)
  unicode.words(normal).join(" ")
}

// This includes the commas of Chinese, Japanese and Arabic.
pub fn is_comma(c: Char) -> Bool { c is ',' | '，' | '、' | '،' }

pub fn split_list(text: Str) -> List<Text> {
  unicode.split_where(text, is_comma).map(item => tidy(item)).filter(item => not item.is_empty())
}

// The cells of a spreadsheet's row, in the order that they were asked for.
pub data Row { line: Int, cells: List<Text> }

// Reads the named columns of a CSV file, and ignores any others. Empty rows are skipped.
pub fn read_rows(file: Str, text: Str, columns: [Str]) -> List<Row> {
  var rows = List<Row>()
  {
    var reader = csv.named_reader(text, csv.guess_separator(text))
    reader.rename_columns(name => tidy(name).lower_ascii())
    positions = columns.map(
      column => reader.names.find_where(name => name == column)
        else fail Problem { file, line: 1, message: "needs a column called `{column}`" }
    )
    while reader.next() {
      cells = positions.map(position => tidy(reader.row[position]))
      if cells.any(cell => not cell.is_empty()) { rows.push(Row { line: reader.line, cells }) }
    }
  } catch csv.ParseError(e) {
    fail Problem { file, line: e.line, message: "{e.kind.message()}" }
  }

  rows
}

expect tidy("  Tu\u{308}r \t zu\n") == "Tür zu"
expect split_list("ich,  Guten Tag ,, 我、你,") == ["ich", "Guten Tag", "我", "你"]

test "finds the columns by name, whatever separates them" {
  text = "Note;Meaning; Word\n;I, me;ich\n;;\nx;you;du\n".replace(";", each(";", "\t", "|"))
  expect read_rows("f", text, ["word", "meaning"])
    == [Row { line: 2, cells: ["ich", "I, me"] }, Row { line: 4, cells: ["du", "you"] }]
}

test "refuses a table that lacks a column, or has a stray comma" {
  expect read_rows("f", each("", "meaning,note\n"), ["word"]) fails Problem {
    file: "f",
    line: 1,
    message: "needs a column called `word`",
  }

  expect read_rows("f", "word,meaning\ndu,you\nich,I, me\n", ["word"]) fails Problem { line: 3, .. }
}
