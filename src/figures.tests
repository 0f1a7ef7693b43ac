import ./input { BadSentence }
import ./tagging { german, parse, tags, tiles, vocabulary_of }

test "a figure keeps its minus sign, and is read as if it were bracketed with it" {
  sign = each("-", "–", "\u{2010}", "\u{2011}", "﹣", "－", "−", "-\u{2060}")
  for figure in ["8", "0,5", "10-12", "20%", "８", "٨", "€5", ".5"] {
    for before in ["", "zu ", "zu (", "zu – ", "zu -", "zu \u{200e}", "[是]", "Nr. ", "3 "] {
      for after in ["", ".", ") zu", "[是]"] {
        sentence = "{before}{sign}{figure}{after}"
        expect tiles(sentence).has("{sign}{figure}")
        expect parse(sentence, german()) == parse("{before}[{sign}{figure}]{after}", german())
      }
    }
  }
}

test "a figure keeps its decimal point, wherever its brackets start" {
  figure = each("", "-", "–") + each(".", ".\u{200e}") + each("5", "25%", "５", "٥", "5-.7")
  for before in ["", "zu ", "zu (", "zu – ", "zu. ", "zu ... ", "[zu],", "[zu ]", "Nr. ", "3 "] {
    for after in ["", ".", ") zu", " Sie", "[是]"] {
      sentence = "{before}{figure}{after}"
      expect tiles(sentence).has(figure)
      for (at, _) in unicode.char_indices(figure) {
        if figure[..at].char_list().any(unicode.is_digit) { break }
        expect parse("{before}{figure[..at]}[{figure[at..]}]{after}", german())
          == parse(sentence, german())
      }
    }
  }
}

test "a figure's sign may stand outside its brackets" {
  sign = each("-", "–")
  expect tiles("zu {sign}[8].") == ["zu", "{sign}8"]
  expect tags("zu ({sign}[8=der])") == "zu=zu {sign}8=der"
}

test tiles {
  "zu - 8"          => ["zu", "8"]
  "– 8 zu"          => ["8", "zu"]
  "zu —8"           => ["zu", "8"]
  "-zu –Anna"       => ["zu", "Anna"]
  "-(8) 8,- -€"     => ["8", "8", "€"]
  "10-12 10–12"     => ["10-12", "10–12"]
  "10 - 12"         => ["10", "12"]
  "[10]-12 1-[2]"   => ["10", "12", "1", "2"]
  "[10]–[12] [-8]"  => ["10", "12", "-8"]
  "[zu].5 zu.[5]"   => ["zu", "5", "zu", "5"]
  "[zu]\u{200e}.5"  => ["zu", "5"]
  "Nr.[5] [1].5"    => ["Nr.", "5", "1", "5"]
  "zu ...5 ..5 . 5" => ["zu", "5", "5", "5"]
  "zu .€5 .zu"      => ["zu", "€5", "zu"]
  "[1]-.5 .5-[.7]"  => ["1", ".5", ".5", ".7"]
}

test "a figure with a sign or a point is another word than the one without" {
  listed = vocabulary_of("-1, 8, 5°C")
  expect parse("-1 -8 .8 8", listed).flat_map(piece => piece.words()) == ["-1", "8"]
  expect parse("-5°C", listed) fails BadSentence {
    message: "\"-5°C\" isn't in the word list or among the names",
  }
}

test "the figures that README.md gives as limits are only whole in brackets" {
  for (figure, cut_up) in [
    ("-½", "½"),
    ("-€ 5", "€|5"),
    ("5 ‰", "5"),
    ("50％", "50"),
    ("٥٠٪", "٥٠"),
    ("10 000", "10|000"),
    ("10 %–12 %", "10|%–12|%"),
  ] {
    expect tiles(figure).join("|") == cut_up and tiles("[{figure}]") == [figure]
  }

  expect tiles("[10%]-[12%]") == ["10%", "-12%"] and tiles("[10%-12%]") == ["10%-12%"]
}
