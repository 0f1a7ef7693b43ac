// Lays out a workbook and its key as HTML, for reading or printing. What a later run has to read
// back from them is in page_format.stet.
import codec
import markup
import sha256
import ./built_lesson { BuiltLesson }
import ./course { Course }
import ./direction { Direction }
import ./exercise { Exercise, questions_on }
import ./outline { Topic }
import ./page_format
import ./question { Question }
import ./selection { Need }
import ./workbook { Chapter, Workbook }

const style: Html = embed "style.html"

const key_note: Html = "<p>Other word orders and translations may be right too.</p>"

pub data Pages { workbook: Text, key: Text }

// The code of the language that's being learned, and the ways that it and the translations run.
data Languages { code: Text, learned: Direction, spoken: Direction }

fn Languages.new(course: Course) -> Languages {
  sentences = course.bank.sentences
  Languages {
    code: course.outline.language,
    learned: direction.of_language(sentences.map(sentence => sentence.text())),
    spoken: direction.of_language(sentences.map(sentence => sentence.translation)),
  }
}

// Returns all of the group's lessons, starting with the kept ones.
pub fn lay_out(course: Course, book: Workbook) -> List<BuiltLesson> {
  claim result.size == book.kept.size + book.chapters.size
  claim result[..book.kept.size] == book.kept

  languages = Languages(course)
  book.kept + book.chapters.map(chapter => lay_out_chapter(course, chapter, languages))
}

// The page and the key show the same code, so that a tutor can match a sheet with its answers.
fn lay_out_chapter(course: Course, chapter: Chapter, languages: Languages) -> BuiltLesson {
  title = if chapter.title.is_empty() { "" } else { ": {chapter.title}" }
  heading: Html = "<h2>Lesson {chapter.lesson + 1}{title}</h2>\n"
  page: Html = "{new_topics(course, chapter, languages)}{exercises_html(chapter, languages)}"
  answers = chapter.exercises.map(exercise => exercise_key(exercise, languages))
  due = chapter.needs.filter(need => need.purpose == :review)
  owed = chapter.targets.filter(need => need.purpose == :catch_up)
  key: Html = "{answers}{places("Reviews due", due, chapter)}{places("Catching up", owed, chapter)}"
  code = code_of(Html.join([heading, page, key]).text())
  BuiltLesson {
    page: lesson_html(heading, code, page).into_text(),
    key: lesson_html(heading, code, key).into_text(),
    needs: chapter.needs,
    questions: chapter.exercises.flat_map(
      exercise => exercise.questions.map(asked => built_lesson.asked(asked.card.sentence))
    ),
  }
}

// Both show the same edition, so that a tutor can tell which key goes with a printed workbook.
pub fn bind(course: Course, group: Str, lessons: [BuiltLesson]) -> Pages {
  sheets = joined(lessons.map(lesson => lesson.page))
  answers = joined(lessons.map(lesson => lesson.key))
  subtitle = "for {group}, edition {code_of(Html.join([sheets, answers]).text())}"
  Pages {
    workbook: document(course, "Workbook {subtitle}", page_format.workbook(sheets)),
    key: document(course, "Key {subtitle}", page_format.key(key_note, answers)),
  }
}

// Serves as the key while the workbook is replaced. Kept lessons are the same in both editions.
pub fn stopgap_key(course: Course, group: Str, kept: [BuiltLesson]) -> Text {
  answers = joined(kept.map(lesson => lesson.key))
  subtitle = "Key for {group}, with only the lessons that have been handed out"
  document(course, subtitle, page_format.stopgap(key_note, answers))
}

// A lesson's HTML was escaped when it was laid out. A kept one comes from the output folder, and
// whoever could plant markup there could edit the pages themselves.
fn joined(lessons: [Text]) -> Html { markup.any_html(lessons.join("")) }

fn code_of(html: Str) -> Text { codec.hex(sha256.sha256(html)).first_bytes(6) }

fn lesson_html(heading: Html, code: Str, body: Html) -> Html {
  page_format.lesson("{heading}<p class='code'>Lesson code {code}</p>\n{body}")
}

fn document(course: Course, subtitle: Str, body: Html) -> Text {
  page: Html = """
    <!doctype html>
    <html lang="en">
    <meta charset="utf-8">
    <meta name="viewport" content="width=device-width, initial-scale=1">
    <title>{course.outline.title}: {subtitle}</title>
    {style}
    <header><h1>{course.outline.title}</h1><p>{subtitle}</p></header>
    {body}
    </html>

    """
  page.into_text()
}

fn new_topics(course: Course, chapter: Chapter, languages: Languages) -> Html {
  var words = List<Html>(), grammar = List<Html>()
  for need in chapter.needs.filter(each_need => each_need.purpose == :practice) {
    match need.topic {
      :word(word) => words.push("<li>{definition(word, course.meaning(word), languages)}</li>\n")
      :grammar(point) => grammar.push("<li>{point}</li>\n")
    }
  }

  "{topic_list("New words", words)}{topic_list("New grammar", grammar)}"
}

fn topic_list(heading: Str, items: [Html]) -> Html {
  if items.is_empty() { "" } else { "<h3>{heading}</h3>\n<ul class='topics'>\n{items}</ul>\n" }
}

fn definition(word: Str, meaning: Str, languages: Languages) -> Html {
  word_dir = direction.of_text(word, languages.learned).name
  meaning_dir = direction.of_text(meaning, languages.spoken).name
  "<b lang='{languages.code}' dir='{word_dir}'>{word}</b> = <bdi dir='{meaning_dir}'>{meaning}</bdi>"
}

fn exercises_html(chapter: Chapter, languages: Languages) -> Html {
  if chapter.exercises.is_empty() { return "<h3>This lesson has no exercises.</h3>\n" }
  Html.join(chapter.exercises.map(exercise => exercise_html(exercise, languages)))
}

fn exercise_html(exercise: Exercise, languages: Languages) -> Html {
  questions = exercise.questions.map(asked => question_html(asked, languages))
  "<section class='exercise'><h3>{exercise.heading}</h3>\n<ol>\n{questions}</ol></section>\n"
}

// This mustn't show any text but what `printed` in exercise.stet has searched for gaps' answers.
fn question_html(asked: Question, languages: Languages) -> Html {
  sentence = asked.card.sentence.text()
  translation = asked.card.sentence.translation
  dir = direction.of_text(sentence, languages.learned)
  cue_dir = direction.of_text(translation, languages.spoken)
  cue: Html = "<p class='cue' dir='{cue_dir.name}'>{translation}</p>"
  line: Html = "<div class='line'></div>"
  var glosses = List<Html>()
  for gloss in asked.card.glosses {
    glosses.push("<p class='gloss'>{definition(gloss.word, gloss.meaning, languages)}</p>")
  }

  match asked.task {
    :gap(before, _, after, hint) => {
      // Without a mark, foreign names on both sides of the gap would join up and swap places.
      mark = if direction.is_mixed(sentence) { dir.mark } else { "" }
      prompt: Html = "{before}{mark}<span class='gap'></span>{question.hint_text(hint)}{after}"
      "<li><p lang='{languages.code}' dir='{dir.name}'>{prompt}</p>{cue}{glosses}</li>\n"
    }
    :ordering(tiles) => {
      var prompt = List<Html>()
      for tile in tiles { prompt.push("<span class='tile'>{tile}</span> ") }
      "<li><p lang='{languages.code}' dir='{dir.name}'>{prompt}</p>{cue}{glosses}{line}</li>\n"
    }
    :translation => "<li><p dir='{cue_dir.name}'>{translation}</p>{glosses}{line}</li>\n"
  }
}

fn exercise_key(exercise: Exercise, languages: Languages) -> Html {
  var answers = List<Html>()
  for asked in exercise.questions {
    answer: Html = match asked.task {
      :gap(before, _, after, _) => "{before}<b>{asked.answer()}</b>{after}"
      :ordering(_) | :translation => "{asked.answer()}"
    }

    dir = direction.of_text(asked.card.sentence.text(), languages.learned)
    answers.push("<li lang='{languages.code}' dir='{dir.name}'>{answer}</li>\n")
  }

  "<section class='exercise'><h3>{exercise.heading}</h3>\n<ol>\n{answers}</ol></section>\n"
}

// Shows the tutor where the lesson has each of these topics.
fn places(heading: Str, needs: [Need], chapter: Chapter) -> Html {
  var items = List<Html>()
  for need in needs {
    place = first_question_on(need.topic, chapter)
    shown: Html = if place is some(found) { "{found}" } else { "<b>missing</b>" }
    items.push("<li><bdi>{need.topic.label()}</bdi>: {shown}</li>\n")
  }

  topic_list(heading, items)
}

fn first_question_on(topic: Topic, chapter: Chapter) -> Text? {
  claim (result is none) == (questions_on(topic, chapter.exercises) == 0)
  claim if result is some(place) {
    any exercise in chapter.exercises {
      any at, asked in exercise.questions {
        asked.card.sentence.topics.has(topic) and place == "{exercise.number} no. {at + 1}"
      }
    }
  }

  for exercise in chapter.exercises {
    if exercise.questions.find_where(asked => asked.card.sentence.topics.has(topic)) is some(at) {
      return "{exercise.number} no. {at + 1}"
    }
  }

  none
}
