// Lays out a workbook and its key as HTML, for reading or printing.
import codec
import markup
import sha256
import ./course { Course }
import ./exercise { Exercise, questions_on }
import ./outline { Topic }
import ./question { Question }
import ./workbook { Chapter, Workbook }

const style: Html = embed "style.html"

pub data Pages { workbook: Text, key: Text }

// Both show the same edition, so that a tutor can tell which key goes with a printed workbook.
pub fn render(course: Course, book: Workbook) -> Pages {
  language = course.outline.language
  var lessons = List<Html>(), answers = List<Html>()
  for at, chapter in book.chapters {
    title = if chapter.title.is_empty() { "" } else { ": {chapter.title}" }
    heading: Html = "<h2>Lesson {at + 1}{title}</h2>\n"
    exercises = exercises_html(chapter, language)
    lessons.push(
      "<section class='lesson'>{heading}{new_topics(course, chapter)}{exercises}</section>\n"
    )
    keys = chapter.exercises.map(each_exercise => exercise_key(each_exercise, language))
    answers.push("<section class='lesson'>{heading}{keys}{reviews(chapter)}</section>\n")
  }

  edition = codec.hex(sha256.sha256(Html.join(lessons + answers).text())).first_bytes(6)
  subtitle = "for {book.group}, edition {edition}"
  key_note: Html = "<p>Other word orders and translations may be right too.</p>"
  Pages {
    workbook: document(course, "Workbook {subtitle}", "<main class='workbook'>\n{lessons}</main>"),
    key: document(course, "Key {subtitle}", "<main>{key_note}\n{answers}</main>"),
  }
}

fn document(course: Course, subtitle: Str, body: Html) -> Text {
  page: Html = """
    <!doctype html>
    <html lang="en">
    <meta charset="utf-8">
    <meta name="viewport" content="width=device-width, initial-scale=1">
    <title>{course.outline.title}: {subtitle}</title>
    {style}
    <header><h1>{course.outline.title}</h1><p>{subtitle}</p></header>
    {body}
    </html>

    """
  page.into_text()
}

fn new_topics(course: Course, chapter: Chapter) -> Html {
  var words = List<Html>(), grammar = List<Html>()
  for need in chapter.needs.filter(each_need => each_need.purpose == :practice) {
    match need.topic {
      :word(word) =>
        words.push("<li>{definition(word, course.meaning(word), course.outline.language)}</li>\n")
      :grammar(point) => grammar.push("<li>{point}</li>\n")
    }
  }

  "{topic_list("New words", words)}{topic_list("New grammar", grammar)}"
}

fn topic_list(heading: Str, items: [Html]) -> Html {
  if items.is_empty() { "" } else { "<h3>{heading}</h3>\n<ul class='topics'>\n{items}</ul>\n" }
}

fn definition(word: Str, meaning: Str, language: Str) -> Html {
  "<b lang='{language}' dir='auto'>{word}</b> = <bdi>{meaning}</bdi>"
}

fn exercises_html(chapter: Chapter, language: Str) -> Html {
  if chapter.exercises.is_empty() { return "<h3>This lesson has no exercises.</h3>\n" }
  Html.join(chapter.exercises.map(exercise => exercise_html(exercise, language)))
}

fn exercise_html(exercise: Exercise, language: Str) -> Html {
  questions = exercise.questions.map(asked => question_html(asked, language))
  "<section class='exercise'><h3>{exercise.heading}</h3>\n<ol>\n{questions}</ol></section>\n"
}

// This mustn't show any text but what `printed` in exercise.stet has searched for gaps' answers.
fn question_html(asked: Question, language: Str) -> Html {
  translation = asked.card.sentence.translation
  cue: Html = "<p class='cue' dir='auto'>{translation}</p>"
  line: Html = "<div class='line'></div>"
  var glosses = List<Html>()
  for gloss in asked.card.glosses {
    glosses.push("<p class='gloss'>{definition(gloss.word, gloss.meaning, language)}</p>")
  }

  match asked.task {
    :gap(before, _, after) => {
      prompt: Html = "{before}<span class='gap'></span>{after}"
      "<li><p lang='{language}' dir='auto'>{prompt}</p>{cue}{glosses}</li>\n"
    }
    :ordering(tiles) => {
      var prompt = List<Html>()
      for tile in tiles { prompt.push("<span class='tile'>{tile}</span> ") }
      "<li><p lang='{language}' dir='auto'>{prompt}</p>{cue}{glosses}{line}</li>\n"
    }
    :translation => "<li><p dir='auto'>{translation}</p>{glosses}{line}</li>\n"
  }
}

fn exercise_key(exercise: Exercise, language: Str) -> Html {
  var answers = List<Html>()
  for asked in exercise.questions {
    answer: Html = match asked.task {
      :gap(before, _, after) => "{before}<b>{asked.answer()}</b>{after}"
      :ordering(_) | :translation => "{asked.answer()}"
    }

    answers.push("<li lang='{language}' dir='auto'>{answer}</li>\n")
  }

  "<section class='exercise'><h3>{exercise.heading}</h3>\n<ol>\n{answers}</ol></section>\n"
}

// Shows the tutor where each review that's due can be found.
fn reviews(chapter: Chapter) -> Html {
  var items = List<Html>()
  for need in chapter.needs.filter(each_need => each_need.purpose == :review) {
    place = first_question_on(need.topic, chapter)
    shown: Html = if place is some(found) { "{found}" } else { "<b>missing</b>" }
    items.push("<li><bdi>{need.topic.label()}</bdi>: {shown}</li>\n")
  }

  topic_list("Reviews due", items)
}

fn first_question_on(topic: Topic, chapter: Chapter) -> Text? {
  claim (result is none) == (questions_on(topic, chapter.exercises) == 0)
  claim if result is some(place) {
    any exercise in chapter.exercises {
      any at, asked in exercise.questions {
        asked.card.sentence.topics.has(topic) and place == "{exercise.number} no. {at + 1}"
      }
    }
  }

  for exercise in chapter.exercises {
    if exercise.questions.find_where(asked => asked.card.sentence.topics.has(topic)) is some(at) {
      return "{exercise.number} no. {at + 1}"
    }
  }

  none
}
