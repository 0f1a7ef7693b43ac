// Small courses for tests.
import ./course { Course, Files }

const words = """
  word,meaning
  ich,I
  du,you
  sein,to be
  haben,to have
  hier,here
  dort,there
  der,the
  zu,to
  Motor,engine
  Pumpe,pump
  Preis,price
  Hotel,hotel
  laufen,to run
  Tür,door
  """

// Each sentence is "tagged sentence|translation|grammar". The groups are engineers and buyers.
pub fn course_of(lessons: Str, sentences: [Str]) -> Course {
  files = Files {
    outline: "title: German\ngroups: engineers, buyers\nnames: Anna\n{lessons}",
    words,
    sentences: "sentence|translation|grammar\n{sentences.join("\n")}",
  }

  found = course.read(files) catch mistakes { panic("{mistakes.errors[0].describe()}") }
  if found.warnings.first() is some(warning) { panic("{warning.describe()}") }
  found
}
