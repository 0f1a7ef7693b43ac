// A lesson as it was built, whether or not it's handed out. A kept one is only known by this.
import ./bank { Bank }
import ./outline { Topic }
import ./selection { Need }
import ./sentence { Sentence }

// The sentence behind a question, as the bank had it then.
pub data Asked { text: Text, translation: Text, topics: List<Topic> }

pub fn asked(sentence: Sentence) -> Asked {
  Asked { text: sentence.text(), translation: sentence.translation, topics: sentence.topics }
}

// `page` and `key` are finished HTML, so that not even a later layout can change them.
pub data BuiltLesson { page: Text, key: Text, needs: List<Need>, questions: List<Asked> }

pub fn BuiltLesson.questions_on(self, topic: Topic) -> Int {
  @questions.count(question => question.topics.has(topic))
}

// How often the lessons have each of the bank's sentences. They're matched by their text, since
// their places in the bank change.
pub fn times_seen(kept: [BuiltLesson], bank: Bank) -> List<Int> {
  var times = Map<Text, Int>()
  for lesson in kept {
    for question in lesson.questions { times.increment(question.text) }
  }

  bank.sentences.map(sentence => times.get(sentence.text()) else 0)
}
