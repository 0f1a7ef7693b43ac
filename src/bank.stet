// The sentence bank, indexed by topic. A sentence's id is its position.
import ./outline { Topic }
import ./sentence { Sentence }

pub type Bank { pub readonly sentences: List<Sentence>, by_topic: Map<Topic, List<Size>> }
  claim every topic, ids in @by_topic {
    every id in ids { id < @sentences.size and @sentences[id].topics.has(topic) }
  }
  claim every id in 0..@sentences.size {
    every topic in @sentences[id].topics { @by_topic.get(topic) is some(ids) and ids.has(id) }
  }

pub fn Bank.new() -> Bank { Bank { sentences: [], by_topic: Map() } }

pub fn Bank.add(edit self, take sentence: Sentence) {
  for topic in sentence.topics { @by_topic.get_or_insert(topic, []).push(@sentences.size) }
  @sentences.push(sentence)
}

pub fn Bank.ids_with(self, topic: Topic) -> List<Size> {
  claim every id in result { id < @sentences.size and @sentences[id].topics.has(topic) }
  claim every id in 0..@sentences.size {
    if @sentences[id].topics.has(topic) { result.has(id) }
  }

  @by_topic.get(topic) else []
}
