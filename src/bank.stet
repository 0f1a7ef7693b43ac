// The sentence bank, indexed by topic. A sentence's id is its position.
import ./outline { Topic }
import ./sentence { Sentence }

pub type Bank { pub readonly sentences: List<Sentence>, by_topic: Map<Topic, List<Size>> }
  claim every topic, ids in @by_topic {
    every id in ids { id < @sentences.size and @sentences[id].topics.has(topic) }
  }
  claim every id in 0..@sentences.size {
    every topic in @sentences[id].topics { lists(@by_topic, topic, id) }
  }

pub fn Bank.new() -> Bank { Bank { sentences: [], by_topic: Map() } }

pub fn Bank.add(edit self, take sentence: Sentence) {
  claim @sentences == old @sentences + [sentence]

  add_to_index(edit @by_topic, sentence.topics, @sentences.size)
  @sentences.push(sentence)
}

spec fn lists(index: Map<Topic, List<Size>>, topic: Topic, id: Size) -> Bool {
  index.get(topic) is some(ids) and ids.has(id)
}

fn add_to_index(edit index: Map<Topic, List<Size>>, topics: [Topic], new_id: Size) {
  claim every topic: Topic {
    every id: Size {
      lists(index, topic, id)
        == (lists(old index, topic, id) or (id == new_id and topics.has(topic)))
    }
  }

  for topic in topics { index.get_or_insert(topic, []).push(new_id) }
}

pub fn Bank.ids_with(self, topic: Topic) -> List<Size> {
  claim every id in result { id < @sentences.size and @sentences[id].topics.has(topic) }
  claim every id in 0..@sentences.size {
    if @sentences[id].topics.has(topic) { result.has(id) }
  }

  @by_topic.get(topic) else []
}
