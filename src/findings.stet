// The questions that have been asked at each address, and the answers that have been found to them.
// Most hold for a long run of code, so each is kept once for a page, with a bit for each address.
import ./a8
import ./effort { Effort }

const page_size = 256

// More than this don't fit in a processor's cache, so looking one up is slow.
const cached_size = 100_000

type Offsets { words: [u64; 4] = [0; 4] }

fn Offsets.has(self, address: u16) -> Bool {
  (@words[address % page_size / 64] >> (address % 64)) & 1 == 1
}

// Returns whether the address is new.
fn Offsets.add(edit self, address: u16) -> Bool {
  if @has(address) { return false }
  @words[address % page_size / 64] |= u64(1) << (address % 64)
  true
}

type Topic<A: Key> { asked: Offsets, answers: Map<A, Offsets> }

pub type Findings<Q: Key, A: Key> {
  pages: List<Map<Q, Topic<A>>>,
  size: Size = 0,  // how many questions and answers are kept

  // The same question and answer usually come for many addresses in a row. These save hashing them.
  last_topic: Size = 0,
  last_answer: Size = 0,
}

pub fn Findings.new<Q: Key, A: Key>() -> Findings<Q, A> {
  Findings { pages: List.filled_by(a8.memory_size / page_size, _ => Map()) }
}

// Returns whether the question is new there.
pub fn Findings.ask<Q: Key + Plain, A: Key>(
  edit self,
  address: u16,
  question: Q,
  edit effort: Effort,
) -> Bool {
  edit page = @pages[address / page_size]
  before = page.size
  if @last_topic >= before or page.key_at(@last_topic) != question {
    @last_topic = page.position_or_insert(question, Topic { asked: Offsets {}, answers: Map() })
    @size += page.size - before
    effort.spend(:finding, page.size - before)
  }

  page.value_at(@last_topic).asked.add(address)
}

// Returns whether the answer is new there. One to a question that hasn't been asked isn't kept.
pub fn Findings.add<Q: Key, A: Key + Plain>(
  edit self,
  address: u16,
  question: Q,
  answer: A,
  edit effort: Effort,
) -> Bool {
  edit page = @pages[address / page_size]
  if @last_topic >= page.size or page.key_at(@last_topic) != question {
    @last_topic = page.position(question) else return false
  }

  edit topic = page.value_at(@last_topic)
  if not topic.asked.has(address) { return false }
  before = topic.answers.size
  if @last_answer >= before or topic.answers.key_at(@last_answer) != answer {
    @last_answer = topic.answers.position_or_insert(answer, Offsets {})
    @size += topic.answers.size - before
    effort.spend(:finding, topic.answers.size - before)
    if @size > cached_size { effort.spend(:slow_lookup) }
  }

  topic.answers.value_at(@last_answer).add(address)
}

pub fn Findings.questions<Q: Key + Copy, A: Key>(
  self,
  address: u16,
  edit effort: Effort,
) -> List<Q> {
  effort.spend_on_scan(@pages[address / page_size].size)
  @pages[address / page_size].filter_map((question, topic) => {
    if topic.asked.has(address) { question } else { none }
  })
}

pub fn Findings.answers<Q: Key, A: Key + Copy>(
  self,
  address: u16,
  question: Q,
  edit effort: Effort,
) -> List<A> {
  topic = @pages[address / page_size].get(question) else return []
  effort.spend_on_scan(topic.answers.size)
  topic.answers.filter_map((answer, offsets) => if offsets.has(address) { answer } else { none })
}
