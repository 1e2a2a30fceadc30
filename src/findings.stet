// The questions that have been asked at each address, and the answers that have been found to them.
// Most hold for a long run of code, so each is kept once for a page, with a bit for each address.
import ./a8

const page_size = 256

type Offsets { words: [u64; 4] = [0; 4] }

fn Offsets.has(self, address: u16) -> Bool {
  (@words[address % page_size / 64] >> (address % 64)) & 1 == 1
}

// Returns whether the address is new.
fn Offsets.add(edit self, address: u16) -> Bool {
  if @has(address) { return false }
  @words[address % page_size / 64] |= u64(1) << (address % 64)
  true
}

type Topic<A: Key> { asked: Offsets, answers: Map<A, Offsets> }

pub type Findings<Q: Key, A: Key> {
  pages: List<Map<Q, Topic<A>>>,
  pub readonly size: Size = 0,  // how many questions and answers are kept
}

pub fn Findings.new<Q: Key, A: Key>() -> Findings<Q, A> {
  Findings { pages: List.filled_by(a8.memory_size / page_size, _ => Map()) }
}

// Returns whether the question is new there.
pub fn Findings.ask<Q: Key + Plain, A: Key>(edit self, address: u16, question: Q) -> Bool {
  edit page = @pages[address / page_size]
  before = page.size
  is_new =
    page.get_or_insert(question, Topic { asked: Offsets {}, answers: Map() }).asked.add(address)
  @size += page.size - before
  is_new
}

// Returns whether the answer is new there. One to a question that hasn't been asked isn't kept.
pub fn Findings.add<Q: Key, A: Key + Plain>(
  edit self,
  address: u16,
  question: Q,
  answer: A,
) -> Bool {
  edit topic = @pages[address / page_size].get(question) else return false
  if not topic.asked.has(address) { return false }
  before = topic.answers.size
  is_new = topic.answers.get_or_insert(answer, Offsets {}).add(address)
  @size += topic.answers.size - before
  is_new
}

pub fn Findings.questions<Q: Key + Copy, A: Key>(self, address: u16) -> List<Q> {
  @pages[address / page_size].filter_map((question, topic) => {
    if topic.asked.has(address) { question } else { none }
  })
}

pub fn Findings.answers<Q: Key, A: Key + Copy>(self, address: u16, question: Q) -> List<A> {
  topic = @pages[address / page_size].get(question) else return []
  topic.answers.filter_map((answer, offsets) => if offsets.has(address) { answer } else { none })
}
