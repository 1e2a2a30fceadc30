// Makes images for the old machine, so that there's something to translate. The translator itself
// never sees this source. MACHINES.md gives the syntax.
import ./a8 { Condition, Implied, Instruction, Operation, Place, Source, Write }

pub data Mistake { line_number: Int, message: Text }

type Problem { message: Text }
type Token = name(Text) | number(Int) | text(Text) | sign(u8)

const word_letters = ascii_set_where(c => c is 'a'..='z' | 'A'..='Z' | '0'..='9' | '_' | '.')

// Reads a number from 0 to 65,535, in decimal or as 0x and hexadecimal.
pub fn parse_number(word: Str) -> u16? {
  digits = word.strip_prefix("0x")
  u16.of(try if digits is some(hex) { hex.parse_digits(16) } else { word.parse_digits(10) })
}

fn tokens_of(line: Str) -> List<Token> {
  var tokens = List<Token>(), rest = line.trim_start()
  while not rest.is_empty() and rest[0] != ';' {
    word = rest[..rest.skip(0, word_letters)]
    var size = word.size
    if size > 0 and word[0].is_digit() {
      number = parse_number(word) else fail Problem { message: "{word} isn't a 16-bit number" }
      tokens.push(:number(number))
    } else if size > 0 {
      tokens.push(:name(word))
    } else if rest.bytes is ['\'', letter, '\'', ..] {
      tokens.push(:number(letter))
      size = 3
    } else if rest[0] == '"' {
      (text, some(_)) = rest[1..].cut('"') else fail Problem { message: "the text never ends" }
      tokens.push(:text(text))
      size = text.size + 2
    } else if "#(),:=+-<>".has(rest[0]) {
      tokens.push(:sign(rest[0]))
      size = 1
    } else {
      fail Problem { message: "unexpected character" }
    }

    rest = rest[size..].trim_start()
  }

  tokens
}

// The source is read twice. The first pass only learns where the labels are.
type Assembler { names: Map<Text, u16>, is_first_pass: Bool, image: List<u8> = [] }

fn Assembler.define(edit self, name: Str, value: Int) {
  if not @is_first_pass { return }
  if @names.has(name) { fail Problem { message: "{name} is defined twice" } }
  @names[name] = u16.of(value) else fail Problem { message: "{name} is past the end of memory" }
}

// Works out a value from the names that are defined so far.
fn Assembler.value(self, tokens: [Token]) -> u16 {
  match tokens {
    [:sign('<'), ..] => @sum(tokens[1..]) & 0xff
    [:sign('>'), ..] => @sum(tokens[1..]) >> 8
    else => @sum(tokens)
  }
}

fn Assembler.sum(self, tokens: [Token]) -> u16 {
  total = match tokens {
    [term] => Int(@term(term))
    [left, :sign('+'), right] => Int(@term(left)) + @term(right)
    [left, :sign('-'), right] => Int(@term(left)) - @term(right)
    else => fail Problem { message: "expected a value" }
  }

  u16.of(total) else fail Problem { message: "{total} isn't a 16-bit number" }
}

fn Assembler.term(self, token: Token) -> u16 {
  match token {
    :number(number) => u16(number)
    :name(name) => @names.get(name) else fail Problem { message: "{name} isn't defined" }
    :text(_) | :sign(_) => fail Problem { message: "expected a value" }
  }
}

// An operand may name a later label, and never changes its instruction's size.
fn Assembler.word(self, tokens: [Token]) -> u16 {
  if @is_first_pass { 0 } else { @value(tokens) }
}

fn Assembler.byte(self, tokens: [Token]) -> u8 {
  value = @word(tokens)
  u8.of(value) else fail Problem { message: "{value} doesn't fit in a byte" }
}

fn Assembler.place(self, tokens: [Token]) -> Place {
  if not tokens.ends_with([:sign(','), :name("x")]) {
    return Place { mode: :direct, address: @word(tokens) }
  }

  base = tokens[..tokens.size - 2]
  if base is [:sign('('), .., :sign(')')] {
    Place { mode: :pointer, address: @word(base[1..base.size - 1]) }
  } else {
    Place { mode: :indexed, address: @word(base) }
  }
}

fn Assembler.source(self, tokens: [Token]) -> Source {
  if tokens is [:sign('#'), ..] { :immediate(@byte(tokens[1..])) } else { :memory(@place(tokens)) }
}

fn Assembler.instruction(self, mnemonic: Str, operand: [Token]) -> Instruction {
  for each in Operation.all {
    if each.mnemonic == mnemonic { return :compute(each, @source(operand)) }
  }

  for each in Write.all {
    if each.mnemonic == mnemonic { return :write(each, @place(operand)) }
  }

  for each in Condition.all {
    if each.mnemonic == mnemonic { return :branch(each, @word(operand)) }
  }

  plain: Instruction = match mnemonic {
    "jmp" => return :jump(@word(operand))
    "jmi" => return :jump_indirect(@place(operand))
    "call" => return :call(@word(operand))
    "in" => :input
    "out" => :output
    "ret" => :ret
    "halt" => :halt
    else => :implied(Implied.all.first_where(each => each.mnemonic == mnemonic)
      else fail Problem { message: "{mnemonic} isn't an instruction" })
  }

  if not operand.is_empty() { fail Problem { message: "{mnemonic} takes no operand" } }
  plain
}

fn Assembler.add_data(edit self, tokens: [Token], is_word: Bool) {
  for item in tokens.split_where(token => token is :sign(',')) {
    if is_word {
      @image.put_le16(@word(item))
    } else if item is [:text(text)] {
      @image.extend(text)
    } else {
      @image.push(@byte(item))
    }
  }
}

fn Assembler.add_line(edit self, line: Str) {
  tokens = tokens_of(line)
  var rest = tokens[..]
  if rest is [:name(label), :sign(':'), ..] {
    @define(label, @image.size)
    rest = rest[2..]
  }

  match rest {
    [] => {}
    [:name(name), :sign('='), ..] => @define(name, @value(rest[2..]))
    [:name(".byte"), ..] => @add_data(rest[1..], false)
    [:name(".word"), ..] => @add_data(rest[1..], true)
    [:name(".org"), ..] => {
      address = @value(rest[1..])
      if address < @image.size { fail Problem { message: ".org can't go backward" } }
      @image.grow_to(address, 0)
    }
    [:name(mnemonic), ..] => @instruction(mnemonic, rest[1..]).encode(edit @image)
    else => fail Problem { message: "expected an instruction" }
  }

  if @image.size > a8.memory_size { fail Problem { message: "the image is over 64 KiB" } }
}

fn Assembler.add_lines(edit self, source: Str) {
  for index, line in source.lines() {
    @add_line(line) catch problem {
      fail Mistake { line_number: index + 1, message: problem.message }
    }
  }
}

pub data Assembled { image: a8.Image, names: Map<Text, u16> }

pub fn assemble(source: Str) -> Assembled {
  var first = Assembler { names: Map(), is_first_pass: true }
  first.add_lines(source)
  var second = Assembler { names: take first.names, is_first_pass: false }
  second.add_lines(source)
  Assembled { image: second.image, names: second.names }
}
