// Reads the words of one line of a scenario file, from left to right.
import ./scenario { ActorSize, Capacity, Percent, Period }

// What's wrong with the line. The caller knows its number.
pub data Mistake { message: Text }

pub type Tokens { words: List<Text>, position: Size = 0 }

// A `#` starts a comment. A colon or a semicolon is a word of its own.
pub fn Tokens.new(line: Str) -> Tokens {
  spaced = line.cut('#').0.replace(":", " : ").replace(";", " ; ")
  Tokens { words: spaced.words().map(word => copy word) }
}

pub fn Tokens.is_at_end(self) -> Bool { @position == @words.size }

pub fn Tokens.is_at_name(self) -> Bool { @words.get(@position) is some(word) and is_name(word) }

// Takes the next word if it's `keyword`.
pub fn Tokens.accept(edit self, keyword: Str) -> Bool {
  if @is_at_end() or @words[@position] != keyword { return false }
  @position += 1
  true
}

pub fn Tokens.keyword(edit self, keyword: Str) {
  if not @accept(keyword) { fail @unexpected("`{keyword}`") }
}

pub fn Tokens.end(self) {
  if not @is_at_end() { fail @unexpected("the end of the line") }
}

pub fn Tokens.unexpected(self, wanted: Str) -> Mistake {
  found = if @is_at_end() { "the line ends" } else { "found `{@words[@position]}`" }
  Mistake { message: "expected {wanted}, but {found}" }
}

// Takes the next word, and returns what `convert` makes of it.
pub fn Tokens.next<T: Owned>(edit self, wanted: Str, convert: fn(Str) -> T?) -> T {
  if @is_at_end() { fail @unexpected(wanted) }
  value = convert(@words[@position]) else fail @unexpected(wanted)
  @position += 1
  value
}

pub fn Tokens.name(edit self) -> Text {
  @next<Text>("a name", word => if is_name(word) { copy word } else { none })
}

pub fn Tokens.integer(edit self) -> Int { @next("a whole number", word => word.to_int()) }

pub fn Tokens.count(edit self) -> Size {
  @next("a number of messages", word => Size.of(try word.to_int()))
}

pub fn Tokens.capacity(edit self) -> Capacity {
  @next("a capacity from 0 to a billion", word => Capacity.of(try word.to_int()))
}

pub fn Tokens.actor_size(edit self) -> ActorSize {
  @next("a size from 1 to a billion", word => ActorSize.of(try word.to_int()))
}

pub fn Tokens.time(edit self) -> Duration { @next("a time such as 250ms or 3s", parse_time) }

pub fn Tokens.period(edit self) -> Period {
  @next("a time above zero, such as 250ms or 3s", word => Period.of(try parse_time(word)))
}

pub fn Tokens.percent(edit self) -> Percent {
  @next("a percentage from 0% to 100%", word => {
    Percent.of(try (try word.strip_suffix("%")).to_int())
  })
}

fn is_name(word: Str) -> Bool {
  word.get(0) is some(first)
    and first.is_letter()
    and word.bytes.all(byte => byte.is_letter() or byte.is_digit() or byte is '_' | '-')
}

table Unit | micros: Int {
  us       | 1
  ms       | 1_000
  s        | 1_000_000
  m        | 60_000_000
  h        | 3_600_000_000
}

fn parse_time(word: Str) -> Duration? {
  for unit in Unit.all {
    digits = word.strip_suffix(unit.name) else continue
    count = try Int.of(try digits.parse_digits(10))
    return Duration.checked_from_micros(try count.checked_mul(unit.micros))
  }

  none
}

test parse_time {
  "0s"                  => 0s
  "15us"                => 15us
  "250ms"               => 250ms
  "2m"                  => 120s
  "1h"                  => 3600s
  "5"                   => none
  "ms"                  => none
  "-1s"                 => none
  "1.5s"                => none
  "999999999999999999h" => none
}
