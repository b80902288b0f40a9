// Reads the numbers and letters of pasted text, and says where it went wrong.

// Past this, a number's millionths couldn't be told apart.
pub const largest_number = 1e7

// Why pasted text couldn't be read. `at` is the offset of the byte at fault, if there is one.
pub data Problem { reason: Text, at: Int? = none }

const separators = ascii_set(" \t\r\n,")
const digits = ascii_set("0123456789")

pub type Scanner { text: Str, pub readonly at: Int = 0 }

pub fn Scanner.new(text: Str) -> Scanner { Scanner { text } }

// The next byte that isn't a separator, or none at the end.
pub fn Scanner.peek(edit self) -> u8? {
  @at = @text.bytes.skip(@at, separators)
  @text.bytes.get(@at)
}

pub fn Scanner.advance(edit self) { @at += 1 }

pub fn Scanner.has_number(edit self) -> Bool { @peek() is some('0'..='9' | '+' | '-' | '.') }

pub fn Scanner.problem(self, reason: Str) -> Problem { Problem { reason, at: @at } }

// Path data may run numbers together, so "1.5.5-2" is three of them.
pub fn Scanner.number(edit self) -> F64 {
  if not @has_number() { fail @problem("A number is missing here.") }

  var end = @after_digits(@at)
  if @text.bytes.get(end) == '.' { end = @text.bytes.skip(end + 1, digits) }
  if @text.bytes.get(end) is some('e' | 'E') { end = @after_digits(end + 1) }

  number = @text[@at..end].to_float() else fail @problem("“{@text[@at..end]}” isn't a number.")
  if number.abs() > largest_number { fail @problem("Numbers can be up to ten million.") }
  @at = end
  number
}

fn Scanner.after_digits(self, from: Int) -> Int {
  has_sign = @text.bytes.get(from) is some('+' | '-')
  @text.bytes.skip(if has_sign { from + 1 } else { from }, digits)
}

// An arc's flags are one digit each, and may have nothing after them.
pub fn Scanner.flag(edit self) -> Bool {
  digit = @peek() else fail @problem("An arc's flag is missing here.")
  if digit is not ('0' | '1') { fail @problem("An arc's flags have to be 0 or 1.") }
  @advance()
  digit == '1'
}
