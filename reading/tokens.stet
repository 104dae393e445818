// Splits shorthand into words, numbers and signs, and steps through them.

import unicode
import /core/problem { Problem, invalid_request }

// `text` is in lower case. `start` and `end` are positions in the source, in bytes.
data Token { text: Text, start: Int, end: Int }

pub type Tokens { source: Text, tokens: List<Token>, pub position: Int = 0 }

type Class = letter | digit | space | sign

// Requests are pasted from chats and emails, where editors have changed dashes and apostrophes.
fn plain_char(c: Char) -> Char {
  match c {
    '‐'..='―' | '−' => '-'
    '’' => '\''
    else => c
  }
}

fn class_of(c: Char) -> Class {
  if c.is_digit() { return :digit }
  if c.is_space() { return :space }
  if unicode.is_letter(c) { :letter } else { :sign }
}

// Letters and digits are split apart, so "Feb27" reads as "Feb 27" does.
pub fn Tokens.new(source: Str) -> Tokens {
  var tokens = List<Token>(), previous = Class.space, end = 0
  for c in source.chars {
    class = class_of(c)
    start = end
    end += c.utf8_size()
    if class != :space {
      if class != previous or class == :sign { tokens.push(Token { text: "", start, end }) }
      edit token = tokens[tokens.size - 1]
      token.text.push_char(unicode.lower_char(plain_char(c)))
      token.end = end
    }

    previous = class
  }

  Tokens { source, tokens }
}

pub fn Tokens.is_done(self) -> Bool { @position >= @tokens.size }

// Returns true if any token that's left is a match. `is_match` is given how far ahead it is.
pub fn Tokens.any_ahead(self, is_match: fn(Int) -> Bool) -> Bool {
  for ahead in 0..@tokens.size - @position {
    if is_match(ahead) { return true }
  }

  false
}

pub fn Tokens.texts(self) -> List<Text> { @tokens.map(token => token.text) }

// Returns the next token, or one that's further ahead. It's empty past the end.
pub fn Tokens.peek(self, ahead: Int = 0) -> Str {
  if @tokens.get(@position + ahead) is some(token) { token.text } else { "" }
}

// Returns that token's value, if it's a number with this many digits. A number before a colon
// doesn't count, since the 08 of "Feb 08:00" is no year.
pub fn Tokens.number(self, ahead: Int, fewest_digits: Int, most_digits: Int) -> Int? {
  if @peek(ahead + 1) == ":" { return none }
  text = @peek(ahead)
  if fewest_digits <= text.size <= most_digits { text.to_int() } else { none }
}

// Returns true if no space comes between that token and the one before it.
pub fn Tokens.is_attached(self, ahead: Int) -> Bool {
  at = @position + ahead
  0 < at < @tokens.size and @tokens[at - 1].end == @tokens[at].start
}

pub fn Tokens.skip(edit self, count: Int = 1) { @position += count }

// Steps over the next token if it's one of these.
pub fn Tokens.accept(edit self, choices: [Str]) -> ignorable Bool {
  if not choices.has(@peek()) { return false }
  @skip()
  true
}

// Returns the tokens from position `from` until `end`, as their author wrote them.
pub fn Tokens.text_between(self, from: Int, end: Int) -> Text {
  @source[@tokens[from].start..@tokens[end - 1].end]
}

pub fn Tokens.text_since(self, from: Int) -> Text { @text_between(from, @position) }

pub fn Tokens.has_since(self, from: Int, word: Str) -> Bool {
  @tokens[from..@position].any(token => token.text == word)
}

// Returns the problem that `wanted` doesn't come next.
pub fn Tokens.expected(self, wanted: Str) -> Problem {
  token = @tokens.get(@position) else return invalid_request("expected {wanted} at the end")
  invalid_request("expected {wanted}, but found '{@source[token.start..token.end]}'")
}
