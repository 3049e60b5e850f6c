// Splits a citation into words, runs of digits and marks. Spaces and periods only separate them.
import unicode

pub type Class = word | digits | mark

// `is_joined` is true if no space or period comes between this token and the one before it.
pub data Token { class: Class, text: Text, is_joined: Bool }

// Is true for up to three capitals, which is how a judge's initials are written.
pub fn Token.is_initials(self) -> Bool {
  @class is :word and @text.size <= 3 and @text == @text.upper_ascii()
}

pub fn Token.is_capitalized(self) -> Bool { @text.get(0) is some('A'..='Z') }

pub fn split(citation: Str) -> List<Token> {
  var tokens = List<Token>(), is_joined = false

  // Text from a word processor has no-break spaces, soft hyphens and several kinds of dash.
  for char in unicode.nfkc(without_footnotes(citation)).chars {
    if unicode.is_default_ignorable(char) { continue }
    if char.is_space() or char == '.' {
      is_joined = false
      continue
    }

    class = class_of(char)
    if is_joined
        and class is not :mark
        and edit tokens.last() is some(last)
        and last.class == class {
      last.text.push_char(char)
    } else {
      tokens.push(Token { class, text: plain_text_of(char), is_joined })
    }

    is_joined = true
  }

  tokens
}

// NFKC would turn a footnote's raised "2" into one more digit of the number before it.
fn without_footnotes(citation: Str) -> Text {
  var text = ""
  for char in citation.chars {
    text.push_char(if is_footnote_mark(char) { '*' } else { char })
  }

  text
}

fn is_footnote_mark(char: Char) -> Bool {
  is_plain_or_wide = char is '\u{0}'..='\u{7f}' | '\u{ff01}'..='\u{ff5e}'
  not is_plain_or_wide and unicode.nfkc("{char}").bytes.any(byte => byte.is_digit() or byte == '(')
}

fn class_of(char: Char) -> Class {
  if char.is_digit() { :digits } else if unicode.is_letter(char) { :word } else { :mark }
}

fn plain_text_of(char: Char) -> Text {
  match char {
    '\u{2010}'..='\u{2015}' | '\u{2212}' => "-"
    '\u{2019}' => "'"
    else => "{char}"
  }
}

// A position in a citation. To try a reading that may not fit, advance a copy.
pub type Cursor { tokens: [Token], at: Int = 0 }

pub fn Cursor.new(tokens: [Token]) -> Cursor { Cursor { tokens } }

pub fn Cursor.is_at_start(self) -> Bool { @at == 0 }

// Returns the token that's `offset` places after the next one, or before it if that's negative.
pub fn Cursor.peek(self, offset: Int = 0) -> read Token? { @tokens.get(@at + offset) }

pub fn Cursor.sees(self, class: Class, offset: Int = 0) -> Bool { @peek(offset)?.class == class }

pub fn Cursor.sees_mark(self, mark: Str, offset: Int = 0) -> Bool { @peek(offset)?.text == mark }

pub fn Cursor.sees_joined(self, class: Class, offset: Int = 0) -> Bool {
  @peek(offset) is some(token) and token.class == class and token.is_joined
}

pub fn Cursor.sees_initials(self, offset: Int = 0) -> Bool {
  @peek(offset) is some(token) and token.is_initials()
}

pub fn Cursor.tokens_since(self, earlier: Cursor) -> [Token] { @tokens[earlier.at..@at] }

// Is true if `word`, which is in lower case, is among the tokens between `earlier` and here.
pub fn Cursor.has_passed(self, word: Str, earlier: Cursor) -> Bool {
  @tokens_since(earlier).any(token => token.text.equals_no_case_ascii(word))
}

pub fn Cursor.advance(edit self, count: Int = 1) { @at += count }

// Passes the tokens that spell `spelling`, which is in lower case. So "mdl" matches "M.D.L.".
pub fn Cursor.eat(edit self, spelling: Str) -> Bool {
  var rest = spelling, count = 0
  while not rest.is_empty() {
    token = @peek(count) else return false
    head = rest.slice(0, token.text.size) else return false
    if not head.equals_no_case_ascii(token.text) { return false }
    rest = rest[head.size..]
    count += 1
  }

  @advance(count)
  true
}

pub fn Cursor.sees_spelling(self, spelling: Str) -> Bool {
  var rest = self
  rest.eat(spelling)
}

pub fn Cursor.eat_any(edit self, spellings: [Str]) -> Bool {
  for spelling in spellings {
    if @eat(spelling) { return true }
  }

  false
}

pub fn Cursor.eat_digits(edit self) -> Text? {
  token = try @peek()
  if token.class is not :digits { return none }
  @advance()
  token.text
}
