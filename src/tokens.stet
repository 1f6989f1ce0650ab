// Splits the text of a rules file into tokens.
import scan

// Something wrong in the rules, found as they're read or as they run. `at` is an offset in their
// text.
pub data Mistake { at: Size, message: Text }

pub type Kind = name | keyword | number(Int) | symbol | end

pub data Token { kind: Kind, text: Text, at: Size }

pub type Tokens { list: List<Token>, position: Size = 0 }

const keywords: List<Text> = [
  "const", "var", "def", "rule", "healthy", "bool", "neighbor",
  "if", "then", "else", "and", "or", "not", "in", "where",
  "true", "false", "none", "self", "root", "nodes", "N",
  "id", "degree", "left", "right", "parent", "neighbors", "children",
  "all", "any", "count", "sum", "min", "max", "first", "abs",
]

// A symbol comes before any shorter one that it starts with.
const symbols: List<Text> = [
  ":=",
  "->",
  "..",
  "==",
  "!=",
  "<=",
  ">=",
  "<",
  ">",
  "=",
  "+",
  "-",
  "*",
  "/",
  "%",
  "(",
  ")",
  "\{",
  "}",
  ",",
  ":",
  ".",
]

const word_bytes = ascii_set_where(c => c is 'a'..='z' | 'A'..='Z' | '0'..='9' | '_')

pub fn is_word(text: Str) -> Bool {
  not text.is_empty() and text.bytes.all(c => word_bytes.has(c))
}

pub fn Tokens.new(text: Str) -> Tokens {
  var input = scan.new(text, scan.Comments { line: "#" }), list = List<Token>()
  while input.skip_to_token() is not none { list.push(read_token(edit input)) }

  list.push(Token { kind: :end, text: "", at: text.trim_end().size })
  Tokens { list }
}

fn read_token(edit input: scan.Scanner) -> Token {
  at = input.offset()
  word = input.eat_while(word_bytes)
  if not word.is_empty() { return Token { kind: word_kind(word, at), text: word, at } }

  for symbol in symbols {
    if input.eat(symbol) { return Token { kind: :symbol, text: symbol, at } }
  }

  character = input.peek() else panic("the caller saw a character")
  fail Mistake { at, message: "unexpected character '{character}'" }
}

fn word_kind(word: Str, at: Size) -> Kind {
  if word[0].is_digit() {
    return :number(word.to_int()
      else fail Mistake { at, message: "'{word}' isn't a 64-bit number" })
  }

  if keywords.any(keyword => keyword == word) { :keyword } else { :name }
}

pub fn Tokens.peek(self) -> read Token { @list[@position] }

// Looks one token past the next.
pub fn Tokens.second_is(self, text: Str) -> Bool { @list.get(@position + 1)?.text == text }

// The last token, which marks the end, is never used up.
pub fn Tokens.next(edit self) -> Token {
  token = copy @peek()
  if token.kind is not :end { @position += 1 }
  token
}

pub fn Tokens.eat(edit self, text: Str) -> Bool {
  if @peek().text != text { return false }
  @position += 1
  true
}

pub fn Tokens.skip(edit self, text: Str) {
  if not @eat(text) { fail @peek().instead_of("'{text}'") }
}

pub fn Tokens.name(edit self) -> Token {
  token = @next()
  match token.kind {
    :name => token
    :keyword => fail token.mistake("'{token.text}' is part of the language, so choose another name")
    else => fail token.instead_of("a name")
  }
}

pub fn Token.mistake(self, message: Str) -> Mistake { Mistake { at: @at, message } }

pub fn Token.instead_of(self, expected: Str) -> Mistake {
  found = if @kind is :end { "the end of the file" } else { "'{@text}'" }
  @mistake("expected {expected}, but found {found}")
}

// Says where the mistake is, and points to it in its line.
pub fn Mistake.show(self, file_name: Str, source: Str) -> Text {
  place = scan.position(source, @at)
  before = source[..@at].cut_last('\n')
  start = if before.1 is none { 0 } else { before.0.size + 1 }
  line = source[start..].cut('\n').0.trim_end().replace("\t", " ")
  caret = " ".repeat(source[start..@at].char_count()) + "^"
  "{file_name}:{place.line}:{place.column}: {@message}\n  {line}\n  {caret}"
}
