// Splits the text of a program into tokens.
import scan
import ./syntax { Mistake }

pub type TokenKind = name | keyword | digits | symbol | line_end | end

pub data Token {
  kind: TokenKind,
  text: Text,
  line: Int,
  column: Int,
  is_spaced_symbol: Bool = false,  // A space or a tab comes straight after it.
}

const keywords: List<Text> = [
  "fn", "if", "else", "while", "loop", "break", "continue", "return", "print", "and", "or", "not",
]

// A symbol comes before any shorter one that it starts with.
const symbols: List<Text> = [
  "==",
  "!=",
  "<=",
  ">=",
  "::",
  "++",
  "<",
  ">",
  "=",
  "+",
  "-",
  "*",
  "/",
  "%",
  "(",
  ")",
  "[",
  "]",
  "\{",
  "}",
  ",",
  ";",
]

const blanks = ascii_set(" \t")
const line_end_bytes = ascii_set("\r\n")
const word_bytes = ascii_set_where(c => c is 'a'..='z' | 'A'..='Z' | '0'..='9' | '_')

fn word_kind(word: Str) -> TokenKind {
  if word[0].is_digit() { :digits } else if keywords.has(word) { :keyword } else { :name }
}

// The last token is always `end`. Line ends inside parentheses and brackets are left out.
pub fn tokens(text: Str) -> List<Token> {
  var input = scan.new(text.trim_prefix("\u{feff}")), found = List<Token>()
  var line = 1, line_start = 0, open_brackets = 0
  loop {
    input.skip_while(blanks)
    if input.eat("#") { _ = input.eat_until_one_of(line_end_bytes) }
    column = input.offset() - line_start + 1
    next = input.peek() else break
    word = input.eat_while(word_bytes)
    if not word.is_empty() {
      found.push(Token { kind: word_kind(word), text: word, line, column })
    } else if input.eat("\r\n") or input.eat("\n") or input.eat("\r") {
      if open_brackets == 0 {
        found.push(Token { kind: :line_end, text: "\n", line, column })
      }

      line += 1
      line_start = input.offset()
    } else {
      symbol = symbols.first_where(each_symbol => input.rest.starts_with(each_symbol))
        else fail Mistake { line, message: "unexpected character '{next}'" }
      _ = input.eat(symbol)
      if symbol is "(" | "[" { open_brackets += 1 }
      if symbol is ")" | "]" { open_brackets -= 1 }
      is_spaced_symbol = input.peek_byte() is some(after) and blanks.has(after)
      found.push(Token { kind: :symbol, text: symbol, line, column, is_spaced_symbol })
    }
  }

  found.push(Token { kind: :end, text: "", line: found.last()?.line else 1, column: 1 })
  found
}

expect tokens("x1<=-20 # why\nif").map(token => (token.kind, token.text)) == [
  (:name, "x1"),
  (:symbol, "<="),
  (:symbol, "-"),
  (:digits, "20"),
  (:line_end, "\n"),
  (:keyword, "if"),
  (:end, ""),
]

expect tokens("[1,\r\n  2]").map(token => (token.line, token.column)).first_items(4)
  == [(1, 1), (1, 2), (1, 3), (2, 3)]

expect tokens("\né") fails Mistake { line: 2, message: "unexpected character 'é'" }
