// Splits a script into tokens. Line breaks matter only to comments, texts and a table's rows.
import scan
import ./problem { Mistake, Problem, SourceLine }

pub type Kind =
  | word
  | symbol
  | number   // 12, 12.5 or 40%
  | money    // $12.50
  | station  // 12+50, 12+50@2 or 12+50@R1
  | text     // The token holds what's between the quotes.
  | row      // The token holds all of the line after its first `|`.
  | end

pub data Token { kind: Kind, text: Text, at: SourceLine }

// Whether it's this word or symbol, and not a text or a row that happens to say the same.
pub fn Token.spells(self, text: Str) -> Bool { @kind is :word | :symbol and @text == text }

pub fn Token.unexpected(self, wanted: Str) -> Problem {
  found = match @kind {
    :end => "the end of the file"
    :row => "a table's row"
    :text => "the text \"{@text}\""
    :word | :symbol | :number | :money | :station => "`{@text}`"
  }

  Problem { at: @at, message: "expected {wanted}, but found {found}" }
}

const digits = ascii_set("0123456789")
pub const name_bytes = ascii_set_where(c => c is 'a'..='z' | 'A'..='Z' | '0'..='9' | '_')

// Each symbol comes before any shorter one that it begins with.
const symbols = `=> == != <= >= < > = + - * / & ( ) [ ] { } , .`

// The last token is always an `end`, on the line of the one before it.
pub fn read(script: Str, file: Size) -> List<Token> {
  // Editors show a lone CR as a line break, so a comment mustn't run on past one.
  plain = script.replace("\r\n", "\n").replace("\r", "\n")
  var found = List<Token>()
  for index, line in plain.lines() {
    at = SourceLine { file, number: index + 1 }
    var input = scan.new(line, scan.Comments { line: "#" })
    while input.skip_to_token() is some(first) {
      (kind, text) = read_token(edit input, first) catch e { fail e.on(at) }
      found.push(Token { kind, text, at })
    }
  }

  last_line = found.last()?.at else SourceLine { file, number: 1 }
  found.push(Token { kind: :end, text: "", at: last_line })
  found
}

fn read_token(edit input: scan.Scanner, first: u8) -> (Kind, Text) {
  start = input.offset()
  if first.is_digit() or first == '$' {
    kind = skip_figure(edit input)
    return (kind, input.text_since(start))
  }

  if name_bytes.has(first) { return (:word, input.eat_while(name_bytes)) }
  if input.eat("|") { return (:row, input.eat_until('\n')) }
  if input.eat("\"") { return (:text, read_text(edit input)) }
  for symbol in symbols.words() {
    if input.eat(symbol) { return (:symbol, symbol) }
  }

  stray = input.peek() else panic("the caller saw a byte here")
  fail Mistake { message: "`{stray}` has no meaning here" }
}

fn skip_figure(edit input: scan.Scanner) -> Kind {
  is_money = input.eat("$")
  if input.eat_while(digits).is_empty() { fail Mistake { message: "expected digits after `$`" } }

  if not is_money and eat_after(edit input, "+", digits) {
    _ = eat_after(edit input, ".", digits)  // This is refused later, with a better message.
    if not eat_after(edit input, "@", digits) { _ = eat_after(edit input, "@", name_bytes) }
    return :station
  }

  // Otherwise min(feet, 1,250) would quietly have three arguments.
  if input.rest.strip_prefix(",") is some(after) and after.skip(0, digits) == 3 {
    fail Mistake { message: "write a number without commas, and put a space between two numbers" }
  }

  _ = eat_after(edit input, ".", digits)
  if is_money { return :money }
  _ = input.eat("%")
  :number
}

// Consumes the mark and the wanted bytes after it, but only if there are some.
fn eat_after(edit input: scan.Scanner, mark: Str, wanted: AsciiSet) -> Bool {
  after = input.rest.strip_prefix(mark) else return false
  if after.skip(0, wanted) == 0 { return false }

  _ = input.eat(mark)
  input.skip_while(wanted)
  true
}

// Reads to the closing quote. As in a spreadsheet, two quotes in a row stand for one.
fn read_text(edit input: scan.Scanner) -> Text {
  var text = ""
  loop {
    text.add(input.eat_until('"'))
    if not input.eat("\"") { fail Mistake { message: "this text has no closing quote" } }
    if not input.eat("\"") { return text }
    text.push('"')
  }
}
