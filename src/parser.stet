// Turns tokens into statements, by recursive descent.
import ./problem { Problem, SourceLine }
import ./scalar { read_money, read_number }
import ./syntax { Action, Binding, Expression, Form, Operator, Statement }
import ./tokens { Kind, Token }

// The words that can't be names, since they have a meaning inside an expression or begin a
// statement.
const reserved_words = "and else false if let not or print then true"

pub fn is_reserved(word: Str) -> Bool { reserved_words.words().has(word) }

pub fn parse(script: Str, file: Size) -> List<Statement> {
  var parser = Parser { tokens: tokens.read(script, file) }
  var statements = List<Statement>()
  while parser.peek().kind != :end {
    at = parser.line()
    action = parser.action() catch TooDeep(_) {
      fail Problem { at: parser.line(), message: "this is nested too deeply" }
    }

    statements.push(Statement { at, action })
  }

  statements
}

type Parser { tokens: List<Token>, next: Size = 0 }

fn Parser.peek(self) -> read Token { @tokens[@next] }

fn Parser.line(self) -> SourceLine { @peek().at }

fn Parser.sees(self, text: Str) -> Bool { @peek().kind is :word | :symbol and @peek().text == text }

fn Parser.eat(edit self, text: Str) -> Bool {
  if not @sees(text) { return false }
  @next += 1
  true
}

fn Parser.skip(edit self, text: Str) {
  if not @eat(text) { fail @unexpected("`{text}`") }
}

// Consumes a token of this kind, and returns its text.
fn Parser.token(edit self, kind: Kind, wanted: Str) -> Text {
  if @peek().kind != kind { fail @unexpected(wanted) }
  @advance()
}

fn Parser.advance(edit self) -> Text {
  @next += 1
  @tokens[@next - 1].text
}

fn Parser.name(edit self, wanted: Str = "a name") -> Text {
  if is_reserved(@peek().text) { fail @unexpected(wanted) }
  @token(:word, wanted)
}

fn Parser.unexpected(self, wanted: Str) -> Problem {
  token = @peek()
  found = match token.kind {
    :end => "the end of the file"
    :row => "a table's row"
    :text => "the text \"{token.text}\""
    :word | :symbol | :number | :money | :station => "`{token.text}`"
  }

  Problem { at: token.at, message: "expected {wanted}, but found {found}" }
}

fn Parser.action(edit self) -> Action {
  if @eat("let") { return :define(@binding()) }
  if @eat("print") {
    var values: List<Expression> = [@expression()]
    while @eat(",") { values.push(@expression()) }
    return :print(values)
  }

  fail @unexpected("a statement, such as `let` or `print`")
}

fn Parser.binding(edit self) -> Binding {
  name = @name()
  @skip("=")
  Binding { name, value: @expression() }
}

// Parses as far as the first operator that's below this level.
fn Parser.expression(edit self, level: Int = 0) -> Expression {
  max_depth 200  // This keeps the recursion on the stack.

  var left = @operand()
  while Operator.all.first_where(one => @sees(one.symbol)) is some(operator) {
    if operator.level < level { break }

    at = @line()
    @next += 1
    right = @expression(operator.level + 1)
    left = Expression { at, form: :operation(operator, left, right) }
  }

  left
}

fn Parser.operand(edit self) -> Expression {
  at = @line()
  if @eat("-") {
    return Expression { at, form: :negation(@expression(Operator.times.level + 1)) }
  }

  if @eat("not") {
    return Expression { at, form: :denial(@expression(Operator.equal.level)) }
  }

  if @eat("if") {
    condition = @expression()
    @skip("then")
    then = @expression()
    @skip("else")
    return Expression { at, form: :choice(condition, then, @expression()) }
  }

  @primary()
}

fn Parser.primary(edit self) -> Expression {
  if @eat("(") {
    inner = @expression()
    @skip(")")
    return inner
  }

  at = @line()
  Expression { at, form: @atom() }
}

fn Parser.atom(edit self) -> Form {
  if @eat("true") { return :constant(:truth(true)) }
  if @eat("false") { return :constant(:truth(false)) }

  match @peek().kind {
    :number => :constant(:number(read_number(@advance()) else panic("it's a number token")))
    :money => :constant(:money(read_money(@advance()) else panic("it's a money token")))
    :text => :constant(:text(@advance()))
    :word | :symbol | :station | :row | :end => :name(@name("a value"))
  }
}
