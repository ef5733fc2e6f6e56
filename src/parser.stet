// Turns tokens into statements, by recursive descent.
import ./problem { Problem, SourceLine }
import ./scalar { read_money, read_number }
import ./syntax {
  Action, Binding, Column, Export, Expression, Form, Function, Label, Operator, Report, Row,
  Statement, StationPair, Table, WrittenReroute,
}
import ./tokens { Kind, Token }

// The words that can't be names, since they have a meaning inside an expression or begin a
// statement.
const reserved_words = "and else false fn if let matching not or print return then to true"

pub fn is_reserved(word: Str) -> Bool { reserved_words.words().has(word) }

pub fn parse(script: Str, file: Size) -> List<Statement> {
  var parser = Parser { tokens: tokens.read(script, file) }
  var statements = List<Statement>()
  while parser.peek().kind != :end {
    at = parser.line()
    action = parser.action() catch TooDeep(_) {
      fail Problem { at: parser.line(), message: "this is nested too deeply" }
    }

    statements.push(Statement { at, action })
  }

  statements
}

type Parser { tokens: List<Token>, next: Size = 0 }

fn Parser.peek(self) -> read Token { @tokens[@next] }

fn Parser.line(self) -> SourceLine { @peek().at }

fn Parser.sees(self, text: Str) -> Bool { @peek().kind is :word | :symbol and @peek().text == text }

fn Parser.eat(edit self, text: Str) -> Bool {
  if not @sees(text) { return false }
  @next += 1
  true
}

fn Parser.skip(edit self, text: Str) {
  if not @eat(text) { fail @unexpected("`{text}`") }
}

// Consumes a token of this kind, and returns its text.
fn Parser.token(edit self, kind: Kind, wanted: Str) -> Text {
  if @peek().kind != kind { fail @unexpected(wanted) }
  @advance()
}

fn Parser.advance(edit self) -> Text {
  @next += 1
  @tokens[@next - 1].text
}

fn Parser.name(edit self, wanted: Str = "a name") -> Text {
  if is_reserved(@peek().text) { fail @unexpected(wanted) }
  @token(:word, wanted)
}

fn Parser.unexpected(self, wanted: Str) -> Problem {
  token = @peek()
  found = match token.kind {
    :end => "the end of the file"
    :row => "a table's row"
    :text => "the text \"{token.text}\""
    :word | :symbol | :number | :money | :station => "`{token.text}`"
  }

  Problem { at: token.at, message: "expected {wanted}, but found {found}" }
}

fn Parser.action(edit self) -> Action {
  if @eat("let") { return :define(@binding()) }
  if @eat("fn") { return :define(@function()) }
  if @eat("table") { return :records(@table()) }
  if @eat("report") { return :report(@report()) }
  if @eat("export") { return :export(@export()) }
  if @eat("reroute") { return :reroute(@reroute()) }
  if @eat("print") {
    var values: List<Expression> = [@expression()]
    while @eat(",") { values.push(@expression()) }
    return :print(values)
  }

  if @eat("line") {
    var legs: List<StationPair> = [@station_pair()]
    while @eat(",") { legs.push(@station_pair()) }
    return :line(legs, [])
  }

  fail @unexpected("a statement, such as `let` or `print`")
}

fn Parser.station_pair(edit self) -> StationPair {
  at = @line()
  first = @token(:station, "a station, such as 12+50")
  @skip("to")
  StationPair { at, first, last: @token(:station, "a station, such as 12+50") }
}

fn Parser.reroute(edit self) -> WrittenReroute {
  at = @line()
  name = @name()
  @skip("replaces")
  tie_ins = @station_pair()
  @skip("with")
  WrittenReroute { at, name, tie_ins, markers: @station_pair() }
}

fn Parser.table(edit self) -> Table {
  name = @name()
  header = @row()
  var rows = List<Row>()
  while @peek().kind == :row { rows.push(@row()) }
  Table { name, header, rows }
}

fn Parser.row(edit self) -> Row {
  at = @line()
  text = @token(:row, "a header, such as `| id | from | to`")
  Row { at, cells: text.split('|').map(cell => copy cell) }
}

fn Parser.report(edit self) -> Report {
  title = @token(:text, "a title in quotes")
  @skip("for")
  variable = @name()
  @skip("in")
  subject = @expression()

  at = @line()
  @skip("by")
  var key = Expression { at, form: :name(variable) }, key_name = ""
  while key_name.is_empty() or @eat(".") {
    key_name = @token(:word, "a label")
    key = Expression { at, form: :selection(key, key_name) }
  }

  @skip("\{")
  var bindings = List<Binding>()
  while @eat("let") { bindings.push(@binding()) }

  var columns: List<Column> = [@column()]
  while not @eat("}") { columns.push(@column()) }
  Report { title, variable, subject, key, key_name, bindings, columns }
}

fn Parser.column(edit self) -> Column {
  at = @line()
  is_totaled = @eat("total")
  if not is_totaled and not @eat("show") { fail @unexpected("`show` or `total`") }

  title = @token(:text, "a title in quotes")
  @skip("=")
  Column { at, title, is_totaled, value: @expression() }
}

fn Parser.export(edit self) -> Export {
  subject = @expression()
  var labels = List<Label>()
  if @eat("with") {
    labels.push(@label())
    while @eat(",") { labels.push(@label()) }
  }

  Export { subject, labels }
}

fn Parser.label(edit self) -> Label {
  at = @line()
  Label { at, name: @token(:word, "a label") }
}

fn Parser.binding(edit self) -> Binding {
  name = @name()
  @skip("=")
  Binding { name, value: @expression() }
}

fn Parser.function(edit self) -> Binding {
  at = @line()
  name = @name()
  @skip("(")
  var parameters = List<Text>()
  while not @eat(")") {
    if parameters.has(@peek().text) { fail @unexpected("a different name for each parameter") }
    parameters.push(@name())
    if not @sees(")") { @skip(",") }
  }

  if not @sees("\{") { @skip("=") }
  function = Function { name, parameters, body: @expression() }
  Binding { name, value: Expression { at, form: :function(Frozen.of(function)) } }
}

// Parses expressions between commas, and the closing bracket after them.
fn Parser.expressions_until(edit self, closing: Str) -> List<Expression> {
  var items = List<Expression>()
  while not @eat(closing) {
    items.push(@expression())
    if not @sees(closing) and not @eat(",") { fail @unexpected("`,` or `{closing}`") }
  }

  items
}

// One operator in a run of `&`, `+` and `-`, and whether `matching` follows its right side.
data Link { at: SourceLine, operator: Operator, is_matched: Bool }

// Parses as far as the first operator that's below this level.
fn Parser.expression(edit self, level: Int = 0) -> Expression {
  var run = List<Link>()
  expression = @operations(level, edit run)
  check_run(run)
  expression
}

// Does the work of `expression`, and adds each `&`, `+` and `-` to the run in the order written.
fn Parser.operations(edit self, level: Int, edit run: List<Link>) -> Expression {
  max_depth 200  // This keeps the recursion on the stack.

  var left = @operand()
  var minus_label: Text? = none  // What the last operator matched, if it was a `-`.
  while Operator.all.first_where(one => @sees(one.symbol)) is some(operator) {
    if operator.level < level { break }

    at = @line()
    @next += 1
    right = if operator is :overlay | :plus | :minus {
      position = run.size
      side = @operations(operator.level + 1, edit run)
      run.insert(position, Link { at, operator, is_matched: @sees("matching") })
      side
    } else {
      @expression(operator.level + 1)
    }

    label = if operator is :overlay | :minus { @matching() } else { none }
    if operator == :overlay and minus_label is some(earlier) {
      check_run(run)  // An earlier mistake comes first.
      fail unclear_overlay(at, earlier, label)
    }

    minus_label = if operator == :minus { label } else { none }
    left = if label is some(name) {
      Expression { at, form: :matching(operator, left, right, name) }
    } else {
      Expression { at, form: :operation(operator, left, right) }
    }
  }

  left
}

// Consumes `matching LABEL` if that comes next, and returns the label.
fn Parser.matching(edit self) -> Text? {
  if @eat("matching") { @token(:word, "a label") } else { none }
}

// In `a - b matching owner & c`, `&` binds more tightly, but `matching` has already ended the `-`.
fn unclear_overlay(at: SourceLine, minus_label: Str, overlay_label: Text?) -> Problem {
  overlay = if overlay_label is some(label) { "& c matching {label}" } else { "& c" }
  Problem {
    at,
    message: "`&` after the `matching` of a `-` can be read two ways: use parentheses, as in "
      + "`a - (b {overlay}) matching {minus_label}` or `(a - b matching {minus_label}) {overlay}`",
  }
}

// `a - b - c matching owner` reads as if it matched `b` too, but a neighbor's `b` would hide a gap.
fn check_run(run: [Link]) {
  unmatched = run.find_where(link => link.operator != :plus and not link.is_matched) else return
  matched = run[unmatched..].first_where(link => link.is_matched) else return
  fail Problem {
    at: matched.at,
    message: "`matching` applies to one operator, and an earlier `{run[unmatched].operator.symbol}` "
      + "here has none: give that its own, or use parentheses, as in `a - (b + c) matching owner` "
      + "or `(a - b) - c matching owner`",
  }
}

fn Parser.operand(edit self) -> Expression {
  at = @line()
  if @eat("-") {
    return Expression { at, form: :negation(@expression(Operator.times.level + 1)) }
  }

  if @eat("not") {
    return Expression { at, form: :denial(@expression(Operator.equal.level)) }
  }

  if @eat("if") {
    condition = @expression()
    @skip("then")
    then = @expression()
    @skip("else")
    otherwise = @expression()
    @check_end_of_else()
    return Expression { at, form: :choice(condition, then, otherwise) }
  }

  if @peek().kind == :word and @tokens[@next + 1] is Token { kind: :symbol, text: "=>", .. } {
    parameter = @name()
    @skip("=>")
    function = Function { name: none, parameters: [parameter], body: @expression() }
    return Expression { at, form: :function(Frozen.of(function)) }
  }

  var value = @primary()
  while @sees("(") or @sees(".") { value = @suffix(value) }
  value
}

// In `a - if p then q else b matching owner - c`, only `matching` keeps `- c` out of the `else`.
fn Parser.check_end_of_else(edit self) {
  end = @next
  while @matching() is some(label) {
    if not ["&", "+", "-"].any(symbol => @sees(symbol)) { continue }

    rest = "{@peek().text} c"
    fail Problem {
      at: @line(),
      message: "`{@peek().text}` after an `else` and a `matching` can be read two ways: "
        + "use parentheses, as in `a - (if … else b {rest}) matching {label}` "
        + "or `(a - if … else b matching {label}) {rest}`",
    }
  }

  @next = end  // Each `matching` is left for its operator.
}

// Parses a call or a label after a value. `x.f(y)` is another way to write `f(x, y)`.
fn Parser.suffix(edit self, take value: Expression) -> Expression {
  at = @line()
  if @eat("(") {
    return Expression { at, form: :call(value, @expressions_until(")")) }
  }

  @skip(".")
  name = @token(:word, "a name")
  if not @eat("(") { return Expression { at, form: :selection(value, name) } }

  var arguments = @expressions_until(")")
  arguments.insert(0, value)
  Expression { at, form: :call(Expression { at, form: :name(name) }, arguments) }
}

fn Parser.primary(edit self) -> Expression {
  if @eat("(") {
    inner = @expression()
    @skip(")")
    return inner
  }

  at = @line()
  Expression { at, form: @atom() }
}

fn Parser.atom(edit self) -> Form {
  if @eat("[") { return :list(@expressions_until("]")) }
  if @eat("\{") { return @block() }
  if @eat("true") { return :constant(:truth(true)) }
  if @eat("false") { return :constant(:truth(false)) }

  match @peek().kind {
    :number => :constant(:number(read_number(@advance()) else panic("it's a number token")))
    :money => :constant(:money(read_money(@advance()) else panic("it's a money token")))
    :text => :constant(:text(@advance()))
    :station => :station(@advance())
    :word | :symbol | :row | :end => :name(@name("a value"))
  }
}

fn Parser.block(edit self) -> Form {
  var bindings = List<Binding>()
  while @eat("let") { bindings.push(@binding()) }
  if not @eat("return") { fail @unexpected("`let` or `return`") }

  answer = @expression()
  @skip("}")
  :block(bindings, answer)
}
