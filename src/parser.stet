// Turns tokens into statements, by recursive descent.
import ./problem { Problem, SourceLine }
import ./scalar { read_money, read_number }
import ./syntax {
  Action, Binding, Column, Export, Expression, Form, Function, Label, Operator, Report, Row,
  Statement, StationPair, Table, WrittenReroute,
}
import ./tokens { Kind, Token }
import ./unclear_runs { Link, Run, check_after_else, continues_run }

// The words that can't be names, since they have a meaning inside an expression or begin a
// statement.
const reserved_words = "and else false fn if let matching not or print return then to true"

pub fn is_reserved(word: Str) -> Bool { reserved_words.words().has(word) }

pub fn parse(script: Str, file: Size) -> List<Statement> {
  var parser = Parser { tokens: tokens.read(script, file) }
  var statements = List<Statement>()
  while parser.peek().kind != :end {
    at = parser.line()
    action = parser.action() catch TooDeep(_) {
      fail Problem { at: parser.line(), message: "this is nested too deeply" }
    }

    statements.push(Statement { at, action })
  }

  statements
}

type Parser { tokens: List<Token>, next: Size = 0 }

fn Parser.peek(self) -> read Token { @tokens[@next] }

fn Parser.line(self) -> SourceLine { @peek().at }

fn Parser.sees(self, text: Str) -> Bool { @peek().spells(text) }

fn Parser.eat(edit self, text: Str) -> Bool {
  if not @sees(text) { return false }
  @next += 1
  true
}

fn Parser.skip(edit self, text: Str) {
  if not @eat(text) { fail @unexpected("`{text}`") }
}

// Consumes a token of this kind, and returns its text.
fn Parser.token(edit self, kind: Kind, wanted: Str) -> Text {
  if @peek().kind != kind { fail @unexpected(wanted) }
  @advance()
}

fn Parser.advance(edit self) -> Text {
  @next += 1
  @tokens[@next - 1].text
}

fn Parser.name(edit self, wanted: Str = "a name") -> Text {
  if is_reserved(@peek().text) { fail @unexpected(wanted) }
  @token(:word, wanted)
}

fn Parser.unexpected(self, wanted: Str) -> Problem { @peek().unexpected(wanted) }

fn Parser.action(edit self) -> Action {
  if @eat("let") { return :define(@binding()) }
  if @eat("fn") { return :define(@function()) }
  if @eat("table") { return :records(@table()) }
  if @eat("report") { return :report(@report()) }
  if @eat("export") { return :export(@export()) }
  if @eat("reroute") { return :reroute(@reroute()) }
  if @eat("print") {
    var values: List<Expression> = [@expression()]
    while @eat(",") { values.push(@expression()) }
    return :print(values)
  }

  if @eat("line") {
    var legs: List<StationPair> = [@station_pair()]
    while @eat(",") { legs.push(@station_pair()) }
    return :line(legs, [])
  }

  fail @unexpected("a statement, such as `let` or `print`")
}

fn Parser.station_pair(edit self) -> StationPair {
  at = @line()
  first = @token(:station, "a station, such as 12+50")
  @skip("to")
  StationPair { at, first, last: @token(:station, "a station, such as 12+50") }
}

fn Parser.reroute(edit self) -> WrittenReroute {
  at = @line()
  name = @name()
  @skip("replaces")
  tie_ins = @station_pair()
  @skip("with")
  WrittenReroute { at, name, tie_ins, markers: @station_pair() }
}

fn Parser.table(edit self) -> Table {
  name = @name()
  header = @row()
  var rows = List<Row>()
  while @peek().kind == :row { rows.push(@row()) }
  Table { name, header, rows }
}

fn Parser.row(edit self) -> Row {
  at = @line()
  text = @token(:row, "a header, such as `| id | from | to`")
  Row { at, cells: text.split('|').map(cell => copy cell) }
}

fn Parser.report(edit self) -> Report {
  title = @token(:text, "a title in quotes")
  @skip("for")
  variable = @name()
  @skip("in")
  subject = @expression()

  at = @line()
  @skip("by")
  var key = Expression { at, form: :name(variable) }, key_name = ""
  while key_name.is_empty() or @eat(".") {
    key_name = @token(:word, "a label")
    key = Expression { at, form: :selection(key, key_name) }
  }

  @skip("\{")
  var bindings = List<Binding>()
  while @eat("let") { bindings.push(@binding()) }

  var columns: List<Column> = [@column()]
  while not @eat("}") { columns.push(@column()) }
  Report { title, variable, subject, key, key_name, bindings, columns }
}

fn Parser.column(edit self) -> Column {
  at = @line()
  is_totaled = @eat("total")
  if not is_totaled and not @eat("show") { fail @unexpected("`show` or `total`") }

  title = @token(:text, "a title in quotes")
  @skip("=")
  Column { at, title, is_totaled, value: @expression() }
}

fn Parser.export(edit self) -> Export {
  subject = @expression()
  var labels = List<Label>()
  if @eat("with") {
    labels.push(@label())
    while @eat(",") { labels.push(@label()) }
  }

  Export { subject, labels }
}

fn Parser.label(edit self) -> Label {
  at = @line()
  Label { at, name: @token(:word, "a label") }
}

fn Parser.binding(edit self) -> Binding {
  name = @name()
  @skip("=")
  Binding { name, value: @expression() }
}

fn Parser.function(edit self) -> Binding {
  at = @line()
  name = @name()
  @skip("(")
  var parameters = List<Text>()
  while not @eat(")") {
    if parameters.has(@peek().text) { fail @unexpected("a different name for each parameter") }
    parameters.push(@name())
    if not @sees(")") { @skip(",") }
  }

  if not @sees("\{") { @skip("=") }
  function = Function { name, parameters, body: @expression() }
  Binding { name, value: Expression { at, form: :function(Frozen.of(function)) } }
}

// Parses expressions between commas, and the closing bracket after them.
fn Parser.expressions_until(edit self, closing: Str) -> List<Expression> {
  var items = List<Expression>()
  while not @eat(closing) {
    items.push(@expression())
    if not @sees(closing) and not @eat(",") { fail @unexpected("`,` or `{closing}`") }
  }

  items
}

// Parses as far as the first operator that's below this level.
fn Parser.expression(edit self, level: Int = 0) -> Expression {
  var run = Run()
  expression = @operations(level, edit run)
  run.finish(@tokens)
  expression
}

// Applies the operators by precedence. `run` is told of each, and refuses an unclear `matching`.
fn Parser.operations(edit self, level: Int, edit run: Run) -> Expression {
  max_depth 200  // This keeps the recursion on the stack.

  var left = @operand()
  while Operator.all.first_where(one => @sees(one.symbol)) is some(operator) {
    if operator.level < level { break }

    (at, start) = (@line(), @next)
    @next += 1
    right = @right_side(operator, edit run)
    link = Link { operator, start, end: @next }
    label = if operator is :overlay | :minus { @matching() } else { none }
    run.add(link, @tokens)
    left = if label is some(name) {
      Expression { at, form: :matching(operator, left, right, name) }
    } else {
      Expression { at, form: :operation(operator, left, right) }
    }
  }

  left
}

fn Parser.right_side(edit self, operator: Operator, edit run: Run) -> Expression {
  level = operator.level + 1
  if continues_run(operator) { @operations(level, edit run) } else { @expression(level) }
}

// Consumes `matching LABEL` if that comes next, and returns the label.
fn Parser.matching(edit self) -> Text? {
  if @eat("matching") { @token(:word, "a label") } else { none }
}

fn Parser.operand(edit self) -> Expression {
  at = @line()
  if @eat("-") {
    return Expression { at, form: :negation(@expression(Operator.times.level + 1)) }
  }

  if @eat("not") {
    return Expression { at, form: :denial(@expression(Operator.equal.level)) }
  }

  if @eat("if") {
    condition = @expression()
    @skip("then")
    then = @expression()
    @skip("else")
    otherwise = @expression()
    check_after_else(@tokens[@next..])
    return Expression { at, form: :choice(condition, then, otherwise) }
  }

  if @peek().kind == :word and @tokens[@next + 1] is Token { kind: :symbol, text: "=>", .. } {
    parameter = @name()
    @skip("=>")
    function = Function { name: none, parameters: [parameter], body: @expression() }
    return Expression { at, form: :function(Frozen.of(function)) }
  }

  var value = @primary()
  while @sees("(") or @sees(".") { value = @suffix(value) }
  value
}

// Parses a call or a label after a value. `x.f(y)` is another way to write `f(x, y)`.
fn Parser.suffix(edit self, take value: Expression) -> Expression {
  at = @line()
  if @eat("(") {
    return Expression { at, form: :call(value, @expressions_until(")")) }
  }

  @skip(".")
  name = @token(:word, "a name")
  if not @eat("(") { return Expression { at, form: :selection(value, name) } }

  var arguments = @expressions_until(")")
  arguments.insert(0, value)
  Expression { at, form: :call(Expression { at, form: :name(name) }, arguments) }
}

fn Parser.primary(edit self) -> Expression {
  if @eat("(") {
    inner = @expression()
    @skip(")")
    return inner
  }

  at = @line()
  Expression { at, form: @atom() }
}

fn Parser.atom(edit self) -> Form {
  if @eat("[") { return :list(@expressions_until("]")) }
  if @eat("\{") { return @block() }
  if @eat("true") { return :constant(:truth(true)) }
  if @eat("false") { return :constant(:truth(false)) }

  match @peek().kind {
    :number => :constant(:number(read_number(@advance()) else panic("it's a number token")))
    :money => :constant(:money(read_money(@advance()) else panic("it's a money token")))
    :text => :constant(:text(@advance()))
    :station => :station(@advance())
    :word | :symbol | :row | :end => :name(@name("a value"))
  }
}

fn Parser.block(edit self) -> Form {
  var bindings = List<Binding>()
  while @eat("let") { bindings.push(@binding()) }
  if not @eat("return") { fail @unexpected("`let` or `return`") }

  answer = @expression()
  @skip("}")
  :block(bindings, answer)
}
