// The runs of `&`, `+` and `-` that are refused because their `matching` is unclear. A reader could
// take each in two ways, and the wrong one would hide a gap. There are three kinds:
//
//   a - b - c matching owner                      check_earlier_operators
//   a - b matching owner & c                      check_overlay_after_minus
//   a - if p then q else b matching owner - c     check_after_else
//
// The first is judged at the end of its run, and the others as soon as they've been read.
import ./problem { Problem }
import ./syntax { Operator }
import ./tokens { Token }

// One operator of a run, by positions among the script's tokens. `end` is just past its right side,
// which is where its `matching` would be.
pub data Link { operator: Operator, start: Size, end: Size }

pub type Run { links: List<Link> = [] }

pub fn Run.new() -> Run { Run {} }

pub fn continues_run(operator: Operator) -> Bool { operator is :overlay | :plus | :minus }

// The parser adds each operator once it has read the right side and any `matching`. So the `&` in
// `a - b & c` is added before the `-`.
pub fn Run.add(edit self, link: Link, tokens: [Token]) {
  if not continues_run(link.operator) { return }

  @links.push(link)
  if @links.last_items(2) is [previous, _] {
    check_overlay_after_minus(previous, link, tokens) catch problem {
      @finish(tokens)  // An earlier mistake comes first.
      fail problem
    }
  }
}

pub fn Run.finish(edit self, tokens: [Token]) {
  @links.sort_by(link => link.start)
  check_earlier_operators(@links, tokens)
}

// `a - b - c matching owner` reads as if it matched `b` too, but a neighbor's `b` would hide a gap.
fn check_earlier_operators(links: [Link], tokens: [Token]) {
  unmatched =
    links.find_where(link => link.operator != :plus and not link.is_matched(tokens)) else return
  matched = links[unmatched..].first_where(link => link.is_matched(tokens)) else return
  symbol = links[unmatched].operator.symbol
  fail Problem {
    at: tokens[matched.start].at,
    message: "`matching` applies to one operator, and an earlier `{symbol}` here has none: give "
      + "that its own, or use parentheses, as in `a - (b + c) matching owner` or "
      + "`(a - b) - c matching owner`",
  }
}

// In `a - b matching owner & c`, `&` binds more tightly, but `matching` has already ended the `-`.
fn check_overlay_after_minus(previous: Link, link: Link, tokens: [Token]) {
  if previous.operator != :minus or link.operator != :overlay { return }
  label = matching_label(tokens[previous.end..]) else return
  if link.start != previous.end + 2 { return }  // Another operator is between them.

  rest = if matching_label(tokens[link.end..]) is some(own) { "& c matching {own}" } else { "& c" }
  fail Problem {
    at: tokens[link.start].at,
    message: "`&` after the `matching` of a `-` can be read two ways: use parentheses, as in "
      + "`a - (b {rest}) matching {label}` or `(a - b matching {label}) {rest}`",
  }
}

// In `a - if p then q else b matching owner - c`, only `matching` keeps `- c` out of the `else`.
// The tokens are those that follow the value of an `else`.
pub fn check_after_else(tokens: [Token]) {
  var at = 0
  while matching_label(tokens[at..]) is some(label) {
    at += 2
    next = tokens[at]
    if not Operator.all.any(one => continues_run(one) and next.spells(one.symbol)) { continue }

    rest = "{next.text} c"
    fail Problem {
      at: next.at,
      message: "`{next.text}` after an `else` and a `matching` can be read two ways: "
        + "use parentheses, as in `a - (if … else b {rest}) matching {label}` "
        + "or `(a - if … else b matching {label}) {rest}`",
    }
  }
}

fn Link.is_matched(self, tokens: [Token]) -> Bool { tokens[@end].spells("matching") }

// Returns the label, if the tokens begin with `matching LABEL`.
fn matching_label(tokens: [Token]) -> Text? {
  if not tokens[0].spells("matching") { return none }
  if tokens[1].kind != :word { fail tokens[1].unexpected("a label") }
  tokens[1].text
}
