// `price`, which pays for each unit of ground once, however many stretches lie on it.
import ./interpreter { Interpreter }
import ./ratio {
  Fraction, Ratio, added, exact, integer, is_exactly, multiplied, sum_of, sums_agree,
}
import ./reasons { Reasons }
import ./stretches { Stretch, Stretches, units_under }
import ./value { Value }

// A part of the ground, with the amount for each unit of it and the records behind that.
data Charge { part: Stretch, rate: Ratio, behind_rate: Reasons }

spec fn cost(charge: Charge) -> Fraction {
  multiplied(exact(charge.rate), integer(charge.part.span.to - charge.part.span.from))
}

spec fn length_of(charges: [Charge]) -> Int {
  charges.sum(charge => charge.part.span.to - charge.part.span.from)
}

// `rate` is an amount for each unit, or a function that gives the amount for a stretch.
pub fn price(stretches: Stretches, rate: Value, interpreter: Interpreter) -> Value {
  // At one rate, overlaps make no difference: the price is that rate times the true length.
  claim if succeeds and rate is :simple(:money(each), _) {
    result is :simple(:money(due), _)
      and is_exactly(due, multiplied(exact(each), integer(units_under(stretches.items))))
  }

  charges = charges_for(stretches, rate, interpreter)
  due = add_up(charges)
  :simple(:money(due), Reasons.of_all(charges.map(charge => charge.behind_rate)))
}

// At any rates, the price is the exact sum of the charges, which are for the flattened ground.
pub proof fn price_is_the_sum_of_charges(
  stretches: Stretches,
  rate: Value,
  interpreter: Interpreter,
) {
  claim if price(stretches, rate, interpreter) returns answer {
    if charges_for(stretches, rate, interpreter) returns charges {
      answer is :simple(:money(due), _)
        and is_exactly(due, sum_of(charges.map(charge => cost(charge))))
    }
  }
}

fn charges_for(stretches: Stretches, rate: Value, interpreter: Interpreter) -> List<Charge> {
  claim if succeeds { result.map(charge => charge.part) == stretches.flatten() }
  claim if succeeds { length_of(result) == units_under(stretches.items) }

  claim if succeeds and rate is :simple(:money(each), _) {
    result.all(charge => charge.rate == each)
  }

  var charges = List<Charge>()
  parts = stretches.flatten()
  rates = if rate is :simple(_, _) {
    parts.map(_ => copy rate)
  } else {
    interpreter.call_each(rate, parts.map(part => Value.of_stretch(part)))
  }

  for at, part in parts {
    invariant length_of(charges) == parts[..at].sum(done => done.span.to - done.span.from)

    charges.push(Charge { part, rate: rates[at].as_money(), behind_rate: rates[at].records() })
  }

  charges
}

fn add_up(charges: [Charge]) -> Ratio {
  claim is_exactly(result, sum_of(charges.map(charge => cost(charge))))
  claim every each: Ratio {
    if charges.all(charge => charge.rate == each) {
      is_exactly(result, multiplied(exact(each), integer(length_of(charges))))
    }
  }

  var due = Ratio.whole(0)
  for at, charge in charges {
    invariant every each: Ratio {
      if charges.all(one => one.rate == each) {
        is_exactly(due, multiplied(exact(each), integer(length_of(charges[..at]))))
      }
    }

    amount = charge.rate.times(Ratio.whole(charge.part.span.length()))
    more = due.plus(amount)
    proof sums_agree(due, amount, more, sum_of(charges[..at].map(done => cost(done))), cost(charge))

    due = more
  }

  due
}
