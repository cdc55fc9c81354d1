// Known equivalent forms of a defined part.
//
// Each form equals the part wherever the form is defined. That may be less than everywhere, as with
// log(a) + log(b) for log(a * b), so a caller has to drop a form that isn't known to be defined.
import ./algebra { Draft, Weighted }
import ./entropy
import ./parts { Id }

pub data Form { id: Id, identity: Text }

pub fn forms_of(edit draft: Draft, id: Id) -> List<Form> {
  part = copy draft.graph.parts[id]
  var forms = List<Form?>()
  match part.operation {
    :add | :subtract => forms.push(collected_terms(edit draft, id))
    :multiply => forms.push(multiplied_out(edit draft, part.operands[0], part.operands[1]))
    :divide => forms.push(divided_out(edit draft, part.operands[0], part.operands[1]))
    :power(exponent) if exponent == 0.5 => forms.push(as_norm(edit draft, part.operands[0]))
    :exp => forms.push(cancelled_logs(edit draft, part.operands[0]))
    :log => {
      forms.push(as_log_sum_exp(edit draft, part.operands[0]))
      forms.push(split_log(edit draft, part.operands[0]))
    }
    else => {}
  }

  if part.operation is :multiply | :divide | :power(_) {
    forms.insert(0, regrouped_product(edit draft, id))
  }

  forms.filter_map(form => form)
}

fn collected_terms(edit draft: Draft, id: Id) -> Form {
  Form { id: draft.sum_of(draft.terms(id)), identity: "p * a + q * a = (p + q) * a" }
}

// Sets a product's constant factors aside, and looks for a better way to write the rest.
fn regrouped_product(edit draft: Draft, id: Id) -> Form? {
  factors = draft.factors(id)
  scale = try draft.product_of(factors.filter(factor => draft.is_constant(factor.base)))
  varying = factors.filter(factor => not draft.is_constant(factor.base))

  form = try (merged_exponentials(edit draft, varying)
    else named_product(edit draft, varying)
    else collected_powers(edit draft, varying))
  Form { ..form, id: draft.times(scale, form.id) }
}

fn collected_powers(edit draft: Draft, factors: [Weighted]) -> Form? {
  Form {
    id: try draft.product_of(factors),
    identity: "a^p * a^q = a^(p + q), and (a^p)^q = a^(p * q)",
  }
}

fn merged_exponentials(edit draft: Draft, factors: [Weighted]) -> Form? {
  var terms = List<Weighted>()
  for factor in factors {
    terms.push(Weighted { ..factor, base: try draft.inside(factor.base, :exp) })
  }

  if terms.is_empty() { return none }
  Form {
    id: draft.apply(:exp, [draft.sum_of(terms)]),
    identity: "exp(a)^p * exp(b)^q = exp(p * a + q * b)",
  }
}

// A product of two factors may be a function whose curvature is known.
fn named_product(edit draft: Draft, factors: [Weighted]) -> Form? {
  [first, second] = factors else return none
  for (a, b) in [(first, second), (second, first)] {
    exponents = (try draft.exact_value(a.weight), try draft.exact_value(b.weight))
    if exponents == (2.0, -1.0) {
      return Form {
        id: draft.apply(:square_over, [a.base, b.base]),
        identity: "a^2 / b = square_over(a, b)",
      }
    }

    if exponents == (0.5, 0.5) {
      return Form {
        id: draft.apply(:geometric_mean, [a.base, b.base]),
        identity: "sqrt(a * b) = geometric_mean(a, b)",
      }
    }

    if exponents == (1.0, 1.0) and draft.inside(b.base, :log) == a.base {
      return Form {
        id: draft.apply(entropy.x_log_x(), [a.base]),
        identity: "a * log(a) = x_log_x(a)",
      }
    }
  }

  none
}

// `slope * base + offset`, where only the base varies.
data Line { base: Id, slope: Id, offset: Id }

fn as_line(edit draft: Draft, id: Id) -> Line? {
  match draft.terms(id) {
    [term] => Line { base: term.base, slope: term.weight, offset: draft.number(0.0) }
    [term, last] if draft.is_constant(last.base) => Line {
      base: term.base,
      slope: term.weight,
      offset: last.weight,
    }
    else => none
  }
}

fn multiplied_out(edit draft: Draft, left: Id, right: Id) -> Form? {
  a = try as_line(edit draft, left)
  b = try as_line(edit draft, right)
  if a.base != b.base { return none }

  terms = [
    Weighted { base: draft.apply(:power(2.0), [a.base]), weight: draft.times(a.slope, b.slope) },
    Weighted {
      base: a.base,
      weight: draft.plus(draft.times(a.slope, b.offset), draft.times(a.offset, b.slope)),
    },
    Weighted { base: draft.number(1.0), weight: draft.times(a.offset, b.offset) },
  ]
  Form { id: draft.sum_of(terms), identity: "(a + p) * (a + q) = a^2 + (p + q) * a + p * q" }
}

fn divided_out(edit draft: Draft, top: Id, bottom: Id) -> Form? {
  a = try as_line(edit draft, top)
  b = try as_line(edit draft, bottom)
  if a.base != b.base { return none }

  ratio = draft.apply(:divide, [a.slope, b.slope])
  shortfall = draft.minus(draft.times(ratio, b.offset), a.offset)
  Form {
    id: draft.minus(ratio, draft.apply(:divide, [shortfall, bottom])),
    identity: "(a + p) / (a + q) = 1 - (q - p) / (a + q)",
  }
}

fn as_norm(edit draft: Draft, radicand: Id) -> Form? {
  var sides = List<Id>()
  for term in draft.terms(radicand) {
    side = if draft.is_constant(term.base) {
      term.base
    } else {
      try draft.inside(term.base, :power(2.0))
    }

    sides.push(draft.times(draft.apply(:power(0.5), [term.weight]), side))
  }

  match sides.size {
    0 => none
    1 => Form { id: draft.apply(:abs, sides), identity: "sqrt(a^2) = abs(a)" }
    else => Form { id: draft.apply(:norm, sides), identity: "sqrt(a^2 + b^2) = norm(a, b)" }
  }
}

fn as_log_sum_exp(edit draft: Draft, total: Id) -> Form? {
  var exponents = List<Id>()
  for term in draft.terms(total) {
    exponent = if draft.is_constant(term.base) {
      draft.number(0.0)
    } else {
      try draft.inside(term.base, :exp)
    }

    exponents.push(draft.plus(exponent, draft.apply(:log, [term.weight])))
  }

  match exponents.size {
    0 => none
    1 => Form { id: exponents[0], identity: "log(exp(a)) = a" }
    else => Form {
      id: draft.apply(:log_sum_exp, exponents),
      identity: "log(exp(a) + exp(b)) = log_sum_exp(a, b)",
    }
  }
}

fn split_log(edit draft: Draft, product: Id) -> Form {
  var terms = List<Weighted>()
  for factor in draft.factors(product) {
    base = draft.inside(factor.base, :exp) else draft.apply(:log, [factor.base])
    terms.push(Weighted { ..factor, base })
  }

  Form { id: draft.sum_of(terms), identity: "log(a^p * b^q) = p * log(a) + q * log(b)" }
}

fn cancelled_logs(edit draft: Draft, exponent: Id) -> Form? {
  var factors = List<Weighted>()
  for term in draft.terms(exponent) {
    factors.push(
      if draft.is_constant(term.base) {
        Weighted { base: draft.apply(:exp, [term.weight]), weight: draft.number(1.0) }
      } else {
        Weighted { ..term, base: try draft.inside(term.base, :log) }
      }
    )
  }

  Form { id: try draft.product_of(factors), identity: "exp(p * log(a)) = a^p" }
}
