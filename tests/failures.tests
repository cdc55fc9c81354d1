// What a failure says when it's printed.
import convexity { between, constant, maximum }
import ./helpers/basics { at, x_in }

fn failure_of<T, E: Shown>(call: fn() -> T fails E) -> Text {
  _ = call() catch e { return "{e}" }
  panic("the call didn't fail")
}

test "a failure about a variable names it, and its ranges" {
  x = x_in(0.0, 1.0)
  expect failure_of(() => x.plus(x_in(0.0, 2.0))) == "x is declared both in [0, 1] and in [0, 2]"
  expect failure_of(() => x.narrowed("x", between(0.0, 2.0)))
    == "x is declared in [0, 1], which doesn't contain [0, 2]"
  expect failure_of(() => x.narrowed("y", between(0.0, 1.0)))
    == "the formula has no variable named y"
}

test "a failure about a point says what's wrong with it" {
  x = x_in(0.0, 1.0)
  expect failure_of(() => x.value_at(Map.of_pairs([("y", 0.5)]))) == "no value was given for x"
  expect failure_of(() => x.value_at(at(2.0))) == "the value given for x isn't in [0, 1]"
}

test "a failure to build says what couldn't be used" {
  expect failure_of(() => between(2.0, 1.0)) == "there are no numbers from 2 to 1"
  expect failure_of(() => constant(F64.infinity())) == "Infinity isn't a finite number"
  expect failure_of(() => maximum([])) == "the function needs at least one operand"
}
