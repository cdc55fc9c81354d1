import convexity { Formula, between, constant, variable }

pub fn x_in(low: F64, high: F64) -> Formula { variable("x", between(low, high)) }
pub fn y_in(low: F64, high: F64) -> Formula { variable("y", between(low, high)) }

pub fn at(x: F64, y: F64 = 0.0) -> Map<Text, F64> { Map.of_pairs([("x", x), ("y", y)]) }
