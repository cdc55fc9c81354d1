// What examining has shown of a part.
import sha256 { Sha256 }
import ./labels { Curvature, Direction, Directions }
import ./ranges { Range, anything }

// A finding is about the part's values throughout the variables' ranges, so it stays true when
// they're narrowed, or when a piece of the part is written another way.
//
// `digest` stands for `directions`, if there are several. It can't fall out of step with them,
// since a finding is only made by `new`, and is never changed.
pub type Finding {
  pub readonly range: Range,
  pub readonly curvature: Curvature,
  pub readonly directions: Directions,
  digest: [u8; 32]?,
}

pub fn Finding.new(
  range: Range = anything,
  curvature: Curvature = :unknown,
  take directions: Directions = Map(),
) -> Finding {
  claim identical(result.range, range) and result.curvature == curvature
  claim identical(result.directions, old directions)

  digest = if directions.size > 1 { digest_of(directions) } else { none }
  Finding { range, curvature, directions, digest }
}

fn digest_of(directions: Directions) -> [u8; 32] {
  var hash = Sha256.new()
  for name, direction in directions { hash.add("{name.size} {name} {direction} ") }
  hash.digest()
}

// Joining two formulas compares each part that they share. If that went through all of a part's
// directions, a model that uses its last period twice would take cubic time.
pub fn is_same_finding(first: Frozen<Finding>?, second: Frozen<Finding>?) -> Bool {
  a = first else return second is none
  b = second else return false
  a.range == b.range
    and a.curvature == b.curvature
    and ((a.digest is not none and a.digest == b.digest) or a.directions == b.directions)
}

pub fn Finding.direction(self, variable: Str) -> Direction {
  @directions.get(variable) else :unknown
}

pub fn Finding.directions_with(self, other: Finding) -> Directions {
  claim every name, before in @directions { result.get(name) is some(now) and now.implies(before) }

  var directions = @directions
  for name, direction in other.directions {
    directions[name] = direction.and_also(@direction(name))
  }

  directions
}
