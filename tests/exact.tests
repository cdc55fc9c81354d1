// Tries labels and ranges against exact values, with no slack, on ranges of every size.
import random
import ./helpers/exact_values { random_point, refuted }
import ./helpers/model { built, extreme_ends, modest_ends, random_domain, random_tree }
import ./helpers/sample_functions { declare_all }

test "every label and range is exactly true, on infinite, huge and tiny ranges too" {
  set_time_limit(120s)
  functions = declare_all()
  var rng = random.new(each(0..4)), curved = 0, undecided = 0
  for _ in 0..12_000 {
    tree = random_tree(edit rng, rng.between(1, 3))
    domain =
      random_domain(edit rng, if rng.chance(0.8) { extreme_ends[..] } else { modest_ends[..] })
    f = built(tree, domain, functions)
    if not f.is_defined() { continue }

    for _ in 0..4 {
      p = random_point(edit rng, domain)
      q = random_point(edit rng, domain)
      label = refuted(f, tree, p, q, rng.float()) catch e {
        if e is :undefined { panic("{f} over {domain} is undefined at {p} or {q}") }
        undecided += 1
        continue
      }

      if label is some(wrong) { panic("{f} over {domain} fails \"{wrong}\" at {p} and {q}") }
      if f.curvature() is :convex | :concave { curved += 1 }
    }
  }

  // Bounds that decided nothing would pass the rest, as would a package that labeled nothing.
  expect curved > 6000 and undecided < 2000
}
