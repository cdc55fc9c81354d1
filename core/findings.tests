test "findings are the same just when they say the same, with a digest or without" {
  tables: List<Directions> = [
    Map.of_pairs([("x", Direction.increasing), ("y", Direction.decreasing)]),
    Map.of_pairs([("y", Direction.decreasing), ("x", Direction.increasing)]),
    Map.of_pairs([("x", Direction.decreasing), ("y", Direction.increasing)]),
    Map.of_pairs([("x increasing 1 y", Direction.decreasing)]),
  ]

  [a, b] = List.filled_by(2, _ => {
    made = Finding(directions: tables[each(0..4)])
    Finding { ..made, digest: each(made.digest, digest_of(made.directions), none) }
  }) else panic("there are two")

  expect is_same_finding(Frozen.of(a), Frozen.of(b)) == (a.directions == b.directions)
}
