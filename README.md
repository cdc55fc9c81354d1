# convexity

Formulas that carry their range, direction and curvature through arithmetic, so that you can tell
whether one is convex before you minimize it.
