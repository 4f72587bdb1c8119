test "the worst slopes are rounded outward, and the planned one to the nearest tenth" {
  design = Design {
    inlet: 0,
    steepest: 40,
    flattest: 60,
    cover: 600,
    pipe_height: 107,
    tolerance: 5,
  }

  // The exact slopes are 1 in 44.118, 40.179 and 48.913.
  expect slopes_of(design, 4500, 102)
    == Slopes { planned: 44.1, worst_steep: 40.1, worst_flat: 49.0 }

  // These are 1 in 42.857, 40 and 46.154.
  expect slopes_of(design, 6000, 140)
    == Slopes { planned: 42.9, worst_steep: 40.0, worst_flat: 46.2 }
}
