// Returns the largest change in depth from one plot to the next.
fn steepest_slope(water: Grid<Depth>) -> Int {
  var steepest = 0
  for plot in grid.plots {
    for direction in [Direction.east, :south] {
      steepest = max(steepest, (water.at(plot.moved(direction, 1)) - water.at(plot)).abs())
    }
  }

  steepest
}

// Returns the largest change in slope from one plot to the next, which a spike or a crease has.
fn sharpest_bend(water: Grid<Depth>) -> Int {
  var sharpest = 0
  for plot in grid.plots {
    for direction in [Direction.east, :south] {
      (next, last) = (plot.moved(direction, 1), plot.moved(direction, 2))
      if next == last { continue }
      sharpest = max(sharpest, (water.at(plot) - 2 * water.at(next) + water.at(last)).abs())
    }
  }

  sharpest
}

test "the water is smooth, and is shallow in some places and deep in others" (number: u32) {
  valley = generate(number)
  expect steepest_slope(valley.water) <= 80 and sharpest_bend(valley.water) <= 25
  expect 40 <= valley.water.at(valley.best_site()) <= 120
  expect valley.water.values.max() is some(deepest) and 620 <= deepest <= 760
  expect valley.water.values.all(reading => reading >= valley.water.at(valley.best_site()))
}

test "a cliff or a spike in the water isn't smooth" {
  expect is_smooth(Grid.of(plot => Depth(40 + 20 * min(plot.column, 36))))
  expect not is_smooth(Grid.of(plot => Depth(if plot.row < 19 { 100 } else { 200 })))
  expect not is_smooth(Grid.of(plot => Depth(if plot == grid.center { 120 } else { 100 })))
}

test "every valley has the same share of each kind of ground" (number: u32) {
  ground = generate(number).ground.values
  expect Ground.all.map(kind => ground.count(here => here == kind)) == [440, 200, 160]
}

test "a number always gives the same valley, and the next number gives another" {
  expect generate(7) == generate(7)
  expect generate(7).water != generate(8).water and generate(7).ground != generate(8).ground
}

// Players pass a valley's number on to their friends, so a change to the program has to keep these.
test "a number gives the same valley as it always has" {
  (number, water_total, ground_total) =
    each((u32(0), 326_701, 9698), (7, 327_421, 10_790), (u32.max_value(), 363_428, 10_616))
  valley = generate(number)
  expect valley.water.values.sum() == water_total
  expect grid.plots.sum(plot => Int(valley.ground.at(plot)) * plot.column) == ground_total
}

test "the best site can be in any quarter of the valley" {
  sites = List.filled_by(100, number => generate(u32(number)).best_site())
  quarter = each((false, false), (false, true), (true, false), (true, true))
  expect sites.count(site => (site.column < 20, site.row < 10) == quarter) >= 15
}

// If the ground says nothing about the water, it fits its own valley's water no better than another
// valley's. Comparing them plot by plot allows for what a plot's position says about both.
fn own_and_other(valleys: [Valley], measure: fn(Grid<Ground>, Valley) -> Int) -> (Int, Int) {
  var own = 0, other = 0
  for at, valley in valleys {
    own += measure(valley.ground, valley)
    other += measure(valley.ground, valleys[(at + valleys.size / 2) % valleys.size])
  }

  (own, other)
}

test "the ground says nothing about the water under it, or where the best site is" {
  set_time_limit(120s)
  valleys = List.filled_by(1000, number => generate(u32(number)))
  for kind in Ground.all {
    // By chance alone, these two counts typically differ by about 20.
    (own_sites, other_sites) = own_and_other(valleys, (ground, land) => {
      if ground.at(land.best_site()) == kind { 1 } else { 0 }
    })

    expect (own_sites - other_sites).abs() <= 60

    // These add up each valley's average depth under this ground. They may differ by 1 m a valley.
    (own_depths, other_depths) = own_and_other(valleys, (ground, land) => {
      plots = grid.plots.filter(plot => ground.at(plot) == kind)
      plots.sum(plot => land.water.at(plot)) / plots.size
    })

    expect (own_depths - other_depths).abs() <= 10 * valleys.size
  }
}

test "the water is as deep under one kind of ground as another, and every row has its share of rock" {
  set_time_limit(120s)
  valleys = List.filled_by(2000, number => generate(u32(number)))
  averages = Ground.all.map(kind => {
    var total = 0, count = 0
    for land in valleys {
      plots = grid.plots.filter(plot => land.ground.at(plot) == kind)
      total += plots.sum(plot => land.water.at(plot))
      count += plots.size
    }

    F64(total) / F64(count * depth.per_meter)
  })

  for one in averages {
    for other in averages { expect one - other <= 1.0 }
  }

  for row in grid.plots.chunks(grid.columns) {
    rock = valleys.sum(land => row.count(plot => land.ground.at(plot) is :rock))
    expect 17 * valleys.size * row.size <= 100 * rock <= 23 * valleys.size * row.size
  }
}

// The water does favor some plots, so ground that favored any would hint at it, even though the two
// are made apart.
test "each kind of ground is as likely at one plot as at any other, and at the best site" {
  set_time_limit(120s)
  valleys = List.filled_by(4000, number => generate(u32(number)))
  for (kind, percent) in [(Ground.soil, 55), (:gravel, 25), (:rock, 20)] {
    // By chance alone, a count is typically off by about 30.
    fair = valleys.size * percent / 100
    for plot in grid.plots {
      expect (valleys.count(land => land.ground.at(plot) == kind) - fair).abs() <= 120
    }

    expect (valleys.count(land => land.ground.at(land.best_site()) == kind) - fair).abs() <= 120
  }
}

// Ground that was scattered at random would change at three steps in five.
test "the ground lies in patches" (number: u32) {
  ground = generate(number).ground
  for direction in [Direction.east, :south] {
    changes = grid.plots.count(plot => ground.at(plot.moved(direction, 1)) != ground.at(plot))
    expect 5 * changes <= 2 * grid.plot_count
  }
}
