import ./depth { Depth }
import ./grid { Grid }
import ./valley { Ground, Valley }

// The top row is rock, the next is gravel, and the rest is soil. The water is 10 m down in the
// northwest corner, and sinks 1 m with each plot to the east and 0.1 m with each to the south.
pub fn sloping_valley() -> Valley {
  Valley {
    ground: Grid.of(plot => match plot.row {
      0 => Ground.rock
      1 => :gravel
      else => :soil
    }),
    water: Grid.of(plot => Depth(100 + 10 * plot.column + plot.row)),
  }
}
