// Plays the rival's moves in a Game of its own, so that it has the player's prices and rules.
import ./game { Dollars, Game }
import ./rival { Knowledge }
import ./valley { Valley }

// Returns the rival's finished survey of a valley. Nothing of the player's is passed in.
pub fn play_rival(take land: Valley, money: Dollars, villages_left: Size) -> Game uses nothing {
  proved require money % 50 == 0

  claim result.land() == old land and result.starting_money == money

  // Each borehole, and then the well, is what it chose from the ground, the readings that it had by
  // then, and the money that those had left it.
  claim every count in 0..result.boreholes.size {
    known_after(result, count, villages_left) is some(known)
      and rival.choose(known) == :drill(result.boreholes[count].plot)
  }

  claim result.well is some(well)
    and known_after(result, result.boreholes.size, villages_left) is some(known)
    and rival.choose(known) == :dig(well)

  var played = Game.new(land, money)
  loop {
    invariant every count in 0..played.boreholes.size {
      known_after(played, count, villages_left) is some(then)
        and rival.choose(then) == :drill(played.boreholes[count].plot)
    }

    known = Knowledge {
      ground: played.ground(),
      boreholes: copy played.boreholes,
      money: played.money,
      villages_left,
    }

    match rival.choose(known) {
      :drill(plot) => _ = played.drill(plot) catch _ { panic("the rival keeps to the rules") }
      :dig(plot) => {
        played.dig_well(plot) catch _ { panic("the rival digs only once") }
        return played
      }
    }
  }
}

// What a surveyor knew once the first `count` of its boreholes were drilled.
spec fn known_after(played: Game, count: Size, villages_left: Size) -> Knowledge? {
  ground = played.land().ground
  boreholes = played.boreholes[..count]
  spent = boreholes.sum(borehole => game.price(ground.at(borehole.plot)))
  Knowledge {
    ground,
    boreholes,
    money: try Dollars.of(played.starting_money - spent),
    villages_left,
  }
}
