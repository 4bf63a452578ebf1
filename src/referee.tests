import ./depth { Depth }
import ./game { Outcome }
import ./grid { Grid }
import ./valley { Ground }

fn outcome_of(played: Game) -> Outcome { played.outcome() else panic("the rival digs a well") }

// In decimeters.
fn shortfall(played: Game) -> Int {
  outcome_of(played).well.depth - outcome_of(played).best.depth
}

fn play_season(lands: [Valley]) -> List<Game> {
  var games = List<Game>()
  for at, land in lands {
    games.push(play_rival(land, games.last()?.money else game.season_budget, lands.size - at))
  }

  games
}

test "the rival's wells average within 5 m of the best site, over valleys 0 to 499" {
  set_time_limit(120s)
  games = List.filled_by(500, number => play_rival(valley.generate(u32(number)), game.budget, 1))
  expect games.sum(played => shortfall(played)) <= 50 * 500
}

test "they do so too over the seasons that start at 0, 5, 10 and so on to 495" {
  set_time_limit(120s)
  lands = List.filled_by(500, number => valley.generate(u32(number)))
  var total = 0
  for five in lands.chunks(5) { total += play_season(five).sum(played => shortfall(played)) }
  expect total <= 50 * 500
}

type VillagesLeft = Int where 1 <= it <= 5
type Fifties = Int where 0 <= it <= 60

test "water where the rival neither drilled nor dug changes none of its choices" (
  number: u32,
  fifties: Fifties,
  villages_left: VillagesLeft,
  hidden: Depth,
) {
  set_time_limit(120s)
  land = valley.generate(number)
  played = play_rival(land, 50 * fifties, villages_left)

  var water = Grid.of(_ => hidden)
  for site in played.boreholes + [outcome_of(played).well] { water.set(site.plot, site.depth) }
  again = play_rival(Valley { ..land, water }, 50 * fifties, villages_left)
  expect (again.boreholes, again.well, again.money) == (played.boreholes, played.well, played.money)
}

test "even in dry rock, the rival saves enough to drill twice in every village of a season" {
  ground = each(Ground.all)
  dry = Valley { ground: Grid.of(_ => ground), water: Grid.of(_ => Depth(700)) }
  expect play_season(List.filled(5, dry)).all(played => played.boreholes.size >= 2)
}

test "with no money, the rival still digs its well" {
  played = play_rival(valley.generate(7), 0, 1)
  expect played.boreholes.is_empty() and played.well == grid.center
}

test "the rival doesn't drill away its purse around a reading that it can't hope to beat" {
  played = play_rival(valley.generate(8), 2800, 4)
  expect played.starting_money - played.money <= 800
}
