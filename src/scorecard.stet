// The record of a whole game, single or season: each finished village, both purses and both scores.
import ./depth { Depth }
import ./game { Dollars, Game }

pub const zero_points_depth = 80 * depth.per_meter
pub const points_per_meter = 20
pub const dollars_per_point = 5

pub table Format | villages: Size | purse: Dollars {
  single         | 1              | game.budget
  season         | 5              | game.season_budget
}

pub type Surveyor = player | rival

// What one surveyor did in one village.
pub data Entry { well: Depth, spent: Dollars }

pub data Village { valley_number: u32, best_site: Depth, player: Entry, rival: Entry }

pub fn Village.entry(self, who: Surveyor) -> Entry {
  match who {
    :player => @player
    :rival => @rival
  }
}

// It changes only when the player digs a well, so it knows nothing of a valley before then.
pub type Scorecard {
  pub readonly format: Format,
  pub readonly villages: List<Village> = [],
  player_purse: Dollars,
  rival_purse: Dollars,
}
  claim @villages.size <= @format.villages
  // For each surveyor, the money spent and the money left add up to the starting purse.
  claim @villages.sum(village => village.player.spent) + @player_purse == @format.purse
  claim @villages.sum(village => village.rival.spent) + @rival_purse == @format.purse
  claim @player_purse % 50 == 0 and @rival_purse % 50 == 0

pub fn Scorecard.new(format: Format) -> Scorecard {
  claim result.format == format and result.villages.is_empty()
  claim every who: Surveyor {
    result.purse(who) == if format is :season { 3000 } else { 800 }
  }

  Scorecard { format, player_purse: format.purse, rival_purse: format.purse }
}

pub fn Scorecard.purse(self, who: Surveyor) -> Dollars {
  match who {
    :player => @player_purse
    :rival => @rival_purse
  }
}

pub fn Scorecard.villages_left(self) -> Size { @format.villages - @villages.size }

pub fn Scorecard.is_finished(self) -> Bool {
  claim result == (@villages.size == if @format is :season { 5 } else { 1 })

  @villages_left() == 0
}

// Adds a village in which both wells have been dug.
pub fn Scorecard.record(edit self, valley_number: u32, player: Game, rival: Game) {
  proved require not @is_finished() and player.land() == rival.land()
  proved require player.starting_money == @player_purse and rival.starting_money == @rival_purse

  claim @format == old @format and @player_purse == player.money and @rival_purse == rival.money
  claim @villages.last() is some(village)
    and @villages == old @villages + [village]
    and village.is_record_of(valley_number, player, rival)

  best_site = (player.outcome() else panic("the well is dug")).best.depth
  @villages.push(Village {
    valley_number,
    best_site,
    player: entry_for(player),
    rival: entry_for(rival),
  })

  @player_purse = player.money
  @rival_purse = rival.money
}

fn entry_for(played: Game) -> Entry {
  outcome = played.outcome() else panic("the well is dug")
  Entry { well: outcome.well.depth, spent: played.starting_money - played.money }
}

pub spec fn Village.is_record_of(self, valley_number: u32, player: Game, rival: Game) -> Bool {
  @valley_number == valley_number
    and @best_site == player.outcome()?.best.depth
    and is_entry_for(@player, player)
    and is_entry_for(@rival, rival)
}

spec fn is_entry_for(entry: Entry, played: Game) -> Bool {
  played.well is some(well)
    and entry.well == played.land().water.at(well)
    and entry.spent == played.boreholes.sum(borehole => played.price_at(borehole.plot))
}

pub data Score { for_depth: Size, for_money: Size }

pub fn Score.total(self) -> Int { @for_depth + @for_money }

pub fn points_for_depth(well_depth: Depth) -> Size {
  (zero_points_depth - well_depth) * points_per_meter / depth.per_meter
}

pub fn Scorecard.score(self, who: Surveyor) -> Score {
  // Each well scores 20 for each meter above 80 m. Money scores once, after the last well.
  claim result.for_depth == @villages.sum(village => 2 * (800 - village.entry(who).well))
  claim result.for_money == if @is_finished() { @purse(who) / 5 } else { 0 }

  Score {
    for_depth: @villages.sum(village => points_for_depth(village.entry(who).well)),
    for_money: if @is_finished() { @purse(who) / dollars_per_point } else { 0 },
  }
}

// Of two finished games of one kind, the one with shallower wells or more money scores more.
pub proof fn better_play_scores_more(card: Scorecard, other: Scorecard, who: Surveyor) {
  require card.format == other.format and card.is_finished() and other.is_finished()

  spec depth_saved = other.villages.sum(village => village.entry(who).well)
    - card.villages.sum(village => village.entry(who).well)
  spec money_saved = card.purse(who) - other.purse(who)
  spec scores_more = card.score(who).total() > other.score(who).total()
  claim if depth_saved > 0 and money_saved == 0 { scores_more }
  claim if money_saved > 0 and depth_saved == 0 { scores_more }
}

// The points by which the player is ahead. It's negative if the rival is.
pub fn Scorecard.lead(self) -> Int { @score(:player).total() - @score(:rival).total() }

// Says who's ahead, or who won. It's brief, because it shares a line with the key hints.
pub fn Scorecard.who_leads(self) -> Text {
  spec mine = @score(:player).total()
  spec theirs = @score(:rival).total()
  claim if @is_finished() {
    result == if mine > theirs { "You won!" } else if mine < theirs { "Rival won" } else { "A tie" }
  }

  match (@is_finished(), @lead().sign()) {
    (false, 1) => "You lead by {@lead()}"
    (false, -1) => "Rival leads by {-@lead()}"
    (false, _) => "A tie so far"
    (true, 1) => "You won!"
    (true, -1) => "Rival won"
    (true, _) => "A tie"
  }
}
