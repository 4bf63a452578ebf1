// The state of the interface, and what the player can do to it.
import ./depth { Depth }
import ./game { Game, Refusal }
import ./grid { Direction, Grid, Plot }
import ./palette { Scale }
import ./question { Question }
import ./referee
import ./scorecard { Format, Scorecard, Surveyor }
import ./survey { Estimate, Sample }
import ./valley { Valley }

pub table Layer | title: Str    | scale: Scale {
  estimate      | "Estimate"    | :depth
  uncertainty   | "Uncertainty" | :uncertainty
  truth         | "True depth"  | :depth
  rival         | "Rival"       | :depth
}

// What came of the last attempt to drill, dig or start a season. `expected` is what the map said
// beforehand.
pub type Notice =
  | struck(reading: Depth, expected: Estimate?)
  | well_dug
  | refused(Refusal)
  | season_refused

// A way to leave a village or a game, other than quitting.
pub type Exit = next_valley | start_over | new_season

// Something that takes the next key.
pub type Prompt = help | scorecard | question(Question)

pub type App {
  pub readonly valley_number: u32,
  pub readonly game: Game,
  pub readonly card: Scorecard,
  pub readonly rival: Game? = none,  // its finished survey of this valley
  pub readonly rig: Plot = grid.center,
  pub readonly layer: Layer = :estimate,
  pub readonly notice: Notice? = none,
  pub readonly prompt: Prompt? = none,
}
  // The truth and the rival's map are shown only once the well is dug, and the questions are asked
  // only while they matter.
  claim if @layer is :truth | :rival or @notice is some(:well_dug) { @is_well_dug() }
  claim match @prompt {
    some(:question(:dig_well)) => not @is_well_dug()
    some(:question(:quit)) => @has_progress_to_lose()
    some(:question(:leave(exit))) => {
      @is_finished_season() or (exit is :start_over and @has_progress_to_lose())
    }
    some(:help | :scorecard) | none => true
  }
  // The rival doesn't set foot in a valley until the player's well is dug, so it has nothing to
  // leak.
  claim (@rival is not none) == @is_well_dug()
  claim if @rival is some(theirs) {
    theirs.land() == @game.land()
      and theirs.well is not none
      and theirs.money == @card.purse(:rival)
  }
  // From then on, the scorecard's last row is this valley's.
  claim if @rival is some(theirs) {
    @card.villages.last() is some(village) and village.is_record_of(@valley_number, @game, theirs)
  }
  // The player spends from the purse on the scorecard, which catches up at each well.
  claim @card.purse(:player) == if @is_well_dug() { @game.money } else { @game.starting_money }
  claim if @card.is_finished() { @is_well_dug() }
  // A reading that's reported is from the borehole under the rig.
  claim if @notice is some(:struck(reading, _)) {
    @game.boreholes.last() == Sample { plot: @rig, depth: reading }
  }
  // Each kind of change has one step that may make it, whatever steps are added later. `leave` may
  // make them all, since it begins another village.
  claim every method except [leave] {
    @valley_number == old @valley_number
      and @game.land() == (old @game).land()
      and @first_valley() == (old self).first_valley()
      and @card.format == old @card.format
  }
  claim every method except [drill, dig_well, leave] { @game == old @game }
  claim every method except [dig_well, leave] { @card == old @card and @rival == old @rival }
  claim every method except [move_rig, leave] { @rig == old @rig }
  claim every method except [switch_layer, dig_well, leave] { @layer == old @layer }

pub fn App.new(valley_number: u32, format: Format = :single) -> App {
  claim result.is_at_start_of(valley_number, Scorecard.new(format))
  claim result.game.land() == valley.generate(valley_number)

  App.in_valley(valley_number, valley.generate(valley_number), Scorecard.new(format))
}

pub fn App.in_valley(
  valley_number: u32,
  take land: Valley,
  take card: Scorecard = Scorecard.new(:single),
) -> App {
  proved require not card.is_finished()

  App.begin(valley_number, Game.new(land), card)
}

// Every village begins here. It keeps only the land of `site`, which a Game won't give out.
fn App.begin(valley_number: u32, take site: Game, take card: Scorecard) -> App {
  proved require not card.is_finished()

  App { valley_number, game: site.with_money(card.purse(:player)), card }
}

// Every village starts alike, so the start gives no hint of the water.
pub spec fn App.is_at_start_of(self, number: u32, card: Scorecard) -> Bool {
  @valley_number == number
    and @game.is_fresh(card.purse(:player))
    and @card == card
    and @rig == grid.center
    and @layer is :estimate
    and @notice is none
    and @prompt is none
}

// The number of the valley in which this game began.
pub spec fn App.first_valley(self) -> u32 {
  @card.villages.first()?.valley_number else @valley_number
}

// Says that the player has just come by this exit, to an untouched village in a newly made valley.
pub spec fn App.has_arrived_from(self, before: App, exit: Exit) -> Bool {
  next = before.valley_number +% 1
  (number, card) = match exit {
    :next_valley if before.card.is_finished() => (next, Scorecard.new(:single))
    :next_valley => (next, before.card)
    :new_season => (next, Scorecard.new(:season))
    :start_over => (before.first_valley(), Scorecard.new(before.card.format))
  }

  @is_at_start_of(number, card) and @game.land() == valley.generate(number)
}

// At any point in a game, what each surveyor has spent and has left make up the starting purse.
pub proof fn money_adds_up(app: App) {
  spec purse = if app.card.format is :season { 3000 } else { 800 }
  spec spent_here = app.game.boreholes.sum(borehole => app.game.price_at(borehole.plot))
  spec unrecorded = if app.is_well_dug() { 0 } else { spent_here }
  claim app.card.villages.sum(village => village.player.spent) + unrecorded + app.game.money
    == purse
  claim app.card.villages.sum(village => village.rival.spent) + app.card.purse(:rival) == purse
}

// The valleys' numbers may differ too, since a number is enough to make the water again.
pub spec fn App.looks_like(self, other: App) -> Bool {
  @game.looks_like(other.game)
    and @card == other.card
    and (@rig, @layer, @notice, @prompt) == (other.rig, other.layer, other.notice, other.prompt)
}

// This is about one valley. `Scorecard.is_finished` says whether the whole game is over.
pub fn App.is_well_dug(self) -> Bool { @game.well is not none }

// Holds from a game's first borehole or well until its last well.
pub fn App.has_progress_to_lose(self) -> Bool {
  not @card.is_finished() and not (@game.boreholes.is_empty() and @card.villages.is_empty())
}

pub fn App.is_finished_season(self) -> Bool { @card.format is :season and @card.is_finished() }

// This is quick enough to work out for every frame, so there's no cache to go stale.
pub fn App.estimates(self) -> Grid<Estimate>? { survey.estimate(@game.boreholes) }

// The map from which the rival chose its well. There's none until the player's is dug.
pub fn App.rival_estimates(self) -> Grid<Estimate>? { survey.estimate((try @rival).boreholes) }

pub fn App.move_rig(edit self, direction: Direction, steps: u8) {
  @rig = @rig.moved(direction, steps)
  @notice = none
}

// The maps that can be shown now.
pub fn App.layers(self) -> List<Layer> {
  claim every layer: Layer {
    result.has(layer) == (layer is :estimate | :uncertainty or @is_well_dug())
  }

  Layer.all.filter(layer => layer is :estimate | :uncertainty or @is_well_dug())
}

pub fn App.switch_layer(edit self) {
  @layer = match @layer {
    :estimate => :uncertainty
    :uncertainty if @is_well_dug() => :truth
    :truth => :rival
    :uncertainty | :rival => :estimate
  }

  // News would hide the rival's estimate, which is on the status line.
  if @layer is :rival { @notice = none }
}

pub fn App.drill(edit self) {
  // It drills under the rig if the rules allow that, and otherwise says why not.
  claim if (old @game).refusal(old @rig) is some(reason) {
    @game == old @game and @notice == :refused(reason)
  } else {
    @game.boreholes
        == old @game.boreholes + [Sample { plot: @rig, depth: @game.land().water.at(@rig) }]
      and @game.money == old @game.money - (old @game).price_at(@rig)
      and @notice is some(:struck(_, guess))
      and guess == (old self).estimates().map(all => all.at(@rig))
  }

  claim @game.well == old @game.well

  expected = @estimates().map(estimates => estimates.at(@rig))
  reading = @game.drill(@rig) catch reason {
    @notice = :refused(reason)
    return
  }

  @notice = :struck(reading, expected)
}

// Puts the question up if it's needed now, and returns whether it did.
pub fn App.ask(edit self, question: Question) -> Bool {
  if not question.is_needed(self) { return false }
  @prompt = :question(question)
  true
}

pub fn App.propose_well(edit self) {
  claim (@prompt is some(:question(:dig_well))) == not @is_well_dug()

  if not @ask(:dig_well) { @notice = :refused(:well_is_dug) }
}

pub fn App.open_help(edit self) { @prompt = :help }

pub fn App.open_scorecard(edit self) { @prompt = :scorecard }

pub fn App.close_prompt(edit self) { @prompt = none }

// Does nothing unless the player has just been asked.
pub fn App.dig_well(edit self) {
  claim if old @prompt is some(:question(:dig_well)) {
    @game.well == old @rig and @layer is :truth and @notice is some(:well_dug) and @prompt is none
  } else {
    self == old self
  }

  claim @game.money == old @game.money and @game.boreholes == old @game.boreholes

  // The rival's play comes from the valley, its own purse and the villages left, and nothing else.
  claim if old @prompt is some(:question(:dig_well)) {
    @rival
      == referee.play_rival(@game.land(), (old @card).purse(:rival), (old @card).villages_left())
  }

  // The village goes on the scorecard, after those that were there.
  claim if old @prompt is some(:question(:dig_well)) {
    @card.format == old @card.format
      and @card.villages.last() is some(village)
      and @card.villages == old @card.villages + [village]
      and @rival is some(theirs)
      and village.is_record_of(@valley_number, @game, theirs)
  }

  if @prompt is not some(:question(:dig_well)) { return }
  @prompt = none
  @game.dig_well(@rig) catch reason {
    @notice = :refused(reason)
    return
  }

  outcome = @game.outcome() else panic("the well was just dug")
  land = Valley { ground: @game.ground(), water: outcome.water }
  rival = referee.play_rival(land, @card.purse(:rival), @card.villages_left())
  @card.record(@valley_number, @game, rival)
  @rival = rival
  @layer = :truth
  @notice = :well_dug
}

pub fn App.can_start_season(self) -> Bool {
  @card.is_finished() or (@card.format is :single and not @has_progress_to_lose())
}

// Leaves this village for the start of another, or of the same one, if that exit is open.
pub fn App.leave(edit self, exit: Exit) {
  spec next = old @valley_number +% 1
  spec first = (old self).first_valley()

  // After a well comes the season's next village, or else a single valley.
  claim if exit is :next_valley {
    if (old @card).is_finished() {
      self == App.new(next)
    } else if (old self).is_well_dug() {
      @is_at_start_of(next, old @card)
        and @game.land() == valley.generate(next)
        and @first_valley() == first
    } else {
      self == old self
    }
  }

  // A season starts after a game's last well, or in a single valley that's untouched.
  claim if exit is :new_season {
    if (old @card).is_finished() {
      self == App.new(next, :season)
    } else if old @card.format is :single and (old @game.boreholes).is_empty() {
      @is_at_start_of(old @valley_number, Scorecard.new(:season))
        and @game.land() == (old @game).land()
    } else {
      self == App { ..old self, notice: :season_refused }
    }
  }

  // Starting over has the same ground and water, and nothing of the earlier try counts.
  claim if exit is :start_over {
    @is_at_start_of(first, Scorecard.new(old @card.format)) and every who: Surveyor {
      @card.score(who).total() == 0
        and @card.purse(who) == if @card.format is :season { 3000 } else { 800 }
    }
  }

  claim if exit is :start_over {
    @game.land()
      == if (old self).village_number() == 1 { (old @game).land() } else { valley.generate(first) }
  }

  claim if exit is :start_over and App.new(first, old @card.format) returns fresh {
    if (old @game).land() == valley.generate(old @valley_number) { self == fresh }
  }

  if exit is :next_valley and not @is_well_dug() { return }
  if exit is :new_season and not @can_start_season() {
    @notice = :season_refused
    return
  }

  card = @card_after(exit)
  (number, site) = match @other_valley_after(exit) {
    some(other) => (other, Game.new(valley.generate(other)))
    none => (@valley_number, @game)
  }

  self = App.begin(number, site, card)
}

fn App.card_after(self, exit: Exit) -> Scorecard {
  match exit {
    :next_valley => if @card.is_finished() { Scorecard.new(:single) } else { @card }
    :new_season => Scorecard.new(:season)
    :start_over => Scorecard.new(@card.format)
  }
}

// Returns the number of the valley that an exit leads to, or none if that's this one. Then the land
// is kept and not made again, which is quicker, and lets `no_key_peeks` show that the key learns
// nothing from the valley's number.
fn App.other_valley_after(self, exit: Exit) -> u32? {
  match exit {
    :new_season if not @card.is_finished() => none
    :next_valley | :new_season => @valley_number +% 1
    :start_over if @village_number() == 1 => none
    :start_over => @card.villages[0].valley_number
  }
}

// Counts from 1.
pub fn App.village_number(self) -> Int {
  @card.villages.size + if @is_well_dug() { 0 } else { 1 }
}
