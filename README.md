# Where to Dig the Well

This is a terminal game about making a good guess from a few costly samples. A dry village has paid for one well, and has $800 for test boreholes. Each borehole redraws two maps: the estimated depth to water, and how uncertain that estimate is. You look for the shallowest water, dig the well, and then see where the water really was. A rival surveys the same valley, and the higher score wins.

## A first game

    stet build
    tmp/main --valley 7

Press Enter to close the instructions, and then type these keys.

| Keys | What they do | What appears under the map |
|-|-|-|
| `d` | Drill where the rig stands | Water at 33.9 m. Drill somewhere else to see which way it slopes. |
| `HHd` | Move ten plots west, and drill again | Water at 9.1 m, where the map said 33.9 m ± 17.3 m. Your best yet! |
| `w` | Choose this plot for the well | Dig the well here? Estimated depth 9.1 m ± 0.0 m. |
| `y` | Dig it | The village rejoices! Your well is 9.1 m deep, and the best site is 8.8 m. |

The map now shows the true depths. The top line reads "Score 1508: 1418 depth + 90 money", and the bottom line begins "Rival won", because that first borehole was in costly rock. Press `r` to try again, or `q` to quit.

With no option, `tmp/main` picks a random valley. `tmp/main --season 7` plays a season, in valleys 7 to 11.

## How to play

| Key | What it does |
|-|-|
| arrows, or `h` `j` `k` `l` | Move the rig one plot, or five with Shift. |
| `d` or Space | Drill, for $100 in soil, $150 in gravel (`·`) or $250 in rock (`▲`). |
| `v` or Tab | Switch maps. After the well, you can also see the true depth and the rival's map. |
| `w`, then `y` | Dig the well, which is free on any ground and ends the survey. |
| `n` | After the well, go on to the season's next village, or else to the next valley alone. |
| `s` | Start a season, either here in an untouched single valley, or in the next valley after a game's last well. |
| `r` | Start the same valley over, or the season from its first village. |
| `t` | Show the scorecard. |
| `?` | Show the instructions. |
| `q` | Quit. |

In the middle of a game, `q` and `r` ask first. After a season's fifth well, `n`, `r` and `s` do. Press the same key again to go on, or another to cancel.

You score 20 for each meter that the well is shallower than 80 m, and 1 for each $5 left. So a borehole in soil pays if it leads you to water that's more than a meter shallower. A season is five valleys in a row, on one purse of $3000. Each well scores for its depth, and the money scores once, after the fifth.

The estimates come from ordinary kriging, which assumes only that nearby plots tend to be alike. The ± is one standard deviation. Water always lies 4 to 76 m down, so an estimate that follows a steep trend stops there.

The game fills any terminal, and looks best at 80 by 24 or more, in 24-bit color. The scorecard needs 40 columns for its valleys, names, points, purses and totals, and 60 is enough for all of it.

## The rival
The rival has a purse as large as yours, and the same prices, rules, scoring and kriging. It uses no random numbers, and goes only by the ground, its own readings, its money and how many villages remain.

1. It sets aside $500 for each village that's still to come.
2. It drills twice, on the cheapest ground nearest to plots 8,10 and 33,11.
3. It then drills where it can hope for the shallowest water, which is the estimate less one and a half times the ±. It adds 5 m to that for gravel and 15 m for rock, and 4 m for each step into the five plots along the valley's edge. That strip is over three fifths of the land, but has the best site in only about a third of valleys.
4. It stops once it has a reading of 12 m or less, has no hope of beating its best reading by a meter, or can't pay.
5. It digs where the estimate plus half the ± is least.

Over valleys 0 to 499, its wells average 2.3 m deeper than the best site, both singly and in seasons.

## What's proved
`stet prove` shows that these hold in every game. The proofs are about the game's state and what it hands to the screen, and they don't rule out a crash.

- **The water stays put.** Boreholes and the well find the same water that's revealed at the end.
- **The money adds up.** You pay once for each borehole, you can't overspend, and you can always dig your one well. For you and the rival, what's spent and what's left make up the starting purse.
- **The scores are as given above.** A shallower well scores more, and so does more money left. The higher total wins.
- **Nothing peeks.** Until you dig the well, the maps' numbers, the status line and what each key does depend on no water but what you've drilled. No key tells you about a village that's still to come.
- **The maps agree with the boreholes.** The estimate at a borehole is set to its reading, and a new borehole raises the uncertainty nowhere.
- **The rival plays fair.** It keeps your rules, knows only the water that it has drilled, and plays the same whatever you do.
- **No single key throws a game away.** A key loses a survey that you've spent money on, a season that's under way or a finished season's scorecard only by answering a question that says so. The exceptions are Ctrl-C, and quitting after the last well.
- **Starting over is a clean start,** with the same ground and water, full purses and an empty scorecard.

Two more rules are checked as the game runs. A valley's water is made again until it's smooth, and every depth has to lie from 4 to 76 m.

## What's only tested
`stet test --scripts` checks the rest, on chosen and generated games.

- **The screen is drawn correctly.** That covers the colors, marks, numbers and wording, in windows of many sizes. Whole screens are also compared over different hidden water, to show that the drawing doesn't peek.
- **The options and keys do what this page says,** as does Ctrl-C.
- **The estimates are good ones.** They match the textbook's equations, the uncertainty shrinks around each borehole, and the truth is within the ± about two times in three.
- **The ground says nothing about the water,** over thousands of valleys.
- **Care beats luck.** A simulated player who uses the maps beats one who drills at random in at least three valleys out of four.
- **The rival plays well.** Its wells have to average within 5 m of the best site.

NOTES.md has the rules in detail, and AGENTS.md is a guide to the code.
