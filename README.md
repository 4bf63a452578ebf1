# Where to Dig the Well

A terminal game. A dry village has paid for one well, and has $800 for test boreholes. Each borehole redraws two maps: the estimated depth to water, and how uncertain that estimate is. Find the shallowest water that you can, dig the well, and see where the water really was. A rival surveys the same valley, and the higher score wins.

    stet build
    tmp/main               # a random valley
    tmp/main --valley 7    # the same valley every time
    tmp/main --season 7    # a season, in valleys 7 to 11

It fills any terminal, and looks best at 80 by 24 or more, in 24-bit color. The scorecard needs 40 columns for its valleys, names, points, purses and totals, and 60 is enough for all of it.

| Key | What it does |
|-|-|
| arrows, or `h` `j` `k` `l` | Move the rig one plot, or five with Shift |
| `d` or Space | Drill: $100 in soil, $150 in gravel (`·`) and $250 in rock (`▲`) |
| `v` or Tab | Switch maps. After the well, there's the true depth and the rival's map too |
| `w`, then `y` | Dig the well, which ends the survey |
| `n` | After the well, go on to the season's next village, or else to the next valley alone |
| `s` | Start a season: here, in a single valley with no borehole or well, or in the next valley after a game's last well |
| `r` | Start the game over: the same valley, or a season from its first village. Between a game's first borehole or well and its last well, it asks first, and takes a second `r` |
| `t` | Show the scorecard |
| `?` | Show the instructions |
| `q` | Quit. Between a game's first borehole or well and its last well, it asks first, and takes a second `q` |

After a season's fifth well, `n`, `r` and `s` ask first, since its scorecard would be lost. Press the same key again to go on.

You score 20 for each meter that the well is shallower than 80 m, and 1 for each $5 left. So a borehole in soil pays if it leads you to water that's more than a meter shallower.

A season is five valleys in a row, on one purse of $3000. Each well scores for its depth, and the money scores once, after the fifth.

The estimates come from ordinary kriging (src/survey.stet), and the ± is one standard deviation. Water always lies 4 to 76 m down, so an estimate that follows a steep trend stops there.

## The rival
It has a purse as large as yours, and the same prices, rules, scoring and kriging. It uses no random numbers, and goes only by the ground, its own readings, its money and how many villages remain (src/rival.stet).

1. It sets aside $500 for each village that's still to come.
2. It drills twice, on the cheapest ground nearest to plots 8,10 and 33,11.
3. It then drills where it can hope for the shallowest water, which is the estimate less one and a half times the ±. It adds 5 m to that for gravel and 15 m for rock, and 4 m for each step into the five plots along the valley's edge. That strip is over three fifths of the land, but has the best site in only about a third of valleys.
4. It stops once it has a reading of 12 m or less, has no hope of beating its best reading by a meter, or can't pay.
5. It digs where the estimate plus half the ± is least.

Over valleys 0 to 499, its wells average 2.3 m deeper than the best site, both singly and in seasons.

## What's proved
Each proof covers the calls that return. None says that the program can't panic. The proofs are about the game's state and the numbers behind the screen. Reading `--valley` and `--season` is only tested, and so is the screen's text, such as the score in the header or the words of a refusal, unless it's quoted below.

**The rules** (src/game.stet)
- Drilling and digging never move the water or the rock. Boreholes and the well read the same water that's revealed, and the outcome that reveals it is given only once the well is dug. No plot is shallower than the best site.
- The money left is what you brought to the valley, less the price of each borehole. No plot is drilled twice, and gravel costs more than soil, and rock more than gravel.
- Until the well is dug, you can drill any new plot that you can pay for, and no other. A refusal gives the right reason, and changes nothing.
- You can always dig one well in a valley, anywhere, and never a second.
- The score is as given above. With the same money, a shallower well scores more. With the same well, more money scores more.

**The season and the scorecard** (src/scorecard.stet, src/app.stet)
- For you and for the rival, the money spent and the money left always add up to $800, or $3000 in a season.
- Each well adds one row, with that valley's number and best site, both wells' true depths, and what each of you paid for boreholes there. Within a game, nothing else changes the scorecard.
- Each well scores for its depth, and money scores only after a single valley's well or a season's fifth. A single valley's total is its score by the rules above.
- After the last well, the verdict is "You won!" if your total is higher, "Rival won" if it's lower, and otherwise "A tie".

**The rival** (src/referee.stet, and `App.dig_well`). How well it plays is only tested.
- It plays under the rules above, in the same valley as you, and asks only for boreholes that it can pay for and hasn't drilled.
- Each borehole and its well are chosen by a function that's given only the ground, the readings that it had by then, its money and the number of villages left.
- Its survey depends only on the valley, its own purse and the villages left, so nothing that you do changes it. It doesn't exist until your well there is dug.

**What you can do** (src/app.stet). Apart from `r`, which key does what is only tested.
- Boreholes and the well go under the rig, and the well is dug only in answer to its question. The true map appears then, and neither it nor the rival's can be chosen before.
- The next valley starts only after the well, with no boreholes. It has the season's purse if villages remain, and otherwise is a single valley with $800.
- A season starts with $3000 and no boreholes, in a single valley that has no borehole or well, or in the next valley after a game's last well. At any other time it's refused, and nothing is lost.
- Starting over gives a new game of the same kind, in the valley where this one began. It has the same ground and water, full purses, no points and an empty scorecard, so the rival plays it the same way.
- Only going on to the next valley, starting a season and starting over can change the valley.
- Apart from those three, only drilling and digging change your money, boreholes or well, only moving moves the rig, and only switching maps and digging change which map is shown. Where the rig moves to, and which map comes next, are only tested.

**Quitting, starting over and leaving** (`press` in src/keys.stet). Ctrl-C is the terminal library's, and is only tested.
- From a valley's first borehole until its well, no key loses a borehole, changes the valley or quits. From a season's first borehole or well until its fifth well, no key loses a finished village, leaves the season or quits.
- The only exceptions are `q` while the status line asks "Quit and abandon this survey?", and `r` while it asks "Start over and abandon this survey?". In a season, both questions end in "this season?".
- After a season's fifth well, no key changes the scorecard unless the status line asks "Leave this season and lose its scorecard?". Only a plain `n`, `r` or `s` brings that up, and only the same key again can then lose the scorecard. No key quits there. That each of the three does ask, and that `n` and `s` then go on, are only tested.
- Only a plain `r` starts over. It always does so at its own question. Otherwise it does so just when no question or dialog is open, and the game either has no borehole or well yet, or is a finished single valley. That `r` brings up its question is only tested.
- Only a plain `q` quits or asks whether to. That it does so when it should is only tested.
- Canceling the question before quitting, starting over or leaving a season leaves the game, the rig and the chosen map as they were. Which keys cancel, and canceling the well's question, are only tested.

**No peeking** (`press` and `no_key_peeks` in src/keys.stet, and `show` and `nothing_shown_peeks` in src/view.stet)
- During a survey, no key reads this game's hidden water, except by paying for a borehole or digging the well. Take two games with the same ground and scorecard, and any water. They start alike, and any key keeps them alike, until it digs the well in both, or pays for a borehole that finds different water in each. It quits both or neither. That covers keys that are added later.
- No key learns about a village's water by making its valley from a number, whether it's this village or one to come. A key that makes any valley, even on a copy, has to be a plain `n`, `r` or `s`. It then leaves you at the untouched start of a village that's settled by that key, the valley's number and the scorecard. Nothing else can draw a valley's random numbers.
- While the two games are alike, they have the same numbers behind both maps, and the same marks, tabs, money, scorecard, status line and key hints.
- The view hands over each key as it was typed, and doesn't itself change the game or quit. The code that draws never drills, digs or makes a valley, even on a copy, and the code that takes keys never draws.
- The proofs list the parts of the screen and of the game's state by name, so a new one has to be added to them. They stop before `draw`, `header` and `footer`, which put the parts together and are only tested.

**The maps** (src/survey.stet, src/survey_certainty.stet, and `shading_for` in src/view.stet)
- At every borehole the estimate is the reading, with no uncertainty. That holds because the reading is put there. That the surface around it meets it too is only tested.
- A new borehole raises the uncertainty at no plot, however the floats round. That it lowers it at the plots nearby is only tested.
- Each map is given its own numbers and its own scale, with the rival's made from its own boreholes, and each mark the true depth at its plot. Turning those into colors and labels, that the rival's map has the rival's marks, and that the well and the best site get marks and no borehole then loses its own, are only tested.

**The valley** (src/valley.stet)
- The ground and the water are each made from the valley's number alone, and neither is changed afterward. That their random numbers are unrelated is only tested.

## What's checked as it runs
Each valley's water is checked for smoothness before play, and is made again if it's too steep or bends too sharply. It's proved that no valley skips the check, and that in one that passes, no step along a row or a column is more than 8 m, or differs from the next by more than 2.5 m. That the retries come to an end is only tested.

Every depth, whether true or estimated, has a type that holds only 4.0 to 76.0 m (src/depth.stet). A valley's water is checked against that as it's made.

## What's only tested
- Whole screens don't peek. Games are replayed with different water under every undrilled plot, at many window sizes and with every kind of color, and each screen before the well has to be identical. So does the screen after each key of a US keyboard, with any modifiers, at eight points in a game. A season's second village is replayed too. Before and after the well in each of its five villages, every key does the same whether the water that's next to be dug for, made from its number, is deep or shallow.
- Each cell of each map has the color that the legend gives to its number, and the status line gives the same numbers and the price that's charged. With 16, 256 or 24-bit colors, each color of a scale stands for one unbroken range.
- Each number on the map reads as the depth at its own mark, even in a crowd, and no window's edge cuts a number into another. In any window and on every map, the rig's middle shows only its own plot's mark.
- In the middle of a survey, or between a season's villages, no single key of a US keyboard quits but Ctrl-C. After the fifth well, none loses the scorecard without quitting.
- Of all the keys, only `d` and Space drill, only `y` at the well's question digs, and only `n` or `s` after a well goes on to another valley, while only `r` goes back to an earlier one.
- Over 1,000 valleys, the ground fits its own water and best site no better than it fits another valley's.
- Over 4,000 valleys, each kind of ground has its usual share of every plot and of the best sites, to within 3 points. Over 2,000, the water's average depths under the three kinds are within 1 m.
- The shares of soil, gravel and rock, that they lie in patches, and how shallow and how deep the water gets.
- The estimates match the textbook's kriging equations, held to 4 to 76 m, and with boreholes at random, the truth is within the ± about two times in three.
- A simulated player who uses the maps beats one who drills at random in at least three valleys out of four. On average, it does better with six boreholes than with three or with all that it can afford.
- The rival's wells average within 5 m of the best site, over valleys 0 to 499 singly and as 100 seasons. Changing the water where it neither drilled nor dug changes none of its choices.
- The instructions, the scorecard and the key hints are whole at 80 by 24, and the scorecard is at 60 columns too. From 40 columns up, it has its valleys, names, points, purses and totals, and no number on it is cut.
- Drawing and keys, at many window sizes, and a single valley, a whole season and starting it over in the built program.
