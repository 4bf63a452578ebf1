# Where to Dig the Well

A terminal game. A dry village has paid for one well, and has $800 for test boreholes. Each borehole redraws two maps: the estimated depth to water, and how uncertain that estimate is. Find the shallowest water that you can, dig the well, and see where the water really was.

    stet build
    tmp/main               # a random valley
    tmp/main --valley 7    # the same valley every time

It fills any terminal, and looks best at 80 by 24 or more, in 24-bit color.

| Key | What it does |
|-|-|
| arrows, or `h` `j` `k` `l` | Move the rig one plot, or five with Shift |
| `d` or Space | Drill: $100 in soil, $150 in gravel (`·`) and $250 in rock (`▲`) |
| `v` or Tab | Switch maps |
| `w`, then `y` | Dig the well, which ends the game |
| `n` | After the well, start the next valley |
| `?` | Show the instructions |
| `q` | Quit. Between the first borehole and the well, it asks first, and takes a second `q` |

You score 20 for each meter that the well is shallower than 80 m, and 1 for each $5 left. So a borehole in soil pays if it leads you to water that's more than a meter shallower.

The estimates come from ordinary kriging (src/survey.stet), and the ± is one standard deviation.

## What's proved
Each proof covers the calls that return. None says that the program can't panic.

**The rules** (src/game.stet)
- Drilling and digging never move the water or the rock. Boreholes and the well read the same water that's revealed, and the outcome that reveals it is given only once the well is dug. No plot is shallower than the best site.
- The money left is the budget less the price of each borehole. No plot is drilled twice, and gravel costs more than soil, and rock more than gravel.
- Until the well is dug, you can drill any new plot that you can pay for, and no other. A refusal gives the right reason, and changes nothing.
- You can always dig one well, anywhere, and never a second.
- The score is as given above. With the same money, a shallower well scores more. With the same well, more money scores more.

**The steps** (src/app.stet). Which key takes which step is only tested.
- Boreholes and the well go under the rig, and the well is dug only in answer to its question. The true map appears then, and can't be chosen before.
- The next valley starts only after the well, with all the money and no boreholes. No other step changes the valley, and only drilling and digging change the game.
- Within a valley, only moving moves the rig, and only switching and digging change which map is shown. Where the rig moves to, and which map comes next, are only tested.

**Quitting** (`press` in src/keys.stet). Ctrl-C is the terminal library's, and is only tested.
- Once you've spent money, and until the well is dug, no key loses a borehole or changes the valley, and none quits unless the status line was asking "Quit and abandon this survey?".
- Only a plain `q` quits or brings up that question. A key that cancels it leaves the game, the rig and the chosen map as they were. Which keys cancel, and that `q` does quit when it should, are only tested.

**No peeking** (`no_key_peeks` in src/keys.stet, and `show` and `nothing_shown_peeks` in src/view.stet)
- Take two games with the same ground, and any water. They start alike, and any key keeps them alike, until it digs the well in both, or pays for a borehole that finds different water in each. It quits both or neither. That covers keys and steps that are added later.
- The view hands over each key as it was typed, and doesn't itself change the game or quit.
- While they're alike, they have the same numbers behind both maps, and the same marks, tabs, money, status line and key hints. The code that draws never drills, digs or makes a valley, even on a copy, and the code that takes keys never draws.
- The proof lists the parts of the screen by name, so a new one has to be added to it. It stops before `draw` and `header`, which put the parts together and are only tested.

**The maps** (src/survey.stet, src/survey_certainty.stet, and `shading_for` in src/view.stet)
- At every borehole the estimate is the reading, with no uncertainty. That holds because the reading is put there. That the surface around it meets it too is only tested.
- A new borehole raises the uncertainty at no plot, however the floats round. That it lowers it at the plots nearby is only tested.
- Each map is given its own numbers and its own scale, and each mark the true depth at its plot. Turning those into colors and labels, and that the well and the best site get marks and no borehole then loses its own, are only tested.

**The valley** (src/valley.stet)
- The ground and the water are each made from the valley's number alone, and neither is changed afterward. That their random numbers are unrelated is only tested.

## What's checked as it runs
Each valley's water is checked for smoothness before play, and is made again if it's too steep or bends too sharply. It's proved that no valley skips the check, and that in one that passes, no step along a row or a column is more than 8 m, or differs from the next by more than 2.5 m. That the retries come to an end is only tested.

## What's only tested
- Whole screens don't peek. Games are replayed with different water under every undrilled plot, at many window sizes and with every kind of color, and each screen before the well has to be identical. So does the screen after each key of a US keyboard, with any modifiers, at seven points in a game.
- Each cell of each map has the color that the legend gives to its number, and the status line gives the same numbers and the price that's charged. With 16, 256 or 24-bit colors, each color of a scale stands for one unbroken range.
- Each number on the map reads as the depth at its own mark, even in a crowd, and no window's edge cuts a number into another.
- In the middle of a survey, no single key of a US keyboard quits but Ctrl-C.
- Of all the keys, only `d` and Space drill, only `y` at the well's question digs, and only `n` after the well starts a valley.
- Over 1,000 valleys, the ground fits its own water and best site no better than it fits another valley's.
- Over 4,000 valleys, each kind of ground has its usual share of every plot and of the best sites, to within 3 points. Over 2,000, the water's average depths under the three kinds are within 1 m.
- The shares of soil, gravel and rock, that they lie in patches, and how shallow and how deep the water gets.
- The estimates match the textbook's kriging equations, and with boreholes at random, the truth is within the ± about two times in three.
- A simulated player who uses the maps beats one who drills at random in at least three valleys out of four. On average, it does better with six boreholes than with three or with all that it can afford.
- Drawing and keys, at many window sizes, and a whole game in the built program.
