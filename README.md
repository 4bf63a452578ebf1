# Where to Dig the Well

A terminal game. A dry village has paid for one well, and has $800 for test boreholes. Each borehole redraws two maps: the estimated depth to water, and how uncertain that estimate is. Find the shallowest water that you can, dig the well, and see where the water really was.

    stet build
    tmp/main               # a random valley
    tmp/main --valley 7    # the same valley every time

It fills any terminal, and looks best at 80 by 24 or more, in 24-bit color.

| Key | What it does |
|-|-|
| arrows, or `h` `j` `k` `l` | Move the rig one plot, or five with Shift |
| `d` or Space | Drill: $100 in soil, $150 in gravel (`·`) and $250 in rock (`▲`) |
| `v` or Tab | Switch maps |
| `w`, then `y` | Dig the well, which ends the game |
| `n` | After the well, start the next valley |
| `?`, `q` | Show the instructions, or quit |

You score 20 for each meter that the well is shallower than 80 m, and 1 for each $5 left. So a borehole in soil pays if it leads you to water that's more than a meter shallower.

The estimates come from ordinary kriging (src/survey.stet), and the ± is one standard deviation.

## What's proved
These are proved of the rules (src/game.stet) and the estimator. The keys that call them and the screen that shows their answers are only tested.
- Drilling and digging never move the water or the rock. Boreholes and the well read the same water that's revealed, and the rules give out the whole water table only once the well is dug.
- The money left is the budget less the price of each borehole. No plot is drilled twice, and gravel costs more than soil, and rock more than gravel.
- Until the well is dug, you can drill any new plot that you can pay for, and no other. A refusal changes nothing.
- You can always dig one well, anywhere, and never a second.
- With the same money, a shallower well scores more. With the same well, more money scores more.
- At every borehole the estimate is the reading, with no uncertainty. That holds because the reading is put there. That the surface around it meets it too is only tested.

## What's checked as it runs
Each valley's water is checked for smoothness before play, and is made again if it's too steep or bends too sharply.

## What's only tested
- No peeking. The estimator is given nothing but the samples. Random games are also replayed with different water under every undrilled plot, and every screen before the well has to be identical.
- The estimates match the textbook's kriging equations, and the truth is within the ± about two times in three.
- A new borehole shrinks the uncertainty around it, and raises it nowhere.
- A simulated player who uses the maps beats one who drills at random in at least three valleys out of four. On average, it does better with six boreholes than with three or with all that it can afford.
- Drawing and keys, at many window sizes, and a whole game in the built program.
