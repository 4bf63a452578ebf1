# Reviews

## 2027-01-06, at 2d2d1a9
**No bug found.**

### What I tried
- **Random play.** About 21,000 keys in the built program, in 30 runs, with 202 restarts and 77 finished seasons. At 1,200 points, the valley, village, rig, purse, score, true depth, estimate and ± on the screen matched a separate model of README.md and NOTES.md, which solves the textbook's kriging equations.
- **Valleys 0 to 19,999,** singly and as seasons. Nothing panicked, and every valley has the stated shares of ground and range of depths. The rival's money adds up, and it keeps its $500 for each later village. Its wells average 2.4 m from the best site in valleys 0 to 499, and 2.4 to 2.5 m in those that it wasn't tuned on.
- **Starting over** after a well, in mid-game, twice running, and after a season that passes from valley 4294967295 to 0.
- **Odd input.** Esc, Alt-r, `é`, a mouse click, Ctrl-C, Ctrl-L, and Ctrl-Z then `fg`, all at the question. Also a paste of the game's own keys, escape sequences that end in `d`, `q` or `r`, bad options, no terminal and NO_COLOR.
- **Edges.** A well that ties with the best site, and resizing from 1 by 1 to 1000 by 300. Thirty boreholes side by side take 0.2 s in all at 80 by 24, and 1.6 s at 400 by 120.

### For the owner to decide
I saw each of these. None breaks a rule in SPEC.md, README.md or NOTES.md, beyond what the ticket for `r` asks for.
1. **One `r` wipes a finished season's scores.** In `--season 7`, dig all five wells and press `r`. The scorecard is gone for good, with no question. The ticket asks for that, but `r` is next to `t`, which is the key that a player reaches for just then. Should it ask?
2. **In mid-game, `r` takes two presses,** which the ticket doesn't ask for. That's the open question in NOTES.md. Since the same key asks and agrees, a key that's held until it repeats gets past the question: in `--season 7`, `dwynwy` and then `rrr` loses both villages.
3. **A second try can use the revealed water.** In `--valley 7`, `wyr` and then a well at 10,11 gives "Perfect!", 1584 and "You won!", with no borehole. `wyrs` starts a season in that known valley. The ticket says that nothing marks a second try, but rule 1 in NOTES.md has no exception for one.
4. **A narrow window can hide the rival's total.** At 58 columns, the scorecard cuts it short. At 50, `--valley 7` and `wyt` show only "…" for it, and no key shows more. It's whole at the promised 60.

### What's called proved
In a copy, I made these slips, and `stet prove` still passed. I didn't run the tests on them. The committed program has none of them, and README.md now says where those proofs stop.
- The header shows the wrong score.
- A refusal is worded with the wrong reason.
- `--season N` starts in the wrong valley.
- Saying no to the well's question switches the map.
- Between a season's villages, a new key tells whether the next valley's water is deep under the rig.
- From a season's second village on, a new key makes the valley again from the scorecard's last row, and tells whether the water under the rig is deep, for free.

## 2027-01-06, second review, at 38155ea
**No bug found.** The code is the same as above, so I looked where that review didn't.

### What I tried
- **The maps as a terminal gets them.** I played 60 surveys in the built program, at five sizes from 40 by 24 to 120 by 64, with 16, 256 and 24-bit colors. On 1,896 screens of all four maps, each cell without a symbol had the legend's color for the true depth, or for a separate model's estimate or ±. Each number stood by a mark of that depth, and Ctrl-L showed no stale cell.
- **The rival's method.** A separate model of README.md's five steps chose the same boreholes and well in 3,000 surveys: valleys 50,000 to 50,999, with three purses.
- **Care and luck in seasons.** The rival's method won at least 394 of 400 seasons against each of three players: one digs at the center, and two dig at the best of three or six random boreholes.
- **The ± when boreholes aren't at random,** in the model. The truth is within it 70% to 83% of the time for a player who follows the maps, and 56% to 71% for boreholes in a line or a huddle.
- **One village as a hint for the next.** Over 4,000 valleys, neither the water nor the ground is correlated with the water of the next four, beyond the shape that all valleys share.
- **The terminal.** SIGTERM, SIGINT, SIGHUP and SIGQUIT at the well's question each put it back, and closing it ends the program. Also seven settings of TERM, other terminals' codes for arrows and the keypad, codes that arrive in two pieces, and reopening a scrolled scorecard.
- **The ticket's cases** with numbered valleys, in the built program. Also 200 seasons in one run, which ended at 5 MB of memory.

### For the owner to decide
I saw each of these, and count none as a bug. The four above are still open.
1. **One `n` too many wipes a season's result.** Each of the first four villages ends with `wyn`, so the fifth invites it too. In `--season 7`, `wyn` five times gives valley 12 alone, with no question. The scorecard is gone, and `r` now restarts valley 12, not the season. The tickets ask for that. Should it ask, or should `t` keep the last card?
2. **Under 24 rows, the map can show the rig on a borehole when it isn't.** At 80 by 23, which is what tmux's status bar leaves of 80 by 24, `--valley 7` shows `[●]` and 33.9 after `d`, and still does after `k`. `wy` then digs at 21,10, and finds 34.8 m. The status line is right throughout. NOTES.md says that marks can share a cell, but not that the rig can seem to stand on one.
3. **README.md says that the best site is "seldom" in the five plots along the edge.** It's there in 1,234 of valleys 50,000 to 53,999, or 31%, though that strip is 62% of the land. A player who takes the hint passes over it in nearly one valley in three.
4. **The rival sometimes walks away from a good reading.** In `--valley 51931`, `wyv` shows that it struck 11.7 m and then dug a well of 31.1 m. Its well is over a meter deeper than its own best borehole in 9% of those 4,000 valleys. That's its stated method, which gains 0.3 m on average.
5. **The estimate can promise water that no valley has.** In `--valley 53695`, drill 9,12, 33,11, 18,6 and 6,15. Plot 1,20 then reads "0.0 m ± 11.1 m", and a well there is 50.2 m deep. NOTES.md allows an estimate of 0 m, but the instructions don't say that water is never shallower than 4 m.
6. **An undrilled plot can read "± 0.0 m", and be wrong.** In `--season 50289`, drill the 24 plots around 21,11, and then that one: "Water at 15.9 m, where the map said 16.0 m ± 0.0 m." Over 300 valleys, that ring was never more than 0.1 m out.
