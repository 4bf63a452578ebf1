# Reviews

## 2027-01-06, at 2d2d1a9
**No bug found.**

### What I tried
- **Random play.** About 21,000 keys in the built program, in 30 runs, with 202 restarts and 77 finished seasons. At 1,200 points, the valley, village, rig, purse, score, true depth, estimate and ± on the screen matched a separate model of README.md and NOTES.md, which solves the textbook's kriging equations.
- **Valleys 0 to 19,999,** singly and as seasons. Nothing panicked, and every valley has the stated shares of ground and range of depths. The rival's money adds up, and it keeps its $500 for each later village. Its wells average 2.4 m from the best site in valleys 0 to 499, and 2.4 to 2.5 m in those that it wasn't tuned on.
- **Starting over** after a well, in mid-game, twice running, and after a season that passes from valley 4294967295 to 0.
- **Odd input.** Esc, Alt-r, `é`, a mouse click, Ctrl-C, Ctrl-L, and Ctrl-Z then `fg`, all at the question. Also a paste of the game's own keys, escape sequences that end in `d`, `q` or `r`, bad options, no terminal and NO_COLOR.
- **Edges.** A well that ties with the best site, and resizing from 1 by 1 to 1000 by 300. Thirty boreholes side by side take 0.2 s in all at 80 by 24, and 1.6 s at 400 by 120.

### For the owner to decide
I saw each of these. None breaks a rule in SPEC.md, README.md or NOTES.md, beyond what the ticket for `r` asks for.
1. **One `r` wipes a finished season's scores.** In `--season 7`, dig all five wells and press `r`. The scorecard is gone for good, with no question. The ticket asks for that, but `r` is next to `t`, which is the key that a player reaches for just then. Should it ask?
2. **In mid-game, `r` takes two presses,** which the ticket doesn't ask for. That's the open question in NOTES.md. Since the same key asks and agrees, a key that's held until it repeats gets past the question: in `--season 7`, `dwynwy` and then `rrr` loses both villages.
3. **A second try can use the revealed water.** In `--valley 7`, `wyr` and then a well at 10,11 gives "Perfect!", 1584 and "You won!", with no borehole. `wyrs` starts a season in that known valley. The ticket says that nothing marks a second try, but rule 1 in NOTES.md has no exception for one.
4. **A narrow window can hide the rival's total.** At 58 columns, the scorecard cuts it short. At 50, `--valley 7` and `wyt` show only "…" for it, and no key shows more. It's whole at the promised 60.

### What's called proved
In a copy, I made these slips, and `stet prove` still passed. I didn't run the tests on them. The committed program has none of them, and README.md now says where those proofs stop.
- The header shows the wrong score.
- A refusal is worded with the wrong reason.
- `--season N` starts in the wrong valley.
- Saying no to the well's question switches the map.
- Between a season's villages, a new key tells whether the next valley's water is deep under the rig.
- From a season's second village on, a new key makes the valley again from the scorecard's last row, and tells whether the water under the rig is deep, for free.
