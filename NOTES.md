# Notes

## Open questions about the spec
None.

## Rules that must always hold
1. The maps never peek. Until I dig a valley's well, all that I see of its water comes from my own boreholes, and nothing of the rival's work there shows, not even its purse. No key tells me about undrilled water in a village whose well I haven't dug, including the villages still to come. Remembering the water on a second try isn't peeking.
2. Every estimate is a depth that water can have. At every borehole, it's exactly what I measured there, and so is the number beside it.
3. Each borehole makes the map more certain around it, and less certain nowhere.
4. The water lies in smooth shapes, and nothing that I do moves it. Boreholes and the well find the same water that's revealed at the end.
5. I pay the price shown, once for each borehole, and more on rock. I can't overspend, and I can always dig my one well in each village.
6. A shallower well always scores more, and so does more money left.
7. Careful reasoning usually beats luck.
8. On every map, a plot's color is the one that the legend gives to its number.
9. The ground says nothing about the water, even to someone who ignores where a plot lies.
10. Apart from Ctrl-C, no single key throws away a survey that I've spent money on, or a season in which I've drilled or dug.
11. The rival plays fair. It pays what I would, knows only the water that it has drilled, and nothing that I do changes its play.
12. For each of us, the money spent and the money left always add up to the starting purse.
13. A game that's started over has the same ground and water as before, and the rival plays it the same way.
14. Nothing from an earlier try counts toward either purse or either score.
15. Apart from quitting, no single key loses a finished season's scorecard.

## Other rules that a player would notice
- The valley is 40 by 20 plots in any window, so resizing never changes a game. Moving the rig is free.
- The shallowest water in a valley is 4 to 12 m down, and the deepest 62 to 76 m. It changes by at most 8 m from one plot to the next.
- Every valley is 55% soil, 25% gravel and 20% rock, in patches. Each kind is as likely at one plot as at any other.
- Readings are exact, to the tenth of a meter that's shown. An estimate that follows a steep trend stops at 4.0 m or 76.0 m, for the rival too, and keeps its ±.
- The well is already paid for, on any ground. Rock only makes boreholes cost more.
- There's no estimate before the first borehole, and the map shows the bare ground.
- Running out of money doesn't end the game, or the season. The player still chooses where to dig.
- At the question before the well, any key but `y` or `Y` means no, even `q`, and so does `y` with Alt or Ctrl.
- In a single valley with at least one borehole and no well yet, `q` asks "Quit and abandon this survey?". From a season's first borehole or well until its fifth well, it asks "Quit and abandon this season?". Only a second plain `q` quits, with exit status 0. Any other key cancels, even `y`.
- A plain, lower-case `r` starts the game over: a single valley as itself, and a season from the valley where it began, whether by `--season` or by `s`. The new game is just as `--valley N` or `--season N` gives it, with the instructions closed, and nothing marks it as a second try.
- Whenever `q` would ask first, so does `r`: "Start over and abandon this survey?", or "…this season?". Only a second plain `r` starts over. Any other key cancels, even `y` or `q`.
- After a season's fifth well, `n`, `r` and `s` ask "Leave this season and lose its scorecard?", and so does `s` in the instructions. Only the same plain key again goes on, and the key hints name it. Any other key cancels, even `y` or `q`. A finished single valley asks nothing.
- A key that's held down counts as several presses, so it can answer its own question.
- A key that closes a question, the instructions or the scorecard does nothing else, except that `q` in the instructions or the scorecard, and `s` in the instructions, do what they do on the map. Ctrl-C, Ctrl-Z and Ctrl-L work as usual, and close none of them.
- Page Up and Page Down scroll the instructions and the scorecard in a short window, and never close them.
- After the well, the rig still moves, to compare the estimate with the truth. The next valley is the one with the next number, and 0 follows 4294967295.
- `s` starts a season where I am if it's a single valley with no borehole or well, and at the next valley once the game's last well is dug. Otherwise it's refused, even in a season that has only just begun. After the fifth well, going on with `n` gives a single valley.
- Each village starts with the rig at the center and the Estimate map up.
- Who's ahead, or who won, stays at the left of the bottom line until I leave the valley. Until the last well, the totals count depth alone. Equal totals are a tie.
- The scorecard's purses and totals are as they stood at the last well, so my purse there leaves out what I've spent since.
- In a narrow window, the scorecard leaves out what each of us spent, and then the wells' depths. Under 40 columns, its lines may end in an ellipsis.
- The Rival map marks only the rival's boreholes and well. We may drill or dig in the same plots.
- The key hints offer `r` after a game's last well. They offer `s` only in an untouched single valley, where they leave out `v` and `t`, which have nothing to show yet.
- A mark's depth is left off the map if there's no room for all of it, or if it could be taken for another mark's. In a small window, marks can share a cell, and only one is shown.
- The rig's middle shows a mark only if it's on the rig's own plot, and otherwise `+`. A mark that the rig hides has no number on the map until the rig moves.
- In a narrow window, the legend leaves out the labels that don't fit whole, and other lines end in an ellipsis.
- With no colors, as under NO_COLOR, the maps are drawn in shades.
- Nothing is saved, so quitting abandons the game.
