# Notes

## Open questions about the spec
None.

## Rules that must always hold
1. The maps never peek. Until I dig a valley's well, all that I see of its water comes from my own boreholes, and nothing of the rival's work there shows, not even its purse. No key tells me about undrilled water in a village whose well I haven't dug, including the villages still to come. Remembering the water on a second try isn't peeking.
2. Every estimate is a depth that water can have. At every borehole, it's exactly what I measured there, and so is the number beside it.
3. Each borehole makes the map more certain around it, and less certain nowhere.
4. The water lies in smooth shapes, and nothing that I do moves it. Boreholes and the well find the same water that's revealed at the end.
5. I pay the price shown, once for each borehole, and more on rock. I can't overspend, and I can always dig my one well in each village.
6. A shallower well always scores more, and so does more money left.
7. Careful reasoning usually beats luck.
8. On every map, a plot's color is the one that the legend gives to its number.
9. The ground says nothing about the water, even to someone who ignores where a plot lies.
10. No single key throws away a survey that I've spent money on, a season in which I've drilled or dug, or a finished season's scorecard. The exceptions are Ctrl-C, and quitting after a game's last well.
11. The rival plays fair. It pays what I would, knows only the water that it has drilled, and nothing that I do changes its play.
12. For each of us, the money spent and the money left always add up to the starting purse.
13. A game that's started over is a new game on the same ground and water. The rival plays it the same way, and nothing from an earlier try counts toward either purse or either score.

## Other rules that a player would notice

### Questions and dialogs
- A question is agreed to only by the key in this table, with no Alt or Ctrl. Any other key cancels it, even `y` or `q`. A key that's held down counts as several presses, so it can answer its own question.

  | Key | When it asks | What it asks | What agrees |
  |-|-|-|-|
  | `w` | Until the valley's well is dug | "Dig the well here?" | `y` or `Y` |
  | `q` | From a game's first borehole or well until its last well | "Quit and abandon this survey?", or "…this season?" | `q`, with exit status 0 |
  | `r` | Whenever `q` would | "Start over and abandon this survey?", or "…this season?" | `r` |
  | `n`, `r` or `s` | After a season's fifth well | "Leave this season and lose its scorecard?" | The same key |

- A key that cancels a question, or closes the instructions or the scorecard, does nothing else. But `q` in either dialog, and `s` in the instructions, do what they do on the map.
- Ctrl-C, Ctrl-Z and Ctrl-L close no question or dialog. Page Up and Page Down scroll a dialog in a short window, and never close it.

### Valleys and games
- The valley is 40 by 20 plots in any window, so resizing never changes a game. Moving the rig is free, and it still moves after the well.
- The shallowest water in a valley is 4 to 12 m down, and the deepest 62 to 76 m. It changes by at most 8 m from one plot to the next.
- Every valley is 55% soil, 25% gravel and 20% rock, in patches. Each kind is as likely at one plot as at any other.
- Readings are exact, to the tenth of a meter that's shown. An estimate that stops at 4.0 m or 76.0 m keeps its ±.
- Each village starts with the rig at the center and the Estimate map up, which shows the bare ground until the first borehole.
- The next valley is the one with the next number, and 0 follows 4294967295.
- `s` is refused all through a season, even one that has only just begun.
- `r` goes back to where this game began, whether by an option or by `n` or `s`. The new game is just as `--valley N` or `--season N` gives it, with the instructions closed.
- Nothing is saved, so quitting abandons the game.
- The rival and I may drill or dig in the same plots.

### The screen
- Who's ahead, or who won, stays at the left of the bottom line from the well until I leave the valley. Equal totals are a tie.
- The scorecard's purses and totals are as they stood at the last well, so my purse there leaves out what I've spent since.
- The key hints offer `r` after a game's last well. They offer `s` only in an untouched single valley, where they leave out `v` and `t`, which have nothing to show yet.
- The Rival map marks only the rival's boreholes and well.
- A mark's depth is left off the map if there's no room for all of it, or if it could be taken for another mark's. In a small window, marks can share a cell, and only one is shown.
- The rig's middle shows a mark only if it's on the rig's own plot, and otherwise `+`. A mark that the rig hides has no number on the map until the rig moves.
- In a narrow window, the scorecard leaves out what each of us spent, and then the wells' depths. The legend leaves out the labels that don't fit whole. Other lines end in an ellipsis, as the scorecard's may under 40 columns.
- With no colors, as under NO_COLOR, the maps are drawn in shades.
