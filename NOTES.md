# Notes

## Open questions about the spec
None.

## Rules that must always hold
1. The maps never peek. Until I dig the well, all that I see of the water comes from my own boreholes, and no key tells me anything about water that I haven't drilled.
2. At every borehole, the estimate is exactly what I measured there, and so is the number beside it.
3. Each borehole makes the map more certain around it, and less certain nowhere.
4. The water lies in smooth shapes, and nothing that I do moves it. Boreholes and the well find the same water that's revealed at the end.
5. I pay the price shown, once for each borehole, and more on rock. I can't overspend, and I can always dig my one well.
6. A shallower well always scores more, and so does more money left.
7. Careful reasoning usually beats luck.
8. On every map, a plot's color is the one that the legend gives to its number.
9. The ground says nothing about the water, even to someone who ignores where a plot lies.
10. Apart from Ctrl-C, no single key throws away a survey that I've spent money on.

## Other rules that a player would notice
- The valley is 40 by 20 plots in any window, so resizing never changes a game. Moving the rig is free.
- The shallowest water in a valley is 4 to 12 m down, and the deepest 62 to 76 m. It changes by at most 8 m from one plot to the next.
- Every valley is 55% soil, 25% gravel and 20% rock, in patches. Each kind is as likely at one plot as at any other.
- Readings are exact, to the tenth of a meter that's shown. An estimate that follows a steep trend stops at 0 m or 80 m.
- The well is already paid for, on any ground. Rock only makes boreholes cost more.
- There's no estimate before the first borehole, and the map shows the bare ground.
- Running out of money doesn't end the game. The player still chooses where to dig.
- At the question before the well, any key but `y` or `Y` means no, even `q`, and so does `y` with Alt or Ctrl.
- With at least one borehole and no well yet, `q` asks "Quit and abandon this survey?". Only a second plain `q` quits, with exit status 0. Any other key cancels, even `y`.
- A key that closes a question or the instructions does nothing else, except that `q` in the instructions quits or asks, as it does on the map. Ctrl-C, Ctrl-Z and Ctrl-L work as usual, and close none of them.
- Page Up and Page Down scroll the instructions in a short window, and never close them.
- After the well, the rig still moves, to compare the estimate with the truth. The next valley is the one with the next number.
- A mark's depth is left off the map if there's no room for all of it, or if it could be taken for another mark's. In a small window, marks can share a cell, and the one under the rig is shown.
- In a narrow window, the legend leaves out the labels that don't fit whole, and other lines end in an ellipsis.
- With no colors, as under NO_COLOR, the maps are drawn in shades.
- Nothing is saved, so quitting abandons the game.
