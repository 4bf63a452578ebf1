# Notes

## Open questions about the spec
- Does the well come out of the drilling budget? The spec says that the village can afford "a handful of test boreholes and one real well". Here the well is already paid for, on any ground, so that nobody can drill their way out of a well. Rock only makes boreholes cost more.
- What is the estimate before the first sample? Estimates "must come only from the samples taken", so here there is none, and the map shows the bare ground.

## Rules that must always hold
1. The maps never peek. Until I dig the well, all that I see of the water comes from my own boreholes.
2. At every borehole, the estimate is exactly what I measured there.
3. Each borehole makes the map more certain around it, and less certain nowhere.
4. The water lies in smooth shapes, and nothing that I do moves it. Boreholes and the well find the same water that's revealed at the end.
5. I pay the price shown, once for each borehole, and more on rock. I can't overspend, and I can always dig my one well.
6. A shallower well always scores more, and so does more money left.
7. Careful reasoning usually beats luck.
