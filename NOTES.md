# Notes

## Open questions about the spec
None.

## Rules that must always hold
1. Gas that I vent and weight that I drop never come back.
2. The listed load adds up exactly, and it's the weight that the balloon flies with.
3. The balloon drifts with the wind at the height where she really is.
4. If the night's cooling would bring me down, I'm told before nightfall. If I'm told nothing, I can
   sleep until morning.
5. An order spends just what I asked for, and one that's refused spends nothing.
6. The crossing can be made by steering well, and is seldom made by luck.
7. An order in the table is marked DOWN or OFF just when giving it would leave me with that warning,
   of the ground or of the chart's edge, and at that same hour.
8. The table never says "more than the sand" when the sand would do over the ground below her. If its
   aim takes more than the sand, but some of the sand or none would get her into the layer, the row
   names the least that would, as "only just".
9. The log accounts for all the gas: from one row to the next, it falls by exactly what I vented, what
   was lost at the ceiling and what seeped away.
10. What's plotted comes true. If I type the plan's steps and go on waiting, each place, figure,
    sighting and ending is as plotted.
11. Plotting changes nothing: the game goes on just as if I hadn't asked.
12. Apart from its DOWN or OFF line, a plot would read the same whatever the unmeasured winds were.
13. A `wait` with a count is as good as a plain `wait` for each watch that's flown. It leaves the same
    flight, log, map, known winds and score, and tells all their news once and in order, before the
    last report or in the closing pages. If it begins with no warning, it never loses her: it stops at
    the watch at which plain waits would warn me, and forgets the rest of its count.

## Other rules

### Orders
- Orders take no time, and any number can be given in a watch.
- The count of a `wait` is written like the amount of a `vent`. With anything else after `wait`, no time
  passes. The word "the" is ignored in every order.
- A test balloon weighs 1 kg and shows every layer above, or just the next without the theodolite.
  Test balloons aren't ballast: they can't be dropped, and the table doesn't count on them.

### The flight and the weather
- The night is from 20:00 to 05:00.
- The sky changes at 08:00. A clear one moves her about 550 m up and down, and an overcast one 220 m.
- The winds hold for six watches and turn during the seventh, and then the crew's readings are void.
  Only while they hold is one layer sure to blow east, one north-east and one south-east. While they
  turn, some layer still carries her toward the east.
- The crew knows the wind of each layer that it has been in, and by day the one along the ground.
- After a watch that loses gas at the ceiling, even the last, its news begins with its total, seepage
  not counted, and the ceiling that held. The log has a row for every watch, and has that total as the
  first remark under the row that ends the watch.
- A wonder is seen from within 100 km. The Chalk Hare, the Drowned City and the Stone Fleet need
  daylight.

### The warning
- Its reckoning is exact, even in a wind that the crew hasn't measured. It never refuses a `wait`.
- Where it names sand, it says until what hour that keeps her safe, since the danger may only be put off.

### The table
- Its aim is also 200 m above the ground below her now, so over the hills it rules out the lowest layer.
  The aim counts as taking more than the sand if every order that would meet it fails on the way, at the
  ground or her ceiling.
- An "only just" row may name a layer that she would then leave, or only falls through. Its mark tells of
  any danger.
- For a layer that's two watches away, `lose N kg` goes by the second watch. Only where that's out of
  reach does it name the least loss that ends this watch there.
- A layer is "out of reach" if losing the sand and every belonging but the furs wouldn't have her
  there in time, and no smaller loss would end this watch in a layer that's two watches away.
- A row is marked even if its wind is `?`, which stays hidden, and a marked order can still be given.
  Below the rows, a line explains each kind of mark that's shown, DOWN first.

### A plot
- A plan has any number of steps, each written as it would be typed alone. One step that isn't a drop,
  a vent or a plain wait, even beyond the plot's end, has the whole plan turned down.
- A plot never enters a watch in which the winds turn. It stops before the first hour in which she
  would drift in a layer that's `?` now, even if the crew would know it by then. Touching down without
  drifting needs no wind.
- The orders of the watch in which a plot stops are tried, even if none of its hours is plotted, and
  later steps aren't. If one that's tried would be refused, the reply gives just its step's number.
  Otherwise any DOWN or OFF line is the warning after those orders, whose hour may lie beyond that watch.
- A plot has a row for the end of each watch, before the next orders, and one for its last hour. Its
  `x`, its loss at the ceiling and its wonders go by the plotted hours alone, and not by where she is
  now. An `x` may hide her track, but never `@`, `P`, `?` or `*`.
- A plot tells of each unseen wonder in range, without naming it: the first hour at which it would be
  seen, or else the first at which it's near in the dark.

### The score and the program
- The score is 1 for each 10 km east and 50 for each wonder. A crossing adds 300, 25 for each
  belonging kept, and 200 for landing within 100 km of Port Aurel. Quitting gives no score.
- No printed line is wider than 80 characters.
- Nothing is saved. The same seed and the same lines play the same game.
- Winning, losing, quitting and the end of the input all exit with 0.
