# Reviews

## 2027-01-07, of b0e5683
One bug was found. Type the orders below one to a line.

### What was tried
- 200 whole games through the built program, 4,627 watches in all, with belongings and sometimes the
  furs thrown out. At each watch: the load's sum, every order in the table and its DOWN mark, a random
  plot against the real flight, and a long wait against plain ones. Also every night with no warning,
  and the width of the lines. Only the table was ever off: see the bug, and question 3.
- Odd lines: capitals, CRLF, bytes that aren't UTF-8, signs, zeros, huge amounts, broken plans, the same
  thing dropped twice, all the gas vented, and the help fed back in. Also the least and greatest seeds.
- A plan of a million steps, a 10 MB amount, 1,145 vents in one watch and 20,000 `look`s. None took
  half a second.

### Bug: with no belongings left, the table asks for all the sand when less would do
**Input.** Weather 1: `drop anchor`, `drop mail`, `drop gramophone`, `drop stove`, `drop theodolite`,
`drop picnic`, `drop 243`, `vent 350`, `look`. She has 57 kg of sand.

**Right answer.** The 2,000-2,999 row says `drop 48 (only just)`. All 57 kg leave her at 2,197 m, short
of the 200 m that the table aims for, and 48 kg are the least that get her in (2,017 m). README.md says
"Where getting well inside a layer would take more than the sand, the row names the least sand that gets
her in at all, if any does, and says `(only just)`", and NOTES.md agrees.

**What it did.** The row says `drop 57`, with no `(only just)`. A player who obeys is left with nothing
to drop but the furs.

It also asks for the last sand when none is needed. After the same six belongings, `drop 295`,
`vent 402`, `look`, the 1,000-1,999 row says `drop 5`. A plain `wait` has her at 1,042 m, so it should say
`just wait (only just)`. With `drop 300` and `vent 407` instead, it says `just wait`, and leaves off the
`(only just)` though she ends at 1,040 m. Rows like these came up in 13 of the 200 games, counting only
those with the furs aboard.

### For the owner to decide
These are gaps that README.md or NOTES.md names, and that can hurt a player.
1. **A long wait can lose her by day with no warning.** Weather 114: `drop 30`, four of `wait 6`,
   `drop 42`, `wait 6`. The last thing that she's told is "The cooling won't bring her down", and she
   strikes the Sawtooth Range at 09:00. Plain waits warn at 04:00 that 76 kg of sand would clear it.
   The stop at 16:00 can come too late as well. Weather 91: `drop 105`, five of `wait 6`. It stops with
   her due to strike the White Teeth at 17:00, and dropping all the sand and every belonging but the
   furs doesn't save her. A plain `wait` warns at 12:00, in time. Should any new warning stop a wait?
2. **The table doesn't mark an order that takes her off the chart.** Weather 13: `wait`, `wait`. There's
   no warning, and the 1,000-1,999 row says `drop 27`, unmarked. Only once the sand is gone is she told
   that she'll be blown off the chart at 21:00. Should such a row have a mark?
3. **Without the furs, the table's order can waste both sand and gas.** Weather 2: `drop furs`,
   `vent 50`, `wait`. The 3,000-3,999 row says `drop 159 (takes two watches)`, which ends at 3,015 m.
   `drop 149` ends at 3,014 m, with 10 kg more sand and 10 m3 more gas, since less is lost at the
   ceiling. README.md says that the order isn't always the cheapest, but also that it takes her "well
   inside" the layer. Should the table allow for the ceiling?

### Also noticed
When she strikes a range that she hasn't been over, the news first has her flying above it. In
weather 114 above, "The Sawtooth Range slides under the car" comes just before she comes down in it, at
1,493 m against its 2,000 m.

### What README.md calls proved
"No plotted hour gives a wind away" was listed as proved, but no claim says that a plot stops at each
unknown wind. In a scratch copy, a plot that looked for one only in the first hour of each watch still
proved every claim, and `plot drop 1` in weather 1 then flew three hours in a `?` layer. The committed
program stops where it should. README.md now says that this is only tested.

## 2027-01-07, of f1487d0
One new bug was found. The code is the same as in the review above, so its bug and questions still stand.

### What was tried
- 720 whole games through the built program, 20,857 watches in all, against a separate model that was
  given only the chart and the weather. It checked the known winds and their compass points, the test
  balloons, the wonders, the map, the score, when there's a warning, and each "out of reach" and
  `lose N kg`. Only the table was ever off.
- Rule 6. A search that knows all the winds crosses in each of weathers 0 to 1,999, on the sand alone.
  It also crosses with all seven wonders in each of weathers 0 to 19. Those 20
  crossings, and 100 of the others, were replayed in the program. In the model, one drop at the launch
  and then only waiting gets across about 7 times in 100 at best.
- Play at a terminal (backspace, an arrow key, Ctrl-D) and through a pipe, a line at a time. Odd options,
  a closed input, a full disk, a last line with no newline, and the table's own words typed as orders.

### Bug: the table says "more than the sand" when the sand would have her there a watch sooner
**Input.** Weather 1: `drop 175`, `vent 148`, `wait`. It's 12:00, and she's at 1,658 m with 125 kg of sand.

**Right answer.** The 4,000-4,999 row says `drop 120 (only just)`. After `drop 120`, `wait` she ends this
very watch at 4,017 m, and 119 kg fall short. The column is headed "to end the watch there", and rule 8
of NOTES.md is "The table never says "more than the sand" when the sand would do over the ground below
her". README.md lists as proved that it appears only if no sand "would get her into the layer in time".

**What it did.** The row says `lose 148 kg (more than the sand, two watches)`. A player who believes it
gives up the layer, or all the sand and a belonging. Such rows came up in 45 of the 600 games that
followed the table, at 12:00, 16:00 and 20:00.

Two more rows go wrong in the same way, in weather 1:
- After `drop 285`, `vent 254`, `wait`, that row says `(out of reach for now)`. Dropping the 15 kg of sand
  and every belonging but the furs has her at 4,106 m when the watch ends.
- After `drop 150`, `vent 125`, `wait`, it says `drop 141 (only just, two watches)`. README.md calls that
  "the least sand that gets her in at all", but `drop 121` has her at 4,004 m after one watch.

In all three, the cooling takes her out of the layer again during the second watch. The ticket in f1d6129
spoke of "the row's one or two watches", so the owner may mean only the end of the second. If so, it's
rule 8 and README.md that promise too much.

### For the owner to decide
These are further gaps that README.md or NOTES.md names, and that can hurt a player.
1. **`lose N kg` has no DOWN mark, though obeying it can turn a safe night into a wreck.** Weather 137:
   `drop 300`, `vent 260`, `wait 6`, `wait 6`, `wait 3`. There's no warning, and the 1,000-1,999 row says
   `lose 27 kg (more than the sand)`. Only after `drop anchor` is she told that she'll strike the
   Sawtooth Range at 08:00. Should such a row have a mark?
2. **A plot that stops early warns of the ground, but not of the chart's edge.** Weather 13: `wait`,
   `wait`, `plot drop 60`. She's safe as she is, and the plot ends with just "the wind at 2,000-2,999 m
   isn't known". Once `drop 60` is typed, she's told that she'll be blown off the chart at 03:00. Should
   the plot say so, as it does for DOWN?
