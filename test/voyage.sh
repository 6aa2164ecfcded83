#!/bin/sh
# Plays the built program, $PROGRAM, through a pipe. It runs in an empty folder.
set -eu

expect_text() {
  grep -qF -- "$1" out || { echo "expected '$1', but got: $(tail -n 20 out)"; exit 1; }
}

# A whole crossing, on which every line fits a terminal.
orders='help,t,d 1,w,d 2,w,d 22,w,d 15,w,d 6,w,w,w,t,d 111,w,d 30,w,d 22,w,v 64,w,v 26,w,v 21,w,w,t'
orders="$orders,w,d 20,w,d 5,w,w,d 24,w,d 10,w,w,t,d anchor,d 28,w,d 4,w,w,w,w,w,w,load,t,v 3,w"
echo "$orders" | tr , '\n' | "$PROGRAM" --seed 1 > out
expect_text 'Orrowen is crossed!'
if grep '.\{81\}' out; then echo "those lines are too wide"; exit 1; fi

# Venting in the evening brings a warning before nightfall, and it comes true.
printf 'wait\nwait\nvent 15\nwait\nwait\n' | "$PROGRAM" --seed 1 > out
expect_text "WARNING: The night's cooling will bring her down"
expect_text 'She comes down in the Barley Downs'

# A huge line, bytes that aren't text and CR LF endings don't stop the game.
{ head -c 10000000 /dev/zero | tr '\0' 9; printf '\n\377\376\ndrop 5\r\n'; } | "$PROGRAM" > out
expect_text 'Load 1,097 kg'

# A plan of a million steps is read to its end, and a plot inside a plot is turned down at any depth.
repeated() { yes "$1" | head -n 1000000 | tr -d '\n'; }
{ printf 'test\nplot drop 30'; repeated ', wait'; echo ', drop 301'; } | "$PROGRAM" --seed 1 > out
expect_text 'The plot stops at 08:00: the winds are turning.'
{ printf 'plot '; repeated 'wait, '; echo map; } | "$PROGRAM" --seed 1 > out
expect_text 'A plan is drop, vent and wait'
{ repeated 'plot '; echo wait; } | "$PROGRAM" --seed 1 > out
expect_text 'A plan is drop, vent and wait'

# Long waits make a crossing, stop for a new warning, and take no count of a million digits.
echo 'test,drop 100,wait 3,drop 55,wait 6,drop 62,wait 6,wait 6' | tr , '\n' | "$PROGRAM" --seed 141 > out
expect_text 'Orrowen is crossed!'
echo 'wait 6' | "$PROGRAM" --seed 2 > out
expect_text "WARNING: The night's cooling will bring her down"
printf 'drop 120\nwait 2\nwait 6\n' | "$PROGRAM" --seed 4 > out
expect_text 'WARNING: She will be blown off the chart at 13:00.'
{ printf 'wait '; repeated 1; echo; } | "$PROGRAM" --seed 1 > out
expect_text 'Wait how long?'

# The table and a plot both show the chart's edge before the sand is spent.
printf 'wait\nwait\nplot drop 60\n' | "$PROGRAM" --seed 13 > out
expect_text 'drop 27 OFF at 21:00'
expect_text 'With no more orders, she would be OFF the chart at 03:00.'

# The table's longest search: with all the stores and almost no gas, each loss is tried in vain.
{ echo 'vent 1144'; yes look | head -n 2000; } | "$PROGRAM" --seed 1 > out
[ "$(grep -c 'out of reach for now' out)" -eq 10000 ]
