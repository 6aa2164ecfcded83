# Notes

## Open questions about the spec
- **Is it one order a watch, or several?** Several. Orders take no time and `wait` flies the watch, so a
  player can answer a warning and see whether that was enough.
- **Can a warning know where the wind will take the balloon?** Here it does. Whether cooling brings her
  down depends on the ground that she'll be over, so the navigator's reckoning is exact, even in a wind
  that the crew hasn't measured.

## Rules that must always hold
1. Gas that I vent and weight that I drop never come back.
2. The listed load adds up exactly, and it's the weight that the balloon flies with.
3. The balloon drifts with the wind at the height where she really is.
4. If the night's cooling would bring me down, I'm told before nightfall. If I'm told nothing, I can
   sleep until morning.
5. An order spends just what I asked for, and one that's refused spends nothing.
6. The crossing can be made by steering well, and is seldom made by luck.
