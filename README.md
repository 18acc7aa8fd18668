# Horns and Bluster

A betting duel against a herd of triceratops whose bluffing habits are inherited. Whatever style wins
this season is what you face in the next, and that includes yours: your calves copy the way you
played. Have as many calves as you can in twelve seasons.

    stet run --watch    # serves the page at http://127.0.0.1:8080
    stet prove          # proves the claims
    stet test           # runs the tests, which need Chromium

It's written in Stet, whose pages are experimental. It has only been tried in Chromium.

## How to play

- **A contest.** You and a rival each get a secret strength from 1 to 10, and stake 1 energy. Take
  turns to **b**ellow (3), **p**aw (6) or **c**harge (12). **Y**ield and you lose your stake.
  **L**ock horns to match a threat, and the stronger card wins. The winner takes the loser's stake and
  the season's ferns, and equal cards share the ferns. Those letters are keys, and N goes on.
- **A season** is five contests, for all 36 animals. Each starts with 12 energy, grazes for 3 between
  contests, and is dealt a 1 or 2, a 3 or 4, and so on, in any order. A rival's frill shows its style,
  except in the last contest, which is fought in the dark.
- **Calves** go to the 15 with the most energy, from five for the first to one for the fifteenth. A tie
  goes to the elder, and you're the eldest. The 35 calves replace everyone but you. A calf's habits may
  slip a notch from its parent's, and about one in ten is a throwback to a founder, so that a style can
  come back.
- **The family chart** has every animal that has lived. Point at one to trace its line.

The game is saved in your browser after every step.

## The rules that it keeps

The rules are in site/src/rules/, which has no vars or views. art/ paints the two canvases, views/ has
the markup, and play.stet paces and saves the game.

| Rule | Proved | Only tested |
|-|-|-|
| No animal stakes more energy than it has | No stake is above the energy that either animal began the round with, and nobody leaves a contest in debt. | Carrying energy from one round to the next. |
| Every stage costs more, until one yields or horns meet | A threat stakes more than either animal had staked. Whoever yields loses. When horns meet, the stakes are equal and the stronger card wins. | The exact prices and payouts. |
| A rival acts from its own card, its habits and what it can see | Your rival's move is the one that its habits choose. That move is always allowed, and is the same whatever card you hold. | What each habit means, and that the other pairs play in the same way. |
| The herd's size never changes | Every herd has exactly 36 animals. | That each has one contest in a round. |
| Calves are allotted by results | The standings list every animal once, in order of energy. Each place gets its litter, and a better place never gets a smaller one. | Ties, and that the energy is that of the season's end. |
| Habits are inherited | A calf is within one notch of its parent's habits, unless it's a throwback. | How rare throwbacks are, and working out your habits from your moves. |

Nothing about the page itself is proved. Its tests read back the words, the figures and pixels of both
canvases, and try reloads, two tabs and damaged saves. Others play whole games, to check that every
style has its waves, and that reading your rival earns more than keeping to a founder's style. No test
listens to the sounds.

## Stet's parts

The page uses the starter's look, icons, extra/data_table, and the dialog, tooltips and shortcuts
widgets. A rival's grid of usual moves isn't a data_table, since it's a picture of forty colored cards,
with no records to sort or filter.
