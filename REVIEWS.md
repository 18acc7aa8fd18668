# Reviews

## 2027-01-08, of a638634 (the fourth edition)

I found one bug, which is rare and is in saving. I found none in the rules.

**Tried,** on the built page in Chromium:

- Three whole games of random moves and challenges, against books of my own: stakes, forfeits, the
  herd's size and total energy, records, pairs, the list to challenge from, the score, and reloads.
- Two tabs, taking turns and moving at once. Back and forward. Storage that's full or refused.
- Saves that are cut short, have odd seeds or impossible steps, or are another edition's. Tabs of the
  first and third editions, rebuilt from the history, beside today's. Neither wrote over today's save.
- Keys while each dialog is open, double clicks and taps on the buttons that close one, and emulated
  touch screens from 320 pixels wide. I tried no real phone or screen reader.

### Bug: after one failed save, a tab can stop saving for good, and play on with no warning

**Input.**

1. Open tab A on the save `{"edition":4,"seed":0,"steps":[]}`, and fill the site's localStorage.
2. Charge. The page says "Your changes couldn't be saved on this device." Dismiss that, and free the room.
3. Open tab B, yield there, and close it.
4. In A, press N, Y, N, C and N, waiting for each. Choose "New herd" and "Start over". Reload.

**The right answer.** README.md says that the game is saved after every step, that all its tabs play the
same one, and that "in a tab that has fallen behind, a move only brings it up to date". So by its first N,
A should show B's game, and its later steps should be saved, since there's room. At the least, it should
say that they aren't.

**What it did.** A played its own game on to the fourth contest, and then started a new herd. None of that
was saved, and no notice came back. The reload opened on B's yield at dawn, so all of A's play was lost.
If the notice isn't dismissed, it stays up, and the rest is the same.

### For the owner to decide

- **Should a challenger who's short of energy escape the forfeit?** This is README.md's open question, and
  it comes up often. With 12 energy or less, a charge that's lost pays none. For example, in seed 14,
  charge, challenge Dune and lock horns: "You lose 3 energy, and have nothing left for the forfeit."
  I played 200 seeds as each founder, challenging at random at each season's first chance. Of 4,099 lost
  challenges, 793 (19%) paid less than 5, and 473 (12%) paid nothing. Even so, challenging at random no
  longer pays: each founder had fewer calves than with no challenges, by 1% to 22%.
- **Should the payout take the focus and move the page?** In seed 0, put the focus on a bar of the
  standings, and press C. At the payout the focus jumps to "Next contest", so an Enter that was meant for
  a record goes on, and passes up that chance to challenge. On a phone, scroll down after a move, and the
  payout pulls the page back up, by 586 pixels when I tried it. The hatching does so too, if you've
  scrolled past its button within a second.
- **Should the game that replaces a damaged save be kept before its first move?** Today each reload deals
  another, which it doesn't on a first visit or after an earlier edition's save.
- **Should the proof about the picture cover more secrets?** In a scratch copy, I put the other pairs'
  unshown cards into the Scene, and after the payout a card that was still to come. I also had the standings
  count each daytime round before it was paid out. All 175 claims were still proved. The committed
  program does none of these things.

## 2027-01-08, a second look, of 40f75b5 (the same code)

I found one small bug, in the family chart, and none in the rules. I didn't try the saving bug above again.

**Tried,** on the built page in Chromium, where the first review didn't look:

- Six whole games in five ways of playing, with no challenges. At each hatching I checked every calf's
  caption in the chart against the results, along with the counts of styles and kin and the headline, and
  then the ending. At night I searched the markup and the accessibility tree for the herd's names.
- Windows from 320 to 2,560 pixels wide, tablets, small and large fonts, high contrast and reduced motion.
- Sorting the results and then opening a record, a record over the list to challenge from, tooltips that
  are open at a payout or at nightfall, held keys, and keys with Ctrl, Alt or Caps Lock.
- A browser that's closed or killed, a tab that's frozen in mid-move, storage that's cleared during a game,
  a damaged best score, muting from another tab, and the memory used in a minute at the ending.

### Bug: at some window widths, the family chart jumps under the pointer, and traces the wrong animal

**Input.** Use a mouse. The widths are for this machine's fonts, and others may shift them a little.

1. In a window 960 pixels wide (half of a common screen), open the save `{"edition":4,"seed":16,"steps":[]}`.
   Always make the greatest threat that's allowed, or else lock horns, up to the second hatching. Point at
   the 13th dot from the top of the third column, and move the mouse a pixel left and right.
2. In a window 900 pixels wide, open seed 0, and yield every contest up to the second hatching. Point at the
   11th dot of the first column, and move a pixel sideways. Then point at any of that column's last four dots.

**The right answer.** README.md says "Point at one to trace its line". So the chart should stay put, and
name Granite in the first case, and Holly and then each of those four founders in the second.

**What it did.**

1. With each movement the chart jumped 19 pixels down or back up, and the caption flipped between "Granite,
   coward. Your descendant, by Rowan, and a throwback." and "Ochre, bully. Calf of Sorrel.", three dots
   away. It did so at each width that I tried from 920 to 970. Few dots are affected.
2. The chart jumped 23 pixels up, and then named Fennel, four dots below Holly. Pointing at the last four
   dots named nobody. It jumps at widths of 872 to 886 and 898 to 902, for a whole column at a time.

### For the owner to decide

- **Should the game outlast a crash of the browser?** README.md says that it's saved after every step, but
  Chromium can take a minute to put that on disk. I played the last 31 steps of a game in 47 seconds, saw
  "11 (best 11)", and killed the browser 2 seconds later. It reopened in season 10, with no best score and
  no notice, both times that I tried. When I waited 10 seconds, or closed it normally, nothing was lost.
- **Should the page work in high contrast?** With forced colors, the grid of a rival's usual moves is four
  identical rows of 1 to 10, and the bars of the standings are empty boxes of one height.
- **Should the hatching fit the smallest screens?** At 667 by 320, the headline covers the back row of nests,
  which is yours if you came 9th to 15th. At 320 wide, or with the browser's font at 12 pixels, the results'
  figures for calves are out of sight until you scroll the list sideways.
