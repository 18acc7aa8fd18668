# Horns and Bluster

Horns and Bluster is a betting game for one player, in a web page. You're a triceratops in a herd
whose bluffing habits are inherited. Whatever style wins this season is what you face in the next,
and that includes yours, since your calves copy the way you played. Your aim is to have as many
calves as you can in twelve seasons.

## Run it

You need Stet, the language that it's written in, and node 22.15 or later. Run this in the project's
folder, and then open http://127.0.0.1:8080 in a browser.

    stet run --watch

## How to play

**A contest.** You and a rival each get a secret strength card from 1 to 10, and each stake 1 energy.
Then you take turns to make one of these moves, by its button or its key. N goes on afterward.

| Move | Key | What it does |
|-|-|-|
| Bellow | B | This threat raises your stake to 3. |
| Paw | P | This threat raises your stake to 6. |
| Charge | C | This threat raises your stake to 12. |
| Lock horns | L | You match the last threat, and the stronger card wins. |
| Yield | Y | You give up, and lose your stake. |

Each threat has to be greater than the last, and no stake goes above the poorer animal's energy. The
winner takes the loser's stake, and eats the season's ferns for more energy. With equal cards, you
keep your stakes and share the ferns.

**A season** is five contests, at dawn, morning, afternoon, dusk and night. All 36 animals pair off
for each. They start every season with 12 energy, keep what they win, and graze for 3 more between
contests. The 15 that end with the most energy have calves, which replace everyone but you.

**Read your rival.** Its frill shows whether it's a bully, a coward, proud or stubborn, except at
night, and the notes beside the picture say how that style plays. Each animal's five cards for the
season are a 1 or 2, a 3 or 4, and so on, in any order. So a card that you've seen rules out its
pair. Choose a bar in the standings, or a name in the results, to read that animal's record.

**Challenge a leader.** Once a season, after the dawn, morning or afternoon contest, you may choose
your next rival from those ahead of you. If you lose to it, you pay it a forfeit of 5 energy on top
of your stake.

## An example

New games are dealt at random. To get this one, open the page, and enter this line in the browser's
console (F12). It replaces any game that you have in progress.

    localStorage.game = '{"edition":4,"seed":5,"steps":[]}'; location.reload()

1. You hold a 9, and you go first. Your rival is Yew, a bully, which threatens with almost any card.
2. Choose **Bellow**. A moment later the page says "Yew charges, staking 12!"
3. Choose **Lock horns** to call the bluff. It says "Your 9 beats Yew's 3!" and "You gain 14 energy:
   12 from your rival and 2 from the ferns."
4. You now have 26 energy, and the standings say "You're 1st of 36".

## The finer points

### Contests

- You open every other contest of a season. The ferns are worth 2 in spring, 6 in summer, 2 in
  autumn and nothing in winter.
- A rival chooses by its own card, its habits, the last threat and the limit on stakes. You see its
  card at the payout, which is when the energy changes hands.
- At night, your rival's name, style, record and energy are hidden until the payout. Its energy
  shows only if it limits the stakes, being both below 12 and below yours, and then the standings
  at dusk may tell you who it is. The other pairs stand still until your contest is over, since
  their moves would hint at who isn't among them.

### Records

- A record has a line for each of an animal's contests this season, from the time that your contest
  in that round is paid out. It gives the hour, the opponent, the moves, whether it was a challenge,
  and the energy won or lost, with ferns and any forfeit but without grazing. It gives the animal's
  own card if that was shown, which it is if horns met or you were in that contest.
- The five pairs, 1–2 to 9–10, are in each record and under both cards in a contest. A pair is
  crossed off just when its card has been shown or you're holding it.
- During the night's contest you can see only your own record and pairs, and any other record that's
  open closes. So does one whose herd has gone, as when another tab plays on.
- When nightfall closes a record that you opened from a bar, or you close it during the night's
  contest, the focus goes back to the bar at that place in the standings, whoever stands there now.
  Nightfall takes the focus from nothing else that you can still use.

### The challenge

- The round is drawn as it would have been, and then the animal that you chose changes places with
  the rival that you drew. Each takes over the other's opponent, and its turn to open or answer.
- Even if you'd have drawn that animal anyway, the challenge is spent and the forfeit applies. An
  unused challenge isn't carried over.
- The forfeit is paid at the payout, whether you yielded or lost when horns met. If you have less
  than 5 left, you pay what you have, even if that's nothing. Nobody pays it if you win or draw. It
  has no part in the limit on stakes or in a rival's moves.
- The list to challenge from warns of the forfeit, and the payout says what it was. During a
  challenge, each move's button gives all that you'd really lose at its stake, and a line under the
  buttons says that this includes the forfeit.

### Calves

- The first 15 places earn 5, 4, 4, 3, 3, 3, 2, 2, 2, 2, 1, 1, 1, 1 and 1 calves, so the herd stays
  at 36. A tie goes to the elder, and you're the eldest. Your kin are all your descendants.
- A calf's habits may slip a notch from its parent's. About one calf in ten is a throwback, with all
  the habits of one of the four styles' founders, so that a style can come back.
- You pass on habits that would have made the most of your moves this season. A challenge isn't a
  move, and the forfeit has no part in this. If several fit equally well, you keep last season's if
  they're among them (the proud founder's, at first). If not, you take the nearest founder's among
  them, and a tie goes in the order bully, coward, proud, stubborn. With no founder among them, you
  take the nearest to last season's.

### The page

- The family chart has every animal that has lived. Point at one to trace its line, or Tab to the
  chart and use the arrow keys. The chart stays still as you do. The bars of the standings can be
  read in the same two ways, and a click or Enter opens a bar's record.
- A payout or a hatching doesn't scroll the page, or take the focus from anything that you can still
  use. If nothing has the focus, the button that goes on takes it. The list of results scrolls to
  your row by itself.
- On a phone the bars are wide enough for a finger, and have names. In a small picture, only your
  own nest has its name.
- In high contrast, dark or light, the words and buttons take your theme's colors. The bars, the
  grid of usual moves, its key, the styles' names and the ending's eggs keep their own, inside an
  edge in your theme's. The chart keeps its dark ground.

### Saving

- The game is saved in your browser after every step, and all its tabs play the same one. In a tab
  that has fallen behind, a move only brings it up to date.
- A game counts toward your best score once its last eggs have hatched.
- If the browser refuses a save, the page says so and plays on. Once you've dismissed that, it
  doesn't say it again until the tab has saved or caught up. The unsaved steps go with the next one
  that can be saved. But if another tab has saved meanwhile, this one has fallen behind, and they're
  dropped.
- A damaged save gives way to a new game.

A save records the edition of the rules that it was played under, and these rules are the fourth. A
save that doesn't say counts as the first.

- A save of the second or third edition with no challenge in it goes on where it was, with no
  notice. Your next step saves it as the fourth's.
- Any other earlier save gives way to a new herd, and the page says why until your first move, or
  until you start over. The best score and the mute setting are kept.
- A later edition's save is left alone. The page asks you to reload in place of the game, takes no
  steps and starts no new herd.

## Limits

- Stet's pages are experimental, and this one has only been tried in Chromium. No real phone, screen
  reader or system's high contrast has been tried.
- A crash of the browser can undo the last minute or so of play.
- After a damaged save, each reload deals a new game until the first move.
- A tab that's still running the first edition saves over a later edition's game if you play on in it.
- On the smallest screens a headline can cover the back nests, and the results can need a sideways
  scroll.
- A rare caption in the family chart, with a name such as "Magnolia II", is longer than the room
  that's kept for it. At a few widths, such as 466 and 1,030 pixels, it runs over the counts or the
  chart.
- Someone who reads the browser's storage can work out every card from the saved seed.

## What's proved, and what's only tested

The proofs cover every game, but they're about the rules and what those hand to the page. All that
the page then shows, sounds or stores is only tested. The proofs are also about calls that return, so
they don't rule out a panic. Indexes, sums and each plain `require` are checked at run time.

- **Stakes.** It's proved that no animal stakes more than it has or ends in debt, that every threat
  costs more than the last, that only yielding or locking horns ends a contest, and who then wins.
  The threats' prices, and just which threats are allowed, are only tested.
- **Energy.** It's proved that all start level, and that energy changes only by stakes, ferns,
  grazing and the forfeit. Your figure and your rival's are proved right after a payout. The other
  figures in the standings, that they count a round no sooner than its payout, and the amounts for
  the start, the ferns and the grazing are only tested.
- **The deal.** It's proved that each animal has one contest a round and plays one fair hand a
  season, and that you open every other contest. The shuffling is only tested.
- **Rivals.** It's proved that every rival's move is allowed, and is the one that its habits choose,
  whatever the other card is. Which threat it makes when it can't pay for a charge, and which habits
  count as which style, are only tested.
- **Calves.** It's proved that the herd always has 36 animals, that the standings are in order of
  real energy, and that each animal has just its place's litter, so more energy never means fewer
  calves. So is the inheritance of habits and kinship. The sizes of the litters, the counting of
  notches, and how often a calf slips or is a throwback are only tested.
- **Your habits.** It's proved that all your moves are counted, and that the habits you pass on are
  chosen as described. Which is taken of several that are equally near and no founder's is only
  tested. So is that keeping to a style gets you known by it within two seasons.
- **Seasons.** It's proved that each herd is bred from the last one's final energy, that the game
  keeps every herd and your real litters, and that it ends only after the twelfth season. That it
  gets to its end, the adding up of the score and the layout of the family chart are only tested.
- **Records.** It's proved that a record's lines and pairs are true and complete, that no pair is
  crossed off while its card is still to come, and that it tells no more of an unshown card than the
  moves and the outcome do. That there's no record but yours during the night's contest is proved too.
- **The challenge.** It's proved when and whom you may challenge, and that until its payout a
  challenge changes only who meets whom. It's proved that the forfeit is paid as described, and only
  moves energy from you to your rival. The stake and the loss that the page is given for a move are
  proved to be the real ones, but that each button shows its own is only tested.
- **Secrets.** It's proved that the page, when it asks, isn't given the rival's card until the contest
  is over, or at night who the rival is or its hidden energy, and that it's given the truth at the
  payout. That its words and sounds give no other sign is only tested, by comparing games that differ
  in a secret. That would miss a tell that a view made by styling, or by painting over the canvas.
- **The picture.** It's proved that until the payout, the code that paints it is told nothing of your
  rival's card or energy beyond the moves, stakes and outcome, nor at night who the rival is or what
  the other pairs are doing. That proof leaves out the other pairs' unshown cards and a rival's exact
  habits by day, and any secret after the payout. What's drawn, and its pace, are only tested.
- **Saves.** It's proved which editions' saves go on with all their steps and which start afresh,
  and that a later edition's is never read as a game. Reading and writing the text, reloads, tabs, a
  full disk and leaving a later save alone are only tested. So is that the rules don't change within
  an edition, by comparing 150 games and every habit's moves.

Other tests play whole games, to check that every style has its waves, and that reading your rival
earns more calves than keeping to one style. The tests check which tones are asked for, but none
listens to them.

## Working on it

    stet prove          # proves the claims
    stet test           # runs the tests, which need Chromium
    stet test --scripts # also checks high contrast, which needs Python 3

| In site/src | What's there |
|-|-|
| rules/ | The rules and their proofs are here, with no vars or views. |
| play.stet | This paces the game, and is the only file that may use saving/. |
| saving/ | This keeps the game and the best score in the browser. |
| views/ | The markup is here. Most of its words come from words.stet and lore.stet. |
| art/ | This paints the two canvases. |

**Secrets stay in rules/.** Other code doesn't compile if it reads a card, a fighter's energy, a
contest's seats or an earlier round, so it has to ask the Game or a Record. package.stet also stops
the views from dealing cards or playing a copy of the game forward, and stops the art from using the
Game at all. The art paints from a Scene, which holds no cards, and holds habits of which only the
style is drawn. Take care all the same, since a new public function in rules/ could give a secret to
the views, and so could `==` on two values that hold one.

**A test is beside the code that it checks,** in a file of the same name. Subjects that cross several
files have their own:

- In rules/ and in views/, challenge.tests and forfeit.tests cover those rules, and
  views/prices.tests covers the figures on the buttons.
- saving/sharing.tests covers several tabs, and holds one to a model of the rules for saving.
  saving/upgrades.tests covers other editions' saves.
- keys.tests, focus.tests, phones.tests and secrets.tests each cover the whole page. So does
  test/high_contrast.py, which drives Chromium itself, since Stet's page tests can't force colors.
- rules/referee.tests follows whole games of random moves, and keeps its own books by this file.
- The shared helpers are in visits.tests, pixels.tests, challenger.tests and rules/players.tests.

**When you change the rules,** rules/editions.tests fails, and says how to start a new edition and
whether earlier saves can go on. The tests that pin one seed's game will need new figures. Whatever
else a new edition saves, it has to keep the number in `edition`, where older tabs look for it.

**Stet's parts.** The page uses the starter's look, icons, extra/data_table, and the dialog, tooltips,
shortcuts and list_keys widgets. A rival's grid of usual moves isn't a data_table, since it's a
picture of forty colored cards, with no records to sort or filter.
