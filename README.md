# Horns and Bluster

A betting duel against a herd of triceratops whose bluffing habits are inherited. Whatever style wins
this season is what you face in the next, and that includes yours: your calves copy the way you
played. Have as many calves as you can in twelve seasons.

    stet run --watch    # serves the page at http://127.0.0.1:8080
    stet prove          # proves the claims
    stet test           # runs the tests, which need Chromium
    stet test --scripts # also checks high contrast, which needs Python 3

It's written in Stet, whose pages are experimental. It has only been tried in Chromium.

## How to play

- **A contest.** You and a rival each get a secret strength from 1 to 10, and stake 1 energy. Take
  turns to **b**ellow (3), **p**aw (6) or **c**harge (12). **Y**ield and you lose your stake.
  **L**ock horns to match a threat, and the stronger card wins. The winner takes the loser's stake and
  the season's ferns, and equal cards share the ferns. Those letters are keys, and N goes on.
- **A season** is five contests, for all 36 animals. Each starts with 12 energy, grazes for 3 between
  contests, and is dealt a 1 or 2, a 3 or 4, and so on, in any order. A rival's frill shows its style,
  except at night.
- **The night's contest** is the last, and your rival's name, style and energy are hidden until it's
  paid out. The one exception is energy that limits the stakes, being both below 12 and below yours.
  That figure shows, and with the standings at dusk it may tell you who the rival is. The other pairs
  stand still until your contest is over, since their moves would hint at who isn't among them.
- **A record** has a line for each of an animal's contests this season that has been paid out: the
  hour, the opponent, the moves, the energy won or lost (with ferns and any forfeit, without grazing),
  and its own card if that was shown. A card is shown if horns met, or if you were in that contest. The
  other pairs' contests join the records when yours is paid out. Open one from the standings or the
  results.
- **The five pairs,** 1–2 to 9–10, are in each record, and under both cards in a contest. The pair of
  each shown card is crossed off, and so is that of the card that you're holding. Nothing is crossed
  off by guesswork. During the night's contest only your own record and pairs can be seen, and any
  other record that's open closes. So does one whose herd has gone, as when another tab plays on.
- **The challenge.** Once a season, after the payout at dawn, in the morning or in the afternoon, you
  may choose your next rival from those ahead of you in the standings. The round is drawn as it would
  have been, and then that animal changes places with the rival that you drew. Each takes over the
  other's opponent, and its turn to open or answer. The challenge is spent even if you'd have drawn that
  animal anyway, and an unused one isn't carried over. It isn't a move when your habits are read, and
  both your records mark the contest.
- **The forfeit.** If you lose the contest that you challenged for, by yielding or when horns meet, you
  pay your rival 5 energy on top of your stake, or all that you have left if that's less, even if that's
  nothing. It's owed even if you'd have drawn that animal anyway, and nobody pays it if you win or draw.
  It's paid at the payout, and has no part in the limit on stakes, a rival's moves or the reading of your
  habits. The list to challenge from warns of it, and the words at the payout say what it was. During a
  challenge, each move that you may make gives all that you'd lose at its stake, with the forfeit that
  you'd really pay, and a line under the buttons says so.
- **Calves** go to the 15 with the most energy, from five for the first to one for the fifteenth. A tie
  goes to the elder, and you're the eldest. The 35 calves replace everyone but you. A calf's habits may
  slip a notch from its parent's, and about one in ten is a throwback to a founder, so that a style can
  come back.
- **The habits that you pass on** are among those that would have made the most of your moves this
  season. Of those, you keep last season's if they're there (the proud founder's, at first). If not, you
  take the nearest founder's that's there, and a tie goes in the order bully, coward, proud, stubborn.
  With no founder there, you take the nearest to last season's.
- **The family chart** has every animal that has lived. Point at one to trace its line, or Tab to the
  chart and use the arrow keys. It stays still as you do, since it keeps room for a long caption. The
  bars of the standings can be read in the same two ways, and a click or Enter opens a bar's record.
- **On a phone** the bars are wide enough for a finger, and have names. In a small picture, only your own
  nest has its name. On any screen, the list of results scrolls to your row, and the page stays put.
- **A payout or a hatching** doesn't scroll the page, or take the focus from anything that you can still
  use. If nothing has the focus, the button that goes on takes it.
- **In high contrast,** dark or light, the words and the buttons take your theme's colors. Whatever tells
  something by its color or its size keeps its own color, inside an edge in your theme's. That's the bars,
  the grid of usual moves, its key, the styles' names and the ending's eggs. The chart keeps its dark ground.

The game is saved in your browser after every step, and all its tabs play the same one. In a tab that
has fallen behind, a move only brings it up to date. A game counts toward your best score once its last
eggs have hatched.

If the browser refuses a save, the page says so and plays on. Once you've dismissed that, it doesn't say
it again until the tab has saved or caught up. The unsaved steps are saved with the next one that can be.
But if another tab has saved meanwhile, this one has fallen behind, and they're dropped.

A save records the edition of the rules that it was played under, and is only replayed by rules that
make the same game of it. This is the fourth edition, which added the forfeit.

- **A save of the second or third edition with no challenge in it** goes on where it was, with its
  records and no notice, since such a game is the same in all three. Your next step saves it as the
  fourth's.
- **One of theirs with a challenge, or any of the first edition's,** gives way to a new herd, and the
  page says why until your first move, or until you start over. That goes for a challenge in any season,
  won or lost. The best score and the mute setting are kept. A save from before there were editions
  counts as the first.
- **A later edition's save** is left alone. The page shows a request to reload in place of the game,
  takes no steps and starts no new herd. A tab that's still running the first edition doesn't know
  this, and saves the game as its own if you play on in it.
- **A damaged save** gives way to a new game.

When you change the rules, rules/editions.tests fails, and says how to start a new edition, and whether
earlier saves can go on. Whatever else a new edition saves, it has to keep the number in `edition`,
where older tabs look for it.

## Limits

- A crash of the browser can undo the last minute or so of play.
- After a damaged save, each reload deals a new game until the first move.
- A rare caption in the family chart, with a name such as "Magnolia II", runs over the counts or the
  chart at a few widths.
- On the smallest screens a headline can cover the back nests, and the results can need a sideways scroll.

## The rules that it keeps

The rules are in site/src/rules/, which has no vars or views. art/ paints the two canvases, views/ has
the markup, and play.stet paces and saves the game. The proofs are about the rules, and what they hand
to the page. What the page then shows or stores is only tested.

| Rule | Proved | Only tested |
|-|-|-|
| No animal stakes more energy than it has | No stake is above the energy that either animal began the round with, and nobody leaves a contest in debt, even after a forfeit. | |
| Every stage costs more, until one yields or horns meet | A threat stakes its price or the poorer animal's energy, whichever is less, and that's more than either had staked. Only yielding or locking horns ends a contest. Whoever yields loses. When horns meet, the stakes are equal and the stronger card wins. | The prices themselves, and just which threats are allowed. |
| Energy comes from contests | All start a season level. The winner takes the loser's stake and the ferns, and a draw shares the ferns. Nothing else changes hands but a forfeit. Each animal takes all of its energy into the next round, with its grazing. | The figures for the start, the ferns and the grazing. |
| The deal is fair | Each animal has exactly one contest in a round. In a season it plays each card of one hand, which has a 1 or 2, a 3 or 4, and so on. Within a season, you open every other contest. | That the hands and the pairs are shuffled. |
| A rival acts from its own card, its habits and what it can see | Every move of every rival, in any pair, is the one that its habits choose from its own card, the last threat and the limit on stakes. That move is always allowed, and is the same whatever the other card is. Its habits set which cards it threatens, stands or yields with. | Which threat it makes when it can't pay for a charge, and which habits count as which style. |
| The herd's size never changes | Every herd has exactly 36 animals. | |
| Calves are allotted by results | The standings list every animal once, in order of energy, and a tie goes to the elder. Each animal has just its place's litter, so more energy never means fewer calves. | The sizes of the litters. |
| Habits are inherited | A calf is within one notch of its parent's habits, unless it's a throwback, which has all the habits of a founder. A calf is your kin just when its parent is. | How notches are counted, and how often a calf slips or is a throwback. |
| Your calves copy the way you played | Each of your moves in the season is recorded, with its card. No habits would have made more of those moves than the ones that you pass on, and of those that make as many, you get the ones that come first by the rule above. If you played just as one founder would and no other, you're known by its style, unless last season's habits would have made every move too. | That keeping to a style gets you known by it within two seasons, in 100 seeds' games. Which is taken of several that are equally near and are no founder's. |
| Whatever wins this season is what you face in the next | A season's herd doesn't change. The next season's is bred from it by the rules above, from the energy after the night's contests. The game keeps each of those herds, and your real litter in each, and ends only after the twelfth season. | That a game gets to its end, adding up the score, and laying out the family chart. |
| A record is true | It has a line for each of this season's contests that has been paid out, and no other. Each gives the real opponent, moves and gain, with any forfeit, whether it was your challenge, and the card that was dealt, just when that was shown. A pair is crossed off just when its card was shown or you hold it, and so never while that card is still to come. | The words that the page makes of it, and that it shows the right animal's. |
| A record keeps secrets | A record tells nothing of a card that wasn't shown, beyond what the moves and the outcome tell. Of a round that hasn't been paid out, it tells only the pair of the card that you hold. During the night's contest there's no record but yours. | That a record that's open then closes. |
| You have one challenge a season | It's allowed just after the first three payouts, against an animal that has more energy in the standings, while it's unspent. The list has just those animals, in the standings' order. No season has two, each starts with one, and it isn't among the moves that your habits are read from. | The list's other columns, and the words that say whether you still have it. |
| Until its payout, a challenge changes only who meets whom | The round comes from the same draw, with the chosen animal and the drawn rival in each other's places, and nobody else moved. The hands, the energy going into the round and the random numbers to come are the same. The rules above hold of that round as of any other. | |
| A lost challenge costs a forfeit | If you lose a challenge, however you lose, the payout takes 5 more from you and gives it to your rival, or all that you have left if that's less. No other contest has a forfeit, and no other animal's energy is touched by one. | The words in the list, at the payout and in How to play. |
| A button's loss is what you lose | The stake that the page is given for a move is the one that the move leaves you with. If you then lose at that stake, the payout takes just the loss that the page was given for it. | That each button shows its own move's figures. |
| A forfeit only moves energy | After any contest of yours, you and your rival have just the ferns more between you, and each of your records gives the real change in that animal's energy. | |
| The rival's card is secret | When the page asks for the rival's card, it gets none until the contest is over, and the right one after the payout. | That the markup and the sounds give no other sign of it. |
| At night the rival's style is hidden | When the page asks who is in a pair, it gets nobody during the night's contest, and the right animal at other times. | That the words and the standings show no name or color. |
| At night the rival's energy is hidden | When the page asks for the rival's energy during the night's contest, it gets none unless that's both below 12 and below yours. Any figure that it gets is the one in the standings. The limit on stakes is never above 12. | That the plate and the notes follow it, and that no other words tell it. |
| The picture has no tells | Until the payout, the art is told nothing of your rival's card or energy, beyond the moves, the stakes and the outcome. During the night's contest, it isn't told who the rival is, or what the other pairs did. This leaves out some secrets, as "The picture" says below. | That the picture shows what it should, and that the pace of the moves tells nothing. |
| A save knows its rules | A save of this edition, or of the second or third with no challenge, goes on with its seed and all its steps. Any other earlier save starts from the beginning, and a later edition's isn't played. | Reading the edition from saved text, the notices, and that a later save is never written over. That the rules don't change within an edition, and that games with no challenge still go as in the second, by comparing 150 games and every habit's moves. That a reload brings back the same game, challenges included. |

**The energy on show.** Several of these rules go by the figures in the standings. It's proved that yours and
your rival's are right after a payout, and that calves go by everyone's real energy. It's only tested that
the other figures are right, and that the standings count a round, or a forfeit, no sooner than its payout.

The proofs are about calls that return, so they don't rule out a panic. Indexes, sums and each plain
`require` are checked at run time.

**The secrets.** Code outside rules/ doesn't compile if it reads a card, a fighter's energy or a
contest's seats, so it has to ask the Game. package.stet also stops the views from dealing cards or
playing a copy of the game forward. The season's earlier rounds are also closed to the page, which
sees them only as Records (rules/record.stet).

The views do have the Game, so there a new public function in rules/ could still give a secret away,
and so could `==` on two values that hold one. secrets.tests compares the page's words in games that
differ in the rival's card or its hidden energy, and samples the picture. It would miss a tell that a
view made by styling, or by painting over the canvas itself. The saved seed tells every card to someone
who reads the browser's storage.

**The picture.** The art can't use the Game or the page's state at all. It paints the main picture from
a Scene (rules/scene.stet). So a mark that gives away your rival's card during a contest, or who it is at
night, either doesn't compile or breaks the Scene's proof. That proof doesn't cover the other pairs' unshown
cards by day, a rival's exact habits by day, or any secret after the payout, such as the cards to come. Today
a Scene holds no cards. It does hold habits, of which the art draws only the style.

**Other tests.** The page's tests read back the words, the figures and pixels of both canvases. They try
reloads, two tabs, a tab that has fallen behind, a full disk, damaged saves and other editions', and
compare what the keys read with what the pointer does. They check the labels that a screen reader is
given and the sizes on a touch screen, but no real screen reader or phone has been tried. Many of those
pin one seed's game, so they need new figures when the rules change. rules/referee.tests follows whole
games of random moves and challenges, on generated seeds, and keeps its own books and records by the
figures in this file. Others play whole games, to check that every style has its waves, and that reading
your rival earns more than keeping to a founder's style. sound.tests checks which tones a contest asks
for, but no test listens to them.

sharing.tests holds a tab to a model of the rules for saving, while the storage fills and other tabs save.
focus.tests tries each stop of the Tab key and several places on the page, through payouts and hatchings.
The family chart is pointed at in windows from 320 to 1,420 pixels wide. test/high_contrast.py compares
seven screens in the page's own colors and in Chromium's two forced themes. It drives Chromium itself, since
test_tabs can't force colors. No system's own high contrast has been tried.

## Stet's parts

The page uses the starter's look, icons, extra/data_table, and the dialog, tooltips, shortcuts and
list_keys widgets. The results, a record's lines and the list to challenge from are data_tables. A
rival's grid of usual moves isn't a data_table, since it's a picture of forty colored cards, with no
records to sort or filter.
