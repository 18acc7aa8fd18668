stet 56 sha384:658c0ceddce032c2ec93ad0d6c2df790ca35b82e3f3ce2910de0543e517042ed50e513aa28f6096ac7d51be6bb79e9c1

// The sites that the page may load from or send to. It checks each address against this as it runs (stet doc NEEDS, Pages).
limits site
  may connect to self
  // Playing a copy of the game forward would tell the rival's card.
  only site/src/rules/ may use site/src/rules/contest.Contest.play
  only site/src/rules/, site/src/play may use site/src/rules/game.Game.step
  only site/src/rules/, site/src/play may use site/src/rules/game.Game.advance
  only site/src/rules/ may use site/src/rules/game.Game.catch_up
  only site/src/rules/, site/src/play may use site/src/rules/journal.Journal.replay
  // So would the saved seed.
  only site/src/play may use site/src/saving/
  // So would dealing a known card, and comparing its holder with the rival.
  only site/src/rules/ may use site/src/rules/contest.Contest.new
  only site/src/rules/ may use site/src/rules/round.Round.deal
  only site/src/rules/ may use site/src/rules/game.Game.new
  // The art is left off this line, so all that it knows of a contest is the Scene that it's given.
  only site/src/rules/, site/src/views/, site/src/app, site/src/play, site/src/words, site/src/lore, site/src/sound may use site/src/rules/game.stet, site/src/play.stet
  only site/src/art/ may use site/src/art/pen.stet except site/src/art/pen.fit

ui site/
