// The page has to look the same whatever the secrets are.
import test_tabs { BrowserTab, css, wait }
import ./art/coat { style_color }
import ./art/color { Color }
import ./art/valley { light_at }
import ./pixels { looks_like, open_still, valley_colors }
import ./rules/game { Game }
import ./rules/habits { Style }
import ./rules/herd { Animal, you }
import ./rules/players { find_game, play_until, true_rival, true_rival_energy, twin_seeds }
import ./rules/season { Hour }
import ./visits { open_game }

with test_tabs

// The colors along a level line from `left` to the picture's right edge, in the valley's own units.
fn scan(tab: BrowserTab, y: Int, left: Int, gap: Int) -> List<Color> {
  valley_colors(tab, List.filled_by((460 - left) / gap, i => F64(left + i * gap)), F64(y))
}

// The colors at a grid of points over the rival's half of the ring.
fn rival_pixels(tab: BrowserTab) -> List<List<Color>> {
  List.filled_by(10, row => scan(tab, -210 + 20 * row, 0, 20))
}

// Twins have the same rival, but the rest of their herds have other names, which the bars give.
fn words_of(tab: BrowserTab) -> Text {
  var words = tab.screen()
  for place in 0..36 {
    name = tab.name_of(css("#place-{place}")).cut(':').0
    words = words.replace("[{name}: ", "[Place {place}: ")
  }

  words
}

fn expect_alike(one: BrowserTab, other: BrowserTab) {
  expect words_of(one) == words_of(other)
  expect rival_pixels(one) == rival_pixels(other)
}

// A bully raises with either card, so its moves tell nothing. The picture is left moving, since a
// tell could be in how the rival breathes or walks.
test "a rival looks the same whether it holds a 1 or a 10, until horns meet" {
  set_time_limit(120s)
  (weak_seed, strong_seed) = twin_seeds(1, 10)
  (weak, strong) = (open_game(weak_seed), open_game(strong_seed, browser: "other"))
  for tab in [weak, strong] { tab.resize(1280, 1000) }
  wait(500ms)
  expect_alike(weak, strong)

  // The rival flinches at the bellow, charges, and then waits for an answer.
  for tab in [weak, strong] { tab.click("Bellow") }
  for pause in [750ms, 1s, 1s] {
    wait(pause)
    expect_alike(weak, strong)
  }

  for tab in [weak, strong] { tab.click("Lock horns") }
  wait(3s)
  expect words_of(weak) != words_of(strong) and rival_pixels(weak) != rival_pixels(strong)
}

// By now a rival can be the player's kin. The player opens, so it hasn't moved yet.
fn is_third_night(game: Game) -> Bool { game.season.number == 3 and game.season.hour == :night }

fn meet_at_night(browser: Str, is_wanted: fn(Animal) -> Bool) -> BrowserTab {
  found = find_game(game => is_third_night(game) and is_wanted(true_rival(game)))
  open_still(found.seed, found.steps, browser: browser)
}

test "at night a rival looks the same whatever its style, and whether or not it's kin" {
  set_time_limit(120s)
  kin = meet_at_night("kin", rival => rival.is_kin)
  (picture, name) = (rival_pixels(kin), kin.texts(css("#rival strong")))
  for style in Style.all {
    other = meet_at_night(style.name, rival => rival.habits.style() == style and not rival.is_kin)
    expect rival_pixels(other) == picture and other.texts(css("#rival strong")) == name
  }
}

// The player knows how many there are of each style, so the other 34 would tell the rival's.
test "the distant pairs show their styles at dusk, and none at night" {
  set_time_limit(120s)
  hour = each(Hour.dusk, Hour.night)
  found = find_game(game => game.season.hour == hour)
  tab = open_still(found.seed, found.steps)
  tint = light_at(hour).tint

  // These lines run through the frills of the three rows.
  for y in [-282, -263, -238] {
    colors = scan(tab, y, -440, 5)
    frills = colors.count(
      color => Style.all.any(style => looks_like(color, style_color(style).under(tint)))
    )
    shadows = colors.count(color => looks_like(color, coat.unseen.frill.under(tint)))
    if hour == :night { expect frills == 0 and shadows >= 6 } else { expect frills >= 6 }
  }
}

test "at night the standings name nobody but the player" {
  found = find_game(is_third_night)
  tab = open_still(found.seed, found.steps)
  expect tab.count(css("#standings li[data-tip^='Someone: ']")) == 35
  expect tab.count(css("#standings li[data-tip^='You: ']")) == 1
}

fn open_first_night(seed: Int, style: Style = :proud) -> BrowserTab {
  steps = play_until(seed, style.founder, game => game.is_dark()).1
  open_game(seed, steps: steps, browser: "seed {seed}")
}

test "the stranger's energy is hidden until the night's contest is paid out" {
  tab = open_first_night(0)
  expect tab.texts(css(".energy")) == ["28 energy", "Energy hidden"]
  expect tab.texts(css("#rival .stake, #cost-charge")) == ["1 at stake", "stake 12"]
  expect tab.has_text(css("#notes"), "could be any of the herd")
  tab.click("Yield")
  expect tab.texts(css("#rival .energy")) == ["Energy hidden"]
  wait(2s)
  expect tab.texts(css("#rival strong, #rival .energy")) == ["Burdock", "40 energy"]
}

test "the stranger's energy shows when it limits the stakes, and the notes allow for that" {
  tab = open_first_night(6)
  expect tab.texts(css(".energy, #cost-charge")) == ["26 energy", "10 energy", "stake 10"]
  expect not tab.has_text(css("#notes"), "any of the herd")
}

test "the stranger's energy stays hidden when it's yours that limits the stakes" {
  tab = open_first_night(9)
  expect tab.texts(css(".energy, #cost-charge")) == ["7 energy", "Energy hidden", "stake 7"]
}

test "the stranger's energy stays hidden when it's exactly 12, or the same as yours" {
  (seed, yours, theirs) = each((2195, 20, 12), (4485, 7, 7))
  expect true_rival_energy(play_until(seed, Style.bully.founder, it => it.is_dark()).0) == theirs
  tab = open_first_night(seed, style: :bully)
  expect tab.texts(css(".energy")) == ["{yours} energy", "Energy hidden"]
}

// `screen` includes the names of the controls and the pictures, as a screen reader gives them.
test "nights that are alike for the player read the same, whatever the stranger's energy" {
  set_time_limit(120s)

  // The player has more than 12 energy on the first of these nights, and less on the second.
  seed = each(0, 136)
  first_night = play_until(seed, Style.proud.founder, it => it.is_dark()).0
  (energy, card, place) =
    (first_night.energy()[you], first_night.your_card(), first_night.your_place())
  words = open_first_night(seed).screen()

  // The strangers that are compared have different energies, and none of them limits the stakes.
  var compared = Set.of([true_rival_energy(first_night)])
  for other in 0..5000 {
    game = play_until(other, Style.proud.founder, it => it.is_dark()).0
    theirs = true_rival_energy(game)
    is_alike = (game.energy()[you], game.your_card(), game.your_place()) == (energy, card, place)
    if not is_alike or theirs < min(energy, 12) or compared.has(theirs) { continue }
    expect open_first_night(other).screen() == words
    compared.add(theirs)
    if compared.size == 6 { break }
  }

  expect compared.size == 6
}
