import test_tabs { BrowserTab, css, wait }
import ../art/coat { style_color }
import ../art/color { hex, ink, ivory }
import ../pixels { dot_position, looks_like, pixel, point_at_dot }
import ../rules/contest { Move }
import ../rules/game { Game, Step }
import ../rules/herd { Herd }
import ../rules/players { play_until }
import ../visits { choose, open_game, open_on_phone }

with test_tabs

test "when the eggs hatch, the chart gains a dot of the right color for each calf" {
  (hatched, steps) = play_until(5, Style.bully.founder, game => game.phase == :hatching)
  tab = open_game(5, steps: steps[..steps.size - 1])
  choose(tab, "Hatch the eggs")
  chart = tab.bounding_box(css("#chart"))
  positions = List.filled_by(35, i => dot_position(chart, 1, i + 1))
  dots = positions.map(((x, y)) => pixel(tab, "#chart", x, y))
  bands = positions.map(((x, y)) => pixel(tab, "#chart", x + 20.0, y))
  calves = hatched.youngest()
  expect dots.count(dot => dot == ivory) == hatched.score()
  for kind in Style.all {
    strangers = calves.rivals().count(calf => calf.habits.style() == kind and not calf.is_kin)
    expect dots.count(dot => dot == style_color(kind)) == strangers
    expect bands.count(it => looks_like(it, style_color(kind).mix(ink, 0.52))) == calves.count(kind)
  }

  expect tab.texts(css("#family ul li"))[0] == "Bully {calves.count(:bully)}"
}

test "pointing at a founder names it, and counts its generation" {
  (game, steps) = play_until(5, Style.bully.founder, it => it.season.number == 3)
  tab = open_game(5, steps: steps)
  tab.resize(1280, 1000)
  chart = tab.bounding_box(css("#chart"))
  point_at_dot(tab, chart, 0, 1)
  expect tab.texts(css("#family p"))
    == ["{game.generations[0].animals[2].name}, bully. One of the founders."]
  expect tab.texts(css("#family ul li"))
    == ["Bully 9", "Coward 9", "Proud 8", "Stubborn 9", "Your kin 0"]

  // A season that's still to come has nobody to name.
  point_at_dot(tab, chart, 9, 1)
  wait(250ms)
  expect tab.texts(css("#family .shown")) == ["3 autumn"]
}

test "pointing at a calf lights up its own ancestors, and nobody else" {
  (game, steps) = play_until(5, Style.bully.founder, it => it.season.number == 4)
  tab = open_game(5, steps: steps)
  tab.resize(1280, 1000)
  chart = tab.bounding_box(css("#chart"))
  point_at_dot(tab, chart, 3, 20)
  wait(250ms)
  layout = lay_out(game.generations)
  var ancestor = some(layout[3][20].seat)
  for column in reverse 0..=3 {
    seat = ancestor else panic("only a founder has no parent")
    var lit = List<Int>()
    for row, member in layout[column] {
      (x, y) = dot_position(chart, column, row)
      if pixel(tab, "#chart", x, y) == hex(0x6df5b5) { lit.push(member.seat) }
    }

    expect lit == [seat]
    ancestor = if seat == 0 { seat } else { game.generations[column].animals[seat].parent }
  }
}

// The steps up to the second hatching, for a player who makes the first of these moves that's
// allowed.
fn two_seasons(seed: Int, moves: [Move]) -> List<Step> {
  var game = Game(seed), steps = List<Step>()
  while game.generations.size < 3 {
    step = if moves.first_where(it => game.contest().allows(it)) is some(move) {
      Step.play(move)
    } else {
      Step.go_on
    }

    expect game.step(step)
    steps.push(step)
    game.catch_up()
  }

  steps
}

fn expect_steady_caption(tab: BrowserTab, column: Int, row: Int, caption: Str) {
  chart = tab.bounding_box(css("#chart"))
  (x, y) = dot_position(chart, column, row)
  for nudge in [0.0, -1.0, 1.0] {
    tab.point_at(css("#chart"), x + nudge, y)
    expect tab.bounding_box(css("#chart")) == chart and tab.texts(css("#family p")) == [caption]
  }
}

test "a long caption doesn't move the chart from under the pointer" {
  tab = open_game(16, steps: two_seasons(16, [:charge, :paw, :bellow, :lock_horns]))
  tab.resize(960, 1100)
  expect_steady_caption(tab, 2, 12, "Granite, coward. Your descendant, by Rowan, and a throwback.")
}

test "another generation's counts don't move the chart from under the pointer" {
  tab = open_game(0, steps: two_seasons(0, [:yield]))
  tab.resize(900, 1100)
  expect_steady_caption(tab, 0, 10, "Holly, coward. One of the founders.")
}

// The dots whose captions are longest and shortest, and those whose counts have the most and the
// fewest digits.
fn extreme_dots(generations: [Herd]) -> List<Spot> {
  var dots = List<(Spot, Int, Int)>()
  for column, members in lay_out(generations) {
    herd = generations[column]
    digits = (Style.all.count(kind => herd.count(kind) > 9) + Int(herd.kin_count() > 9))
    for row, member in members {
      dots.push(
        (Spot { column, row }, lore.introduction(generations, column, member.seat).size, digits)
      )
    }
  }

  by_caption = dots.sorted_by(dot => dot.1)
  by_digits = dots.sorted_by(dot => dot.2)
  last = dots.size - 1
  [by_caption[last].0, by_caption[0].0, by_digits[last].0, by_digits[0].0]
}

fn expect_whole_caption(tab: BrowserTab) {
  caption = tab.bounding_box(css("#family p"))
  expect not tab.overflows_horizontally(css("#family p, #family .top"))
  expect tab.bounding_boxes(css("#family h2, #family ul, #chart"))
    .all(it => not it.overlaps(caption))
}

test "at any width, choosing one of seed 16's dots leaves the chart still, and its caption clear" {
  set_time_limit(120s)
  (game, steps) = play_until(16, Style.bully.founder, it => it.phase == :finished)
  dots = extreme_dots(game.generations)
  tab = open_game(16, steps: steps)
  tab.set_frame_rate(1)
  narrowest = 320 + 280 * each(0..4)
  for width in narrowest..narrowest + 280 by 20 {
    tab.hover(css("h1"))
    tab.resize(width, 1400)
    chart = tab.bounding_box(css("#chart"))
    for dot in dots {
      point_at_dot(tab, chart, dot.column, dot.row)
      expect tab.bounding_box(css("#chart")) == chart
      expect_whole_caption(tab)
    }
  }
}

test "a finger and the keys leave the chart still too, at the foot of the smallest phone's page" {
  set_time_limit(120s)
  (game, steps) = play_until(16, Style.bully.founder, it => it.phase == :finished)
  tab = open_on_phone(16, steps, width: 320, height: 568)
  tab.scroll_by(css("h1"), 0.0, 2000.0)
  chart = tab.bounding_box(css("#chart"))
  for dot in extreme_dots(game.generations) {
    (x, y) = dot_position(chart, dot.column, dot.row)
    tab.finger_down(css("#chart"), x, y)
    tab.finger_up()
    for key in ["down", "left", "end"] {
      expect tab.bounding_box(css("#chart")) == chart
      expect_whole_caption(tab)
      tab.press(key)
    }
  }
}
