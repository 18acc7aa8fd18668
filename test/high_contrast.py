#!/usr/bin/env -S python3 -B
"""With forced colors, dark or light, the page still tells what it tells by color or by size."""
from chromium import Tab

THEMES = ["dark", "light"]
NIGHT = ["yield", "go_on"] * 4


def expect(found, wanted, what):
    assert found == wanted, f"{what}: found {found}, and wanted {wanted}"


def fills(tab, selector):
    """Each match's color on the screen, at a point that's clear of its edge and of any figure."""
    return tab.pixels([(x + 3, y + height / 2) for x, y, _, height in tab.boxes(selector)])


def painted_height(tab, label):
    """How many pixels down the middle of a place in the standings have the color of its bar."""
    place = f"#standings li[data-tip='{label}']"
    [(x, y, width, height)], [color] = tab.boxes(place), fills(tab, f"{place} i")
    return tab.pixels([(x + width / 2, y + down) for down in range(int(height) - 16)]).count(color)


def check_meeting_cairn(tab):
    tab.open_game(0, ["charge", "go_on"])
    key = dict(zip(fills(tab, ".key i"), ["yield", "lock", "bellow", "paw", "charge"]))
    expect(len(key), 5, "colors in the key")
    answers = [key.get(color) for color in fills(tab, ".playbook dd:nth-of-type(3) span")]
    expect(answers, ["charge"] * 4 + ["yield", "lock", "lock"] + ["charge"] * 3, "to a paw")

    labels = ["Teasel: 29 energy", "You: 18 energy", "Quartz: 3 energy"]
    teasel, yours, quartz = heights = [painted_height(tab, label) for label in labels]
    assert teasel > yours > quartz > 0, f"the bars' heights are {heights}"
    bullies, cowards = (set(fills(tab, f"#standings i.{style}")) for style in ["bully", "coward"])
    assert len(bullies) == len(cowards) == 1 and bullies != cowards, (bullies, cowards)


def check_night(tab):
    tab.open_game(0, NIGHT)
    strangers = fills(tab, "#standings i:not(.yours)")
    expect((len(strangers), len(set(strangers))), (35, 1), "strangers' bars, and their colors")
    assert fills(tab, "#standings i.yours")[0] not in strangers, "your bar is like a stranger's"


# For each element that shows, its kind, which is the tags that lead to it, and how it's painted. A
# background of the page's own color counts as none, since it can't be seen.
READ_PAINT = """() => {
  const ground = getComputedStyle(document.body).backgroundColor.match(/\\d+/g).join(", ")
  const kind = it => it.tagName == "MAIN" ? "" : `${kind(it.parentElement)} ${it.localName}`
  return [...document.querySelectorAll("main *:not(svg, svg *)")].map(it => {
    const style = getComputedStyle(it), color = style.backgroundColor
    const is_plain = color.endsWith(", 0)") || color.includes(`(${ground}`)
    return it.checkVisibility() && {
      kind: kind(it),
      name: `${it.localName}.${it.className} ${it.textContent.slice(0, 20)}`,
      is_mark: it.matches(":empty:not(canvas)"),
      // The color of these is for looks, and says no more than their words do.
      is_worded: it.matches("button, .move *, .strength, #score, .muted, .banner, .banner > *"),
      fill: is_plain ? null : color,
      colors: [style.color, is_plain || color, style.backgroundImage],
      shape: [style.fontWeight, style.textDecorationLine],
      has_edge: style.borderTopWidth != "0px" || style.outlineStyle != "none",
      is_move: it.matches(".move"),
    }
  })
}"""

WHOLE_GAME = ["charge", "lock_horns", "yield", "go_on"] * 40 + ["yield", "go_on"] * 50

# Each has its steps, and any button to press then.
SCREENS = {
    "a contest": (["charge", "go_on"], None),
    "a record": (["charge"], "#place-0"),
    "the list to challenge from": (["charge"], ".offer"),
    "the night": (NIGHT, None),
    "a hatching": (NIGHT + ["yield", "go_on"], None),
    "the ending": (WHOLE_GAME, None),
    "the rules": ([], ".tools button"),
}


def faults(usual, forced):
    """What the page's own colors tell, and forced ones don't."""
    first_to_look_so = {}
    for before, after in zip(usual, forced, strict=True):
        if not before:
            continue
        name = before["name"]
        if before["is_mark"] and before["fill"] and not (after["fill"] and after["has_edge"]):
            yield f"{name} needs its color, and an edge to show it on any ground"
        if before["is_move"] and not after["has_edge"]:
            yield f"{name} doesn't look like a button"
        look = repr([after[part] for part in ["kind", "colors", "shape", "has_edge"]])
        twin = first_to_look_so.setdefault(look, before)
        if not before["is_worded"] and not twin["is_worded"] and twin["colors"] != before["colors"]:
            yield f"{name} looks like {twin['name']}"


def chart_ground(tab):
    """The canvas is clear here, and its dots and lines are made to be seen on the usual color."""
    [(x, y, width, _)] = tab.boxes("#chart")
    return tab.pixels([(x + width - 2, y + 1)])


def check_screen(tab, screen, steps, button):
    tab.force_colors(None)
    tab.open_game(0, steps)
    if button:
        tab.run("button => document.querySelector(button).click()", button)
        tab.wait_for("dialog")
    usual, ground = tab.run(READ_PAINT), chart_ground(tab)
    for theme in THEMES:
        tab.force_colors(theme)
        found = sorted(set(faults(usual, tab.run(READ_PAINT))))
        if not button and chart_ground(tab) != ground:
            found.append("the family chart has lost its ground")
        assert not found, f"{screen}, in {theme} colors:\n  " + "\n  ".join(found)


with Tab() as tab:
    for size in [(1280, 1000), (390, 2000)]:
        tab.resize(*size)
        for screen, (steps, button) in SCREENS.items():
            check_screen(tab, screen, steps, button)

    tab.resize(1280, 1000)
    for theme in THEMES:
        tab.force_colors(theme)
        check_meeting_cairn(tab)
        check_night(tab)
