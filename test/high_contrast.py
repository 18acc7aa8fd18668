#!/usr/bin/env -S python3 -B
"""With forced colors, dark or light, the page still tells what it tells by color or by size."""
from chromium import Tab

THEMES = ["dark", "light"]
NIGHT = ["yield", "go_on"] * 4


def expect(found, wanted, what):
    assert found == wanted, f"{what}: found {found}, and wanted {wanted}"


def fills(tab, selector):
    """Each match's color on the screen, at a point that's clear of its edge and of any figure."""
    return tab.pixels([(x + 3, y + height / 2) for x, y, _, height in tab.boxes(selector)])


def painted_height(tab, label):
    """How many pixels down the middle of a place in the standings have the color of its bar."""
    place = f"#standings li[data-tip='{label}']"
    [(x, y, width, height)], [color] = tab.boxes(place), fills(tab, f"{place} i")
    return tab.pixels([(x + width / 2, y + down) for down in range(int(height) - 16)]).count(color)


def check_meeting_cairn(tab):
    tab.open_game(0, ["charge", "go_on"])
    key = dict(zip(fills(tab, ".key i"), ["yield", "lock", "bellow", "paw", "charge"]))
    expect(len(key), 5, "colors in the key")
    answers = [key.get(color) for color in fills(tab, ".playbook dd:nth-of-type(3) span")]
    expect(answers, ["charge"] * 4 + ["yield", "lock", "lock"] + ["charge"] * 3, "to a paw")

    labels = ["Teasel: 29 energy", "You: 18 energy", "Quartz: 3 energy"]
    teasel, yours, quartz = heights = [painted_height(tab, label) for label in labels]
    assert teasel > yours > quartz > 0, f"the bars' heights are {heights}"
    bullies, cowards = (set(fills(tab, f"#standings i.{style}")) for style in ["bully", "coward"])
    assert len(bullies) == len(cowards) == 1 and bullies != cowards, (bullies, cowards)


def check_night(tab):
    tab.open_game(0, NIGHT)
    strangers = fills(tab, "#standings i:not(.yours)")
    expect((len(strangers), len(set(strangers))), (35, 1), "strangers' bars, and their colors")
    assert fills(tab, "#standings i.yours")[0] not in strangers, "your bar is like a stranger's"


with Tab() as tab:
    tab.resize(1280, 1000)
    for theme in THEMES:
        tab.force_colors(theme)
        check_meeting_cairn(tab)
        check_night(tab)
