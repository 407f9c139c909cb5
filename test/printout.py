#!/usr/bin/env python3
"""Prints Results and Choose to PDF, and reads the paper back.

A page test has the print styles, but no sheets, and keeps the backgrounds that printing leaves out.
"""
import base64
import json
import os
import random
import re
import shutil
import sys

sys.dont_write_bytecode = True
import chromium
import pdf

A4, A4_SIDEWAYS, LETTER = (8.27, 11.69), (11.69, 8.27), (8.5, 11)
LEAST_TYPE_SIZE = 8
TONES = ["#24938b", "#e09a26", "#5577d4"]
FIGURE = re.compile(r"\d+(\.\d)?%?")
CHROMIUM = os.environ.get("CHROME") or os.environ.get("CHROME_PATH") or shutil.which("chromium")


def open_decision(priorities, members, options):
    packed = {"title": "For the minutes", "priorities": priorities, "members": members, "options": options}
    code = base64.urlsafe_b64encode(json.dumps(packed).encode()).decode().rstrip("=")
    return chromium.open_tab(CHROMIUM, os.environ["SITE"], f"/#decision={code}")


def show_choose(tab):
    tab.evaluate("[...document.querySelectorAll('[role=tab]')].find(it => it.textContent == 'Choose').click()")
    tab.wait_for(".favorites td")


def figures_on(sheets):
    """Each figure that's big enough to read, by the names to its left and above it on its sheet."""
    found = {}
    for sheet in sheets:
        runs = [it for it in sheet.runs if it.size >= LEAST_TYPE_SIZE]
        names = [it for it in runs if not FIGURE.fullmatch(it.text)]
        for figure in (it for it in runs if FIGURE.fullmatch(it.text)):
            beside = [it for it in names if abs(it.baseline - figure.baseline) < 3 and it.right < figure.left]
            if beside:
                row = min(beside, key=lambda it: it.left).text
                # An option's total in the standings may be further down the same column.
                found.setdefault((row, heading_of(figure, names)), figure.text)
    return found


def heading_of(figure, names):
    above = [it for it in names if it.baseline < figure.baseline and it.left < figure.right and figure.left < it.right]
    lines = []
    for run in sorted(above, key=lambda it: -it.baseline):
        if lines and lines[0].baseline - run.baseline > 1.6 * run.size:
            break
        lines.insert(0, run)
    return " ".join(it.text for it in lines)


def expect_figures(sheets, expected):
    found = figures_on(sheets)
    wrong = [(names, figure, found.get(names)) for names, figure in expected.items() if found.get(names) != figure]
    assert not wrong, f"{len(wrong)} of {len(expected)} figures can't be read against their names, such as {wrong[-1]}"


def expect_bars_and_scales(sheets):
    for tone, percent in zip(TONES, [40, 25, 35]):
        # The seesaws' balls have these colors too.
        in_tone = [(it, sheet) for sheet in sheets for it in sheet.shapes if it.color == tone]
        in_tone = [(it, sheet) for it, sheet in in_tone if it.width > 3 * it.height]
        bars = [it for it, _ in in_tone if it.height > 10]
        assert len(bars) == 1, f"the group's {percent}% has {len(bars)} bars"
        [(span, sheet)] = [(it, sheet) for it, sheet in in_tone if it.height <= 10]
        lines = [
            it
            for it in sheet.shapes
            if it.width < 3 and it.top < span.top < it.top + it.height and span.left < it.left < span.left + span.width
        ]
        # Half of the members are at each end of the span.
        assert len(lines) == 1 and abs(lines[0].left - span.left - span.width / 2) < 3, f"no line at {percent}%"


def twelve_members():
    names = ["Amara Okafor", "Ben Carter", "Chloe Dubois", "Dev Patel", "Elena Rossi", "Farid Khan"]
    names += ["Grace Lee", "Hugo Silva", "Ines Moreno", "Jack Turner", "Kemi Adeyemi", "Liam Murphy"]
    priorities = ["Cost", "Speed", "Quality"]
    answers = [
        [[0, 1, 2, False], [0, 2, 6, False], [1, 2, 3, False]],
        [[0, 1, 1, False], [2, 0, 3, False], [2, 1, 3, False]],
    ]

    def by_turns(rows):
        return {(row, name): pair[seat % 2] for row, pair in rows.items() for seat, name in enumerate(names)}

    members = [[name, answers[seat % 2]] for seat, name in enumerate(names)]
    with open_decision(priorities, members, [["Van", [90, 60, 30]], ["Bike", [40, 70, 90]]]) as tab:
        tab.wait_for("td")
        results = pdf.read(tab.print(A4))
        expect_figures(results, by_turns({"Cost": ["60%", "20%"], "Speed": ["30%", "20%"], "Quality": ["10%", "60%"]}))
        expect_figures(results, {("Cost", "Group"): "40%", ("Speed", "Group"): "25%", ("Quality", "Group"): "35%"})
        expect_bars_and_scales(results)
        show_choose(tab)
        expect_figures(pdf.read(tab.print(A4)), by_turns({"Van": ["75.0", "48.0"], "Bike": ["54.0", "76.0"]}))


def figures_on_screen(tab):
    """Each figure in the tables that show, by the names of its row and its column."""
    cells = tab.evaluate(
        """[...document.querySelectorAll('td:not(:first-child)')].filter(it => it.checkVisibility()).map(it => [
          it.parentElement.cells[0].textContent,
          it.closest('table').rows[0].cells[it.cellIndex].textContent,
          it.querySelector('input')?.value ?? it.textContent,
        ])"""
    )
    return {(row, column): figure for row, column, figure in cells if FIGURE.fullmatch(figure)}


def any_committee(member_count, priority_count, option_count, paper):
    """Whatever the screen's tables have, the paper has. The names have words of up to 14 letters."""
    draw = random.Random(member_count)
    words = ["Sustainability", "Cost", "Implementation", "Running costs"]
    priorities = [f"{words[at % 4]} P{at}" for at in range(priority_count)]
    members = [
        [
            f"{['Schwarzenegger', 'Al', 'Mohammed bin Rashid Al Maktoum'][seat % 3]} M{seat}",
            [draw.sample([at, at + 1], 2) + [draw.randint(1, 3), False] for at in range(priority_count - 1)],
        ]
        for seat in range(member_count)
    ]
    options = [[f"Option O{at}", [draw.randint(0, 100) for _ in priorities]] for at in range(option_count)]
    with open_decision(priorities, members, options) as tab:
        tab.wait_for("td")
        expected = figures_on_screen(tab)
        assert len(expected) == priority_count * (member_count + 1)
        expect_figures(pdf.read(tab.print(paper)), expected)
        show_choose(tab)
        expected = figures_on_screen(tab)
        assert len(expected) == option_count * (member_count + priority_count)
        expect_figures(pdf.read(tab.print(paper)), expected)


if not CHROMIUM:
    with open(os.environ["SKIP_FILE"], "w") as reason:
        reason.write("Chromium isn't installed")
    sys.exit()

twelve_members()
for paper in [A4, A4_SIDEWAYS, LETTER]:
    any_committee(30, 12, 12, paper)
any_committee(150, 12, 12, A4)
for count in range(2, 13):
    any_committee(count, 14 - count, count - 1, A4)
