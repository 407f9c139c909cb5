"""Reads the words and filled shapes of a PDF that Chromium printed, for printout.py.

Places are in points, from the top left corner of the sheet.
"""
import collections
import re
import zlib

Run = collections.namedtuple("Run", "text left right baseline size")
Shape = collections.namedtuple("Shape", "color left top width height")
Sheet = collections.namedtuple("Sheet", "runs shapes")


def read(document):
    objects = dict(re.findall(rb"(\d+) 0 obj\s(.*?)\sendobj", document, re.S))

    def stream(key, owner):
        number = re.search(key + rb" (\d+) 0 R", owner)[1]
        return zlib.decompressobj().decompress(objects[number].partition(b"stream\n")[2]).decode("latin-1")

    sheets = []
    for page in (it for it in objects.values() if it.startswith(b"<</Type /Page\n")):
        fonts = {
            name.decode(): letters_of(stream(b"/ToUnicode", objects[number]))
            for name, number in re.findall(rb"(/F\d+) (\d+) 0 R", page)
        }
        width, height = map(float, re.search(rb"/MediaBox \[0 0 (\S+) (\S+)\]", page).groups())
        sheet = draw(stream(b"/Contents", page), fonts, height)
        on_paper = [it for it in sheet.runs if 0 < it.left and it.right < width and 0 < it.baseline < height]
        sheets.append(Sheet(on_paper, sheet.shapes))
    return sheets


def letters_of(font_map):
    letters = {}
    for line in font_map.partition("endcodespacerange")[2].splitlines():
        codes = [int(it[:4], 16) for it in re.findall(r"<(\w+)>", line)]
        if codes:
            letters |= {glyph: chr(codes[-1] + glyph - codes[0]) for glyph in range(codes[0], codes[-2] + 1)}
    return letters


def draw(content, fonts, height):
    """Follows moves and scalings. Nothing that's looked for is turned."""
    sheet, stack, points, color = Sheet([], []), [], [], None
    across, down, left, top = 1, -1, 0, height
    for line in content.splitlines():
        *words, operator = line.split() or [""]
        numbers = [float(it) for it in words if re.fullmatch(r"-?[\d.]+", it)]
        match operator:
            case "q":
                stack.append((across, down, left, top, color))
            case "Q":
                across, down, left, top, color = stack.pop()
            case "cm":
                left, top = left + across * numbers[4], top + down * numbers[5]
                across, down = across * numbers[0], down * numbers[3]
            case "rg":
                color = "#" + "".join(f"{round(it * 255):02x}" for it in numbers[-3:])
            case "m" | "l" | "c":
                points.append(numbers[-2:])
            case "re":
                points += [numbers[:2], [numbers[0] + numbers[2], numbers[1] + numbers[3]]]
            case "f" | "f*" if points:
                xs, ys = [left + across * x for x, _ in points], [top + down * y for _, y in points]
                sheet.shapes.append(Shape(color, min(xs), min(ys), max(xs) - min(xs), max(ys) - min(ys)))
                points = []
            case "n" | "S":
                points = []
            case "BT":
                text = ""
            case "Tf":
                font, size = fonts[words[0]], numbers[0]
            case "Tm":
                start, y = numbers[4:]
                x = start
            case "Tj":
                x += numbers[0] if "Td" in words else 0
                letters = "".join(font.get(int(it, 16), "?") for it in re.findall(r"\w{4}", words[-1]))
                text += letters
            case "ET":
                end = x + len(letters) * size / 2
                run = Run(text.strip(), left + across * start, left + across * end, top + down * y, across * size)
                sheet.runs.append(run)
    return sheet
