#!/usr/bin/env -S python3 -B
"""Zooms right in on a finished chart, and looks at the picture that's downloaded."""
from chromium import HERE, open_tab
from voyages import COLUMNS, FINISHED, ROWS

# Gives the outermost columns and rows of the file that are a third ink, which only a border is.
FIND_BORDERS = """(async () => {
    const picture = await createImageBitmap(offered)
    const { width, height } = picture
    window.pen = new OffscreenCanvas(width, height).getContext('2d')
    pen.drawImage(picture, 0, 0)
    const pixels = pen.getImageData(0, 0, width, height).data
    const [columns, rows] = [Array(width).fill(0), Array(height).fill(0)]
    for (let at = 0; at < width * height; at++) {
        if (pixels[at * 4 + 1] < 80) columns[at % width]++, rows[Math.floor(at / width)]++
    }
    const ends = (counts, length) => {
        const isBorder = counts.map(count => count > length / 3)
        return [isBorder.indexOf(true), isBorder.lastIndexOf(true)]
    }
    return [...ends(columns, height), ...ends(rows, width)]
})()"""

INK, RED, VIOLET = (58, 45, 32), (165, 50, 31), (129, 64, 168)


class Picture:
    """The download of a finished chart, made while the screen is zoomed right in."""

    def __init__(self, tab):
        tab.open([FINISHED])
        for button in ["Zoom in", "Zoom in", "Download chart"]:
            tab.click(button)
        tab.wait_for("window.offered")
        self.tab = tab
        self.written = {text: (x, y) for text, x, y in tab.run("written(exported)")}

        # The outer border is one length outside the columns and rows.
        self.left, self.right, self.top, self.bottom = self.borders = tab.run(FIND_BORDERS)
        self.scale = (self.right - self.left) / (COLUMNS + 1)

    def pixel_of(self, column, row):
        return self.left + (column + 1) * self.scale, self.top + (row + 1) * self.scale

    def is_near(self, color, x, y):
        """Whether the picture has this color within two lengths of a pixel."""
        reach = 2 * self.scale
        area = [round(length) for length in (x - reach, y - reach, 2 * reach, 2 * reach)]
        pixels = self.tab.run(f"[...pen.getImageData(...{area}).data]")
        return color in zip(pixels[0::4], pixels[1::4], pixels[2::4])


def the_whole_chart_is_in_the_picture(picture):
    scale_down = (picture.bottom - picture.top) / (ROWS + 1)
    assert picture.scale > 19 and abs(scale_down - picture.scale) < 0.1, picture.borders


def the_title_and_the_places_are_drawn_and_named(picture):
    for name, column, row, symbol in [
        ("Delta no. 1", 37.5, 121, INK),
        ("Saltpost", 75, 102, RED),
        ("Mullet Stairs", 10, 60, RED),
        ("The open sea", 73, 6, RED),
    ]:
        (x, y), (name_x, name_y) = picture.pixel_of(column, row), picture.written[name]
        assert picture.is_near(symbol, x, y), f"nothing is drawn for {name}"
        assert abs(name_x - x) < picture.scale and abs(name_y - y) < 2 * picture.scale, name
        assert picture.is_near(INK, name_x, name_y), f"{name} isn't inked"


def the_track_is_drawn(picture):
    for spot in [(56, 117), (66, 100), (72, 14)]:
        assert picture.is_near(VIOLET, *picture.pixel_of(*spot)), f"there's no track at {spot}"


with open_tab() as tab:
    tab.before_each_page(HERE / "watch_text.js")
    picture = Picture(tab)
    the_whole_chart_is_in_the_picture(picture)
    the_title_and_the_places_are_drawn_and_named(picture)
    the_track_is_drawn(picture)
