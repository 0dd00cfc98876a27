#!/usr/bin/env -S python3 -B
"""Zooms right in on a finished chart, and looks at the picture that's downloaded."""
from chromium import HERE, open_tab
from voyages import FINISHED

# Gives the outermost columns and rows of the file that are a third ink, which only a border is.
FIND_BORDERS = """(async () => {
    const picture = await createImageBitmap(offered)
    const { width, height } = picture
    window.pen = new OffscreenCanvas(width, height).getContext('2d')
    pen.drawImage(picture, 0, 0)
    const pixels = pen.getImageData(0, 0, width, height).data
    const [columns, rows] = [Array(width).fill(0), Array(height).fill(0)]
    for (let at = 0; at < width * height; at++) {
        if (pixels[at * 4 + 1] < 80) columns[at % width]++, rows[Math.floor(at / width)]++
    }
    const ends = (counts, length) => {
        const isBorder = counts.map(count => count > length / 3)
        return [isBorder.indexOf(true), isBorder.lastIndexOf(true)]
    }
    return [...ends(columns, height), ...ends(rows, width)]
})()"""

INK, RED, VIOLET = (58, 45, 32), (165, 50, 31), (129, 64, 168)

with open_tab() as tab:
    tab.before_each_page(HERE / "watch_text.js")
    tab.open([FINISHED])
    for button in ["Zoom in", "Zoom in", "Download chart"]:
        tab.click(button)
    tab.wait_for("window.offered")

    # The outer border is one length outside the 112 columns and 128 rows.
    left, right, top, bottom = borders = tab.run(FIND_BORDERS)
    scale = (right - left) / 113
    assert scale > 19 and abs((bottom - top) / 129 - scale) < 0.1, f"the borders are at {borders}"

    def is_near(color, x, y):
        """Whether the picture has this color within two lengths of a pixel."""
        area = [round(length) for length in (x - 2 * scale, y - 2 * scale, 4 * scale, 4 * scale)]
        pixels = tab.run(f"[...pen.getImageData(...{area}).data]")
        return color in zip(pixels[0::4], pixels[1::4], pixels[2::4])

    written = {text: (x, y) for text, x, y in tab.run("written(exported)")}
    for name, column, row, symbol in [
        ("Delta no. 1", 37.5, 121, INK),
        ("Saltpost", 75, 102, RED),
        ("Mullet Stairs", 10, 60, RED),
        ("The open sea", 73, 6, RED),
    ]:
        x, y = left + (column + 1) * scale, top + (row + 1) * scale
        assert is_near(symbol, x, y), f"nothing is drawn for {name}"
        assert abs(written[name][0] - x) < scale and abs(written[name][1] - y) < 2 * scale, name
        assert is_near(INK, *written[name]), f"{name} isn't inked"

    for column, row in [(56, 117), (66, 100), (72, 14)]:
        x, y = left + (column + 1) * scale, top + (row + 1) * scale
        assert is_near(VIOLET, x, y), f"there's no track at {column}, {row}"
