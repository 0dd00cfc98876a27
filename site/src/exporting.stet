import browser
import ./game
import ./paper/sheet { Sheet }
import ./rules/grid { Point }
import ./rules/tide
import ./rules/tracing { Tracing }
import ./saving
import ./viewport { Viewport }

const size = Point { x: 1170.0, y: 1330.0 }
const pixel_ratio = 2.0

// Saves the whole chart as a picture, with its channels as they are at high water.
pub action download_chart() {
  skip if running

  claim before Sheet.draw(drawn, _, _, _) { not drawn.shows_bed and drawn.height == 48 }

  canvas = document.create_element("canvas")
  canvas.width = size.x * pixel_ratio
  canvas.height = size.y * pixel_ratio
  pen = canvas.get_context("2d") else return
  pen.scale(pixel_ratio, pixel_ratio)
  page = Sheet {
    frame: Viewport(1.0).frame(size, game.helm.position),
    number: game.number,
    name: saving.name,
    height: tide.high_water,
  }

  var tracing = Tracing()
  page.draw(pen, game.voyage, edit tracing)
  picture = await canvas.blob("image/png") else panic("the browser couldn't make the picture")
  Files.download(File([picture], "delta-{page.number}.png"))
}
