// `written(canvas)` gives each text on a canvas, and the pixel that it was written at. `offered` is
// the latest file to be offered for download, and `exported` is the canvas that it was made from.
{
  const texts = new WeakMap()
  const pens = CanvasRenderingContext2D.prototype
  const { fillText, resetTransform } = pens
  const { toBlob } = HTMLCanvasElement.prototype
  const { createObjectURL } = URL

  window.written = canvas => texts.get(canvas) ?? []

  pens.fillText = function (text, x, y) {
    const at = this.getTransform().transformPoint({ x, y })
    const earlier = written(this.canvas)
    texts.set(this.canvas, this.isFresh ? [[text, at.x, at.y]] : [...earlier, [text, at.x, at.y]])
    this.isFresh = false
    fillText.call(this, text, x, y)
  }

  // The page does this at each frame, before it paints anything.
  pens.resetTransform = function () {
    this.isFresh = true
    resetTransform.call(this)
  }

  HTMLCanvasElement.prototype.toBlob = function (...args) {
    window.exported = this
    toBlob.apply(this, args)
  }

  URL.createObjectURL = file => createObjectURL(window.offered = file)
}
