// Watches each painting of a chart, on the screen or for a download. It judges by the pixels, and
// knows nothing of the boxes that the page works out.
//
// `painting` has the figures of the latest one. `faults` has each figure that was painted over
// afterward, that shares a pixel with a name, a hut, the buoy, a red cross or the boat, or that has
// any of the track within a digit's width before it. `track` is a pen that has drawn only the track.
{
  const pens = CanvasRenderingContext2D.prototype
  const [paper, ink, red, boatEdge, violet] = ['#f4ead0', '#3a2d20', '#a5321f', '#fffaf0', '#8140a8']
  let chart, marks, path
  window.faults = []
  window.painting = []

  const after = (method, listener) => {
    const original = pens[method]
    pens[method] = function (...args) {
      original.apply(this, args)
      listener(this, args)
    }
  }

  // Each painting begins with the paper.
  after('fillRect', (pen, [x, y]) => {
    if (pen.fillStyle != paper || x || y) return
    chart = pen
    marks = new OffscreenCanvas(pen.canvas.width, pen.canvas.height).getContext('2d')
    window.track = new OffscreenCanvas(pen.canvas.width, pen.canvas.height).getContext('2d')
    window.painting = []
    queueMicrotask(() => {
      for (const { text, area, before, pixels } of painting) {
        const now = chart.getImageData(...area).data
        if (now.some((value, at) => value != pixels[at])) faults.push(`${text} is painted over`)
        if (marks.getImageData(...area).data.some(Boolean)) faults.push(`${text} touches a mark`)
        if (track.getImageData(...before).data.some(Boolean)) faults.push(`${text} follows the track`)
      }
    })
  })

  after('fillText', (pen, [text, x, y]) => {
    if (pen != chart || !/^−?\d+$/.test(text)) return
    const [size, ratio] = [pen.measureText(text), pen.getTransform().a]
    const area = [
      x - size.actualBoundingBoxLeft,
      y - size.actualBoundingBoxAscent,
      size.actualBoundingBoxLeft + size.actualBoundingBoxRight,
      size.actualBoundingBoxAscent + size.actualBoundingBoxDescent,
    ].map(length => Math.round(length * ratio))
    const digit = Math.round(pen.measureText('0').width * ratio)
    const before = [area[0] - digit, area[1], digit, area[3]]
    painting.push({ text, area, before, pixels: pen.getImageData(...area).data })
  })

  // The marks are painted again on a canvas of their own, and so is the track.
  after('beginPath', () => path = new Path2D())
  for (const step of ['moveTo', 'lineTo', 'quadraticCurveTo', 'closePath']) {
    after(step, (_, args) => path[step](...args))
  }

  const copy = target => (method, isWanted) => after(method, (pen, args) => {
    if (pen != chart || !isWanted(pen)) return
    target().setTransform(pen.getTransform())
    for (const style of ['font', 'textAlign', 'textBaseline', 'lineWidth', 'lineJoin', 'lineCap']) {
      target()[style] = pen[style]
    }
    target()[method](...(args.length ? args : [path]))
  })
  const [copyMark, copyTrack] = [copy(() => marks), copy(() => track)]

  copyTrack('stroke', pen => pen.strokeStyle == violet)

  // The compass rose has red in it too, but is drawn with the border's butt caps.
  copyMark('fill', pen => pen.fillStyle == red && pen.lineCap != 'butt')
  copyMark('fillRect', pen => pen.fillStyle == ink)
  copyMark('stroke', pen => pen.strokeStyle == red || pen.strokeStyle == boatEdge)
  copyMark('strokeText', pen => pen.font.includes('bold'))
}
