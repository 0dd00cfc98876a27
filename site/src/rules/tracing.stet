// Tracing the contours is too slow for every frame, so they're kept until the figures change.
import ./chart { Chart, Figure }
import ./contours { Stroke, are_supported, are_unbroken }

pub type Tracing { figures: List<Figure>, pub readonly strokes: List<Stroke> }
  claim are_supported(@strokes, @figures) and are_unbroken(@strokes, @figures)

pub fn Tracing.new() -> Tracing { Tracing { figures: [], strokes: [] } }

// The chart may be another voyage's than the last one was.
pub fn Tracing.follow(edit self, chart: Chart) {
  claim are_supported(@strokes, chart.figures) and are_unbroken(@strokes, chart.figures)

  if @figures == chart.figures { return }
  @figures = chart.figures
  @strokes = contours.trace_all(chart)
}
