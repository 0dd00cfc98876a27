// The whole chart, layer by layer.
import browser
import ../paint/pen { Pen }
import ../rules/contours { are_supported, are_unbroken }
import ../rules/helm { Helm }
import ../rules/plan { Waypoint }
import ../rules/sight
import ../rules/tide
import ../rules/tracing { Tracing }
import ../rules/voyage { Voyage }
import ./frame { Frame }
import ./inks
import ./marks
import ./ornaments
import ./penwork
import ./track
import ./washes

// `number` and `name` make the title, and `height` is the tide at which to show the channels and
// the track. The boat is marked only if there's a `helm`, and `course` is a passage's.
pub data Sheet {
  frame: Frame,
  number: Int,
  name: Text?,
  height: tide.Height,
  helm: Helm? = none,
  course: List<Waypoint> = [],
  shows_bed: Bool = false,
}

pub fn Sheet.draw(self, pen: Pen, voyage: Voyage, edit tracing: Tracing) {
  claim before sight.true_bed(_) { @shows_bed }
  claim before penwork.lay_out(_, _, figures) { figures == voyage.chart.figures }
  claim before penwork.draw_figures(_, _, lettered, _) {
    last penwork.lay_out(_, _, _) returned laid_out and identical(lettered, laid_out[..])
  }

  // The figures keep clear of all the marks, and no mark is drawn after them.
  claim before penwork.draw_figures(_, _, _, avoided) {
    last marks.draw(_, _, _, _) returned covered and identical(avoided, covered[..])
  }

  claim before marks.draw(_, _, _, _) { not penwork.draw_figures called }
  claim before penwork.draw_contours(_, _, strokes) {
    are_supported(strokes, voyage.chart.figures) and are_unbroken(strokes, voyage.chart.figures)
  }

  claim before track.draw(_, _, cells, proven, height, _) {
    cells == voyage.track and identical(proven, voyage.proven) and height == @height
  }

  claim before track.draw(_, _, _, _, _, _) { not penwork.draw_figures called }

  tracing.follow(voyage.chart)
  pen.text_align = :center
  pen.text_baseline = :middle
  pen.fill_style = inks.paper
  pen.fill_rect(0, 0, @frame.size.x, @frame.size.y)
  if @shows_bed and sight.true_bed(voyage) is some(ground) {
    washes.draw_depths(pen, @frame, @height, cell => ground.at(cell))
    washes.draw_marsh(pen, @frame, cell => ground.at(cell))
  } else {
    washes.draw_depths(pen, @frame, @height, cell => voyage.chart.depth(cell))
    washes.pale_doubts(pen, @frame, voyage.chart)
    washes.draw_marsh(pen, @frame, cell => sight.sketched_depth(voyage, cell))
  }

  ornaments.draw(pen, @frame, @number, @name)
  track.draw_course(pen, @frame, @course)
  penwork.draw_contours(pen, @frame, tracing.strokes)

  // The track goes under the marks, but it's they that decide which figures it has to stop for.
  layout = penwork.lay_out(pen, @frame, voyage.chart.figures)
  gaps = penwork.sign_spaces(pen, @frame, layout, marks.measure(pen, @frame, voyage, @helm))
  track.draw(pen, @frame, voyage.track, voyage.proven, @height, gaps)
  covered = marks.draw(pen, @frame, voyage, @helm)
  penwork.draw_figures(pen, @frame, layout, covered)
}
