// The frozen storm, in which each stone wears its number.
import browser
import ../citadel { height, width }
import ../physics { Flight, storm_ticks }
import ../picking
import ../storm { StoneIndex }
import ./shapes { Pen, fill_disc, stroke_ring }

// `pixel` is the size of one of the screen's pixels in the scene's units. On a small screen the
// numbers are drawn larger, so that they can still be read.
pub fn paint(pen: Pen, flights: [Flight], pointed_at: StoneIndex?, pixel: F64) {
  pen.fill_style = "rgb(6 22 84 / 0.26)"
  pen.fill_rect(0, 0, width, height)

  size = (8.5 * pixel).clamp(14.0, 21.0)
  pen.font = "700 {1.3 * size}px system-ui, sans-serif"
  pen.text_align = :center
  pen.text_baseline = :middle
  for place, stone in picking.lineup(flights) {
    center = flights[stone][storm_ticks].position
    if pointed_at == stone { stroke_ring(pen, center, size + 6.0, "#ffd98a", 3.0) }
    fill_disc(pen, center, size + 1.5, "#0a1634")
    fill_disc(pen, center, size, if pointed_at == stone { "#ffd98a" } else { "#f0f9ff" })
    pen.fill_style = "#0a1634"
    pen.fill_text("{place + 1}", center.x, center.y + 0.08 * size)
  }
}
