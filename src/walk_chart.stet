// Two bars, drawn to one scale, that set the horse's walk beside one meter of the log's.
import markup
import ./fraction { Fraction }
import ./lettering { Style, paper }
import ./picture { Picture }

const bars_left = 56
const bar_height = 14
const line_height = 24
const caption_gap = 10

// These are in pixels. A long walk gets a smaller scale, so that it fits.
const usual_meter = 90.0
const longest_bar = 720
const least_tick_spacing = 5.0

data Lengths { meter: F64, walk: F64 }

fn lengths_for(walk: Fraction) -> Lengths {
  // A walk that's too long for a float leaves the log's meter too short to see.
  meters = walk.numerator.divide_to_float(walk.denominator)
    else return Lengths { meter: 0.0, walk: F64(longest_bar) }
  meter = min(usual_meter, F64(longest_bar) / meters)
  Lengths { meter, walk: meter * meters }
}

fn draw_bar(line: Int, name: Str, caption: Str, color: Str, length: F64, meter: F64) -> Html {
  y = line * line_height + line_height / 2
  top = y - bar_height / 2
  var ticks = "M 0 0"
  if meter >= least_tick_spacing {
    var x = meter
    while x < length - 1.0 {
      ticks.add(" M {(F64(bars_left) + x).to_fixed(1)} {top} v {bar_height}")
      x += meter
    }
  }

  caption_x = bars_left + length.ceil().to_int_clamped(0, longest_bar) + caption_gap
  """
    {Style.body.write(name, 0, y)}<rect class="walk" x="{bars_left}" y="{top}" width="{max(length, 1.0).to_fixed(1)}" height="{bar_height}" fill="{color}"/>
    <path d="{ticks}" stroke="{paper}" stroke-width="2"/>
    {Style.name.write(caption, caption_x, y)}
    """
}

// `walk` is in meters, for each meter that the log moves.
pub fn draw(walk: Fraction) -> Picture {
  lengths = lengths_for(walk)
  caption = "{walk} m"
  log_bar = draw_bar(0, "log", "1 m", "#5f3c21", lengths.meter, lengths.meter)
  horse_bar = draw_bar(1, "horse", caption, "#c07a3e", lengths.walk, lengths.meter)
  Picture {
    svg: "{log_bar}{horse_bar}",
    width: bars_left + longest_bar + caption_gap + Style.name.width_of(caption),
    height: 2 * line_height,
  }
}
