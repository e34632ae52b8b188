// Draws the rig itself: its bodies, wheels and ropes, and their labels.
import markup
import ./balance { Balanced }
import ./figures { Figure }
import ./grid { Fitting, Grid, Rows }
import ./lettering { Style, paper }
import ./rig { Rig }
import ./spacing { Extent, Spacing, space_out }
import ./wording

const row_height = 34
const wheel_radius = row_height        // A wheel is two rows across.
const axle_offset = wheel_radius + 16  // This and the next are measured from a body's bar.
const knot_offset = 14
const knot_radius = 6
const bar_overhang = 10
const label_height = 22
const label_padding = 9
const tall_label_height = 32  // This holds two lines, and still fits in a row.
const label_line_height = 14

const iron = "#4a4f55"
const moving_color = "#f2c14e"
const fixed_color = "#d3d8dc"
const rope_colors: List<Text> = ["#1565a8", "#c2410c", "#1a7f5a", "#8e44a3", "#b0245a", "#6b6410"]

// It covers 0 to `width` and 0 to `height`.
pub data Picture { svg: Html, width: Int, height: Int }

// `figures` has an item for each body, and `rope_labels` one for each rope.
type Scene {
  balanced: read Balanced,
  grid: Grid,
  figures: List<Figure?>,
  rope_labels: List<Text>,
  spacing: Spacing,
  top_row: Int,
}

fn rope_color(rope: Size) -> Str { rope_colors[rope % rope_colors.size] }

fn rope_label(balanced: Balanced, rope: Size) -> Text {
  wording.named_force(balanced.proposal.rig.ropes[rope].name, balanced.tension(rope))
}

// The width is even, so that a label can be centered on a whole pixel.
fn label_width(text: Str) -> Int { Style.label.width_of(text).round_up(2) + 2 * label_padding }

// A block's tag has its name, and below that any start.
fn tag_lines(rig: Rig, block: Size) -> List<Text> {
  [rig.bodies[block].name] + wording.start_lines(rig, block)
}

fn widest_label(lines: [Text]) -> Int {
  lines.map(line => label_width(line)).max() else panic("a label has a line")
}

// All the figures that face one way get the same room, so that their bars line up.
fn extents_of(rig: Rig, grid: Grid, figures: [Figure?]) -> List<Extent> {
  var widest = Extent { left: 0, right: 0 }
  for figure in figures {
    if figure is some(shown) { widest.reach_to(shown.facing, shown.width()) }
  }

  var extents = List.filled_by(figures.size, body => match figures[body]?.facing {
    some(:behind) => Extent { left: widest.left, right: 0 }
    some(:ahead) => Extent { left: 0, right: widest.right }
    none => {
      half_tag = widest_label(tag_lines(rig, body)) / 2
      Extent { left: half_tag, right: half_tag }
    }
  })

  for route in grid.fittings {
    for fitting in route {
      reach = if fitting.is_wheel { axle_offset + wheel_radius } else { knot_offset + knot_radius }
      extents[fitting.body].reach_to(fitting.side, reach)
    }
  }

  extents
}

fn Scene.y_of(self, row: Int) -> Int { (row - @top_row) * row_height + row_height / 2 }

// The x of a wheel's axle, or of a knot.
fn Scene.x_of(self, fitting: Fitting) -> Int {
  offset = if fitting.is_wheel { axle_offset } else { knot_offset }
  @spacing.body_xs[fitting.body] + fitting.side.sign() * offset
}

fn Scene.color_of(self, body: Size) -> Str {
  if @balanced.proposal.rig.bodies[body].kind is :anchor(_) { fixed_color } else { moving_color }
}

// The rope runs level to each wheel, and makes half a turn round the side that faces the bar.
fn Scene.rope_path(self, route: [Fitting]) -> Text {
  var y = @y_of(route[0].row)
  var path = "M {@x_of(route[0])} {y}"
  for fitting in route[1..] {
    path.add(" H {@x_of(fitting)}")
    if fitting.is_wheel {
      next_y = 2 * @y_of(fitting.row) - y
      sweep = if (next_y > y) == (fitting.side == :behind) { 1 } else { 0 }
      path.add(" A {wheel_radius} {wheel_radius} 0 0 {sweep} {@x_of(fitting)} {next_y}")
      y = next_y
    }
  }

  path
}

// The pale edge shows that a rope passes over a bar, and isn't fixed to it.
fn Scene.draw_rope(self, rope: Size) -> Html {
  path = @rope_path(@grid.fittings[rope])
  """
    <path d="{path}" fill="none" stroke="{paper}" stroke-width="10"/>
    <path class="rope" d="{path}" fill="none" stroke="{rope_color(rope)}" stroke-width="4"/>

    """
}

// `rows` covers all that's hitched to the bar.
fn Scene.draw_bar(self, body: Size, rows: Rows) -> Html {
  x = @spacing.body_xs[body]
  (top, bottom) = (@y_of(rows.top) - bar_overhang, @y_of(rows.bottom) + bar_overhang)
  """
    <rect class="bar" x="{x - 5}" y="{top}" width="10" height="{bottom - top}" rx="5" fill="{@color_of(body)}" stroke="{iron}" stroke-width="1.5"/>

    """
}

// A strap holds each wheel or knot to its bar.
fn Scene.draw_fitting(self, fitting: Fitting, rope: Size) -> Html {
  (x, y) = (@x_of(fitting), @y_of(fitting.row))
  strap = "M {@spacing.body_xs[fitting.body]} {y} H {x}"
  if not fitting.is_wheel {
    return """
      <path d="{strap}" stroke="{iron}" stroke-width="4" stroke-linecap="round"/>
      <circle class="knot" cx="{x}" cy="{y}" r="{knot_radius}" fill="{rope_color(rope)}"/>

      """
  }

  """
    <circle class="wheel" cx="{x}" cy="{y}" r="{wheel_radius - 3}" fill="{@color_of(fitting.body)}" stroke="{iron}" stroke-width="1.5"/>
    <circle cx="{x}" cy="{y}" r="{wheel_radius - 10}" fill="none" stroke="{iron}" stroke-opacity="0.3"/>
    <path d="{strap}" stroke="{iron}" stroke-width="9" stroke-linecap="round"/>
    <circle cx="{x}" cy="{y}" r="6" fill="{paper}" stroke="{iron}" stroke-width="4"/>

    """
}

fn draw_label(class: Str, lines: [Text], x: Int, y: Int, fill: Str, edge: Str) -> Html {
  width = widest_label(lines)
  height = if lines.size == 1 { label_height } else { tall_label_height }
  top = y - (lines.size - 1) * label_line_height / 2
  written = List.filled_by(
    lines.size,
    at => Style.label.write(lines[at], x, top + at * label_line_height, :middle),
  )
  """
    <g class="{class}"><rect x="{x - width / 2}" y="{y - height / 2}" width="{width}" height="{height}" rx="7" fill="{fill}" stroke="{edge}" stroke-width="1.5"/>
    {written}</g>

    """
}

// Draws a body's figure, or a block's name tag with a dotted line to its bar.
fn Scene.draw_tag(self, body: Size, bar_rows: Rows) -> Html {
  (x, y) = (@spacing.body_xs[body], @y_of(@grid.bars[body].tag_row))
  if @figures[body] is some(figure) { return figure.draw(x, y) }
  """
    <path d="M {x} {y} V {@y_of(bar_rows.top)}" stroke="{iron}" stroke-dasharray="2 3"/>
    {draw_label("block", tag_lines(@balanced.proposal.rig, body), x, y, moving_color, iron)}
    """
}

// Later parts are drawn over earlier ones.
fn Scene.draw(self) -> Html {
  var hitched = List.filled(@grid.bars.size, List<Int>())
  for route in @grid.fittings {
    for fitting in route { hitched[fitting.body].push(fitting.row) }
  }

  var parts = List<Html>()
  for body, edit rows in hitched {
    if @figures[body] is not none { rows.push(@grid.bars[body].tag_row) }
    rows.sort()
    bar_rows = Rows { top: rows[0], bottom: rows[rows.size - 1] }
    parts.push(@draw_tag(body, bar_rows))
    parts.push(@draw_bar(body, bar_rows))
  }

  for rope in 0..@grid.fittings.size { parts.push(@draw_rope(rope)) }
  for rope, route in @grid.fittings {
    for fitting in route { parts.push(@draw_fitting(fitting, rope)) }
  }

  for index, strand in @grid.strands {
    (x, y) = (@spacing.label_xs[index], @y_of(strand.row))
    parts.push(
      draw_label("strand", [@rope_labels[strand.rope]], x, y, paper, rope_color(strand.rope))
    )
  }

  "{parts}"
}

pub fn draw_rig(balanced: Balanced, take grid: Grid, min_width: Int) -> Picture {
  rope_labels = List.filled_by(grid.fittings.size, rope => rope_label(balanced, rope))
  label_widths = grid.strands.map(strand => label_width(rope_labels[strand.rope]))
  figures = List.filled_by(grid.bars.size, body => Figure.of(balanced, body))
  extents = extents_of(balanced.proposal.rig, grid, figures)
  spacing = space_out(grid, extents, label_widths, min_width)
  rows = grid.rows()
  scene = Scene { balanced, grid, figures, rope_labels, spacing, top_row: rows.top }
  Picture { svg: scene.draw(), width: scene.spacing.width, height: rows.height() * row_height }
}
