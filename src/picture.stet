// Draws the rig itself: its bodies, wheels and ropes, and their labels.
import markup
import ./balance { Balanced }
import ./grid { Fitting, Grid }
import ./lettering { Style, paper }
import ./rig { Kind, Side }
import ./spacing { Extent, Spacing, space_out }
import ./wording

const row_height = 30
const wheel_radius = row_height        // A wheel is two rows across.
const axle_offset = wheel_radius + 16  // This and the next are measured from a body's bar.
const knot_offset = 14
const label_height = 22
const label_padding = 9

const iron = "#4a4f55"
const block_color = "#f2c14e"
const fixed_wheel_color = "#d3d8dc"
const rope_colors: List<Text> = ["#1565a8", "#c2410c", "#1a7f5a", "#8e44a3", "#b0245a", "#6b6410"]

// It covers 0 to `width` and 0 to `height`.
pub data Picture { svg: Html, width: Int, height: Int }

type Scene { balanced: read Balanced, grid: Grid, spacing: Spacing, top_row: Int }

fn sign(side: Side) -> Int {
  if side == :ahead { 1 } else { -1 }
}

fn rope_color(rope: Size) -> Str { rope_colors[rope % rope_colors.size] }

fn strand_label(balanced: Balanced, rope: Size) -> Text {
  "{balanced.proposal.rig.ropes[rope].name}: {wording.force(balanced.tension(rope))}"
}

// The width is even, so that a label can be centered on a whole pixel.
fn label_width(text: Str) -> Int { Style.label.width_of(text).round_up(2) + 2 * label_padding }

fn body_label(balanced: Balanced, body: Size) -> Text {
  name = balanced.proposal.rig.bodies[body].name
  if balanced.proposal.rig.bodies[body].kind == :block { return name }
  "{name}: {wording.force(balanced.load(body))}"
}

fn extents_of(balanced: Balanced, grid: Grid) -> List<Extent> {
  var extents = List.filled_by(grid.bars.size, body => {
    half_tag = label_width(body_label(balanced, body)) / 2
    Extent { left: half_tag, right: half_tag }
  })

  for route in grid.fittings {
    for fitting in route {
      edit extent = extents[fitting.body]
      edit reach = if fitting.side == :ahead { extent.right } else { extent.left }
      reach =
        max(reach, if fitting.is_wheel { axle_offset + wheel_radius } else { knot_offset + 8 })
    }
  }

  extents
}

fn Scene.y_of(self, row: Int) -> Int { (row - @top_row) * row_height + row_height / 2 }

// The x of a wheel's axle, or of a knot.
fn Scene.x_of(self, fitting: Fitting) -> Int {
  offset = if fitting.is_wheel { axle_offset } else { knot_offset }
  @spacing.body_xs[fitting.body] + sign(fitting.side) * offset
}

fn Scene.kind_of(self, body: Size) -> Kind { @balanced.proposal.rig.bodies[body].kind }

// The rope runs level to each wheel, and makes half a turn round the side that faces the bar.
fn Scene.rope_path(self, route: [Fitting]) -> Text {
  var y = @y_of(route[0].row)
  var path = "M {@x_of(route[0])} {y}"
  for fitting in route[1..] {
    path.add(" H {@x_of(fitting)}")
    if fitting.is_wheel {
      next_y = 2 * @y_of(fitting.row) - y
      sweep = if (next_y > y) == (fitting.side == :behind) { 1 } else { 0 }
      path.add(" A {wheel_radius} {wheel_radius} 0 0 {sweep} {@x_of(fitting)} {next_y}")
      y = next_y
    }
  }

  path
}

// The pale edge shows that a rope passes over a bar, and isn't fixed to it.
fn Scene.draw_rope(self, rope: Size) -> Html {
  path = @rope_path(@grid.fittings[rope])
  """
    <path d="{path}" fill="none" stroke="{paper}" stroke-width="10"/>
    <path class="rope" d="{path}" fill="none" stroke="{rope_color(rope)}" stroke-width="4"/>

    """
}

fn Scene.draw_bar(self, body: Size, fitting_rows: [Int]) -> Html {
  x = @spacing.body_xs[body]
  tag_y = @y_of(@grid.bars[body].tag_row)
  top = @y_of(fitting_rows.min() else panic("a rope reaches every body"))
  bottom = @y_of(fitting_rows.max() else panic("a rope reaches every body"))
  color = if @kind_of(body) == :block { block_color } else { iron }
  """
    <path d="M {x} {tag_y} V {top}" stroke="{iron}" stroke-dasharray="2 3"/>
    <rect class="bar" x="{x - 5}" y="{top - 9}" width="10" height="{bottom - top + 18}" rx="5" fill="{color}" stroke="{iron}" stroke-width="1.5"/>

    """
}

// A strap holds each wheel or knot to its bar.
fn Scene.draw_fitting(self, fitting: Fitting, rope: Size) -> Html {
  (x, y) = (@x_of(fitting), @y_of(fitting.row))
  strap = "M {@spacing.body_xs[fitting.body]} {y} H {x}"
  if not fitting.is_wheel {
    return """
      <path d="{strap}" stroke="{iron}" stroke-width="4" stroke-linecap="round"/>
      <circle class="knot" cx="{x}" cy="{y}" r="6" fill="{rope_color(rope)}"/>

      """
  }

  color = if @kind_of(fitting.body) is :block | :log { block_color } else { fixed_wheel_color }
  """
    <circle class="wheel" cx="{x}" cy="{y}" r="{wheel_radius - 3}" fill="{color}" stroke="{iron}" stroke-width="1.5"/>
    <circle cx="{x}" cy="{y}" r="{wheel_radius - 10}" fill="none" stroke="{iron}" stroke-opacity="0.3"/>
    <path d="{strap}" stroke="{iron}" stroke-width="9" stroke-linecap="round"/>
    <circle cx="{x}" cy="{y}" r="6" fill="{paper}" stroke="{iron}" stroke-width="4"/>

    """
}

fn draw_label(class: Str, text: Str, x: Int, y: Int, fill: Str, edge: Str) -> Html {
  width = label_width(text)
  """
    <g class="{class}"><rect x="{x - width / 2}" y="{y - label_height / 2}" width="{width}" height="{label_height}" rx="7" fill="{fill}" stroke="{edge}" stroke-width="1.5"/>
    {Style.label.write(text, x, y, :middle)}</g>

    """
}

fn Scene.draw_tag(self, body: Size) -> Html {
  (x, y) = (@spacing.body_xs[body], @y_of(@grid.bars[body].tag_row))
  draw_label("body", body_label(@balanced, body), x, y, block_color, iron)
}

// Later parts are drawn over earlier ones.
fn Scene.draw(self) -> Html {
  var fitting_rows = List.filled(@grid.bars.size, List<Int>())
  for route in @grid.fittings {
    for fitting in route { fitting_rows[fitting.body].push(fitting.row) }
  }

  var parts = List<Html>()
  for body, rows in fitting_rows { parts.push(@draw_bar(body, rows)) }
  for rope in 0..@grid.fittings.size { parts.push(@draw_rope(rope)) }
  for rope, route in @grid.fittings {
    for fitting in route { parts.push(@draw_fitting(fitting, rope)) }
  }

  for body in 0..@grid.bars.size { parts.push(@draw_tag(body)) }
  for index, strand in @grid.strands {
    (x, y) = (@spacing.label_xs[index], @y_of(strand.row))
    text = strand_label(@balanced, strand.rope)
    parts.push(draw_label("strand", text, x, y, paper, rope_color(strand.rope)))
  }

  "{parts}"
}

pub fn draw_rig(balanced: Balanced, take grid: Grid, min_width: Int) -> Picture {
  label_widths = grid.strands.map(strand => label_width(strand_label(balanced, strand.rope)))
  spacing = space_out(grid, extents_of(balanced, grid), label_widths, min_width)
  rows = grid.rows()
  scene = Scene { balanced, grid, spacing, top_row: rows.top }
  Picture { svg: scene.draw(), width: scene.spacing.width, height: rows.height() * row_height }
}
