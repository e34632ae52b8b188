// The whole SVG sheet: a heading, the picture of the rig, and the notes below it.
import markup
import ./balance { Balanced }
import ./grid { Grid }
import ./lettering { Style, font_family, paper }
import ./picture { Picture, draw_rig }
import ./walk_chart
import ./wording

const margin = 36
const min_content_width = 1000

// A sheet that grows downward. `width` is that of its widest part so far.
type Page { parts: List<Html> = [], width: Int = min_content_width, height: Int = 0 }

fn Page.skip(edit self, height: Int) { @height += height }

fn Page.add_picture(edit self, picture: Picture) {
  @parts.push("<g transform=\"translate({margin} {margin + @height})\">\n{picture.svg}</g>\n")
  @width = max(@width, picture.width)
  @height += picture.height
}

fn Page.add_line(edit self, style: Style, text: Str) {
  height = style.size * 3 / 2
  @add_picture(Picture {
    svg: style.write(text, 0, height / 2),
    width: style.width_of(text),
    height,
  })
}

fn Page.finish(self, title: Str) -> Text {
  (width, height) = (@width + 2 * margin, @height + 2 * margin)
  svg: Html = """
    <svg xmlns="http://www.w3.org/2000/svg" width="{width}" height="{height}" viewBox="0 0 {width} {height}" font-family="{font_family}">
    <title>{title}</title>
    <rect width="{width}" height="{height}" fill="{paper}"/>
    {@parts}</svg>

    """
  svg.xml()
}

// `grid` has to be a layout of this rig.
pub fn draw_sheet(balanced: Balanced, take grid: Grid) -> Text {
  title = balanced.proposal.rig.title
  var page = Page {}
  page.add_line(:title, title)
  page.add_line(:headline, wording.advantage(balanced))
  page.add_line(:body, wording.walk(balanced))
  page.skip(8)
  page.add_picture(walk_chart.draw(balanced.walk_per_meter()))
  page.skip(28)

  page.add_picture(draw_rig(balanced, grid, page.width))
  page.skip(28)

  balances = wording.block_balances(balanced)
  if not balances.is_empty() {
    page.add_line(:name, wording.balance_heading)
    for line in balances { page.add_line(:body, line) }
    page.skip(16)
  }

  page.add_line(:note, wording.unit_key)
  page.add_line(:name, "{wording.assumptions} {wording.no_safe_load}")
  page.finish(title)
}
