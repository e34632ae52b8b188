// The whole SVG sheet: a heading, the picture of the rig, and the notes below it.
import markup
import ./balance { Balanced }
import ./grid { Grid }
import ./lettering { Style, font_family, paper }
import ./picture { draw_rig }
import ./wording

const margin = 36
const min_content_width = 1000

// A sheet that grows downward. `width` is that of its widest part so far.
type Page { parts: List<Html> = [], width: Int = min_content_width, height: Int = 0 }

fn Page.skip(edit self, height: Int) { @height += height }

// `part` is drawn with its top left corner at 0, 0.
fn Page.add(edit self, part: Html, width: Int, height: Int) {
  @parts.push("<g transform=\"translate({margin} {margin + @height})\">\n{part}</g>\n")
  @width = max(@width, width)
  @height += height
}

fn Page.add_line(edit self, style: Style, text: Str) {
  height = style.size * 3 / 2
  @add(style.write(text, 0, height / 2), style.width_of(text), height)
}

fn Page.finish(self, title: Str) -> Text {
  (width, height) = (@width + 2 * margin, @height + 2 * margin)
  svg: Html = """
    <svg xmlns="http://www.w3.org/2000/svg" width="{width}" height="{height}" viewBox="0 0 {width} {height}" font-family="{font_family}">
    <title>{title}</title>
    <rect width="{width}" height="{height}" fill="{paper}"/>
    {@parts}</svg>

    """
  svg.xml()
}

// `grid` has to be a layout of this rig.
pub fn draw_sheet(balanced: Balanced, take grid: Grid) -> Text {
  title = balanced.proposal.rig.title
  var page = Page {}
  page.add_line(:title, title)
  page.add_line(:headline, wording.advantage(balanced))
  page.add_line(:body, wording.walk(balanced))
  page.skip(28)

  picture = draw_rig(balanced, grid, page.width)
  page.add(picture.svg, picture.width, picture.height)
  page.skip(28)

  page.add_line(:note, wording.unit_key)
  page.add_line(:name, "{wording.assumptions} {wording.no_safe_load}")
  page.finish(title)
}
