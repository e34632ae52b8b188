// The whole SVG sheet: a heading, the picture of the rig, and the notes below it.
import markup
import ./balance { Balanced }
import ./grid { Grid }
import ./lettering { Style, font_family, paper }
import ./picture { Picture, draw_rig }
import ./pull { Pull }
import ./walk_chart
import ./wording

const margin = 36
const min_content_width = 1000

// A sheet that grows downward. `width` is that of its widest part so far.
type Page { parts: List<Html> = [], width: Int = min_content_width, height: Int = 0 }

fn Page.skip(edit self, height: Int) { @height += height }

// Makes room for a picture at the bottom, and returns it moved there.
fn Page.place(edit self, picture: Picture) -> Html {
  top = margin + @height
  @width = max(@width, picture.width)
  @height += picture.height
  "<g transform=\"translate({margin} {top})\">\n{picture.svg}</g>\n"
}

fn Page.add_picture(edit self, picture: Picture) {
  placed = @place(picture)
  @parts.push(placed)
}

fn line_of(style: Style, text: Str) -> Picture {
  height = style.size * 3 / 2
  Picture { svg: style.write(text, 0, height / 2), width: style.width_of(text), height }
}

fn Page.add_line(edit self, style: Style, text: Str) { @add_picture(line_of(style, text)) }

fn Page.add_section(edit self, heading: Str, lines: [Text]) {
  if lines.is_empty() { return }
  @add_line(:name, heading)
  for line in lines { @add_line(:body, line) }
  @skip(16)
}

// Ends the sheet with the notice.
fn Page.finish(take self, title: Str) -> Text {
  claim result.contains(">{wording.notice}</text>")

  notice = @place(line_of(:name, wording.notice))
  (width, height) = (@width + 2 * margin, @height + 2 * margin)
  above: Html = """
    <svg xmlns="http://www.w3.org/2000/svg" width="{width}" height="{height}" viewBox="0 0 {width} {height}" font-family="{font_family}">
    <title>{title}</title>
    <rect width="{width}" height="{height}" fill="{paper}"/>
    {@parts}
    """

  // The notice has no outside text for `xml` to clean, and a proof can't follow it through there.
  "{above.xml()}{notice.text()}</svg>\n"
}

// `grid` has to be a layout of this rig, and `pull` what `Pull.of` gives for it.
pub fn draw_sheet(balanced: Balanced, take grid: Grid, pull: Pull?) -> Text {
  claim result.contains(">{wording.notice}</text>")

  title = balanced.proposal.rig.title
  var page = Page {}
  page.add_line(:title, title)
  page.add_line(:headline, wording.advantage(balanced))
  page.add_line(:body, wording.walk(balanced))
  page.skip(8)
  page.add_picture(walk_chart.draw(balanced.walk_per_meter()))
  page.skip(28)

  page.add_picture(draw_rig(balanced, grid, page.width))
  page.skip(28)

  page.add_section(wording.balance_heading, wording.block_balances(balanced))
  for section in wording.pull_sections(balanced.proposal.rig, pull) {
    page.add_section(section.heading, section.lines)
  }

  page.add_line(:note, wording.unit_key)
  page.finish(title)
}
