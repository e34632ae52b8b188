// Text on the sheet, and how much room to leave for it.
import markup
import unicode

pub const font_family = "Helvetica, Arial, 'Liberation Sans', sans-serif"
pub const ink = "#26221d"
pub const soft_ink = "#5c554b"
pub const paper = "#fffdf8"

pub table Style | size: Int | weight: Str | color: Str {
  title         | 26        | "bold"      | ink
  headline      | 18        | "bold"      | ink
  name          | 15        | "bold"      | ink
  label         | 13        | "bold"      | ink
  body          | 15        | "normal"    | ink
  note          | 14        | "normal"    | soft_ink
}

// The end of a line that stays at its x. The names are SVG's.
pub type Align = start | middle | end

// In hundredths of the font's size. The viewer picks the font, so these are on the wide side.
fn char_width(char: Char) -> Int {
  match char {
    ' ' | 'i' | 'j' | 'l' | 'I' | '.' | ',' | '\'' => 32
    'f' | 'r' | 't' | '/' | '(' | ')' | ':' | '-' => 42
    'm' | 'w' | 'M' | 'W' | '@' | '%' => 100
    'a'..='z' | '0'..='9' => 62
    '!'..='~' => 78
    else => 105 * unicode.char_width(char)
  }
}

pub fn Style.width_of(self, text: Str) -> Int {
  var hundredths = 0
  for char in text.chars { hundredths += char_width(char) }
  (hundredths * @size).ceil_div(100)
}

// `y` is the middle of the line.
pub fn Style.write(self, text: Str, x: Int, y: Int, align: Align = :start) -> Html {
  baseline = y + @size * 36 / 100
  """
    <text x="{x}" y="{baseline}" font-size="{@size}" font-weight="{@weight}" fill="{@color}" text-anchor="{align.name}">{text}</text>

    """
}

expect Style.body.width_of("") == 0
expect Style.body.width_of("ill") < Style.body.width_of("oak") < Style.body.width_of("樫の木")
expect Style.body.write("<b> & co", 1, 2).text().contains(">&lt;b&gt; &amp; co</text>")
