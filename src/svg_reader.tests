// Reads shapes and text back out of a sheet's SVG, without judging them.

pub data Area { left: Int, top: Int, right: Int, bottom: Int }
pub data Level { y: Int, from_x: Int, to_x: Int }  // A strand, in the order that its rope runs.
pub data Label { area: Area, text: Text }

// A half turn of a rope, from the end of the strand that it comes `after`.
pub data Turn { after: Level, to_x: Int, to_y: Int, radius: Int, is_clockwise: Bool }
pub data RopePath { levels: List<Level>, turns: List<Turn> }

pub fn Area.meets(self, other: Area) -> Bool {
  @left < other.right and other.left < @right and @top < other.bottom and other.top < @bottom
}

// 1 if the rope runs to the right here, and -1 if it runs to the left.
pub fn Level.heading(self) -> Int { (@to_x - @from_x).sign() }

pub fn Level.area(self) -> Area {
  Area { left: min(@from_x, @to_x), top: @y - 2, right: max(@from_x, @to_x), bottom: @y + 2 }
}

pub fn between(text: Str, before: Str, after: Str) -> Str {
  (text.cut_text(before).1 else panic("no {before} in {text}")).cut_text(after).0
}

pub fn number(text: Str) -> Int { text.to_int() else panic("{text} isn't a number") }

pub fn attribute(element: Str, name: Str) -> Int { number(between(element, " {name}=\"", "\"")) }

pub fn translation(element: Str) -> (Int, Int) {
  (x, some(y)) = between(element, "translate(", ")").cut(' ') else panic("no place")
  (number(x), number(y))
}

// 1 for a figure that faces right, and -1 for one that faces left.
pub fn facing(figure: Str) -> Int { number(between(figure, "scale(", " ")) }

// Returns the source that follows each use of a class.
pub fn of_class(svg: Str, class: Str) -> List<Str> {
  copy svg.split_text("class=\"{class}\"").list()[1..]
}

fn rect_area(element: Str) -> Area {
  (left, top) = (attribute(element, "x"), attribute(element, "y"))
  Area {
    left,
    top,
    right: left + attribute(element, "width"),
    bottom: top + attribute(element, "height"),
  }
}

fn wheel_area(element: Str) -> Area {
  (x, y, r) = (attribute(element, "cx"), attribute(element, "cy"), attribute(element, "r"))
  Area { left: x - r, top: y - r, right: x + r, bottom: y + r }
}

pub fn bar_areas(svg: Str) -> List<Area> { of_class(svg, "bar").map(bar => rect_area(bar)) }

pub fn wheel_areas(svg: Str) -> List<Area> {
  of_class(svg, "wheel").map(wheel => wheel_area(wheel))
}

pub fn labels(svg: Str, class: Str) -> List<Label> {
  of_class(svg, class).map(element => Label {
    area: rect_area(element),
    text: between(between(element, "<text", "</text>"), ">", "<"),
  })
}

pub fn texts(svg: Str) -> List<Text> {
  svg.split_text("<text").list()[1..].map(element => "{between(element, ">", "<")}")
}

pub fn rope_path(svg: Str, rope: Size) -> RopePath {
  words = between(of_class(svg, "rope")[rope], " d=\"", "\"").words().list()
  var x = number(words[1]), y = number(words[2]), path = RopePath { levels: [], turns: [] }
  for at, word in words {
    if word == "H" {
      path.levels.push(Level { y, from_x: x, to_x: number(words[at + 1]) })
      x = number(words[at + 1])
    } else if word == "A" {
      (x, y) = (number(words[at + 6]), number(words[at + 7]))
      path.turns.push(Turn {
        after: path.levels.last() else panic("the rope begins with a turn"),
        to_x: x,
        to_y: y,
        radius: number(words[at + 1]),
        is_clockwise: words[at + 5] == "1",
      })
    }
  }

  path
}
