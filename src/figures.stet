// The little pictures of the log, the horse and the anchors, each with its caption.
import markup
import ./balance { Balanced }
import ./lettering { Style }
import ./rig { Side }
import ./wording

const caption_gap = 12
const caption_line_height = 20

// Each drawing starts at its hitch, at 0, 0, and reaches to the right. It stays within 45 pixels
// above and below, inside the three rows that the grid keeps clear for it.
const log_width = 140
const log_art: Html = """
  <path d="M 36 -21 L 128 -24 V 24 L 36 21 A 8 21 0 0 1 36 -21 Z" fill="#8a5a35" stroke="#4b2f1a" stroke-width="1.5"/>
  <path d="M 62 -12 h 34 M 76 -2 h 38 M 60 8 h 24 M 92 14 h 22" stroke="#5f3c21" stroke-width="2" stroke-linecap="round"/>
  <ellipse cx="128" rx="11" ry="24" fill="#e8c793" stroke="#4b2f1a" stroke-width="1.5"/>
  <ellipse cx="128" rx="6.5" ry="15" fill="none" stroke="#b58d55"/>
  <ellipse cx="128" rx="2.5" ry="6" fill="none" stroke="#b58d55"/>
  <path d="M 0 0 H 44 M 51 -22 A 8 22 0 0 0 51 22" fill="none" stroke="#33373c" stroke-width="4" stroke-linecap="round"/>
  """

const tree_width = 82
const tree_art: Html = """
  <path d="M 42 -18 H 58 L 59 26 Q 61 37 73 41 H 27 Q 39 37 41 26 Z" fill="#75502f" stroke="#4b2f1a" stroke-width="1.5"/>
  <path d="M 33 -11 A 11 11 0 0 1 30 -33 A 14 12 0 0 1 50 -41 A 14 12 0 0 1 70 -33 A 11 11 0 0 1 67 -11 Q 50 -6 33 -11 Z" fill="#5c9150" stroke="#35602f" stroke-width="1.5"/>
  <path d="M 0 0 H 40 Q 50 5 60 1" fill="none" stroke="#33373c" stroke-width="4" stroke-linecap="round"/>
  <path d="M 21 42 H 79" stroke="#35602f" stroke-width="2.5" stroke-linecap="round"/>
  """

const horse_width = 138
const horse_art: Html = """
  <path d="M 37 -14 C 24 -16 25 -2 19 13 C 29 10 32 0 36 -5 Z" fill="#33241a"/>
  <path d="M 58 8 L 56 21 L 62 35 L 67 42 H 56 L 55 37 L 46 23 L 44 10 Z M 93 10 L 89 27 L 87 36 L 91 42 H 80 L 81 36 L 83 26 L 82 10 Z" fill="#6f3d1f"/>
  <path d="M 34 -8 C 35 -19 46 -21 56 -19 C 66 -16 76 -16 84 -21 C 92 -32 102 -38 112 -37 L 116 -44 L 119 -35 C 125 -30 131 -20 136 -12 C 137 -7 131 -3 127 -7 C 122 -11 116 -12 112 -18 C 108 -11 106 -3 103 5 L 112 19 L 110 32 L 111 39 L 102 38 L 104 31 L 104 23 L 92 15 C 80 18 64 16 54 11 C 50 16 44 20 39 25 L 33 36 L 36 42 H 24 L 27 35 L 31 21 C 36 14 33 2 34 -8 Z" fill="#9a562b"/>
  <path d="M 83 -21 C 90 -35 102 -42 115 -38 L 120 -31 L 111 -34 C 102 -33 94 -27 88 -19 Z" fill="#33241a"/>
  <circle cx="121" cy="-25" r="1.6" fill="#1c140e"/>
  <path d="M 0 0 L 96 -8 M 68 -17 V -5" fill="none" stroke="#33373c" stroke-width="2.5"/>
  <path d="M 91 -28 Q 93 -11 105 -3" fill="none" stroke="#33373c" stroke-width="6" stroke-linecap="round"/>
  """

// `facing` is the side of the body's bar on which it stands, away from its ropes.
pub type Figure {
  art: Html,
  art_width: Int,
  pub readonly facing: Side,
  name: Text,
  facts: List<Text>,
}

// Returns none for a block, which has only a name tag.
pub fn Figure.of(balanced: Balanced, index: Size) -> Figure? {
  body = balanced.proposal.rig.bodies[index]
  name = body.name
  load = wording.force(balanced.load(index))
  start = wording.start_lines(balanced.proposal.rig, index)
  match body.kind {
    :block => none
    :anchor(side) => {
      facts: List<Text> = ["load {load}"]
      Figure { art: tree_art, art_width: tree_width, facing: side, name, facts: facts + start }
    }
    :log => {
      facts: List<Text> = ["gets {load}", "moves 1 m →"]
      Figure { art: log_art, art_width: log_width, facing: :behind, name, facts }
    }
    :horse => {
      facing = balanced.horse_heading()
      walk = "walks {balanced.walk_per_meter()} m"
      facts: List<Text> = ["pulls {load}", if facing == :ahead { "{walk} →" } else { "← {walk}" }]
      Figure { art: horse_art, art_width: horse_width, facing, name, facts: facts + start }
    }
  }
}

pub fn Figure.width(self) -> Int {
  var caption_width = Style.name.width_of(@name)
  for fact in @facts {
    caption_width = max(caption_width, Style.body.width_of(fact))
  }

  @art_width + caption_gap + caption_width
}

// Draws the figure with its hitch at `x`, `y`, and its caption beyond it.
pub fn Figure.draw(self, x: Int, y: Int) -> Html {
  caption_x = x + @facing.sign() * (@art_width + caption_gap)
  align: lettering.Align = if @facing == :ahead { :start } else { :end }
  top = y - @facts.size * caption_line_height / 2
  var lines: List<Html> = [Style.name.write(@name, caption_x, top, align)]
  for at, fact in @facts {
    lines.push(Style.body.write(fact, caption_x, top + (at + 1) * caption_line_height, align))
  }

  """
    <g class="figure" transform="translate({x} {y}) scale({@facing.sign()} 1)">
    {@art}
    </g>
    {lines}
    """
}
