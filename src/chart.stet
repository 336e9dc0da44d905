// The symbol chart, as an SVG picture.
part dots

import markup
import ./doily { Doily }
import ./gauge { Gauge }
import ./marks { Mark, Rim }
import ./numbers
import ./outline
import ./spot { Spot }
import ./symbols { Symbol }
import ./title { Title }

// The picture's units in one stitch width. The shapes below are drawn to this scale.
const scale = 10.0

// Rounds take turns with these, so that the eye can follow one around.
const inks: List<Text> = ["#23395d", "#a8375a"]
const paper = "#fffdf7"

// Any shorter, and a cross's upright or a cluster's bar would be lost among the other strokes.
const shortest_stroke = 4.4

fn number(value: F64) -> Text { value.to_fixed(1) }

// A symbol that stands on the origin, points up and is `length` long.
fn shape(symbol: Symbol, length: F64, stretch: F64) -> Text {
  (middle, bow, across) = (-length / 2.0, 4.8 * stretch, max(6.8 * stretch, shortest_stroke))
  bar = "M{number(-across / 2.0)} {number(-length)}h{number(across)}"
  match symbol {
    :chain => oval(0.0, middle, 2.0, min(0.46 * length, 4.6 * stretch))
    :slip => oval(0.0, middle, 1.3, 1.3) + oval(0.0, middle, 0.5, 0.5)  // These merge into a dot.
    :single => cross(middle, max(6.0 * stretch, shortest_stroke))
    :double => bar + posts([0.0], length, [0.0])
    :treble => bar + posts([0.0], length, [-1.6, 1.6])
    :cluster => bar + posts([-bow, 0.0, bow], length, [0.0])
    :treble_cluster => bar + posts([-bow, 0.0, bow], length, [-1.6, 1.6])
    // The chains that lift the hook stand where the third post would be.
    :first_cluster => bar + posts([-bow, 0.0], length, [0.0])
    :first_treble_cluster => bar + posts([-bow, 0.0], length, [-1.6, 1.6])
    :picot => oval(-3.4, -6.4, 1.6, 3.0)
      + oval(0.0, -11.2, 3.0, 1.6)
      + oval(3.4, -6.4, 1.6, 3.0)
      + oval(0.0, -2.2, 0.5, 0.5)
  }
}

fn cross(y: F64, height: F64) -> Text {
  (up, down) = (number(-height / 2.0), number(height))
  "M-3 {number(y)}h6m-3 {up.without_trailing_zeros()}v{down.without_trailing_zeros()}"
}

fn oval(x: F64, y: F64, across: F64, up: F64) -> Text {
  half = "a{number(across)} {number(up)} 0 0 0"
  "M{number(x - across)} {number(y)}{half} {number(2.0 * across)} 0{half} {number(-2.0 * across)} 0"
}

// Posts that bow out by these amounts, with a slash for each yarn over.
fn posts(bows: [F64], length: F64, slashes: [F64]) -> Text {
  var path = ""
  for bow in bows {
    path.add("M0 0Q{number(2.0 * bow)} {number(-0.6 * length)} 0 {number(-length)}")
    for offset in slashes {
      path.add("M{number(bow - 1.7)} {number(offset - 0.55 * length - 1.0)}l3.4 2")
    }
  }

  path
}

fn draw(symbol: Symbol, x: F64, y: F64, degrees: F64, length: F64, stretch: F64 = 1.0) -> Html {
  place = "translate({number(x)} {number(y)}) rotate({number(degrees)})"
  "<path class=\"{symbol.name}\" transform=\"{place}\" d=\"{shape(symbol, length, stretch)}\"/>\n"
}

fn draw_mark(mark: Mark, size: Gauge) -> Html {
  degrees = (mark.to.x() - mark.from.x()).atan2(mark.from.y() - mark.to.y()).to_degrees()
  draw(
    mark.symbol,
    scale * mark.from.x(),
    scale * mark.from.y(),
    degrees,
    scale * mark.from.distance(mark.to),
    outline.stretch(mark.symbol, size),
  )
}

// Text is placed by its baseline, which is this far below the middle of a number's digits.
const baseline_drop = 3.0

fn draw_numbers(rounds: [List<Mark>], size: Gauge) -> List<Html> {
  var labels = List<Html>()
  for at, spot in numbers.spots_for(rounds, size) {
    (x, y) = (number(scale * spot.x()), number(scale * spot.y() + baseline_drop))
    labels.push("<text x=\"{x}\" y=\"{y}\" fill=\"{ink(at + 1)}\">{at + 1}</text>\n")
  }

  labels
}

fn ink(round_number: Int) -> Str { inks[(round_number + 1) % inks.size] }

fn draw_rounds(piece: Doily) -> Html {
  // The ring is round 0.
  var rounds: List<List<Mark>> = [marks.ring(piece.ring_chains, piece.gauge)]
  var below = Rim.of_ring(piece.ring_chains, piece.gauge)
  for worked in piece.rounds {
    (drawn, rim) = marks.of_round(worked, below)
    rounds.push(drawn)
    below = rim
  }

  // The numbers are placed first, so that moving a dot moves nothing else.
  labels = draw_numbers(rounds, piece.gauge)
  keep_dots_apart(edit rounds)

  var groups = List<Html>()
  for at, drawn in take rounds {
    id = if at == 0 { "ring" } else { "round-{at}" }
    paths = drawn.map(mark => draw_mark(mark, piece.gauge))
    groups.push("<g id=\"{id}\" stroke=\"{ink(at)}\">\n{paths}</g>\n")
  }

  // A solid round has no room for its number, so the numbers are pale and lie under the symbols.
  """
    <g id="numbers" font-size="9" font-weight="bold" font-family="sans-serif" text-anchor="middle"
      fill-opacity="0.55">
    {labels}</g>
    {groups}
    """
}

// The page is this wide whatever the doily's size, so that its title and key stay in proportion.
const page = 1000
const margin = 40
const key_columns = 4
const key_row = 44

fn draw_key(used: [Symbol]) -> List<Html> {
  List.filled_by(used.size, at => {
    symbol = used[at]
    x = 2 * margin + at % key_columns * (page - 2 * margin) / key_columns
    y = at / key_columns * key_row
    sample = draw(symbol, F64(x), F64(y) + if symbol is :picot { 7.0 } else { 14.0 }, 0.0, 28.0)
    entry: Html = "{sample}<text x=\"{x + 16}\" y=\"{y + 5}\" fill=\"{inks[0]}\" stroke=\"none\">{symbol.long} ({symbol.short})</text>\n"
    entry
  })
}

// In the widest of the usual serif fonts, a title's characters average under 3/5 of its size.
fn title_size(title: Title) -> Int {
  (full, room) = (24, (page - 2 * margin) * 5 / 3)
  if title.may_shrink and full * title.text.size > room { room / title.text.size } else { full }
}

pub fn svg(piece: Doily, title: Title) -> Text {
  used = symbols.used_in(piece.rounds)
  key_top = page + 50
  height = key_top + used.size.ceil_div(key_columns) * key_row

  // The diameter leaves out the picots.
  extent = scale * (piece.gauge.in_widths(piece.diameter()) + 2.0 * outline.picot_height)
  zoom = F64(page - 2 * margin) / extent
  picture: Html = """
    <svg xmlns="http://www.w3.org/2000/svg" viewBox="0 0 {page} {height}" font-family="Georgia, serif"
      fill="none" stroke-width="1.1" stroke-linecap="round">
    <title>{title.text}</title>
    <rect width="{page}" height="{height}" fill="{paper}"/>
    <text x="{page / 2}" y="44" font-size="{title_size(title)}" text-anchor="middle" fill="{inks[0]}">{title.text}</text>
    <g transform="translate({page / 2} {page / 2 + 34}) scale({zoom.to_fixed(6)})">
    {draw_rounds(piece)}
    </g>
    <g id="key" transform="translate(0 {key_top})" font-size="15" stroke="{inks[0]}">
    {draw_key(used)}</g>
    </svg>

    """
  picture.xml()
}
