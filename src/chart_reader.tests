// Reads a chart for the tests as a crocheter does, by its shapes and where they stand. It never
// looks at a symbol's class, and it panics at anything that she wouldn't recognize.

pub data Point { x: F64, y: F64 }

pub const origin = Point { x: 0.0, y: 0.0 }

pub fn Point.distance(self, other: Point) -> F64 { (@x - other.x).hypot(@y - other.y) }

fn Point.plus(self, x: F64, y: F64) -> Point { Point { x: @x + x, y: @y + y } }

// Turns clockwise about the origin, as SVG's rotate does.
fn Point.turned(self, angle: F64) -> Point {
  Point { x: @x * angle.cos() - @y * angle.sin(), y: @x * angle.sin() + @y * angle.cos() }
}

fn Point.toward(self, other: Point, share: F64) -> Point {
  @plus((other.x - @x) * share, (other.y - @y) * share)
}

pub fn Point.distance_to_line(self, from: Point, to: Point) -> F64 {
  if from == to { return @distance(from) }
  along = (@x - from.x) * (to.x - from.x) + (@y - from.y) * (to.y - from.y)
  @distance(from.toward(to, (along / from.distance(to).powi(2)).clamp(0.0, 1.0)))
}

// A symbol on the chart, under the abbreviation that its shape stands for. A chain
// runs from its foot to its top, and a slip stitch has both at its dot.
pub data Sign {
  name: Text,
  foot: Point,
  top: Point,
  posts: List<Point>,  // points all along its posts, if it has any
  ink: F64,            // how long its ovals or its upright line are drawn
}

pub fn Sign.middle(self) -> Point { @foot.toward(@top, 0.5) }

data Line { from: Point, to: Point }
data Post { foot: Point, bend: Point, top: Point }
data Arc { center: Point, across: F64, up: F64 }  // half an oval
data Strokes { lines: List<Line> = [], posts: List<Post> = [], arcs: List<Arc> = [] }

fn Line.middle(self) -> Point { @from.toward(@to, 0.5) }

fn Line.is_level(self) -> Bool { @from.y == @to.y and (@from.x - @to.x).abs() >= 4.0 }

fn Line.is_upright(self) -> Bool { @from.x == @to.x and (@from.y - @to.y).abs() >= 4.0 }

fn Post.at(self, share: F64) -> Point {
  @foot.toward(@bend, share).toward(@bend.toward(@top, share), share)
}

fn Line.slashes(self, post: Post) -> Bool {
  waist = post.at(0.5)
  @from.y != @to.y and @from.x < waist.x < @to.x and post.top.y < @middle().y < post.foot.y
}

// The pen is too thick to leave much of a hole in one this small.
fn Arc.is_dot(self) -> Bool { @across == @up and @up < 1.5 }

fn between(text: Str, before: Str, after: Str) -> Text {
  (text.cut_text(before).1 else panic("it isn't on the chart")).cut_text(after).0
}

fn numbers(text: Str) -> List<F64> {
  text.words().map(word => word.to_float() else panic("expected a number"))
}

fn trace_path(path: Str) -> Strokes {
  var strokes = Strokes {}, pen = origin, rest = path
  while not rest.is_empty() {
    end = 1 + (rest[1..].bytes.find_where(byte => byte.is_letter()) else rest.size - 1)
    from = pen
    match (rest[0], numbers(rest[1..end])) {
      ('M', [x, y]) => pen = Point { x, y }
      ('m', [x, y]) | ('l', [x, y]) => pen = pen.plus(x, y)
      ('h', [x]) => pen = pen.plus(x, 0.0)
      ('v', [y]) => pen = pen.plus(0.0, y)
      ('Q', [bend_x, bend_y, x, y]) => {
        pen = Point { x, y }
        strokes.posts.push(Post { foot: from, bend: Point { x: bend_x, y: bend_y }, top: pen })
      }
      ('a', [across, up, _, _, _, x, y]) => {
        pen = pen.plus(x, y)
        strokes.arcs.push(Arc { center: from.toward(pen, 0.5), across, up })
      }
      else => panic("expected a line, a curve or an arc")
    }

    // A line that's drawn over another can't be counted.
    if rest[0] is 'l' | 'h' | 'v' { strokes.lines.push_unique(Line { from, to: pen }) }
    rest = rest[end..]
  }

  strokes
}

// Each post has a slash for each time that the yarn goes over the hook.
table tall_stitch(posts: Int, slashes: Int) -> Str? {
  1 | 1 => "dc"
  1 | 2 => "tr"
  2 | 1 => "beg-cl"
  2 | 2 => "beg-tr-cl"
  3 | 1 => "cl"
  3 | 2 => "tr-cl"
  _ | _ => none
}

// Posts rise from one foot to a bar.
fn Strokes.name_of_posts(self) -> Str? {
  first = @posts[0]
  slashes = @lines.count(line => line.slashes(first))
  is_sound = @arcs.is_empty()
    and @lines.size == 1 + slashes * @posts.size
    and @lines.any(line => line.is_level() and line.middle().distance(first.top) < 0.1)
    and @lines.all(line => @posts.count(post => line.slashes(post)) <= 1)
    and @posts.all(post => post.foot == origin and post.top == first.top)
    and @posts.all(post => @lines.count(line => line.slashes(post)) == slashes)
  if is_sound { tall_stitch(@posts.size, slashes) } else { none }
}

fn Strokes.name_of_ovals(self) -> Str? {
  if @arcs.is_empty() or @arcs.size % 2 != 0 { return none }
  match @arcs.count(arc => not arc.is_dot()) {
    0 => "sl st"
    2 => "ch"
    6 => "picot"
    else => none
  }
}

fn Strokes.name(self) -> Str? {
  if not @posts.is_empty() { return @name_of_posts() }
  if @lines.is_empty() { return @name_of_ovals() }

  is_cross = @arcs.is_empty()
    and @lines is [first, second]
    and first.is_level()
    and second.is_upright()
    and first.middle().distance(second.middle()) < 0.1
  if is_cross { "sc" } else { none }
}

// A symbol stands on the origin, and is centered between its foot and its top.
fn Strokes.length(self) -> F64 {
  if @posts.first() is some(post) { return -post.top.y }

  levels = @lines.flat_map(line => [line.from.y, line.to.y])
    + @arcs.flat_map(arc => [arc.center.y - arc.up, arc.center.y + arc.up])
  (some(top), some(bottom)) = (levels.min(), levels.max()) else panic("something is drawn")
  -(top + bottom)
}

fn Strokes.ink(self) -> F64 {
  if @arcs.first() is some(arc) { return 2.0 * arc.up }
  @lines.filter(line => line.is_upright()).sum(line => line.from.distance(line.to))
}

fn translation(tag: Str) -> Point {
  [x, y] = numbers(between(tag, `transform="translate(`, ")")) else panic("expected a point")
  Point { x, y }
}

fn read_sign(tag: Str) -> Sign {
  strokes = trace_path(between(tag, ` d="`, `"`))
  name = strokes.name() else panic("no stitch has this shape")
  angle = numbers(between(tag, ") rotate(", `)"`))[0].to_radians()
  (foot, length) = (translation(tag), strokes.length())
  posts = strokes.posts.flat_map(post => {
    List.filled_by(21, step => post.at(F64(step) / 20.0).turned(angle).plus(foot.x, foot.y))
  })

  Sign {
    name,
    foot,
    top: foot.plus(length * angle.sin(), -length * angle.cos()),
    posts,
    ink: strokes.ink(),
  }
}

fn group(svg: Str, id: Str) -> Text { between(svg, "<g id=\"{id}\"", "</g>") }

// The symbols of the ring, a round or the key, in the order that they're drawn.
pub fn signs(svg: Str, id: Str) -> List<Sign> {
  group(svg, id).split_text("<path").list()[1..].map(read_sign)
}

// The words beside each of the key's symbols.
pub fn captions(svg: Str) -> List<Text> {
  group(svg, "key").split_text("<text").list()[1..].map(tag => between(tag, ">", "<"))
}

// The color that the ring or a round is drawn in.
pub fn ink(svg: Str, id: Str) -> Text { between(group(svg, id).cut('>').0, `stroke="`, `"`) }

pub fn paper(svg: Str) -> Text { between(between(svg, "<rect", ">"), `fill="`, `"`) }

fn number_in(tag: Str, attribute: Str) -> F64 { numbers(between(tag, " {attribute}=\"", `"`))[0] }

// How thick the symbols' strokes are.
pub fn pen(svg: Str) -> F64 { number_in(svg, "stroke-width") }

// Where a round's number is written, and its color.
pub fn label(svg: Str, round: Int) -> (Point, Text) {
  tags = svg.split_text("<text").filter(tag => tag.contains(">{round}</text>"))
  [tag] = tags else panic("a round has one number")
  (Point { x: number_in(tag, "x"), y: number_in(tag, "y") }, between(tag, `fill="`, `"`))
}

// How dark the rounds' numbers are, as a share of their ink.
pub fn label_shade(svg: Str) -> F64 { number_in(group(svg, "numbers"), "fill-opacity") }

// A round's number. Its spot is the middle of the line that it stands on.
data Label { spot: Point, digits: Int }

fn Label.covers(self, point: Point) -> Bool {
  (point.x - @spot.x).abs() < 3.2 * F64(@digits) and @spot.y - 7.0 < point.y < @spot.y
}

// The symbols whose middles meet one of the numbers in this stretch of the chart.
fn met_by_labels(drawn: [Sign], stretch: Str) -> List<Sign> {
  labels = stretch.split_text("<text").list()[1..].map(tag => Label {
    spot: Point { x: number_in(tag, "x"), y: number_in(tag, "y") },
    digits: between(tag, ">", "<").size,
  })

  drawn.filter(sign => labels.any(number => number.covers(sign.middle())))
}

// The symbols of the ring or a round that have a number painted over them.
pub fn hidden(svg: Str, id: Str) -> List<Sign> {
  met_by_labels(signs(svg, id), between(svg, "<g id=\"{id}\"", `<g id="key"`))
}

// Those that have a number behind them.
pub fn on_numbers(svg: Str, id: Str) -> List<Sign> {
  met_by_labels(signs(svg, id), group(svg, "numbers"))
}

// At least a character's width in DejaVu Serif, which is wider than Georgia or Times, in ems.
table advance(character: u8) -> F64 {
  ' ' or ',' or '.' or ':' or 'i' or 'l' => 0.34
  'r' or 't'                             => 0.48
  'D' or 'm'                             => 0.95
  else                                   => 0.65
}

// The words at the top of the page.
pub fn heading(svg: Str) -> Text { between(between(svg, "<text", "</text>"), ">", "<") }

// How much of the page's width the title takes up. It's centered on the page.
pub fn title_share(svg: Str) -> F64 {
  width = numbers(between(svg, `viewBox="`, `"`))[2]
  (tag, some(title)) = between(svg, "<text", "</text>").cut('>') else panic("expected a title")
  expect number_in(tag, "x") == width / 2.0 and tag.contains(`text-anchor="middle"`)
  number_in(tag, "font-size") * title.bytes.sum(advance) / width
}

// The radius of the largest circle that's clear of the title, the key and the sides of the page.
pub fn room(svg: Str) -> F64 {
  [_, _, width, height] = numbers(between(svg, `viewBox="`, `"`)) else panic("expected a page")
  frame = svg.cut_text(`<g id="ring"`).0
  center = translation(frame)
  key = translation(group(svg, "key"))
  samples = signs(svg, "key").map(sign => sign.middle().plus(key.x, key.y))
  expect samples.all(sample => 0.0 < sample.x < width and sample.y + 14.0 < height)

  above = center.y - number_in(between(frame, "<text", ">"), "y")
  below = key.y + signs(svg, "key")[0].top.y - center.y
  min(min(center.x, width - center.x), min(above, below))
    / numbers(between(frame, "scale(", ")"))[0]
}
