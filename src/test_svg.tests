// Reads back as much of SVG as the picture uses, so that tests can measure what a user would see.

pub data Element {
  tag: Text,
  attributes: Map<Text, Text> = Map(),
  text: Text = "",
  children: List<Element> = [],
}

pub fn parse(svg: Str) -> Element {
  var open: List<Element> = [Element { tag: "document" }]
  for piece in svg.split('<').list()[1..] {
    (inside, some(after)) = piece.cut('>') else panic("a tag isn't closed")
    if not inside.starts_with("/") { open.push(start_tag(inside)) }
    if inside.starts_with("/") or inside.ends_with("/") {
      done = open.pop() else panic("an end tag has no start")
      if inside.starts_with("/") { expect inside[1..] == done.tag }
      open[open.size - 1].children.push(done)
    } else {
      open[open.size - 1].text = after
    }
  }

  expect open.size == 1
  open[0].only("svg")
}

fn start_tag(inside: Str) -> Element {
  (tag, rest) = inside.cut(' ')
  var element = Element { tag }
  for pair in (rest else "").split('"').list().chunks(2) {
    if pair is [name, value] { element.attributes[name.trim().trim_suffix("=")] = value }
  }

  element
}

// The children that a selector such as "text" or "path.best buy" names. A class has to match whole.
pub fn Element.all(self, selector: Str) -> List<Element> {
  (tag, class) = selector.cut('.')
  @children.filter(child => child.tag == tag and child.get("class") == (class else ""))
}

pub fn Element.only(self, selector: Str) -> Element {
  [found] = @all(selector) else panic("there isn't just one {selector}")
  found
}

pub fn Element.group(self, id: Str) -> Element {
  @only("g").children.first_where(child => child.get("id") == id) else panic("there's no {id}")
}

pub fn Element.get(self, name: Str) -> Text { @attributes.get(name) else "" }

pub fn Element.number(self, name: Str) -> F64 { to_number(@get(name)) }

pub fn Element.whole(self, name: Str) -> Int {
  @get(name).to_int() else panic("{name} isn't a whole number")
}

fn to_number(text: Str) -> F64 { text.to_float() else panic("`{text}` isn't a number") }

pub data Point { x: F64, y: F64 }

// Where the element's own coordinates start, in its parent's.
pub fn Element.origin(self) -> Point {
  [x, y] = @get("transform").trim_prefix("translate(").trim_suffix(")").words().list()
    else panic("it isn't translated")
  Point { x: to_number(x), y: to_number(y) }
}

// The corners of each part of a path. An arc counts as a line to its end.
pub fn Element.strokes(self) -> List<List<Point>> {
  var strokes = List<List<Point>>(), pen = Point { x: 0.0, y: 0.0 }
  path = @get("d")
  commands = path.bytes.filter(byte => byte.is_letter())
  for index, operands in path.split_in(ascii_set("MHVAvlhz")).list()[1..] {
    numbers = operands.words().map(word => to_number(word))
    pen = match (commands[index], numbers[..]) {
      ('M', [x, y]) | ('A', [_, _, _, _, _, x, y]) => Point { x, y }
      ('H', [x]) => Point { ..pen, x }
      ('V', [y]) => Point { ..pen, y }
      ('l', [x, y]) => Point { x: pen.x + x, y: pen.y + y }
      ('h', [x]) => Point { ..pen, x: pen.x + x }
      ('v', [y]) => Point { ..pen, y: pen.y + y }
      ('z', []) => continue
      else => panic("the path is malformed")
    }

    if commands[index] == 'M' { strokes.push([]) }
    strokes[strokes.size - 1].push(pen)
  }

  strokes
}

// Coordinates are written to a tenth of a pixel.
pub fn is_near(drawn: F64, exact: F64) -> Bool { (drawn - exact).abs() <= 0.050001 }

// Whether the corners are at just these places.
pub fn passes_through(stroke: [Point], places: [(F64, F64)]) -> Bool {
  if stroke.size != places.size { return false }
  for index, (x, y) in places {
    if not is_near(stroke[index].x, x) or not is_near(stroke[index].y, y) { return false }
  }

  true
}
