// Checks the page as a whole: its styles, its layers, its layout and its legend.
import ../market { Side }
import ../picture
import ../test_logs { session_of }
import ../test_scenes { Scene, eventful }
import ../test_svg { Element, Point }
import ./areas { area_of }

fn eventful_picture() -> Element {
  scene = Scene { lines: eventful(), pace: :usual, figures: :small }
  test_svg.parse(picture.draw(session_of(scene.log())))
}

fn classes_in(element: Element) -> List<Text> {
  own: List<Text> = element.get("class").words().map(word => "{word}")
  own + element.children.flat_map(child => classes_in(child))
}

test "every shape has a style, and a gap's is the hatch pattern" {
  svg = eventful_picture()
  style = svg.only("style").text
  for class in classes_in(svg) {
    expect style.contains(".{class} ") or style.contains(".{class}.")
  }

  pattern = svg.only("pattern")
  expect style.contains(".gap \{ fill: url(#{pattern.get("id")}) }")
  expect pattern.all("rect").any(stripe => 0.0 < stripe.number("width") < pattern.number("width"))
}

test "both charts have every layer, and none hides one that belongs above it" {
  chart = eventful_picture().group(each("session", "enlarged"))
  layers = ["rect.plot", "g.heat", "svg.", "rect.gap", "g.trade", "path.conflict"]
  var order = chart.children.filter_map(child => layers.find("{child.tag}.{child.get("class")}"))
  order.dedup()
  expect order == [0, 1, 2, 3, 4, 5]
}

test "the plots are on the page, and apart" {
  svg = eventful_picture()
  margin = svg.only("g").origin().x
  boxes = ["session", "total", "enlarged", "ladder"].map(id => {
    (origin, plot) = (svg.group(id).origin(), svg.group(id).only("rect.plot"))
    (origin, Point { x: origin.x + plot.number("width"), y: origin.y + plot.number("height") })
  })

  expect svg.get("viewBox") == "0 0 {svg.get("width")} {svg.get("height")}"
  for index, (from, to) in boxes {
    expect margin + from.x >= 0.0 and margin + to.x <= svg.number("width")
    expect from.y >= 0.0 and to.y <= svg.number("height")
    expect boxes[..index].all(((_, earlier)) => earlier.x <= from.x or earlier.y <= from.y)
  }
}

test "the legend names each side's line and circle" {
  legend = eventful_picture().group("legend")
  side = each(Side.all)
  line = legend.only("path.best {side.name}").strokes()[0][0].y
  circle = legend.only("g.trade").only("circle.{side.name}").number("cy")
  for (y, words) in [
    (line, "Best {side.name}ing price"),
    (circle, "Trades that filled {side.name} orders"),
  ] {
    expect legend.all("text").any(text => text.text == words and (text.number("y") - y).abs() < 6.0)
  }
}

test "the legend explains the odd moments' marks, and all of it is on the page" {
  svg = eventful_picture()
  legend = svg.group("legend")
  y = legend.only("rect.odd").number("y")
  expect legend.all("text").any(text => {
    text.text == "Other odd moments" and 0.0 < text.number("y") - y < 12.0
  })

  expect legend.all("text").all(text => area_of(text, legend).bottom <= svg.number("height"))
}
