// Estimates the room that a shape or a text takes, to check that it covers no other.
import ../test_svg { Element }

pub data Area { left: F64, top: F64, right: F64, bottom: F64 }

pub fn Area.meets(self, other: Area) -> Bool {
  @left < other.right and other.left < @right and @top < other.bottom and other.top < @bottom
}

pub fn Area.grown(self, by: F64) -> Area {
  Area { left: @left - by, top: @top - by, right: @right + by, bottom: @bottom + by }
}

// The room that a rectangle or a text takes in the picture, allowing for a wide font.
pub fn area_of(shape: Element, group: Element) -> Area {
  x = group.origin().x + (shape.get("x").to_float() else 0.0)
  y = group.origin().y + ["y", "dy"].filter_map(name => shape.get(name).to_float()).sum()
  if shape.tag == "rect" {
    return Area {
      left: x,
      top: y,
      right: x + shape.number("width"),
      bottom: y + shape.number("height"),
    }
  }

  class = shape.get("class")
  size = match class[..] {
    "heading" => 17.0
    "facts" => 14.0
    "small" => 10.0
    else => 12.0
  }

  width = 0.6 * size * F64(shape.text.char_count())
  left = match class[..] {
    "price" => x - width
    "time" => x - width / 2.0
    else => x
  }

  Area { left, top: y - size, right: left + width, bottom: y + size / 4.0 }
}
