// Reads what the page has drawn.
import test_tabs { BrowserTab, css }

// The selector for one of several siblings, counting from 0.
pub fn nth(selector: Str, at: Int) -> Text { ":nth-child({at + 1} of {selector})" }

pub fn attribute(tab: BrowserTab, selector: Str, name: Str) -> Text {
  tab.attribute(css(selector), name) else panic("{selector} has no {name}")
}

// The numbers in an attribute, such as a path or a transform.
pub fn numbers(tab: BrowserTab, selector: Str, name: Str) -> List<F64> {
  text = attribute(tab, selector, name).replace("(", " ").replace(")", " ").replace(";", " ")
  text.words().list().filter_map(word => word.to_float())
}

pub data Point { x: F64, y: F64 }

// The points that a path moves or draws a straight line to.
pub fn corners(tab: BrowserTab, selector: Str) -> List<Point> {
  words = attribute(tab, selector, "d").words().list()
  var points = List<Point>()
  for at, word in words {
    if word != "M" and word != "L" { continue }
    (some(x), some(y)) = (words[at + 1].to_float(), words[at + 2].to_float()) else panic("no point")
    points.push(Point { x, y })
  }

  points
}
