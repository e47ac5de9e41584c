// Scans a JSON text for the path to one of its values, with each name in full.
import json

// One step down into a JSON text. An object is `unnamed` until its next member's name is read.
pub type Step = member(Text) | unnamed | item(Int)

// Returns the steps from the top of the text to the value at `offset`. What follows that needn't be
// JSON.
pub fn steps_to(source: [u8], offset: Size) -> List<Step> {
  var steps = List<Step>(), at = 0
  while at < offset {
    start = at
    at += 1
    match source[start] {
      '{' => steps.push(:unnamed)
      '[' => steps.push(:item(0))
      '}' | ']' => _ = steps.pop()
      ',' => if steps.pop() is some(last) {
        steps.push(if last is :item(index) { :item(index + 1) } else { :unnamed })
      }
      '"' => {
        at = end_of_string(source, at)
        if steps.last() is some(:unnamed)
            and source[start..at].utf8() is some(quoted)
            and json.unquote(quoted) is some(name) {
          steps[steps.size - 1] = :member(name)
        }
      }
      else => {}
    }
  }

  steps
}

// Returns the offset just past the closing quote, or the end of the text if there's none.
fn end_of_string(source: [u8], inside: Int) -> Int {
  var at = inside
  while at < source.size {
    if source[at] == '"' { return at + 1 }
    at += if source[at] == '\\' { 2 } else { 1 }
  }

  source.size
}

// Writes the steps as in products.pulp.lengths[1].
pub fn path_of(steps: [Step]) -> Text {
  path = steps.map(step => match step {
    :member(name) => ".{name}"
    :unnamed => ""
    :item(index) => "[{index}]"
  })

  path.join("").trim_prefix(".")
}
