// Says where in a file a mistake is, by the names that the forester gave.
import json

// One step down into a JSON text. An object is `unnamed` until its next member's name is read.
type Step = member(Text) | unnamed | item(Int)

// Returns the message for an error in reading `source`. The error's own text hides the names that
// come from the file. Its `path` cuts them short and can't tell a dot in one from a dot between
// two, so they're found from its offset.
pub fn describe(error: json.Error, source: [u8]) -> Text {
  offset = error.offset else source.find_invalid_utf8() else return "{error}"
  var steps = steps_to(source, offset)

  // The reader blames a design's number for whatever follows it.
  if steps is [:member("design"), :member("fixed_acres" | "prism"), ..]
      and is_design_crowded(source) {
    return `"design": takes only one of fixed_acres and prism, and nothing else`
  }

  // A missing field's offset is its object's.
  if error.cause is :missing {
    (before, last) = error.path.cut_last('.')
    steps.push(:member(last else before))
  }

  reason = reason_for(error, steps, source[offset..])
  (_, number) = error.logged_path().cut_text(", line ")
  line: List<Text> = if number is some(n) { ["line {n}"] } else { [] }

  // A syntax error between two trees is in neither.
  if steps is [:member("plots"), :member(plot), :item(index), ..]
      and (steps.size > 3 or error.cause is not :not_json) {
    place = fields_of(steps[3..]) + line
    why = if place.is_empty() { "{reason}" } else { "{place.join(", ")}: {reason}" }
    return "plot {plot}, tree {index + 1}: {why}"
  }

  if not error.logged_path().has('*') { return "{json.Error { ..error, reason }}" }

  place = [path_of(steps)] + line
  "\"{place.join(", ")}\": {reason}"
}

// Says whether the cruise is JSON, and its first design has more than one member.
fn is_design_crowded(source: [u8]) -> Bool {
  lenient = json.Options { allow_duplicates: true, keep_deeper_raw: true }
  cruise = json.parse_with(source, lenient) catch _ { return false }
  members = cruise.root().as_object() else return false
  members.first_where(member => member.name == "design") is some(design)
    and design.value.as_object() is some(given)
    and given.count() > 1
}

// Returns the reader's reason, unless that would mislead. `rest` starts at the refused value.
fn reason_for(error: json.Error, steps: [Step], rest: [u8]) -> LogLine {
  is_percent = error.logged_path() == "margin"
    or steps is [:member("plots"), _, _, :member("defects"), _, :member("loss")]

  // The reader refuses 0.125 for its places, before it gets to the rule of a WrittenPercent.
  if error.cause is :invalid and is_percent and starts_with_fraction(rest) {
    return "must be 0, or 1 to 100, since 12% is written as 12"
  }

  error.reason
}

const number_bytes = ascii_set("0123456789.eE+-")

// Says whether the text starts with a number above 0 and below 1, which may be in quotes.
fn starts_with_fraction(text: [u8]) -> Bool {
  unquoted = text.strip_prefix(`"`) else text
  unquoted[..unquoted.skip(0, number_bytes)].to_float() is some(number) and 0.0 < number < 1.0
}

// Words the steps inside a tree. Its defects count from 1, as trees do.
fn fields_of(steps: [Step]) -> List<Text> {
  match steps {
    [:member("defects"), :item(index), :member(name), ..] => ["defect {index + 1}", name]
    [:member("defects"), :item(index), ..] => ["defect {index + 1}"]
    [:member(name), ..] => [name]
    else => []
  }
}

fn path_of(steps: [Step]) -> Text {
  path = steps.map(step => match step {
    :member(name) => ".{name}"
    :unnamed => ""
    :item(index) => "[{index}]"
  })

  path.join("").trim_prefix(".")
}

// Returns the steps from the top of the text to the value at `offset`. What follows that needn't be
// JSON.
fn steps_to(source: [u8], offset: Size) -> List<Step> {
  var steps = List<Step>(), at = 0
  while at < offset {
    start = at
    at += 1
    match source[start] {
      '{' => steps.push(:unnamed)
      '[' => steps.push(:item(0))
      '}' | ']' => _ = steps.pop()
      ',' => if steps.pop() is some(last) {
        steps.push(if last is :item(index) { :item(index + 1) } else { :unnamed })
      }
      '"' => {
        at = end_of_string(source, at)
        if steps.last() is some(:unnamed)
            and source[start..at].utf8() is some(quoted)
            and json.unquote(quoted) is some(name) {
          steps[steps.size - 1] = :member(name)
        }
      }
      else => {}
    }
  }

  steps
}

// Returns the offset just past the closing quote, or the end of the text if there's none.
fn end_of_string(source: [u8], inside: Int) -> Int {
  var at = inside
  while at < source.size {
    if source[at] == '"' { return at + 1 }
    at += if source[at] == '\\' { 2 } else { 1 }
  }

  source.size
}
