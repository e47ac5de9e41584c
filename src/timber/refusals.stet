// Words the refusal of a file that the JSON reader rejects: where the mistake is, by the names that
// the forester gave, and what's wrong there.
import json
import timber { WrittenPercent }
import ./json_paths { Step }

// Returns the message for an error in reading `source`.
pub fn describe(error: json.Error, source: [u8]) -> Text {
  offset = error.offset else source.find_invalid_utf8() else return "{error}"
  place = place_of(error, source, offset)
  if is_in_crowded_design(place, source) { return crowded_design }

  reason = reason_for(error, place, source[offset..])
  word_by_tree(place, error.cause, reason)
    else word_by_path(place, reason)
    else "{json.Error { ..error, reason }}"
}

// Where the mistake is

data Place {
  steps: List<Step>,
  // The path as the reader shows it, with * for each name that the file chose, such as a plot's.
  starred: Text,
  line: Text?,
}

fn place_of(error: json.Error, source: [u8], offset: Size) -> Place {
  // The error's `path` cuts names short, and can't tell a dot in one from a dot between two.
  var steps = json_paths.steps_to(source, offset)

  // A missing field's offset is its object's.
  if error.cause is :missing { steps.push(:member(last_name(error.path))) }

  // The error has no field for its line. The reader puts that after the path, and only where it's a
  // help: when a name is starred, and the value is below the first line.
  (starred, line) = error.logged_path().cut_text(", line ")
  Place { steps, starred, line }
}

fn last_name(path: Str) -> Str {
  (before, last) = path.cut_last('.')
  last else before
}

// What's wrong there

const crowded_design = `"design": takes only one of fixed_acres and prism, and nothing else`

// Says whether the mistake is at the number of a design that has more than one member. The reader
// blames that number for whatever follows it.
fn is_in_crowded_design(place: Place, source: [u8]) -> Bool {
  if place.steps is not [:member("design"), :member("fixed_acres" | "prism"), ..] { return false }

  lenient = json.Options { allow_duplicates: true, keep_deeper_raw: true }
  cruise = json.parse_with(source, lenient) catch _ { return false }
  members = cruise.root().as_object() else return false
  members.first_where(member => member.name == "design") is some(design)
    and design.value.as_object() is some(given)
    and given.count() > 1
}

// Returns the reader's reason, unless that would mislead. `rest` starts at the refused value.
fn reason_for(error: json.Error, place: Place, rest: [u8]) -> LogLine {
  // A road that's named "margin" is starred, so it doesn't pass for the sale's.
  is_percent = last_name(place.starred) is "margin" | "loss"

  // The reader refuses 0.125 for its places, before it gets to the rule of a WrittenPercent.
  if error.cause is :invalid and is_percent and starts_with_fraction(rest) {
    return reason_against_fractions()
  }

  error.reason
}

// Returns the words of WrittenPercent's own rule, by reading a fraction that has few enough places.
fn reason_against_fractions() -> LogLine {
  refusal = json.find_read_error<WrittenPercent>("0.5") else panic("a fraction is refused")
  refusal.reason
}

const number_bytes = ascii_set("0123456789.eE+-")

// Says whether the text starts with a number above 0 and below 1, which may be in quotes.
fn starts_with_fraction(text: [u8]) -> Bool {
  unquoted = text.strip_prefix(`"`) else text
  unquoted[..unquoted.skip(0, number_bytes)].to_float() is some(number) and 0.0 < number < 1.0
}

// The forms of message

// Words a mistake as in `plot 3, tree 1: dbh: …`, or returns none if it isn't in a tree.
fn word_by_tree(place: Place, cause: json.Cause, reason: LogLine) -> Text? {
  [:member("plots"), :member(plot), :item(index), ..] = place.steps else return none
  inside = place.steps[3..]

  // A syntax error between two trees is in neither.
  if inside.is_empty() and cause is :not_json { return none }

  where_in_tree = place.with_line(fields_of(inside))
  why = if where_in_tree.is_empty() { "{reason}" } else { "{where_in_tree.join(", ")}: {reason}" }
  "plot {plot}, tree {index + 1}: {why}"
}

// Words the steps inside a tree. Its defects count from 1, as trees do.
fn fields_of(steps: [Step]) -> List<Text> {
  match steps {
    [:member("defects"), :item(index), :member(name), ..] => ["defect {index + 1}", name]
    [:member("defects"), :item(index), ..] => ["defect {index + 1}"]
    [:member(name), ..] => [name]
    else => []
  }
}

// Words a mistake as the reader does, but with the real names in its path. Returns none if the
// reader starred no name, since its own message then hides nothing.
fn word_by_path(place: Place, reason: LogLine) -> Text? {
  if not place.starred.has('*') { return none }

  "\"{place.with_line([json_paths.path_of(place.steps)]).join(", ")}\": {reason}"
}

fn Place.with_line(self, take parts: List<Text>) -> List<Text> {
  if @line is some(number) { parts + ["line {number}"] } else { parts }
}
