import timber { Cruise }

fn message_for(source: [u8]) -> Text {
  _ = json.decode_strict<Cruise>(source) catch error { return describe(error, source) }
  "accepted"
}

const start = `{"acres": 1, "design": {"prism": 20}, "plots": {"A": [`
const oak = `{"species": "oak", "dbh": 20, "height": 16}`

test "a tree below the first line has its line too" {
  expect message_for("{start}\n{oak},\n{oak.replace("20", "0")}]}}")
    == "plot A, tree 2: dbh, line 3: must be 1 to 500"
}

test "a tree that isn't in UTF-8 is named" {
  latin_1: [u8] = [0xe9]
  expect message_for(concat(["{start}{oak}, ", `{"species": "`, latin_1, `rable"}]}}`]))
    == "plot A, tree 2: species: must be JSON in UTF-8"
}

test "a syntax error between two trees is put down to neither" {
  expect message_for("{start}{oak} {oak}]}}") == "must be JSON, but has a syntax error at byte 98"
}

test "a refusal that hides no name is the reader's own" {
  expect message_for(`{"acres": 0}`) == `"acres": must be more than 0 and at most 1000000`
  expect message_for(`{"acre": 1}`) == "line 1: acre isn't allowed here. Did you mean acres?"
  expect message_for("") == "must be JSON, but is empty"
}

test "only a percentage is called a fraction" {
  expect message_for("{start}{oak.replace("}", `, "defects": [{"loss": 1.25e-1}]}`)}]}}")
    == "plot A, tree 1: defect 1, loss: must be 0, or 1 to 100, since 12% is written as 12"
  expect message_for("{start}{oak.replace("}", `, "defects": [{"loss": 12.125}]}`)}]}}")
    == "plot A, tree 1: defect 1, loss: must have at most 2 digits after the point"
  expect message_for("{start}{oak.replace("}", `, "defects": [{"to": 0.125}]}`)}]}}")
    == "plot A, tree 1: defect 1, to: must have at most 1 digits after the point"
  expect message_for(`{"margin": 0.125}`) == "line 1: the name at column 2 isn't allowed here"
}

test "a design with one member keeps the reader's reason, and so does one that isn't JSON" {
  expect message_for(`{"design": {"prism": 0}}`)
    == `"design.prism": must be more than 0 and at most 1000`
  expect message_for(`{"design": {"prism": [1, 2]}}`) == `"design.prism": must be a number`
  expect message_for(`{"design": {"prism": .5, "fixed_acres": 1}}`)
    == "must be JSON, but has a syntax error at byte 21"
}

test "a damaged or cut-off cruise is described with no panic and no star" (
  at: u8,
  byte: u8,
  is_cut_off: Bool,
) {
  var source =
    concat([start, oak.replace("}", `, "defects": [{"to": 4, "loss": 5}]}`), `], "B\"": []}}`])
  source[Int(at) % source.size] = byte
  if is_cut_off { source.truncate(Int(at) % source.size + 1) }
  expect not message_for(source).has('*') or byte == '*'
}
