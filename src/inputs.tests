// What a Sale or a Defect may be, however a caller makes it: by reading, building or editing.
import json
import sim
import tasks
import ./cruise { Cruise }
import ./market { Sale }
import ./measurements { Defect }
import ./samples { cruise_of, sale, tree }
import ./units { Percent }

// Says whether making a value breaks its type's rule, which is a panic.
fn is_stopped(make: concurrent fn() -> Bool) -> Bool {
  _ = tasks.isolated(make) catch _ { return true }
  false
}

test "a margin or a loss between 0 and 1 can't be read, built or set" {
  percent = each(Percent(0), Percent(0.01), Percent(0.99), Percent(1))
  is_fraction = 0 < percent < 1
  sim.allow_panics(3)

  terms = json.encode(sale()).replace(`"margin":10.00`, "\"margin\":{percent}")
  expect (json.try_decode<Sale>(terms) is none) == is_fraction
  expect is_stopped(() => Sale { ..sale(), margin: percent }.margin == percent) == is_fraction

  rotten = cruise_of([[tree("oak", [Defect { loss: 50 }])]])
  sample = json.encode(rotten).replace("50.00", "{percent}")
  expect (json.try_decode<Cruise>(sample) is none) == is_fraction
  expect is_stopped(() => Defect { loss: percent }.loss == percent) == is_fraction
  expect is_fraction == is_stopped(() => {
    var edited = copy rotten
    edited.plots["P1"][0].defects[0].loss = percent
    edited == rotten
  })
}

test "a defect that gives neither a loss nor a grade can't be read or built" {
  sim.allow_panics(1)
  expect is_stopped(() => Defect { from: 7, to: 9 }.from == 7)
  expect not is_stopped(() => Defect { from: 7, to: 9, loss: 0 }.from == 7)
  expect not is_stopped(() => Defect { from: 7, to: 9, grade: 1 }.from == 7)

  // This reader skips a misspelled name, which leaves the defect with nothing.
  rotten = json.encode(cruise_of([[tree("oak", [Defect { loss: 50 }])]]))
  expect json.try_decode<Cruise>(rotten) is not none
  expect json.try_decode<Cruise>(rotten.replace("loss", "los")) is none
}
