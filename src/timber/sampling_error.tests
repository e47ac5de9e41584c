// What --error adds to the report.
import server/scenarios { CommandResult }
import ./woodlots {
  Woodlot, ash, cells_of, example, example_report, oak, oaks, output_of, product, tree,
}

const four_plots: List<List<Text>> = oaks([3, 4, 4, 5])

// Each plot is a fifth of an acre, and an ash is worth half as much as an oak.
fn stand_of(plots: List<List<Text>>, acres: Str = "40", road: Int = 0) -> Woodlot {
  Woodlot {
    roads: ["\"landing\": {road}"],
    products: [product(prices: `{"ash": 500, "oak": 1000}`)],
    acres,
    design: `"fixed_acres": 0.2`,
    plots,
  }
}

// The first line of the table of errors, and the rows of both tables, with "; " between their
// cells.
data Errors { title: Text, rows: List<Text>, plots: List<Text> }

fn errors_in(ran: CommandResult) -> Errors {
  printed = output_of(ran)
  [_, _, _, errors, plots] =
    printed.split_text("\n\n").list() else panic("there's a heading, and four tables")
  Errors {
    title: errors.lines()[0],
    rows: errors.lines()[2..].map(line => cells_of(line)),
    plots: plots.lines()[1..].map(line => cells_of(line)),
  }
}

fn errors_for(woodlot: Woodlot, flags: Str = "") -> Errors {
  errors_in(woodlot.run("--error {flags}"))
}

test "--error gives each row's error, and lists the plots" with scenarios {
  expect errors_for(stand_of(four_plots, road: 4800)) == Errors {
    title: "Sampling error at 90% confidence, from 4 plots, with a target of 10%",
    rows: [
      "sawlog (board feet); 204,800.00; 48,688.83; 23.8; 156,111.17; 253,488.83; 13",
      "oak; 204,800.00; 48,688.83; 23.8; 156,111.17; 253,488.83; 13",
      "Before roads; 204,800.00; 48,688.83; 23.8; 156,111.17; 253,488.83; 13",
      "Standing value; 200,000.00; 48,688.83; 24.3; 151,311.17; 248,688.83; 13",
    ],
    plots: ["1; 3; 3,840.00", "2; 4; 5,120.00", "3; 4; 5,120.00", "4; 5; 6,400.00"],
  }
}

test "--confidence and --target change the error and the plots needed" with scenarios {
  stand = stand_of(four_plots, road: 4800)
  found = errors_for(stand, "--confidence 95 --target 20")
  expect found.title == "Sampling error at 95% confidence, from 4 plots, with a target of 20%"
  expect found.rows[3] == "Standing value; 200,000.00; 65,842.69; 32.9; 134,157.31; 265,842.69; 7"
  expect errors_for(stand, "--confidence 80 --target 7.5").title
    == "Sampling error at 80% confidence, from 4 plots, with a target of 7.5%"
}

test "an empty plot counts in the error, and is listed" with scenarios {
  found = errors_for(stand_of(oaks([3, 4, 4, 5, 0]), road: 4800))
  expect found.rows[2..] == [
    "Before roads; 163,840.00; 92,720.41; 56.6; 71,119.59; 256,560.41; 67",
    "Standing value; 159,040.00; 92,720.41; 58.3; 66,319.59; 251,760.41; 70",
  ]
  expect found.plots[4] == "5; 0; 0.00"
}

test "low stops at 0 before the roads, and goes below it after them" with scenarios {
  expect errors_for(stand_of(oaks([2, 0, 0, 0]), road: 30_000)).rows[2..] == [
    "Before roads; 25,600.00; 59,631.39; 232.9; 0.00; 85,231.39; 170",
    "Standing value; -4,400.00; 59,631.39; -; -30,000.00; 55,231.39; -",
  ]
}

test "a stand with no trees has no row for a product or a species" with scenarios {
  expect errors_for(stand_of(oaks([0, 0, 0, 0]), road: 30_000)).rows == [
    "Before roads; 0.00; 0.00; -; 0.00; 0.00; -",
    "Standing value; -30,000.00; 0.00; -; -30,000.00; -30,000.00; -",
  ]
}

test "a sale with no products has a row for its species, and none for a product" with scenarios {
  expect errors_for(Woodlot { roads: [`"landing": 100`], products: [] }).rows == [
    "oak; 0.00; 0.00; -; 0.00; 0.00; -",
    "Before roads; 0.00; 0.00; -; 0.00; 0.00; -",
    "Standing value; -100.00; 0.00; -; -100.00; -100.00; -",
  ]
}

test "plots that are worth the same have no error in all, though their species do" with scenarios {
  expect errors_for(stand_of([[oak], [ash, ash]])).rows[..4] == [
    "sawlog (board feet); 76,800.00; 160,828.18; 209.4; 0.00; 237,628.18; 48",
    "ash; 25,600.00; 160,828.18; 628.2; 0.00; 186,428.18; 147",
    "oak; 25,600.00; 160,828.18; 628.2; 0.00; 186,428.18; 147",
    "Before roads; 51,200.00; 0.00; 0.0; 51,200.00; 51,200.00; 2",
  ]
}

test "a prism cruise has an error, from few plots or many" with scenarios {
  few = Woodlot { ..stand_of(four_plots), design: `"prism": 20` }
  found = errors_for(few)
  expect found.rows[3] == "Standing value; 375,493.62; 90,175.57; 24.0; 285,318.05; 465,669.19; 14"
  expect found.plots[0] == "1; 3; 7,040.51"

  many = Woodlot { ..few, plots: List.filled_by(1000, i => few.plots[i % 4]) }
  expect errors_for(many, "--confidence 99 --target 1").rows[3]
    == "Standing value; 375,493.62; 5,420.42; 1.4; 370,073.20; 380,914.04; 2,079"
}

test "a small stand limits the error, and the plots that may be needed" with scenarios {
  expect errors_for(stand_of(four_plots, acres: "0.8")).rows[3]
    == "Standing value; 4,096.00; 0.00; 0.0; 4,096.00; 4,096.00; 4"
  expect errors_for(stand_of(four_plots, acres: "0.9"), "--target 5").rows[3]
    == "Standing value; 4,608.00; 368.87; 8.0; 4,239.13; 4,976.87; too many"
}

test "a single plot has no error if it's the whole stand" with scenarios {
  found = errors_for(stand_of(oaks([3]), acres: "0.2"))
  expect found.title == "Sampling error at 90% confidence, from 1 plot, with a target of 10%"
  expect found.rows[3] == "Standing value; 768.00; 0.00; 0.0; 768.00; 768.00; -"
}

test "--error follows from the scaled volumes" with scenarios {
  woodlot = Woodlot {
    ..stand_of(four_plots.map(plot => plot.map(_ => tree(dbh: "19.5")))),
    volumes: [(19, 225), (20, 256)],
    products: [product(scaling: `"nearest"`)],
  }

  expect errors_for(woodlot).rows[3]
    == "Standing value; 204,800.00; 48,688.83; 23.8; 156,111.17; 253,488.83; 13"
}

test "--error follows the example's report with its errors" with scenarios {
  ran = example().run("--error")
  expect ran.stdout.starts_with("{example_report}\nSampling error")

  found = errors_in(ran)
  expect found.rows[1]
    == "sawlog (board feet); 113,438.60; 115,513.78; 101.8; 0.00; 228,952.38; 205"
  expect found.rows[3] == "red oak; 22,072.69; 23,223.88; 105.2; 0.00; 45,296.57; 219"
  expect found.rows[7] == "Standing value; 55,412.58; 63,744.47; 115.0; -2,750.00; 119,157.05; 261"
  expect found.plots == ["1; 3; 2,701.43", "2; 0; 0.00", "3; 3; 3,628.25", "4; 2; 828.79"]
}
