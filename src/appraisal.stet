// The library's entry points. `cut_sample` divides the measured trees into logs, and `appraise`
// values the stand.
import ./bucking
import ./cruise { Cruise, Design, Total }
import ./logs { Account, Log }
import ./market { Offer, Sale, Tables }
import ./statements { Statement, add }
import ./stems { Stem, Tree }
import ./units { Amount, Dbh, Usd }

// `number` counts the trees of a plot from 1.
pub data CutTree { plot: Text, number: Int, species: Text, dbh: Dbh, logs: List<Log> }

pub data BadTree { plot: Text, number: Int, reason: TreeProblem }
pub type TreeProblem = no_taper(species: Text) | off_table(logs.OffTable)

BadTree is Shown {
  fn text(self) -> Text {
    why = match @reason {
      :no_taper(species) => "there's no taper table for \"{species}\""
      :off_table(log) => log.text()
    }

    "plot {@plot}, tree {@number}: {why}"
  }
}

// Returns every measured tree with its most valuable logs, in the cruise's order.
pub fn cut_sample(tables: Tables, sale: Sale, sample: Cruise) -> List<CutTree> {
  sale.check(tables)

  var cut = List<CutTree>(), offers = Map<Text, List<Offer>>()
  for plot, trees in sample.plots {
    for index, tree in trees {
      number = index + 1
      taper = tables.tapers.get(tree.species)
        else fail BadTree { plot, number, reason: :no_taper(tree.species) }
      if not offers.has(tree.species) { offers[tree.species] = sale.offers(tables, tree.species) }

      best = bucking.buck(Stem.new(tree, taper, sale.stump_height), offers[tree.species]) catch e {
        fail BadTree { plot, number, reason: :off_table(e) }
      }

      cut.push(CutTree { plot, number, species: tree.species, dbh: tree.dbh, logs: best })
    }
  }

  cut
}
