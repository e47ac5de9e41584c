// One log: whether a product permits it, and what it's worth.
import ./market { Offer, Rate }
import ./stems { Stem }
import ./units { Amount, Feet, Inches, LogLength, Percent }
import ./volumes { Unit, Volume }

pub data Log {
  product: Text,
  bottom: Feet,
  top: Feet,          // includes the trim
  length: LogLength,  // leaves it out
  small_end: Inches,
  volume: Amount,  // after defects, in the unit of the product's volume table
  account: Account,
}

// What the mill would pay for sound wood, and each thing that comes off that, in dollars.
pub data Account {
  gross: Amount = 0,
  defects: Amount = 0,
  felling: Amount = 0,
  hauling: Amount = 0,
  margin: Amount = 0,
}

// Returns what the log earns the owner, before roads.
pub fn Log.value(self) -> Amount {
  @account.gross - @account.defects - @account.felling - @account.hauling - @account.margin
}

// A product permits a log that its volume table has no row for.
pub data OffTable { product: Text, small_end: Inches }

OffTable is Shown {
  fn text(self) -> Text {
    "{@product} permits a log with a small end of {@small_end} in, which is off its volume table"
  }
}

// Returns the log that starts at `bottom`, or none if the offer doesn't permit one there.
pub fn cut(stem: Stem, offer: Offer, bottom: Feet) -> Log? fails OffTable {
  claim never panics
  claim terminates
  claim if succeeds { (result is not none) == is_permitted(stem, offer, bottom) }
  claim fails == is_off_table(stem, offer, bottom)
  claim if succeeds and result is some(log) {
    log.product == offer.product
      and log.bottom == bottom
      and log.length == offer.length
      and log.top.units == bottom.units + offer.length.units + offer.trim.units
      and log.small_end == stem.diameter(log.top)
  }

  claim if succeeds and result is some(log) {
    offer.volumes.volume(log.small_end, offer.scaling) is some(listed)
      and is_priced(
        log,
        rates_of(offer),
        listed,
        stems.unsound_share(stem.defects, bottom, log.top),
      )
  }

  end = bottom + offer.length + offer.trim
  if bottom < stem.stump or end > stem.top { return none }

  top: Feet = end
  small_end = stem.diameter(top)
  if small_end < offer.min_diameter { return none }
  if offer.max_diameter is some(largest) and stem.diameter(bottom) > largest { return none }
  if not stem.is_fit(bottom, top, offer.worst_grade) { return none }

  volume = offer.volumes.volume(small_end, offer.scaling)
    else fail OffTable { product: offer.product, small_end }
  loss = stem.loss(bottom, top)
  scaled = Amount.units(volume.units * 1000)
  Log {
    product: offer.product,
    bottom,
    top,
    length: offer.length,
    small_end,
    volume: scaled - share(scaled, loss),
    account: account_for(offer, volume, loss),
  }
}

pub spec fn is_permitted(stem: Stem, offer: Offer, bottom: Feet) -> Bool {
  top = bottom.units + offer.length.units + offer.trim.units
  stem.stump <= bottom
    and top <= stem.top.units
    and stem.diameter(Feet.units(top)) >= offer.min_diameter
    and (offer.max_diameter is not some(largest) or stem.diameter(bottom) <= largest)
    and stem.is_fit(bottom, Feet.units(top), offer.worst_grade)
}

pub spec fn is_off_table(stem: Stem, offer: Offer, bottom: Feet) -> Bool {
  top = bottom.units + offer.length.units + offer.trim.units
  is_permitted(stem, offer, bottom)
    and offer.volumes.volume(stem.diameter(Feet.units(top)), offer.scaling) is none
}

// The price and the costs are in ten-thousandths of a dollar.
pub spec data Rates { unit: Unit, price: Int, felling: Int, hauling: Int, margin: Percent }

pub spec fn rates_of(offer: Offer) -> Rates {
  Rates {
    unit: offer.unit,
    price: offer.price.units,
    felling: offer.felling.units,
    hauling: offer.hauling.units,
    margin: offer.margin,
  }
}

// Says that the log has the right sound volume and lines of money, given the volume in its table
// and its loss in hundredths of a percent.
pub spec fn is_priced(log: Log, rates: Rates, listed: Volume, loss: Int) -> Bool {
  account = log.account
  log.volume.units == listed.units * 1000 - part_of(listed.units * 1000, loss)
    and account.gross.units == cost_of(listed, rates.unit, rates.price)
    and account.defects.units == part_of(account.gross.units, loss)
    and account.felling.units == cost_of(listed, rates.unit, rates.felling)
    and account.hauling.units == cost_of(listed, rates.unit, rates.hauling)
    and account.margin.units
      == part_of(account.gross.units - account.defects.units, rates.margin.units)
}

// In millionths of a dollar, rounded down. The units are written out again, so that a slip in the
// table of them can't pass.
spec fn cost_of(listed: Volume, unit: Unit, rate: Int) -> Int {
  ten_millionths = listed.units * rate
  match unit {
    :board_feet => ten_millionths / 10_000
    :cubic_feet => ten_millionths / 1000
    :cords | :tons => ten_millionths / 10
  }
}

// That many hundredths of a percent of the whole, with a half going up.
spec fn part_of(whole: Int, hundredths: Int) -> Int { (whole * hundredths + 5000) / 10_000 }

// The mill pays only for sound wood, but unsound wood costs as much to fell and haul.
fn account_for(offer: Offer, volume: Volume, loss: Percent) -> Account {
  gross = charge(volume, offer.unit, offer.price)
  defects = share(gross, loss)
  Account {
    gross,
    defects,
    felling: charge(volume, offer.unit, offer.felling),
    hauling: charge(volume, offer.unit, offer.hauling),
    margin: share(gross - defects, offer.margin),
  }
}

// A volume's three places and a rate's four are one more than an Amount has.
fn charge(volume: Volume, unit: Unit, rate: Rate) -> Amount {
  Amount.units(volume.units * rate.units / (10 * unit.per_price))
}

fn share(amount: Amount, percent: Percent) -> Amount {
  amount.mul_div(percent.units, Percent(100).units, :half_up)
    else panic("a share is no more than the whole")
}
