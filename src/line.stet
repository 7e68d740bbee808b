// One line of a claim: its figures, and what follows from them.
import ./conversion { Units }
import ./history { Doubt, Source }
import ./receipts { Receipt }

// What an amount is worth, in the home currency's smallest units, or why that isn't known.
pub type Figure =
  | unconverted(units: Units)  // The amount is already in the home currency.
  | converted(units: Int, source: Source, doubt: Doubt?)  // It's provisional if there's a doubt.
  | no_rate(WhyNoRate)
  | too_large(Source)

pub type WhyNoRate = no_allowed_day | provider_failed | no_key | not_yet | unpublished

pub fn Figure.units(self) -> Units? {
  match self {
    :unconverted(units) => units
    :converted(units, _, _) => units
    :no_rate(_) | :too_large(_) => none
  }
}

pub fn Figure.doubt(self) -> Doubt? {
  if self is :converted(_, _, doubt) { doubt } else { none }
}

// `cost` is the value of the receipt's charge, or of its own amount if it has none. `limit` is the
// value of its own amount with the markup, if there's both a charge and a `max_markup`. It's boxed
// so that the lines without one stay small.
pub data Line { receipt: Receipt, cost: Figure, limit: Box<Figure>? }

// What the line adds to the total, in the home currency's smallest units.
pub fn Line.claimed(self) -> Units? {
  cost = try @cost.units()
  limit = @limit else return cost
  min(cost, try limit.units())
}

// What the limit takes off the line's cost. An incomplete line loses nothing to it.
pub fn Line.cut(self) -> i128 {
  (some(cost), some(claimed)) = (@cost.units(), @claimed()) else return 0
  cost - claimed
}

// Why the line is provisional, if it is. A fault comes first.
pub fn Line.doubt(self) -> Doubt? {
  if @claimed() is none { return none }
  limit = @limit else return @cost.doubt()
  if limit.doubt() == :fault { :fault } else { @cost.doubt() else limit.doubt() }
}

pub type Status = final | provisional | incomplete

pub fn Line.status(self) -> Status {
  if @claimed() is none { :incomplete } else if @doubt() is none { :final } else { :provisional }
}

// The rules for what a line claims and its status, given its cost and limit. With no limit, they're
// the same as for a limit that equals the cost.
pub spec fn follows_from_figures(line: Line) -> Bool {
  limit = line.limit else line.cost
  (some(cost), some(most)) = (line.cost.units(), limit.units())
    else return line.status() == :incomplete
      and line.claimed() is none
      and line.cut() == 0
      and line.doubt() is none

  is_cut = cost > most
  has_fault = line.cost.doubt() == :fault or limit.doubt() == :fault
  line.claimed() == some(if is_cut { most } else { cost })
    and line.cut() == (if is_cut { cost - most } else { 0 })
    and if line.cost.doubt() is none and limit.doubt() is none {
      line.status() == :final and line.doubt() is none
    } else {
      line.status() == :provisional
        and line.doubt() == some(if has_fault { :fault } else { :too_recent })
    }
}
