// The finished expense claim: a line for each receipt, and their total.
import ./line { Figure, Line, Status, follows_from_figures }
import ./lookup { cost_of, has_limit, own_amount }
import ./pricing { Pricer }
import ./receipts { Receipt }
import ./terms { Terms }

pub type Statement {
  pub readonly terms: Terms,
  pub readonly lines: List<Line>,
  pub readonly total: i128,
  pub readonly total_cut: i128,
}
  claim @total == @lines.sum(line => line.claimed() else 0)
  claim @total_cut == @lines.sum(line => line.cut())

pub fn Statement.new(receipts: [Receipt], pricer: Pricer) -> Statement {
  proved require pricer.first.is_from(:frankfurter, pricer.today)
  proved require pricer.second.is_from(:currency_data, pricer.today)
  proved require every receipt in receipts { pricer.can_price(receipt) }

  spec terms = pricer.terms
  claim result.terms == terms and result.lines.size == receipts.size
  claim every i, line in result.lines { line.receipt == receipts[i] }
  claim every line in result.lines { pricer.has_right_figures(line) }
  claim every line in result.lines { follows_from_figures(line) }
  claim every i, line in result.lines { line == pricer.line_for(receipts[i]) }

  // Nobody is kept waiting. Unless it meets a fault, a receipt from before yesterday is done with,
  // and so is any receipt if the last day for rates is before yesterday.
  spec yesterday = pricer.today - 1
  claim every line in result.lines {
    if line.receipt.day < yesterday or (terms.rates_until is some(last) and last < yesterday) {
      line.status() != :provisional
        or pricer.has_faults_for(cost_of(line.receipt))
        or (has_limit(line.receipt, terms) and pricer.has_faults_for(own_amount(line.receipt)))
    }
  }

  // No rate is too new or too old, whatever the last day is.
  claim every line in result.lines {
    is_timely(line.cost, line.receipt, terms)
      and is_timely(line.limit else line.cost, line.receipt, terms)
  }

  lines = receipts.map(receipt => pricer.line_for(receipt))
  total = lines.sum(line => i128(line.claimed() else 0))
  total_cut = lines.sum(line => line.cut())
  Statement { terms: pricer.terms, lines, total, total_cut }
}

// The status of its worst line.
pub fn Statement.status(self) -> Status {
  claim (result == :incomplete) == @lines.any(line => line.claimed() is none)
  claim (result == :final)
    == @lines.all(line => line.claimed() is not none and line.doubt() is none)

  if @lines.any(line => line.status() == :incomplete) { return :incomplete }
  if @lines.any(line => line.status() == :provisional) { :provisional } else { :final }
}

// Whether any rates that the figure shows are from a day that the receipt may use.
spec fn is_timely(figure: Figure, receipt: Receipt, terms: Terms) -> Bool {
  (:converted(_, source, _) | :too_large(source)) = figure else return true
  0 <= receipt.day - source.day <= terms.max_gap
    and if terms.rates_until is some(last) { source.day <= last } else { true }
}
