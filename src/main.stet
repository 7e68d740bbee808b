// expenses FILE --to CURRENCY [--max-gap DAYS] [--max-markup PERCENT] [--rates-until DATE]
import cli
import client
import io
import system
import time
import ./currency_data
import ./fetch
import ./frankfurter
import ./history { History }
import ./line { Status }
import ./lookup
import ./markup { Markup }
import ./money { Currency }
import ./pricing { Pricer }
import ./receipts
import ./report
import ./statement { Statement }
import ./terms { Terms }

// Converts a file of receipts to one currency, at the rates of their dates. If a receipt's
// `charged` cell says what it really cost, as in 98.71 GBP, that's claimed in place of its amount.
data Options {
  // CSV with the columns date, amount, currency and, optionally, description and charged
  file: cli.FileOrDash,
  to: Currency,       // the currency to claim in, such as GBP
  max_gap: Size = 4,  // how many days older than its receipt a rate may be
  // cut a charge that's more than this far over its receipt's value at the providers' rates (0 to
  // 100, no limit by default)
  max_markup: Markup?,
  // use no rate from after this day, written like 2026-12-31. A later receipt is converted as if it
  // were dated then, though --max-gap still counts from its own date
  rates_until: time.Date?,
}

Options is cli.Cli {
  file as "FILE",
  to as "--to CURRENCY",
  max_gap as "--max-gap DAYS",
  max_markup as "--max-markup PERCENT",
  rates_until as "--rates-until DATE"
}

spec fn Options.are_in(self, terms: Terms) -> Bool {
  terms.home == @to
    and terms.max_gap == @max_gap
    and terms.max_markup == @max_markup
    and terms.rates_until == @rates_until?.day_number()
}

const no_claim_exit_code: u8 = 2

table exit_code(status: Status) -> u8 {
  :final       => 0
  :incomplete  => 1
  :provisional => 3
}

fn run(options: Options) -> Status {
  // Each provider gets one plan. The first's is for the file, and the second's for the amounts
  // that the first left without a rate.
  claim fetch.history_for.calls.size <= 2
  claim before fetch.history_for(provider, _, needing, terms, _, _) {
    options.are_in(terms) and match provider {
      :frankfurter => any receipts.read_all(_, _) returned read {
        needing == lookup.amounts_in(read.receipts, terms)
      }
      :currency_data => any lookup.gaps(needed, same, known) returned gaps {
        gaps == needing
          and (any receipts.read_all(_, _) returned read {
            needed == lookup.amounts_in(read.receipts, terms)
          })
          and same == terms
          and known.provider == :frankfurter
          and any fetch.history_for(_, _, _, _, _, _) returned first { identical(first, known) }
      }
    }
  }

  // The claim is made from the file's receipts, the options and just what was fetched.
  claim before Statement.new(spent, pricer) {
    options.are_in(pricer.terms)
      and (any receipts.read_all(_, _) returned read { read.receipts == spent })
      and (any fetch.history_for(_, _, _, _, _, _) returned known {
        identical(known, pricer.first)
      })
      and (any fetch.history_for(_, _, _, _, _, _) returned known {
        identical(known, pricer.second)
      })
  }

  first_service = frankfurter.configured()
  second_service = currency_data.configured()
  today = time.date(Clock.now()).day_number()
  file = receipts.read_all(io.reader_or_stdin(options.file.path()).read_all(), today)
  for name in file.ignored_columns { warn("the column \"{name}\" is ignored") }

  terms = Terms {
    home: options.to,
    max_gap: options.max_gap,
    max_markup: options.max_markup,
    rates_until: options.rates_until?.day_number(),
  }

  amounts = lookup.amounts_in(file.receipts, terms)
  first = first_service.history_for(amounts, terms, today)
  warn_of_faults(first)
  second = second_service.history_for(lookup.gaps(amounts, terms, first), terms, today)
  warn_of_faults(second)

  prove first.is_from(:frankfurter, today) and second.is_from(:currency_data, today)
  made = Statement(file.receipts, Pricer { terms, first, second, today })
  io.write_stdout(report.text(made))
  made.status()
}

fn warn_of_faults(known: History) {
  for request in known.unanswered {
    reason = match request.reason {
      :failed(message) => message
      :unsent => "CURRENCY_DATA_KEY isn't set"
    }

    warn("{known.provider.title} gave no rates for {request.span}: {reason}")
  }

  for days in by_month(known.missing) {
    warn("{known.provider.title} gave no rates for {days}: they're due, but missing")
  }

  // What was sent isn't shown, since it may quote the key.
  for unusable in known.unusable.entry_list().sorted_by(entry => entry.key.code[..]) {
    if unusable.key == known.base { continue }  // No conversion needs its rate.
    for days in by_month(unusable.value) {
      warn(
        "{known.provider.title} gave no {unusable.key} rate for {days}: what it sent isn't a usable number"
      )
    }
  }
}

// Lists each month's days apart, since a very long warning would be cut short.
fn by_month(days: [time.DayNumber]) -> List<Text> {
  dates = days.map(day => time.Date.from_day_number(day))
  months = dates.chunks_by(date => (date.year, date.month))
  months.map(month => month.map(date => "{date}").join(", "))
}

fn warn(message: Str) { Log.line("expenses: {system.unquoted_line(message)}") }

fn main() -> u8 {
  options = cli.read<Options>("expenses") catch e { return cli.report(e) }

  // The pool is quiet because `run` reports each failed request itself.
  with Http = client.new_pool(quiet: true) {
    status = run(options) catch e {
      match e {
        receipts.InvalidFile(invalid) => for mistake in invalid.mistakes {
          warn("line {mistake.line}: {mistake.problem}")
        }
        else => Log.line("expenses: {e}")
      }

      return no_claim_exit_code
    }

    exit_code(status)
  }
}
