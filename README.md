# Expenses in One Currency

This command is for an employee who comes home with receipts in several currencies, and for whoever approves the claim.
It converts each receipt to one currency at the rates of its date, and shows where every figure came from and whether it
may still change. The rates come from [Frankfurter](https://frankfurter.dev), and from APILayer's Currency Data where
Frankfurter has none. The providers are only told ranges of dates.

**Nothing has been run against the real providers.** Their clients, and the meanings of Currency Data's codes, were
written from memory of the public APIs, so try each once before relying on it.

## A first claim
Run this in the project's folder. It needs no key and no network, since each receipt is either in pounds or says what
the card was charged in pounds.

```sh
stet build
cat > tmp/trip.csv <<'END'
date,amount,currency,description,charged
2026-12-03,18500,JPY,Hotel,98.71 GBP
2026-12-04,450000,VND,Dinner,14.20 GBP
2026-12-06,35,GBP,Train home,
END
tmp/main tmp/trip.csv --to GBP
```

The last command prints this claim:

```text
Line  Date        Description       Spent     Claimed  Status  Source
   2  2026-12-03  Hotel         18500 JPY   98.71 GBP  final   charged 98.71 GBP
   3  2026-12-04  Dinner       450000 VND   14.20 GBP  final   charged 14.20 GBP
   4  2026-12-06  Train home    35.00 GBP   35.00 GBP  final   no conversion
                  Total                    147.91 GBP  final
```

## Converting at the providers' rates
A foreign receipt with no charge needs a rate, and so it needs the network. Say that trip.csv has these receipts:

```text
date,amount,currency,description
2026-12-05,18500,JPY,Hotel
2026-12-09,450000,VND,Dinner
2027-01-06,12.50,EUR,Taxi
```

Run `CURRENCY_DATA_KEY=your-key tmp/main trip.csv --to GBP`, with your own key for Currency Data. On January 6 it would
print a claim like this one. The rates here are made up, so yours will differ.

```text
Line  Date        Description       Spent     Claimed  Status       Source
   2  2026-12-05  Hotel         18500 JPY   93.98 GBP  final        Frankfurter 2026-12-04: 1 EUR = 163.2 JPY, 1 EUR = 0.8291 GBP (via EUR)
   3  2026-12-09  Dinner       450000 VND   13.83 GBP  final        Currency Data 2026-12-09: 1 USD = 25410 VND, 1 USD = 0.7812 GBP (via USD)
   4  2027-01-06  Taxi          12.50 EUR   10.36 GBP  provisional  Frankfurter 2027-01-05: 1 EUR = 0.8291 GBP
                  Total                    118.17 GBP  provisional

PROVISIONAL: 1 amount may change, since recent rates aren't settled. Run this again in a few days.
```

Each line has a status. The total takes that of its worst line, and so does the exit code.

| Status | What it means | Exit code |
|-|-|-|
| final | A later run won't change the figure, unless a provider revises its rates. | 0 |
| provisional | A better rate could still come, from yesterday or later (in UTC) or from a day that a provider failed to give. | 3 |
| incomplete | The receipt couldn't be converted. Its line says why, and the total leaves it out. | 1 |

The exit code is 2 if no claim was made, as after a mistake in the file or the options.

- A receipt takes the newest rate that isn't from after its date. `--max-gap DAYS` sets how much older than the receipt
  that rate may be, which is 4 calendar days by default.
- Currency Data only fills *gaps*, which are the conversions that Frankfurter has no such rate for. So a Saturday
  receipt takes Frankfurter's Friday rate, even if Currency Data has one for Saturday. Neither has rates from before 1999.
- Frankfurter's rate for a receipt's own day is final at once, while Currency Data's moves during its day.
- Each provider quotes against its base currency, which is EUR for Frankfurter and USD for Currency Data. A conversion
  between two other currencies passes through that one.
- Each figure is rounded once. Half of a smallest unit is rounded away from zero, so a refund at the same rate cancels
  its expense.
- The key is only needed if there are gaps, and is never printed. If Currency Data refuses, standard error has its code,
  and what that means if it's a common one. Its own words are left out, since they may quote the key.
- The variables `FRANKFURTER_URL` and `CURRENCY_DATA_URL` replace the providers' addresses.

## Writing the file
The file is comma-separated, with a header and then one line for each receipt. A file named `-` is standard input.

| Column | Is it required? | How to write it |
|-|-|-|
| `date` | Yes | Write it like `2026-12-31`. It may be as late as tomorrow in UTC, to allow for time zones. |
| `amount` | Yes | Write it like `1250.50`, with a point for any decimal places and no separators or exponent. It can't have more decimal places than ISO 4217 gives its currency, so `1200.00` is refused for yen. A negative amount is a refund. |
| `currency` | Yes | Write three letters, like `USD`. An unknown code isn't a mistake, but it gets no rate. |
| `description` | No | Write any text on one line. If it has a comma or a quotation mark, put it in quotation marks, and double any inside it. |
| `charged` | No | Write what the receipt really cost, like `98.71 GBP`, or leave it blank. The next section has more. |

- The columns may be in any order, and their names in any case. None of these five may be there twice.
- Spaces around a column's name don't count, even no-break and zero-width ones (U+00A0 and U+200B). No other spelling is
  guessed at.
- Other columns are ignored. Standard error names each one that has a name, such as `charge` in place of `charged`. That
  changes neither the claim nor the exit code.
- A receipt has to have as many cells as the header. Blank rows are ignored.
- Save the file as UTF-8. A byte that isn't UTF-8 is shown as U+FFFD.
- A mistake in the file stops the run before any request. All the mistakes are listed with their lines, up to the first
  break in the CSV itself. If the header lacks a required column or repeats one of the five, the rows below it aren't
  read.

## Charges and their limit
The column `charged` is for what a receipt really cost, as on a card statement. Write a number as you would in `amount`,
then one space and a currency. A charge and its receipt's amount have to be both positive, both negative or both zero.

```text
date,amount,currency,description,charged
2026-12-03,18501,JPY,Hotel,98.71 GBP
2026-12-03,450000,VND,Dinner,18.00 USD
```

A line with a charge claims the charge. If that isn't in the claim's currency, it's converted at the receipt's date.

`--max-markup PERCENT` limits what a charge can claim. It takes a number from 0 to 100, written like an amount with at
most two decimal places, so `2.500` and `1e1` are refused.

The limit is the exact value of the receipt's own amount, at the rates that it would get with no charge, plus that
percentage of its size, rounded once. So at 2.5, a value of 100.00 has a limit of 102.50, and a refund's -100.00 has
-97.50. A charge that's greater is cut to the limit. With `--to GBP --max-markup 3` and made-up rates, that file gives:

```text
Line  Date        Description       Spent     Claimed  Status  Source
   2  2026-12-03  Hotel         18501 JPY   95.28 GBP  final   charged 98.71 GBP; cut to limit 95.28 GBP at Frankfurter 2026-12-03: 1 EUR = 160 JPY, 1 EUR = 0.8 GBP (via EUR)
   3  2026-12-03  Dinner       450000 VND   11.52 GBP  final   charged 18.00 USD at Frankfurter 2026-12-03: 1 EUR = 1.25 USD, 1 EUR = 0.8 GBP (via EUR); within limit 11.87 GBP at Currency Data 2026-12-03: 1 USD = 25000 VND, 1 USD = 0.64 GBP (via USD)
                  Total                    106.80 GBP  final

CUT: the limit takes 3.43 GBP off 1 charge.
```

- Without the option there's no limit, and a charged receipt's own currency needs no rate. A line with no charge never
  has a limit.
- The charge and the limit each choose their own provider and day. The line is incomplete if either has no rate or is too
  large, and gives the charge's reason if both fail. Otherwise it's provisional if either is, even within the limit.
- A cut changes neither the status nor the exit code.

## A last day for rates
Today's receipt is usually provisional, and the whole claim waits for it. `--rates-until DATE` names a last day for
rates, so that it needn't. Write the date like a receipt's. It may be in the future. On December 10, with made-up rates,
`--to GBP --rates-until 2026-12-08` gives this for that day's taxi:

```text
Line  Date        Description      Spent    Claimed  Status  Source
   2  2026-12-10  Taxi         16000 JPY  80.00 GBP  final   Frankfurter 2026-12-08: 1 EUR = 160 JPY, 1 EUR = 0.8 GBP (via EUR)
                  Total                   80.00 GBP  final

RATES: no day after 2026-12-08 is used.
```

- A receipt from after DATE is converted as if it were dated DATE, and so are its charge and its limit. Other receipts,
  and lines that need no conversion, don't change. No provider is asked about a later day.
- **`--max-gap` still counts from the receipt's own date.** So with the default of 4, that taxi can't use a rate from
  before December 6, and would have none with `--rates-until 2026-12-05`. Raise `--max-gap` to allow an older one.
- If DATE is before yesterday, a line is only provisional if a request failed, a day is missing or a rate that it needs
  is unusable.
- The RATES remark always comes first, and changes neither the status nor the exit code.

## Missing days and unusable rates
Frankfurter's rates are due from Monday to Friday, except on January 1, Good Friday, Easter Monday (Western), May 1,
December 25 and 26, and December 31 of 1999 and 2001. Currency Data's are due every day. A due day before yesterday is
*missing* if it was asked for and the reply has no usable rate for it in any currency. Standard error names it, and the
lines that it could change are provisional. The reply's other days are still used.

A rate is *unusable* unless it's a positive number of at most 18 decimal places that fits in 64 bits. A null is just no
quote. An unusable rate doesn't fail its request. Its day counts as missing for just the conversions that need that
currency, even if the day is recent or isn't due. Standard error names the provider, the currency and the days, if any
conversion needs that currency from that provider.

## When there's no rate
A line with no rate is incomplete, and gives the first of these reasons that applies:

| It says | When |
|-|-|
| `no rate, since --rates-until is earlier than --max-gap allows` | The receipt is dated more than the gap after that day, so there's no day that it may use. |
| `no rate, since a provider failed` | A day that the receipt may use is missing, has an unusable rate that it needs, or was in a request that failed. |
| `no rate without CURRENCY_DATA_KEY` | Currency Data would have been asked about such a day, but there's no key. |
| `no rate yet` | The receipt is dated yesterday or later, and so is any `--rates-until`. |
| `no rate is published from USD to EUR` | Neither provider has one for any day that the receipt may use. |

## Limits
- Write amounts and charges with no thousands comma. A row such as `2026-12-01,EUR,1,250.00` is refused if the description's column
  comes straight after the amount's, the amount is one to three digits with or without a sign, and the description is
  exactly three digits, with or without decimal places. Nothing else is suspected, so an amount that runs on into a
  column that's ignored is read short, if the row still has the right number of cells. So is a charge whose first digits
  fill a description that was left off: `2026-12-03,200000,JPY,1,050.00 GBP` is read as a charge of 50.00 GBP.
- A receipt takes one line, and so does the header. A line break (CR or LF) in any cell is a mistake, even in a column
  that's ignored. So a description of two lines is refused, since it can't always be told from two ditto marks (`"`).
- Refunds aren't matched with purchases. So with `--max-markup`, a purchase that was cut and then refunded in full comes
  to less than zero. Leave both out of the file.
- A repeated row is a second expense, with no warning.
- A revised rate goes unnoticed, since no run remembers another.

## What's proved
A test tries some cases, but a proof covers every set of receipts and rates. For an employee or an approver, the
proofs come to this:

- Every receipt that was read from the file gets a line in the claim.
- No receipt is converted at a rate from after its date, or at one that's older than `--max-gap` allows. If a conversion
  takes two rates, they come from one provider and one day.
- Each figure is worked out exactly and rounded once, and the total is exactly the sum of the lines.
- A line with a charge claims that charge, or its limit if that's lower. A cut never leaves it with less than it would
  claim with no charge.
- A line that's called final won't be given another final figure by a later run with the same options. This assumes that
  the providers send what they've published, and don't go back and change it.

Reading the file, talking to the providers and printing the claim are only tested, and nothing here can tell whether a
provider's rate is right. The rest of this section says exactly what's proved, and the next lists what's only tested.

### In detail
The proofs begin with the receipts that were read and the replies that were decoded, and end with the finished claim,
before it's laid out as text. They cover the runs that finish, and don't rule out a panic. A *figure* is the value of a
charge, a limit, or the amount of a receipt with no charge. It takes a *conversion* unless it's in the claim's currency
already. A conversion's *allowed days* are its receipt's date and the `--max-gap` days before it, apart from any after
`--rates-until`.

**Requests**
- Frankfurter is asked about each conversion's allowed days, from its first day in 1999 up to today. Currency Data is
  asked in the same way, but only for the conversions that Frankfurter left without a rate. With no key, those requests
  are planned but not sent.
- A charged receipt's own amount is only looked up if there's a limit. `--max-markup` doesn't change what's looked up for
  a file with no charges.
- No fewer requests could cover those days, not counting retries. Each begins and ends on one of them, though it may
  include other days in between. None reaches past `--rates-until`.

**Each line, and the total**
- Every receipt that was read gets a line. Finding them all in the file is only tested.
- No rate is from after its receipt's date or `--rates-until`, or more than the gap older than its receipt.
- A conversion uses the newest allowed day for which Frankfurter gave the rates that it needs. Only if there's none does
  it use Currency Data's newest.
- Both legs of a conversion are quotes from the one provider and day that it names.
- Each figure is exact, with the percentage added if it's a limit, and rounded once to the nearest smallest unit.
- A line has a limit just when it has a charge and there's a `--max-markup`. A charged line that's in the total claims
  its charge, or its limit if that's lower. A line with no charge claims its own amount.
- A line that's cut still claims at least what it would with no charge. A cut never turns an expense into a refund, nor
  a refund into an expense.
- The total is the sum of the lines, and the amount that's cut is the sum of what the cut lines lost.
- A line is only left out of the total if a conversion has no rate, or its result wouldn't fit in 64 bits. The claim is
  then incomplete. A conversion with no rate has the first reason in the table above that applies.

**`--rates-until DATE`,** compared with a run that has the same rates and no such option
- It changes no figure for a receipt dated DATE or earlier, and none that needs no conversion.
- A later receipt gets the value and source that it would if it were dated DATE, as long as that rate is within the gap
  of its own date. If not, it may get Currency Data's rate in place of Frankfurter's, or none.
- When it gets the same rate, it has the same status too. The exception is that it doesn't wait for a failed or missing
  day at Frankfurter that's too old for it.

**Final and provisional**
- A day is *settled* for a conversion if it's before yesterday, its request was answered, it isn't missing and no rate
  that the conversion needs from it is unusable. So yesterday is never settled, even if it was a weekend or a holiday.
- A conversion at Frankfurter is final just when all its allowed days after the rate's own are settled. One at Currency
  Data also needs the rate's own day to be settled, and all its allowed days at Frankfurter. A line in the total is final
  just when all its conversions are.
- So unless a request failed, a day is missing or a rate that it needs is unusable, no receipt from before yesterday is
  provisional, and none at all is if `--rates-until` is before yesterday.

**Unusable rates**
- Once a reply is decoded and its base and `amount` are accepted, it's refused just when it has two rates for a needed
  currency on a day that was asked for.
- A figure has the same value, source, status and reason whatever was sent for the currencies that it doesn't need. That
  compares runs that ask about the same days and currencies, in which the same requests fail and the same days are missing
  for everyone. That a final figure stays when the requests differ is below.

**If the providers can be relied on**

These rules assume that a reply gives just what its provider has published. The last two also assume that no rate is
added or revised after the end of the next day in UTC, and that Frankfurter never revises one. A due day that has no
usable rate may still come at any later time, and an unusable rate may be corrected at any time. The program can't check
these assumptions.
- No published rate that a conversion could use is lost or changed, unless its request failed or wasn't sent. The days
  that count as missing are just those described above.
- A final line stays. A later run with the same options never calls another figure or source final for that receipt,
  whatever else is in its file and whichever requests fail. If none fails, the line is final again.
- "No rate is published" is only said if neither provider has one for an allowed day, and no later run with the same
  options finds one.

## What's only tested
- Finding every receipt in the file, reading its charge, refusing a split amount or a line break and matching the
  columns' names are only tested. So are reading the options and each currency's decimal places.
- Taking today's date from the clock is only tested. If the clock is ahead, a provisional figure can be called final.
- Turning a range of days into an HTTP request, retrying it and not counting a good reply as failed are only tested. So
  is telling a request that failed from one that wasn't sent for lack of a key.
- Decoding a reply's JSON and checking its base and `amount` are only tested. So is telling which currency a name stands
  for, and whether a rate is usable.
- Each provider's base, first day and longest request are only tested, as is treating Frankfurter's rate as final once
  it's published. So are the days that are due, which depend on weekends, the holidays and the date of Easter.
- The printed text, the warnings and the exit codes are only tested. That includes which reason and currency an
  incomplete line names, how many lines each remark counts, and that no free text from a reply, such as the key, is
  printed.

The whole command runs against fake providers with injected faults, and again as simulated days pass.
test/against_model.py compares the built program with a model in exact fractions, on three files of 100,000 receipts
and some 1,400 smaller ones, with charges, limits, last days for rates, recent dates, missing days, unusable rates, failed
requests and no key. It checks each line's amount, status and source, the total, the remarks, the warnings, the exit code
and the days that were asked for.

None of those tests reaches the real providers.

## Changing the program
`stet test` runs the quick tests. A change is ready when `stet prove --thorough` and `stet test --thorough --scripts`
pass. NOTES.md has the rules that must always hold, and the finer points that aren't here.

A run starts in src/main.stet, and goes through these files in src/:

1. receipts.stet reads the file, and lookup.stet finds the amounts that need rates under the terms in terms.stet.
2. fetch.stet makes the requests that plan.stet chooses, and history.stet keeps what each provider gave.
3. pricing.stet turns each receipt into a line. Its rules and proofs are in pricing/.
4. statement.stet adds up the lines, and report.stet lays them out.

The tests of the whole command are in src/main.tests and src/end_to_end/.
