# Expenses in One Currency

Converts a file of foreign receipts to one currency at the rates of their dates, and shows the source of every figure.
Rates come from [Frankfurter](https://frankfurter.dev) in a few range requests, and from APILayer's Currency Data where
that leaves a gap. The providers are only told ranges of dates.

## Running it
Build it with `stet build`, which writes tmp/main. Then, with a file such as this trip.csv:

    date,amount,currency,description
    2026-12-05,18500,JPY,Hotel
    2026-12-09,450000,VND,Dinner
    2027-01-06,12.50,EUR,Taxi

`CURRENCY_DATA_KEY=your-key tmp/main trip.csv --to GBP` prints a claim like this one, from made-up rates on January 6:

    Line  Date        Description       Spent     Claimed  Status       Source
       2  2026-12-05  Hotel         18500 JPY   93.98 GBP  final        Frankfurter 2026-12-04: 1 EUR = 163.2 JPY, 1 EUR = 0.8291 GBP (via EUR)
       3  2026-12-09  Dinner       450000 VND   13.83 GBP  final        Currency Data 2026-12-09: 1 USD = 25410 VND, 1 USD = 0.7812 GBP (via USD)
       4  2027-01-06  Taxi          12.50 EUR   10.36 GBP  provisional  Frankfurter 2027-01-05: 1 EUR = 0.8291 GBP
                      Total                    118.17 GBP  provisional

    PROVISIONAL: 1 amount may change, since recent rates aren't settled. Run this again in a few days.

- `--max-gap DAYS` sets how much older than its receipt a rate may be, which is 4 days by default. A file named `-` is
  standard input.
- The key is only needed if there are gaps. `FRANKFURTER_URL` and `CURRENCY_DATA_URL` replace the providers' addresses.
- It exits with 0 if every figure is final, 3 if some are provisional, 1 if a receipt couldn't be converted, and 2 if it
  made no claim, as after a mistake in the file or the options.

## What's proved
For any receipts, and any rates that were read from the providers:
- No rate is from after its receipt's date, or older than the gap. A provider's newest usable day is the one chosen.
- Both legs of a conversion are quotes from the one provider and day that the line names. The second provider's are only
  used if the first gave none that would do.
- Each amount is the exact conversion, rounded once to the nearest smallest unit, and the total is the sum of those.
- Every receipt gets a line. It's only left out of the total if it has no usable rate or its amount wouldn't fit in
  64 bits, and the claim's status is then incomplete.
- A final figure is the same in a later run, provided that the providers answer, publish by the end of the next day and
  don't revise their rates.
- The planned requests cover every day that the given dates could use, and each starts on a needed day that's too far
  from the last one's start to share a request, so no plan is shorter.

## What's only tested
Reading the file and the replies, each currency's decimal places, passing the right dates to the planner, making the
requests and recording their failures, the printed text and the exit codes. The whole command runs against fake
providers with injected faults, and test/against_model.py compares 100,000 lines of the built program's with a model in
exact fractions. Nothing has been run against the real providers.
