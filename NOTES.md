# Notes

## Open questions about the spec
None.

## Rules that must always hold
1. A receipt never uses a rate from after its date or after `--rates-until`, or one that's older than the allowed gap,
   which always counts from its own date. No provider is asked about a day after `--rates-until`.
2. Both legs of an indirect conversion come from one provider and one day, and the claim shows that provider, that day
   and those rates.
3. Each converted figure is exact at the rates shown, and rounded once to the nearest smallest unit. A limit has its
   percentage added before that.
4. The total equals the sum of the rounded lines exactly.
5. No receipt is dropped or guessed at. If a claim is made, each line of the file after the header is either a blank row
   or exactly one receipt in it. A receipt with no rate is shown, and the claim says that it's incomplete.
6. A figure that a later run could change is marked provisional. So none is final while it could be changed by a due day
   that's missing, or by correcting an unusable rate, even one for a weekend or a holiday. A final line, charged or not,
   stays as it is in a later run with the same options.
7. Each provider gets as few requests as can cover the days needed, and the second is only asked about gaps. With no
   limit, a charged receipt's own currency needs no rates.
8. The key is never printed.
9. The reason given for having no rate is true.
10. A line that's in the total claims its charge, or its limit if that's lower. With no charge, it claims its own amount
    and has no limit, so `--max-markup` changes neither the claim nor the requests for a file with no charges.
11. If `--rates-until` is before yesterday, a line is only provisional if a request failed, a day is missing or a rate
    that it needs is unusable.
12. No line is left out or made provisional by an unusable rate for a currency that it doesn't need.

## Other rules
- Ignored columns are named as they were written, one to a line, before any other warning. A name that's only
  whitespace, of any kind, is no name. None is named if the file has a mistake.
- Each tab in a description is printed as one space, and any other control character as U+FFFD.
- A line break in a cell is a mistake even in a blank row, and is the only one listed for a receipt's row. If the CSV
  breaks on a later line of that row, both are listed. A quotation mark that's never closed, or a lone CR outside
  quotation marks, is a break in the CSV.
- Spaces and quotation marks around the two cells don't keep an amount from being suspected of a split (see README.md).
- A converted figure is too large if it doesn't fit in 64 bits, which for a limit is judged with the percentage added. A
  limit that needs no conversion is never too large.
- The PROVISIONAL sentences count a line once, under a failed request if either of its conversions would be counted
  there by itself. An incomplete line isn't counted there or in the CUT remark, but a provisional one that's cut is in both.
- If Currency Data stands in for a recent receipt and lacks a newer day, that conversion has both causes. It's counted
  under recent rates, since running again in a few days serves for both.
- A request covers up to 90 days at Frankfurter and 365 at Currency Data, and is tried up to three times, for 15 s each.
  One that fails is reported on standard error, and the run goes on.
- A missing day (see README.md) counts as one whose request failed, in the PROVISIONAL sentence too. It isn't asked for
  again. Standard error names each one, a month to a line, even if it can't change any figure.
- A provider that can't be reached has failed. With no key, nothing is sent to Currency Data, so it hasn't failed,
  though standard error names the days that it would have been asked about.
- A day sent as `[]` has no rates, like `{}`. Any other list fails its request.
- A reply counts as failed if its rates are for another base, or for an `amount` of the base other than 1. Two rates for
  a needed currency on one day (see README.md) fail it even if one or both are unusable.
- At Currency Data, the needed currencies are just the claim's and those of the gaps. A provider's own base needs no
  rate, so an unusable one for it is ignored. Standard error names any other needed currency's unusable rates, a month to
  a line, on each day that was asked for, even if they can't change any figure.
