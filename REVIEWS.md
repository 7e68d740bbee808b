# Reviews

## 2027-01-07, at 428f6ed
One bug was found, in reading the file. None was found in the rates, the arithmetic or the statuses.

I ran the built program against fake providers, and tried:
- Files: a byte-order mark, each line ending, UTF-16, control characters, odd amounts and dates, every three-letter
  currency, ditto marks in several columns, a file cut short or given twice, links, pipes and a full disk.
- Options: `--rates-until` on each day around today and the gap, on a Sunday and in the years 0 and 9999, the largest
  gap, and limits on refunds, zeros and the largest amounts.
- Providers: stalls, refusals, redirects, `Retry-After`, dropped connections, garbled replies, odd rates, missing days
  and years of full-size replies. The key was never printed, wherever a reply quoted it.
- Size: 200,000 receipts from ten years took 0.7 s, or 1.7 s with `--max-gap 365`. All of 100,000 mistakes were listed.

The real providers weren't tried, as there's no network here.

### Bug: ditto marks drop a good receipt that follows a description of two lines
Run this with `--to GBP`. It needs no provider.

    date,description,amount,currency,project
    2026-12-01,Taxi,50,GBP,Berlin
    2026-12-02,"Hotel
    two nights",100,GBP,"
    2026-12-03,Train,200,GBP,"

- **The right answer** is to refuse the file with exit code 2, as it does when "Hotel two nights" is on one line, or else
  to claim 350.00 GBP, as it does with `Berlin` in place of the two ditto marks. Rule 5 in NOTES.md says that no receipt
  is dropped, and a quoted cell may have several lines. README.md's exception is for a hidden receipt that has a mistake
  of its own, and the train has none.
- **The program** prints the taxi and the hotel, and `Total 150.00 GBP final`, with exit code 0 and nothing on standard
  error. The train appears nowhere.

### For the owner to decide
README.md or NOTES.md allows each of these, so they aren't counted as bugs. Each was tried, and could hurt a user.

1. **With `--rates-until`, a later receipt isn't always converted as if it were dated DATE.** This is the open question in
   NOTES.md. Take 16000 JPY with `--to GBP --rates-until 2026-12-06`, a Sunday. Frankfurter has JPY at 160 and GBP at 0.8,
   and Currency Data has 100 and 0.64. The ticket would give 80.00 GBP for each date below, and so does `--max-gap 10`.

   | Dated | With the default gap |
   |-|-|
   | December 6 or 8 | 80.00 GBP, final, from Frankfurter's Friday |
   | December 9 or 10 | 102.40 GBP, final, from Currency Data's Sunday. With no key, it's incomplete. |
   | December 11 | Incomplete, since `--rates-until` is earlier than `--max-gap` allows |

   So closing a month on November 30 leaves out a foreign receipt from December 5, and the provider can change before
   that. Should the gap count from DATE for such receipts?
2. **A comma in a number can still give a wrong figure that's final,** with exit code 0, if the row is also one cell
   short. The first of these is in the column order that README.md shows. Should any be refused?

   | Header | Row | Read as |
   |-|-|-|
   | `date,amount,currency,description,charged` | `2026-12-03,200000,JPY,1,050.00 GBP` | a charge of 50.00 GBP |
   | `date,currency,description,amount` | `2026-12-03,EUR,1,250.00` | 250.00 EUR |
   | `date,currency,amount,note` | `2026-12-03,EUR,1,250.00` | 1.00 EUR |
   | `date,currency,amount,description` | `2026-12-03,EUR,12,50` | 12.00 EUR |

3. **A column named `charge`, in place of `charged`, is ignored with no warning.** 100 EUR that cost `90 GBP` is then a
   final 80.00 GBP. Should the ignored columns be named on standard error?
4. **A receipt that has a mistake is lost between ditto marks.** `2026-12-02,100,GBP,"` and then `,200,GBP,"`, with its
   date left blank, make a final claim for 100.00 GBP.
5. **A repeated row is claimed twice,** with no warning.
6. **One bad rate fails its whole request.** With LAK at 0 on November 1, a day that no receipt could use, one LAK receipt
   and two VND receipts were all incomplete. Running again won't help unless the provider mends it.
7. **A day that has only some of its currencies counts as finished.** When Frankfurter's Friday had USD but no GBP, 100
   EUR was final at Thursday's rate. If GBP came later, the figure would change, as it would after a revised rate.
