# Reviews

Each review describes the program at the commit that it names. Both bugs below have since been fixed, and the owner has
decided all twelve points. README.md and NOTES.md say what holds today.

## 2027-01-07, at 428f6ed
One bug was found, in reading the file. None was found in the rates, the arithmetic or the statuses.

I ran the built program against fake providers, and tried:
- Files: a byte-order mark, each line ending, UTF-16, control characters, odd amounts and dates, every three-letter
  currency, ditto marks in several columns, a file cut short or given twice, links, pipes and a full disk.
- Options: `--rates-until` on each day around today and the gap, on a Sunday and in the years 0 and 9999, the largest
  gap, and limits on refunds, zeros and the largest amounts.
- Providers: stalls, refusals, redirects, `Retry-After`, dropped connections, garbled replies, odd rates, missing days
  and years of full-size replies. The key was never printed, wherever a reply quoted it.
- Size: 200,000 receipts from ten years took 0.7 s, or 1.7 s with `--max-gap 365`. All of 100,000 mistakes were listed.

The real providers weren't tried, as there's no network here.

### Bug: ditto marks drop a good receipt that follows a description of two lines
Run this with `--to GBP`. It needs no provider.

    date,description,amount,currency,project
    2026-12-01,Taxi,50,GBP,Berlin
    2026-12-02,"Hotel
    two nights",100,GBP,"
    2026-12-03,Train,200,GBP,"

- **The right answer** is to refuse the file with exit code 2, as it does when "Hotel two nights" is on one line, or else
  to claim 350.00 GBP, as it does with `Berlin` in place of the two ditto marks. Rule 5 in NOTES.md says that no receipt
  is dropped, and a quoted cell may have several lines. README.md's exception is for a hidden receipt that has a mistake
  of its own, and the train has none.
- **The program** prints the taxi and the hotel, and `Total 150.00 GBP final`, with exit code 0 and nothing on standard
  error. The train appears nowhere.

### For the owner to decide
README.md or NOTES.md allows each of these, so they aren't counted as bugs. Each was tried, and could hurt a user.

1. **With `--rates-until`, a later receipt isn't always converted as if it were dated DATE.** This is the open question in
   NOTES.md. Take 16000 JPY with `--to GBP --rates-until 2026-12-06`, a Sunday. Frankfurter has JPY at 160 and GBP at 0.8,
   and Currency Data has 100 and 0.64. The ticket would give 80.00 GBP for each date below, and so does `--max-gap 10`.

   | Dated | With the default gap |
   |-|-|
   | December 6 or 8 | 80.00 GBP, final, from Frankfurter's Friday |
   | December 9 or 10 | 102.40 GBP, final, from Currency Data's Sunday. With no key, it's incomplete. |
   | December 11 | Incomplete, since `--rates-until` is earlier than `--max-gap` allows |

   So closing a month on November 30 leaves out a foreign receipt from December 5, and the provider can change before
   that. Should the gap count from DATE for such receipts?
2. **A comma in a number can still give a wrong figure that's final,** with exit code 0, if the row is also one cell
   short. The first of these is in the column order that README.md shows. Should any be refused?

   | Header | Row | Read as |
   |-|-|-|
   | `date,amount,currency,description,charged` | `2026-12-03,200000,JPY,1,050.00 GBP` | a charge of 50.00 GBP |
   | `date,currency,description,amount` | `2026-12-03,EUR,1,250.00` | 250.00 EUR |
   | `date,currency,amount,note` | `2026-12-03,EUR,1,250.00` | 1.00 EUR |
   | `date,currency,amount,description` | `2026-12-03,EUR,12,50` | 12.00 EUR |

3. **A column named `charge`, in place of `charged`, is ignored with no warning.** 100 EUR that cost `90 GBP` is then a
   final 80.00 GBP. Should the ignored columns be named on standard error?
4. **A receipt that has a mistake is lost between ditto marks.** `2026-12-02,100,GBP,"` and then `,200,GBP,"`, with its
   date left blank, make a final claim for 100.00 GBP.
5. **A repeated row is claimed twice,** with no warning.
6. **One bad rate fails its whole request.** With LAK at 0 on November 1, a day that no receipt could use, one LAK receipt
   and two VND receipts were all incomplete. Running again won't help unless the provider mends it.
7. **A day that has only some of its currencies counts as finished.** When Frankfurter's Friday had USD but no GBP, 100
   EUR was final at Thursday's rate. If GBP came later, the figure would change, as it would after a revised rate.

## 2027-01-07, second review, at e7a3a3e
The code is the same as in the review above, so its bug is still open. I found a worse form of that bug, and no other.

I ran the built program against fake providers, and tried:
- Files: 12,000 generated ones with ditto marks and stray quotation marks, in random orders of columns. Three gave a wrong
  claim, and each of those had a cell of two lines. Also a row for the total, two files joined with no line ending, the
  program's own output, invisible characters, other scripts, and a description of 32,000 characters among 20,000 receipts.
- Surroundings: time zones, signals while it reads or waits, closed and non-blocking standard streams, options that are
  repeated or come before the file, odd addresses, and keys that are empty or have spaces or line endings.
- Replies: gzip, whole and cut short, chunks, HTTP/1.0, a byte-order mark, exponents, a year of indented JSON, refusals in
  other shapes, and 105 requests that each fail twice. With both providers stalled, a year's receipts took 90 s.

The real providers weren't tried, as there's no network here.

### Bug: ditto marks can join one receipt's amount to another's currency or date
Here the description of two lines is in the *second* row with a ditto mark, where the review above has it in the first.
Run this with `--to GBP`, where Frankfurter has JPY at 160 and GBP at 0.8.

    date,amount,project,description,currency
    2026-12-01,50,Berlin,Taxi,GBP
    2026-12-02,16000,",Train,JPY
    2026-12-03,100,","Hotel
    two nights",GBP

- **The right answer** is to refuse the file with exit code 2, as it does when "Hotel two nights" is on one line, or else
  to claim 230.00 GBP, as it does with `Berlin` in place of the two ditto marks. Rule 5 in NOTES.md says that no receipt
  is dropped or guessed at. README.md's exception doesn't apply, since no receipt has a mistake of its own.
- **The program** prints the taxi, then the hotel as `16000.00 GBP` on 2026-12-02, and `Total 16050.00 GBP final`. The
  exit code is 0, with nothing on standard error and no request. The train's yen are claimed as pounds, and the hotel's
  100 appears nowhere.

The order of the columns decides what's mixed up. Both of these are final too, with exit code 0, and should be 350.00 GBP
or refused. Each has the same taxi, and a train for 200 GBP on December 2. JPY is at 128 on December 4.

| Header | The hotel | What's claimed |
|-|-|-|
| `date,project,description,amount,currency` | 16000 JPY on December 4 | 130.00 GBP. The train is lost, and the hotel gets its date and that day's rate. |
| `project,date,description,amount,currency` | 100 GBP on December 3 | 150.00 GBP. The train is lost. |

### For the owner to decide
README.md, NOTES.md or a test allows each of these, so they aren't counted as bugs. The numbers go on from the list above.

8. **A purchase that's refunded in full can cost the employee money.** Take 100 EUR charged `90 GBP`, and -100 EUR charged
   `-90 GBP` on the same day, with `--max-markup 3` and GBP at 0.8. The charge is cut to 82.40 and the refund counts in
   full, so the total is a final -7.60 GBP, though the card paid nothing. Should the two cancel?
9. **A header that looks just like `charged` can be ignored,** as in 3. With a no-break or zero-width space after the
   word, 100 EUR that cost `90 GBP` is a final 80.00 GBP, with no warning. With an ordinary space it's 90.00 GBP.
10. **A line break or tab in a description is printed as U+FFFD,** as in `Hotel�two nights`, and CR LF as two of them.
    That keeps the table whole, but NOTES.md only gives that mark for a byte that isn't UTF-8. Should it be a space?
11. **A good rate with many digits fails its whole request,** as a bad one does in 6. With BTC sent as
    `1.0324567890123456e-05`, which is how a float is often printed, a BTC receipt and a VND receipt were both incomplete.
12. **A withdrawn currency gets two decimal places,** even if it had none. `10.50` ITL is accepted, and `--to ITL` claims
    1650.12 ITL for a dollar. Only a very old claim would meet this.
