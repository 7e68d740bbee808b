# Notes

## Open questions about the spec
- **Which providers?** The spec names none. The first is Frankfurter (the European Central Bank's rates, with no key),
  and the second is APILayer's Currency Data (many more currencies, with a key). They were written from memory of their
  public APIs, with no network, so try each once before relying on it.
- **What is a gap?** Here it's a receipt for which the first provider has no rate within the allowed days. So a Saturday
  receipt takes the first provider's Friday rate, even if the second has one for Saturday. That needs fewer requests.
- **How long is the allowed gap?** 4 calendar days unless `--max-gap` says otherwise, which covers Easter's closing.
- **What is provisional?** A figure that a later run could change, because a rate may not be published yet or because a
  request failed. A provider that publishes more than a day late, or revises a rate, isn't noticed.

## Rules that must always hold
1. A receipt never uses a rate from after its date, or one that's older than the allowed gap.
2. Both legs of an indirect conversion come from one provider and one day, and the claim shows that provider, that day
   and those rates.
3. Each line is the exact conversion at the rates shown, rounded once to the nearest smallest unit.
4. The total equals the sum of the rounded lines exactly.
5. No receipt is dropped or guessed at. One with no usable rate is shown, and the claim says that it's incomplete.
6. A figure that a later run could change is marked provisional.
7. Each provider gets as few requests as can cover the days needed, and the second is only asked about gaps.

## Other rules
