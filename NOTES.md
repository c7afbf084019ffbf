# Notes

## Rules that must always hold

1. Nothing comes by sea beyond what we're projected to use before it expires, using the soonest to
   expire first, even where shipping it would be cheaper.
2. Goods that must not freeze never exceed the heated space, in any month of an order. Stock on
   hand, the ship's load and each flight all count, and so do the reserves.
3. Flights bring whole cases, and the ship whole crates. After any month's deliveries, each supply
   would last through that month's projected need and the reserve that the order states, even if
   nothing more came. Expired goods cover nothing.
4. The heated space goes to the goods that save the most freight. No rival that keeps these rules and
   has the same reserves is cheaper than an order by more than its `freight_above_best_at_most`.
   That's 0 just when `is_best_use_of_space` is true, and never more than room to spare would save.
5. Asking for a reserve never gets an order refused.
6. No forecast is lower than it would be from all of the months of history, or with the doubtful ones
   left out, unless the supply is discontinued.
7. The books match the shelf: no unit is taken twice, and a request that's sent again counts once.
8. Only our own people see or change the records, and only a manager changes the supplies, the
   station's settings or the accounts. An account has at most one token that works, and one that has
   been ended opens nothing.

## Other rules

These are the ones that neither SPEC.md nor README.md gives.

### Records

- Today is the date in UTC. A record may be dated up to tomorrow, for stations east of Greenwich.
- `expires_on` is a lot's last good day. It's used or lost from its receipt through that day, and
  written off from that day on. A receipt needs the date if its supply has a shelf life.
- A shelf life includes the day on which the goods reach the station. A lot with no date, from before
  its supply was given one, lasts that long from its receipt.
- A removal takes its lots when it's recorded, so enter old records in order of date. An earlier
  one is refused if later ones have emptied the lots that it needs, until those are undone.
- A receipt can't be undone while a removal has come out of it.
- An emergency flight is a receipt like any other, and doesn't count as use.

### Accounts

- A request whose transaction has begun when its token is ended may finish, as if it had come first.

### The forecast

- A calendar month's need is its average use over the last 36 whole months. Every average is rounded
  up. Expired and lost stock isn't use.
- History starts with the first whole month of stock, or the month of the first use if that's later.
- If no month of its history has any use, a supply is forecast as if it had never been used, and its
  `basis` is `estimate` or `nothing`.
- A calendar month with no history gets the estimate, or else the average of the other months,
  or else zero.
- That's worked out twice, with and without the doubtful months, and each calendar month takes the
  larger figure. `basis` counts the doubtful months too.
- A supply is out of stock on a day with no lot on the shelf. A lot is there from its receipt through
  its last good day or the day that its last unit was removed, whichever is sooner. That goes by the
  records' own dates, as they stand after any undoing.
- A month's need is spread evenly over its days, even where today or a ship cuts the month. Today's
  share is taken to be still to come.
- A discontinued supply has no need, but its stock still takes heated space.

### The reserve

- The station's `reserve_weeks` can't be cleared, so a null for it gets 400.
- A reserve follows each entry of the order's calendar. So a flight before the ship doesn't count on
  the ship, and the last reserve runs past the following one.
- Whether the reserves fit the heated space is judged with nothing on the ship. The station's figure
  is lowered a week at a time, down to 0, and then supplies' own figures are held to 12 weeks, 11,
  and so on. The first step that fits holds for the whole order, and cuts even a supply that takes no
  room. If none fits, the outlook gives the goods that must not freeze no reserve. The settings never
  change.
- A reserve moves flights earlier, so in rare cases an order fits with one and is refused without.
- If both limits cut a reserve, `reserve_limited_by` is `heated_space` only if the supply gets less
  than its shelf life allows.
- The least freight, `sea_limited_by` and `freight_saved` compare orders with the same reserves. The
  flights that a crate's size is measured against include those for the reserve that the supply gets.
  `units_needed_in_year` is use alone.

### The order

- It runs from today to the day before the following ship, so it includes flights before the ship,
  and those are the outlook's flights too. Once the ship's day has passed, there's no order or
  outlook until the next one is set.
- It's refused if the goods that must not freeze don't fit with nothing on the ship, however far
  their reserves are cut. The refusal says how much space it would take with no reserve.
- There's at most one flight a month, on its first day, and one more on the ship's day. The first is
  today. A flight costs its cases' freight, and has no limit on its load.
- Flights are never earlier than rule 3 needs, even where an earlier one would spare another.
- Crates are unpacked when they land, so they don't change the reserves or the outlook. Heated space
  is counted in whole cases of each supply, just after each delivery.
- Stock that expires on the same day as the ship's goods is used before them.
- A supply's crates go by sea only if they cost less than any fewer of them would. So a crate stays
  off if it would only push old stock past its date, or only make room for another supply. A case
  that spares two flights may go even if its sea freight is more than its air freight.
- An order doesn't count earlier saved ones. Goods count once their receipt is recorded.

### Limits

- 2,000 supplies, and 100 lots of each with anything left. Undoing a removal is refused if it would
  reopen more.
- A million units in a case, in a record, or in one month's use of a supply.
- A shelf life of 31 to 3,660 days, since flights are monthly.
- A case of up to 10,000 litres, with freight of up to 100,000, and a million litres of heated space.
- The ship comes within two years, and the following one within two years of that.
