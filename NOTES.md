# Notes

## Open questions about the spec

Should the months that had use also stand in when the only sure months had none? A supply with no
estimate is used in January, stocked but unused in February, runs out in March and is empty since.
February is its one sure month, so April to December are forecast at zero. For now that stands, and
`months_forecast_at_zero` shows it.

## Rules that must always hold

1. Nothing comes by sea beyond what we're projected to use before it expires, using the soonest to
   expire first.
2. Goods that must not freeze never exceed the heated space, in any month of an order. Stock on
   hand, the ship's load and each flight all count.
3. Sea and air quantities are whole cases, and with our stock they cover every month's projected
   need. Expired goods cover nothing.
4. The heated space goes to the goods that save the most freight. No rival that keeps these rules and
   has the same reserves is cheaper than an order by more than its `freight_above_best_at_most`.
   That's 0 just when `is_best_use_of_space` is true, and never more than room to spare would save.
5. The books match the shelf: no unit is taken twice, and a request that's sent again counts once.
6. Only our own people see or change the records, and only a manager changes the supplies, the
   station's settings or the accounts. An account has at most one token that works, and one that has
   been ended opens nothing.
7. No forecast is lower than it would be from all of the months of history, or with the doubtful ones
   left out, unless the supply is discontinued.
8. After any month's deliveries, each supply would last through that month and the reserve that the
   order states, even if nothing more came.
9. Asking for a reserve never gets an order refused, and never breaks rule 1 or 2.
10. With no reserve, every figure is what it would be if there were no such setting.
11. A supply goes by sea in whole crates or not at all.
12. With every supply at one case to the crate, every figure is what it would be if there were no
    such setting.

## Other rules

Records

- Today is the date in UTC. A record may be dated up to tomorrow, for stations east of Greenwich.
- `expires_on` is a lot's last good day. It's used or lost from its receipt through that day, and
  written off from that day on. A receipt needs the date if its supply has a shelf life.
- A shelf life is the days that goods last once they've reached the station, that day included. A
  lot with no date, from before its supply was given one, lasts that long from its receipt.
- A removal takes its lots when it's recorded, so enter old records in order of date. An earlier
  one is refused if later ones have emptied the lots that it needs, until those are undone.
- A receipt can't be undone while a removal has come out of it.
- An emergency flight is a receipt like any other, and doesn't count as use.

Accounts

- A request whose transaction has begun when its token is ended may finish, as if it had come first.

The forecast

- A calendar month's need is its average use over the last 36 whole months, rounded up. Expired and
  lost stock isn't use.
- History starts with the first whole month of stock, or the month of the first use if that's later.
- If no month of its history has any use, a supply is forecast as if it had never been used, and its
  `basis` is `estimate` or `nothing`.
- A calendar month with no history gets the estimate, or else the average of the other months,
  or else zero.
- That's worked out twice, with and without the doubtful months, and each calendar month takes the
  larger figure. `basis` counts the doubtful months too.
- If there's no estimate and every month is doubtful, no calendar month gets less than the average of
  the months that had any use, rounded up.
- A month is doubtful if it has the first recorded use, or a day with no lot on the shelf. A lot is
  there from its receipt through its last good day or the day that its last unit was removed,
  whichever is sooner. That goes by the records' own dates, as they stand after any undoing.
- A month's need is spread evenly over its days, even where today or a ship cuts the month. Today's
  share is taken to be still to come.
- A discontinued supply has no need, but its stock still takes heated space.

The reserve

- A supply asks for its own `reserve_weeks`, even if that's 0, or else for the station's. The
  station's can't be cleared, so a null for it gets 400.
- A flight brings the fewest whole cases with which, if nothing more came, no day would run short
  through its month and the reserve after it. A month is an entry of the order's calendar. So a
  flight before the ship doesn't count on the ship, and the last reserve runs past the following one.
- Flights are never earlier than that needs, even where an earlier one would spare another.
- A supply gets at most its shelf life less 31 days, rounded down to whole weeks.
- If the goods that must not freeze don't fit in every month with nothing on the ship, the station's
  figure is lowered for them a week at a time, down to 0. Then their own figures are held to 12
  weeks, 11, and so on. The first step that fits holds for the whole order, and cuts even a supply
  that takes no room. If none fits, the outlook gives them no reserve. The settings never change.
- A reserve moves flights earlier, so in rare cases an order fits with one and is refused without.
- `reserve_limited_by` is there if a supply gets less than it asked for. It's `heated_space` if it
  gets less than its shelf life allows too, and else `shelf_life`.
- Reserves are settled first, and the ship gets the heated space that they leave. The least freight,
  `sea_limited_by` and `freight_saved` compare orders with the same reserves. `units_needed_in_year`
  is use alone.
- The outlook's flights are the order's flights before the ship. Its `runs_out_on` is the first day
  before the ship's whose need today's stock alone can't meet.

The order

- It runs from today to the day before the following ship, so it includes flights before the ship.
  Once the ship's day has passed, there's no order or outlook until the next one is set.
- The reserve is its only safety margin against a late ship or a bad winter.
- If the goods that must not freeze don't fit with nothing on the ship, however far their reserves
  are cut, it's refused, and says how much space it would take with no reserve.
- A slow mover is flown if only part of a crate would be used before it expires, even though
  shipping it would be cheaper.
- A supply doesn't go by sea if one crate is more than twice the cases that would be flown from the
  ship's day on with nothing on the ship. Those include the flights for the reserve that it gets.
- Crates are unpacked when they land. Flights, freight, heated space and stock go by the case or the
  unit, and crates don't change the reserves or the outlook.
- There's at most one flight a month, on its first day, and one more on the ship's day. The first is
  today. A flight costs its cases' freight, and has no limit on its load.
- Of the whole crates by sea that would be used in time and fit, it takes those with the least
  freight in all, which may round a supply up or down. Its last crate may be finished after the
  following ship, if it's still good then, and takes heated space meanwhile.
- Stock that expires on the same day as the ship's goods is used before them.
- A supply's crates go by sea only if they cost less than any fewer of them would. So a crate stays
  off in a tie, or if it would only push old stock past its date, or only make room for another
  supply. A case that spares two flights may go even if its sea freight is more than its air freight.
- `sea_limited_by` says why a supply has flights after the ship. It's `crate_size` if the crate is
  too large to go at all. Otherwise it's `heated_space` if more crates would save freight but there's
  no room. Otherwise it's `expiry` if a case is cheaper by sea and one more crate wouldn't be used in
  time, whatever that crate would cost. Else it's `sea_freight`.
- Heated space is counted in whole cases of each supply, just after each delivery. Stock that has
  expired by then is taken to have been thrown out.
- An order doesn't count earlier saved ones. Goods count once their receipt is recorded.

Limits

- 2,000 supplies, and 100 lots of each with anything left. Undoing a removal is refused if it would
  reopen more.
- A million units in a case, in a record, or in one month's use of a supply.
- A shelf life of 31 to 3,660 days, since flights are monthly.
- A reserve of 0 to 13 weeks.
- A crate of 1 to 1,000 cases.
- A case of up to 10,000 litres, with freight of up to 100,000, and a million litres of heated space.
- The ship comes within two years, and the following one within two years of that.
