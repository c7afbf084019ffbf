# Reviews

## 2027-01-09, after crates

No bug found.

Tried, against the running server:

- About 10,500 drawn stations of up to four supplies, with crates, reserves, seasons, tight heated
  space and old stock that outlasts the ship's goods. A separate day-by-day model, given the server's
  forecasts, agreed on every flight, litre, reserve, reason and refusal, and found no cheaper order.
- 14,400 orders with extreme figures and up to 150 supplies. None failed or took over 0.3 s.
- 2,000 heated supplies with 99 open lots and 160 removals each, over four years: 1 to 2.3 s an order.
- The ticket's cases 1 to 5, bad crate sizes, odd names, mistyped fields and the calendar's ends.
- Strangers, a nurse on managers' routes, an ended token, repeats, 16 callers taking the same stock
  while orders were saved, and a restart.

### For the owner to decide

Each of these keeps the rules in NOTES.md, but could hurt. The worst is first. Unless it says
otherwise, today is 2027-01-09, the ship comes today, and a case has 10 units and 15 litres and costs
9 by sea and 140 by air.

1. **A new supply that ran out is forecast at zero, with no warning.** It has no estimate. 200 came on
   2026-01-01, 100 were used on January 15 and 100 on February 20, and the shelf has been empty since.
   The forecast is 100 for January and February and 0 for the other ten months, so 20 cases are
   ordered. The same use in November and December, with no empty months after, orders 120. Every month
   is doubtful, so nothing stands in, and `basis` is `history`, which nobody is told to look at.
   README.md said that an empty month can't lower a forecast, and I've corrected that. Should such a
   supply be flagged, or forecast from the months that had use?
2. **A crate can make stock on hand expire, and the order doesn't say so.** The shelf life is 365
   days, the estimate is 30 a month, a crate is 36 cases, and 180 units on hand expire on 2028-01-09.
   The order ships the crate. Its goods expire a day sooner and so are used first, and 179 of the 180
   expire, which only the outlook shows, once the crate has come. With nothing shipped, all 180 would
   be used. If they expire on 2028-01-08 instead, the crate stays off for `expiry`, and 18 cases are
   flown. The crate saves 2,196 in freight, but the goods' price isn't counted. Should it go, and
   should an order show what will expire?
3. **An order that isn't sure to be the best may be some way off.** I drew 120 heated supplies in
   crates of 1 to 12, most with a winter peak, and gave them little more space than flying needs. The
   order's freight was 931,657, with `is_best_use_of_space: false`. Another that fits costs 927,020,
   and so saves 3% more. With more space the loss was 2%, and in 34 other trials it was 0.5% at most.
   Is that close enough? The order doesn't say how far off it may be.
4. **One case too many today means no order for anything.** There are 150 heated litres, the ship
   comes on 2027-08-01, and 101 units that must not freeze are on hand, of which 30 are used a month.
   The order gets 409 for today's 165 litres, so there's none for the goods that may freeze either.
   Should space that's short only before the ship be a warning?
5. **Expired stock that's still in the store takes no room.** There are 150 heated litres, and 10
   expired cases haven't been written off. The order ships 10 more cases today, and says 150 litres.
   Should it say that it counts on their being thrown out?
