# Reviews

The bug and questions 1, 3, 6 and 7 below have since been dealt with. The owner settled the other
questions as the program stands, and README.md gives them as limits.

## 2027-01-09, after crates

No bug found.

Tried, against the running server:

- About 10,500 drawn stations of up to four supplies, with crates, reserves, seasons, tight heated
  space and old stock that outlasts the ship's goods. A separate day-by-day model, given the server's
  forecasts, agreed on every flight, litre, reserve, reason and refusal, and found no cheaper order.
- 14,400 orders with extreme figures and up to 150 supplies. None failed or took over 0.3 s.
- 2,000 heated supplies with 99 open lots and 160 removals each, over four years: 1 to 2.3 s an order.
- The ticket's cases 1 to 5, bad crate sizes, odd names, mistyped fields and the calendar's ends.
- Strangers, a nurse on managers' routes, an ended token, repeats, 16 callers taking the same stock
  while orders were saved, and a restart.

### For the owner to decide

Each of these keeps the rules in NOTES.md, but could hurt. The worst is first. Unless it says
otherwise, today is 2027-01-09, the ship comes today, and a case has 10 units and 15 litres and costs
9 by sea and 140 by air.

1. **A new supply that ran out is forecast at zero, with no warning.** It has no estimate. 200 came on
   2026-01-01, 100 were used on January 15 and 100 on February 20, and the shelf has been empty since.
   The forecast is 100 for January and February and 0 for the other ten months, so 20 cases are
   ordered. The same use in November and December, with no empty months after, orders 120. Every month
   is doubtful, so nothing stands in, and `basis` is `history`, which nobody is told to look at.
   README.md said that an empty month can't lower a forecast, and I've corrected that. Should such a
   supply be flagged, or forecast from the months that had use?
2. **A crate can make stock on hand expire, and the order doesn't say so.** The shelf life is 365
   days, the estimate is 30 a month, a crate is 36 cases, and 180 units on hand expire on 2028-01-09.
   The order ships the crate. Its goods expire a day sooner and so are used first, and 179 of the 180
   expire, which only the outlook shows, once the crate has come. With nothing shipped, all 180 would
   be used. If they expire on 2028-01-08 instead, the crate stays off for `expiry`, and 18 cases are
   flown. The crate saves 2,196 in freight, but the goods' price isn't counted. Should it go, and
   should an order show what will expire?
3. **An order that isn't sure to be the best may be some way off.** I drew 120 heated supplies in
   crates of 1 to 12, most with a winter peak, and gave them little more space than flying needs. The
   order's freight was 931,657, with `is_best_use_of_space: false`. Another that fits costs 927,020,
   and so saves 3% more. With more space the loss was 2%, and in 34 other trials it was 0.5% at most.
   Is that close enough? The order doesn't say how far off it may be.
4. **One case too many today means no order for anything.** There are 150 heated litres, the ship
   comes on 2027-08-01, and 101 units that must not freeze are on hand, of which 30 are used a month.
   The order gets 409 for today's 165 litres, so there's none for the goods that may freeze either.
   Should space that's short only before the ship be a warning?
5. **Expired stock that's still in the store takes no room.** There are 150 heated litres, and 10
   expired cases haven't been written off. The order ships 10 more cases today, and says 150 litres.
   Should it say that it counts on their being thrown out?

## 2027-01-09, a second look

One bug found. Unless it says otherwise, today is 2027-01-09, the ship comes today, and a supply has
10 units a case, keeps, and has an estimate of 30 a month and no stock.

### Bug: one more litre of heated space can nearly double the freight

The input is eight supplies that must not freeze, added in this order, and `heated_litres` 646.

| Supply | Litres a case | Sea | Air | Cases to the crate | Right `sea_cases` | The program's |
|-|-|-|-|-|-|-|
| Saline | 15 | 9 | 140 | 36 | 36 | 0 |
| Insulin | 1 | 9 | 140 | 1 | 34 | 36 |
| Six others, alike | 4 | 9 | 15 | 1 | 3 each | 36, 36, 36, 27, 3, 3 |

The right order costs **4,042**, and takes 646 litres at most. The program's costs **7,758**. It flies
all of the saline, which would save 8.73 a litre, and gives that room to goods that save 1.50. With
645 litres, the program itself ships the saline, for 4,173. Of the eleven sizes of store from 637 to
647 litres, eight get an order of over 7,700, and the other three cost 5,221 or less.

SPEC.md and rule 4 give the space to the goods that save the most, and the ticket asks for the least
freight. The order does say `is_best_use_of_space: false`, which the owner allowed where it can't be
sure. I still count it as a bug, since that flag reads the same for a loss of 0.01% as for this one,
and a manager has no way to the better order but to understate the space. Question 3 above puts the
loss at 3%, so don't settle it on that figure. I built this station on purpose, and drawn ones, below,
lost far less. It went wrong too with 6 to 20 lesser supplies of mixed sizes that save alike per litre.

### Also tried, with nothing wrong

- 882 drawn stations of 6 to 40 heated supplies, in crates of up to 48, against an exact knapsack.
  All 865 orders that said they were the best were so, and the others cost at most 0.03% more.
- 1,500 supplies with drawn receipts, removals, undoings and changes of shelf life, out of order of
  date, from eight callers at once. A separate model agreed on every refusal, lot and forecast.
- Landing 911 orders' ships and setting the next one. The year's flights and litres stayed the same,
  but for one order that was refused, as rule 2 asks, for a month after the next ship.
- 2,000 supplies with 120,000 emptied lots and 1.2 million removals: 1 to 5 s an order. Saved orders
  of up to 43 MB read back byte for byte.
- 24 callers racing for the limits on lots, supplies and monthly use, or sharing an `Idempotency-Key`.
  Patches at the same time, a key reused for another request or by another person, odd patches, and
  paging.
- Killing the server during 3,000 keyed removals, and sending them all again. Each counted once.

### For the owner to decide

These keep the rules in NOTES.md. The worst is first.

6. **An emergency drug can drop out of the order.** It has 1 unit a case, a shelf life of 365 days, an
   estimate of 1 and 13 weeks' reserve. Two came each January 1 from 2023 to 2026, good through that
   year, and the only use was one on 2023-09-10. All have now expired. None is shipped or flown, and
   the order says `basis: history` and `reserve_weeks: 13`. Should a supply have a least stock?
7. **A gap in recording use is forecast as no need.** 400 came on 2026-01-01, and 30 were used on the
   15th of January, February and March. Nobody recorded any more until today, when the other 310
   were entered as used. April to December are forecast at 0 despite the estimate, with
   `basis: history`, so 9 cases are ordered where 36 would be used. Should such months be flagged?
8. **A supply that's never used is ordered in full every year.** It has a shelf life of 400 days. 360
   came each January from 2024 to 2026, and all were written off as expired. The order ships 36 more
   cases, with `basis: estimate`. Should years on the shelf with no use count as history?
