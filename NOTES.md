# Notes

## Open questions about the spec

- **Do flown goods need heated space too?** The spec says "never exceed", so we take it that they
  do. Stock on hand, the ship's load and each flight all count, in every month. If the goods don't
  fit even with nothing on the ship, the order is refused, and says how much space it would take.
- **Should a slow mover go by sea anyway?** If only part of a case would be used before it expires,
  the spec keeps that case off the ship. It's flown, and the rest of it still expires. Shipping it
  would often be cheaper, but we follow the spec.
- **Should there be a safety margin?** The spec gives none, so the order covers the projected need
  and no more. A late ship or a bad winter still takes an emergency flight.

## Rules that must always hold

1. Nothing comes by sea beyond what we're projected to use before it expires.
2. Goods that must not freeze never exceed the heated space, in any month of an order.
3. Sea and air quantities are whole cases, and with our stock they cover every month's projected
   need. Expired goods cover nothing.
4. The heated space goes to the goods that save the most freight.
5. The books match the shelf: no unit is taken twice, and a request that's sent again counts once.
6. Only our own people see or change the records, and only a manager changes the supplies, the
   station's settings or the accounts.
