# Notes

## Open questions
- **How fast does fruit ripen here?** The spec gives no figures. These are assumed, and are all in src/ripening.stet: a program takes 4 to 8 days to bring green fruit evenly to a target color of 2 to 5, and after it fruit gains half a color a day.
- **May a check lower the projection?** "Projected fruit never gets greener" is taken to mean from one day to the next, and never below a color that was seen. A check that finds fruit behind its projection is believed, since ignoring it would send customers fruit that's too green.
- **Who goes short when there isn't enough?** The order that's due later, and on the same day the one that was entered later. So an assignment isn't a promise: a new order for an earlier day can take its fruit.

## What must always hold
1. Projected fruit never gets greener.
2. Nothing is added to a room in the middle of its program.
3. An order gets only boxes that are expected to be within its color range on delivery.
4. No more boxes are assigned or delivered than the batch has, or than the order asks for.
5. An order doesn't go short while fruit could be moved around to fill it, at no cost to an order ahead of it.
6. A proposal can be carried out: its room is free and large enough, and its pallets are in stock and still green.
