# Reviews

## 2027-01-07, at 1a0ffb1
There are two bugs, both in the plan, and both seen only when a room is loaded but not yet started. None was found in late checks, or against SPEC.md's three rules.

### What was tried
All of it was against the built server on Postgres. Days were passed by moving the saved dates back.
- About 88,000 random warehouses of up to 5 rooms, against a separate model of colors and assignments, and a search of the runs, pallets and changes that NOTES.md's rules 6, 7, 14 and 15 speak of. A third had late checks in any order, changes of pace and early unloadings. Every plan could be carried out, and cost no order anything.
- Odd dates, colors, names, ids and cursors, an order for the year 9999, and ten routes as each role and as a stranger.
- Checks, deliveries, discards and unloadings racing across two servers, and repeated keys, also after a kill and a restart.
- Plans for up to 200 rooms, 20,000 orders and 60 days, which took at most 4.2 s. With 30 rooms and 1,000 orders, 14 days took 0.2 s.

### Bugs
Each case begins with an empty warehouse, one lot of 100 pallets of 48, and two rooms. Everything is entered on day 0, in the order given, and then comes `GET /plan`. Both the plan and the better answer were carried out through the routes, up to the deliveries.

**1. The plan leaves an order short when one more run would help it.** That breaks rule 7.
- *Input:* Room 1 holds 10, and is loaded with 2 pallets but not started. Room 2 holds 20, and is started with 2 pallets, for 4 days to color 3. The orders are 960 boxes at 6 only on day 11, 240 at 5 only on day 10, 48 at 3 to 4 on day 13, 960 at 6 to 7 on day 13, and 96 at 5 only on day 8.
- *Right:* Order 4 lacks 336 at most. Add 8 pallets to room 1 and start it today, for 4 days to color 2. Every proposal can still be loaded and started as it's given, order 4 is delivered 624 boxes, and the others are filled.
- *What it did:* Room 1 stands idle until day 4, and order 4 has a `short_after_plan` of 720. It's delivered 240.

It also misses a run that goes with a change, which breaks rule 14.
- *Input:* Both rooms hold 10. Room 1 is loaded with 5 pallets but not started. Room 2 is started with 2, for 5 days to color 2. The orders are 960 boxes at 6 only on day 13, and 96 at 6 only on day 5.
- *Right:* No order is short. Change room 2 to pace 1.0 and 5 days, add 5 pallets to room 1 and start it today for 4 days to color 2, and follow both proposals as they're given.
- *What it did:* It proposes no change, and two runs from day 5. Order 2 has a `short_after_plan` of 96, and gets nothing.

**2. The plan proposes a run that no order needs.** That breaks rule 7.
- *Input:* Room 1 holds 10, and is loaded with 5 pallets but not started. Room 2 holds 20, and is started with 10, for 7 days to color 5. The orders are 48 boxes at 2 only on day 8, 96 at 3 to 4 on day 7, and 720 at 3 only on day 9.
- *Right:* Room 1 runs once, from day 4. With the first proposal left out and the rest followed as given, every order is delivered in full.
- *What it did:* It starts room 1 today, with empty `order_ids` and all 240 boxes spare. Then it starts it again on day 4, with a fresh pallet.

It also keeps a run that one change would make needless, which breaks rule 14. This was the commonest, in about 1 of 200 small warehouses that had a loaded room.
- *Input:* Both rooms hold 20. Room 1 is loaded with 5 pallets but not started. Room 2 is started with 2, for 6 days to color 3. The orders are 480 boxes at 3 to 4 on day 12, and 96 at 4 only on day 4.
- *Right:* One change and one run. With room 2 changed to pace 0.8 and 4 days, and only the second proposal followed, both orders are delivered in full.
- *What it did:* It proposes no change, and runs room 1 from day 0 and from day 6. The first run's 144 spare boxes go overripe, and no order takes room 2's fruit.

### For the owner to decide
README.md or NOTES.md allows each of these, but they could hurt a user. Those that a ticket has already settled are left out.
- **Should a late check warn that a delivery went out at the wrong color?** 100 boxes were delivered at 4.0 to an order at 4 only. A check of 5.0 for the day before then made the batch 5.5. The order still shows 4.0, and the reply doesn't mention it.
- **Should a weekend check that's a little riper than Monday's be refused?** After Monday's 3.0, Saturday's 3.1 gets 409, and can only be saved by withdrawing Monday's. This is NOTES.md's open question.
- **Should the reply say when a check isn't the one that the batch goes on from?** Saturday's 3.0 was entered on Monday with no day, and then again with its day. The second got 201, but the batch stays 3.0, and not 4.0, until the first is withdrawn.
- **Should a start be able to say its day too?** If a weekend's start is entered on Monday, its weekend checks get 409 `before_start`. If the room is then unloaded that day, with no check saved, its fruit goes back to stock as green.
- **Should changing `ADMIN_TOKEN` end a token that was issued to account 1?** That token still signs in as an admin afterward, so replacing a leaked setting may not lock its holder out.

## 2027-01-07, a second review, at 88bddca
There are two more bugs, both in the plan's proposals. Neither needs a room that's loaded but not started. None was found elsewhere, or against SPEC.md's three rules.

### What was tried
All of it was against the built server on Postgres. Random warehouses were written straight into the tables, and days were passed by moving the saved dates back.
- About 89,000 random warehouses with several lots, scarce stock, different `green_days` and pallet sizes, and plans of 5 to 21 days, against a separate model. They had no loaded room. The gaps, the fruit at risk, and rules 6, 7, 14 and 15 all held.
- 21,000 more, with mixed lots waiting in loaded rooms. Each proposal fitted its room and was still green, and every box was either assigned or at risk.
- 6,700 plans that filled every order, followed to the last delivery with a fresh plan each day.
- A real midnight in Europe/Berlin, with starts and unloadings going on across it, and keys repeated after it.
- An upgrade from the build at f7d8a09, with its stock, tokens and keys.
- About 2,200 database connections cut during discards, orders and checks. With a key, each was done just once. Without one, every failure that had been saved said that it might have been.
- Odd and racing changes to an order, deliveries that name a batch twice or fail partway, and paging through 450 orders.
- Plans with up to 3,000 lots, 10,000 old batches, or a check on every batch. With 30 rooms, 14 days took at most 0.7 s. With 200 rooms and 20,000 orders, 60 days took 6.6 s.

### Bugs
Each case begins with an empty warehouse, and pallets have 48 boxes. Everything is entered through the routes on day 0, in the order given, and then comes `GET /plan`. Both the plan and the better answer were carried out, up to the deliveries.

**3. A proposal loads fresh fruit and leaves older fruit to spoil, which can leave an order short.** NOTES.md says that a proposal loads "the fruit that will turn soonest". This was seen in about 1 of 500 small warehouses of up to four lots, nearly always in a plan with a change of pace.
- *Input:* Three rooms hold 10 each. Lot 1 has 20 pallets and `green_days` 1, and lot 2 has 10 pallets and `green_days` 21. Room 1 is started with 10 pallets of lot 1, for 5 days to color 3. The orders are 720 boxes at 5 only on day 4, 240 at 2 only on day 11, and 240 at 4 to 5 on day 4.
- *Right:* Today's run loads lot 1's other 10 pallets, which are still green. That leaves lot 2 for a run on day 5, and every order is delivered in full, with nothing at risk. The plan itself says so if it's asked again once the change is made, before anything is loaded.
- *What it did:* It changes room 1 to pace 1.0 and 4 days, and starts room 3 today with all of lot 2. It lists lot 1's 480 boxes as `green_too_long`. Order 2 has a `short_after_plan` of 240, and gets nothing.

**4. A proposal has a 4-day program where a 6-day one fills as much.** NOTES.md says that a program is "as near six days as it can, unless finishing early fills more boxes". This one is minor, since no order loses by it.
- *Input:* The rooms hold 10 and 20, and there's one lot of 100 pallets. Room 1 is started with 5, for 7 days to color 5. The orders are 240 boxes at 5 only on day 5, and 480 at 5 only on day 9.
- *Right:* Room 1 is changed to pace 0.8 and 5 days, and room 2 runs from day 3, for 6 days to color 5. Both orders are delivered in full.
- *What it did:* It makes that change, but leaves room 2 empty until day 5, and then runs it for 4 days to color 5.

### For the owner to decide
README.md or NOTES.md allows each of these, but they could hurt a user.
- **Should following a plan ever make the next one worse?** There's one room of 20 and a lot of 100, and 5 pallets are started for 8 days to color 3. Two orders are due on day 13, 480 boxes at 3 to 4 and 960 at 6 to 7. The plan fills both, with one change and two runs. Once that change is made, the next plan has just one run. Following each day's plan delivers 240 boxes to order 2, where keeping to the first delivers 960. README.md says only that a plan isn't always the best. It happened to 3 of the 6,700 plans that were followed.
- **Should a plan say when unloading a room early would fill a gap?** On day 5 of 6, a batch of 240 was checked at 4.2, and 240 boxes at 4 were due that day. The plan showed the order short and the batch going overripe, and unloading the room cleared both. Likewise, a room whose boxes have all been discarded counts as busy until its program ends, and an order of 480 stayed short in the plan until that room was unloaded.
