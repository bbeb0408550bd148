# Notes

## Open questions
- **How fast does fruit ripen here?** The spec gives no figures. These are assumed, and are all in src/ripening.stet: a program takes 4 to 8 days to bring green fruit evenly to a target color of 2 to 5, and after it fruit gains half a color a day.
- **May a check lower the projection?** "Projected fruit never gets greener" is taken to mean from one day to the next, and never below a color that was seen. A check that finds fruit behind its projection is believed, since ignoring it would send customers fruit that's too green. So a batch that showed 3.5 yesterday can show 1.0 today.
- **Who goes short when there isn't enough?** The order that's due later, and on the same day the one that was entered later. So an assignment isn't a promise: a new order for an earlier day can take its fruit. That order only holds for fruit that's ripening or proposed. In choosing which rooms to start, the plan also goes by the total of boxes, so it can leave an earlier order shorter to fill a later one. Should the earlier order always win, even if fewer boxes are sold?
- **May a plan unload a room that hasn't been started?** It never does. Fruit that's waiting in a room goes first, so if that will have turned by the day that the room is needed, the room isn't used and the order stays a gap. Unloading it frees it. To propose that, a proposal would need a field that tells the operator to.
- **Does fruit whose program was stopped at once still ripen?** It's taken to gain half a color a day, like any that's been unloaded. So a start that was a mistake can't be undone, and its fruit is promised to orders until a check says that it's still green.
- **What color is green fruit that's past its `green_until`?** It counts as stage 1 however old it is, and if it's loaded, its projection starts from 1.0. The alternatives are to refuse to load it, or to ask for a check first.

## What must always hold
1. Projected fruit never gets greener.
2. Nothing is added to a room in the middle of its program.
3. An order gets only boxes that are expected to be within its color range on delivery.
4. No more boxes are assigned or delivered than the batch has, or than the order asks for.
5. An order doesn't go short while fruit could be moved around to fill it, at no cost to an order ahead of it.
6. A proposal can be carried out: its room is free and large enough, and its pallets are in stock and still green.
7. A plan leaves no gap that one more run could help, and no order gets fewer boxes because of it. Nor could it leave out a proposal, or a proposal's last pallet, without an order getting fewer.
8. Every pallet and every box is in just one place: in stock, in a batch, delivered or discarded.
9. A program, an unloading, a discard, a delivery and a closed order are final.
10. A write is refused if its token was taken back or replaced before its transaction began.

## Other rules
- Everything is recorded as of today. If a start is entered late, a color check puts the projection right.
- A check shifts the projection, and doesn't change its pace. One that's greener than an earlier check is refused until that one is withdrawn.
- A check's `reassigned` compares that check with the one before it, for the orders and the other fruit as they are when the reply is made. A repeat of a check that has been withdrawn gets 409 `already_done`.
- A room is sealed from its start until it's unloaded, even after its program has ended. It can be unloaded and started again on the same day.
- Fruit can be assigned from the day that its program ends. Unloading early ends the program, and is the way to use fruit that's ripe before then.
- Unloading a room that wasn't started returns its pallets to their lots. Until it's started, a batch can't be checked, discarded or assigned.
- An order takes the fruit that will spoil soonest, unless that has to make way for another order.
- An order is accepted even if there's no fruit for it. Its day can't be in the past.
- An order that's still open after its day counts as due today, and needs fruit that's the right color today.
- A delivery is recorded on the order's day or later, and closes the order even if it's short. It may take any unloaded fruit of the right color, whichever order that was assigned to.
- The projection counts assigned boxes up to and including their delivery day. It leaves out proposals.
- Green fruit that's past its `green_until` is never proposed, and is listed as at risk. An operator may still load it.
- A plan only proposes runs for the orders that are due within its days, even if a later order's room would have to start by then.
- A proposal loads whole pallets, of the fruit that will turn soonest, and prefers a room that's already loaded. Fruit comes out as near its delivery day as it can, on a program as near six days as it can, unless finishing early fills more boxes.
- A proposal may be for an order that already has fruit, to free that fruit for an order that no run could reach in time.
- Fruit is at risk if no order takes it, even after the proposals, and it's unsellable within the plan's days. That includes a proposal's spare boxes, which are counted against the last pallets to go into its room.
- `ADMIN_TOKEN` signs in as account 1, and only changing the setting ends it. A token that's issued to account 1 is a second one, and outlasts that change.
- A room or a lot has at most 1,000 pallets, a pallet 1,000 boxes, and an order 1,000,000 boxes. A lot keeps for at most 365 days.
