# Notes

## Open questions
- **Should a loaded room be run just to clear it, if its fruit can't serve its later run?** That's when the fruit would have turned even on an 8-day program, or has too few boxes for the space that it takes. A plan never adds such a run, but keeps one whose orders have found other fruit, since the later run's orders would go short without it. It's the only kind of proposal with no `order_ids`.

## What must always hold
1. Projected fruit never gets greener from one day to the next, or than a check found it.
2. Nothing is added to a room in the middle of its program, and its fruit isn't assigned for any day before that ends, wherever the end is moved to.
3. An order gets only boxes that are expected to be within its color range on delivery.
4. No more boxes are assigned or delivered than the batch has, or than the order asks for.
5. An order doesn't go short while fruit could be moved around to fill it, at no cost to an order ahead of it.
6. A proposal can be carried out, once the plan's changes of pace are made: its room is free and large enough, and its pallets are in stock and still green. Each of those changes would be accepted today.
7. A plan leaves no gap that one more run could help, or one more pallet in a proposal whose room has space, if one that's green on its start day is left in stock. That includes helping by freeing other fruit, and a run ahead of a loaded room's first. No order gets fewer boxes because of a plan, even one that's due after its days. Nor could it leave out a proposal, or a proposal's last pallet, without an order getting fewer, even where a loaded room's next run would then get the waiting fruit in place of fresh pallets.
8. Every pallet and every box is in just one place: in stock, in a batch, delivered or discarded.
9. What a program has already done is final, and so are an earlier day's change of pace, an unloading, a discard, a delivery and a closed order. The only exception is a start that's taken back, by unloading its room on the same day.
10. A write is refused if its token was taken back or replaced before its transaction began.
11. Only an admin can list the accounts, and the list never shows a token or anything made from one.
12. Fruit that has a check, or has been in a started room overnight, never goes back to green stock.
13. A change of pace never alters a batch's color today or on an earlier day.
14. A plan leaves no gap that changing one more room would shrink at no cost to another order, alone or with one more run. It proposes no run that changing one more room would make needless, at no cost to any order. With more than 30 rooms ripening, it may miss one, since each room is only considered once.
15. A plan has at most one change for a room, and none to spare: without it, an order would get fewer boxes or a proposal couldn't be carried out. Of changes that do equally well, it takes one that keeps the end day.
16. A check's day is from its room's start up to the day that it's entered. A batch whose only check was entered late has the same colors, from then on, as if it had been entered on its day.
17. A check that's refused changes nothing.
18. A plan leaves no gap that one more run would shrink, at no cost to another order, if one proposal had a shorter program with the same end day and color. That's so with any number of rooms.
19. No proposal takes a pallet while one that turns sooner, and is green on its start day, is left unused, unless taking that one would cost an order boxes. That includes fruit in a loaded room that the plan leaves idle, if the run could be moved there without leaving its own room's waiting fruit behind.
20. A proposal's program is as near six days as its room and its fruit allow, for the same end day and color.
21. A batch goes on from the check for its latest day, and a late check that's riper than a later day's is refused.

## Other rules
- Everything but a color check is recorded as of today. If a start is entered late, a color check puts the projection right.
- Once a start is taken back, its batches' ids give 404. Loading the pallets again makes new batches.
- A program takes 4 to 8 days to bring green fruit evenly to a color of 2 to 5, unless its pace is changed, and after it fruit gains half a color a day. The figures are all in src/ripening.stet.
- A day's second change of pace that leaves `days` out keeps the end day that the first one set.
- A check that finds fruit behind its projection is believed. So a batch that showed 3.5 yesterday can show 1.0 today.
- A check shifts the projection, and doesn't change its pace. One that's greener than a check for the same day or an earlier one, or riper than one for a later day, is refused until that one is withdrawn.
- A batch's checks are listed in the order that they were entered. A `checked_on` of null isn't a date, and gets 400.
- A delivery keeps the color that it was recorded with, even if a check is then entered for a day before it.
- A check's `reassigned` compares the check that the batch went on from once it was entered with the one that it went on from before, for the orders and the other fruit as they are when the reply is made. A repeat of a check that has been withdrawn gets 409 `already_done`.
- A room is sealed from its start until it's unloaded, even after its program has ended. It can be unloaded and started again on the same day.
- Fruit can be assigned from the day that its program ends. Unloading early ends the program, and is the way to use fruit that's ripe before then.
- Unloading a room that wasn't started returns its pallets to their lots. Until it's started, a batch can't be checked, discarded or assigned.
- The order that's due soonest has first call on fruit, and on the same day the one that was entered first. So an assignment isn't a promise: a new order for an earlier day can take its fruit.
- An order takes the fruit that will spoil soonest, unless that has to make way for another order.
- An order is accepted even if there's no fruit for it. Its day can't be in the past.
- An order that's still open after its day counts as due today, and needs fruit that's the right color today.
- A delivery is recorded on the order's day or later, and closes the order even if it's short. It may take any unloaded fruit of the right color, whichever order that was assigned to.
- The projection counts assigned boxes up to and including their delivery day. It leaves out proposals.
- Fruit that's past its `green_until` counts as green and may be loaded, and a check puts its color right. It's never proposed, and is listed as at risk.
- In choosing which rooms to start, a plan may go by the total of boxes, and so leave an earlier order shorter to fill a later one.
- A plan never unloads a room that hasn't been started. Fruit that's waiting there goes in the room's earliest run, so if that will have turned by the day that the room is needed, and no order wants it sooner, the room isn't used until someone unloads it.
- A plan only proposes runs and changes for the orders that are due within its days, even if a later order's room would have to start by then. The exception is a run that replaces what a change takes from a later order. Once the change is made, only a plan whose days reach that order proposes the run again.
- A proposal loads whole pallets, of the fruit that will turn soonest, and prefers a room that's already loaded. A run that goes with a change takes another room if it would otherwise be too small, and any run may take fuller pallets where older ones would cost an order boxes. Fruit comes out as near its delivery day as it can, unless finishing early fills more boxes.
- A proposal may be for an order that already has fruit, to free that fruit for an order that no run could reach in time.
- Of changes that do equally well, a plan takes the one that moves the end day least, and then the pace least. It only changes a room to shrink a gap or to do without a whole run, and not just to keep fruit from spoiling.
- Fruit is at risk if no order takes it, even after the proposals, and it's unsellable within the plan's days. That includes a proposal's spare boxes, which are counted against the last pallets to go into its room.
- `ADMIN_TOKEN` signs in as account 1, and only changing the setting ends it. A token that's issued to account 1 is a second one, and outlasts that change.
- `/healthz` says only that the server is up, and not its database.
- A room or a lot has at most 1,000 pallets, a pallet 1,000 boxes, and an order 1,000,000 boxes. A lot keeps for at most 365 days.
