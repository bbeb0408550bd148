# Notes

## What must always hold

### Fruit and orders
1. Projected fruit never gets greener from one day to the next, or than a check found it.
2. Nothing is added to a room in the middle of its program, and its fruit isn't assigned for any day before that ends, wherever the end is moved to.
3. An order gets only boxes that are expected to be within its color range on delivery.
4. No more boxes are assigned or delivered than the batch has, or than the order asks for.
5. An order doesn't go short while fruit could be moved around to fill it, at no cost to an order ahead of it.
6. Every pallet and every box is in just one place: in stock, in a batch, delivered or discarded.
7. What a program has already done is final, so a change of pace never alters a batch's color today or on an earlier day. An earlier day's change of pace, an unloading, a discard, a delivery with its color, and a closed order are final too. The only exception is a start that's taken back, and fruit that has a check, or has been in a started room overnight, never goes back to green stock.
8. A check's day is from its room's start up to the day that it's entered, and it counts as if it had been entered on that day. A batch goes on from the check for its latest day. A check is refused if it's greener than one for the same day or an earlier one, or riper than one for a later day. One that's refused changes nothing.

### Plans
9. A plan can be carried out. It has at most one change of pace for a room, and each would be accepted today. Once they're made, each proposal's room is free and large enough, and its pallets are in stock and still green.
10. No order gets fewer boxes because of a plan, even one that's due after its days.
11. A plan leaves no gap that one of these would help, directly or by freeing other fruit:
    - One more pallet in a proposal whose room has space, if one that's green on its start day is left in stock.
    - One more run. If that goes ahead of a loaded room's first run, or only fits once a proposal has a shorter program with the same end day and color, it has to cost no other order anything.
    - Changing one more room, alone or with one more run, at no cost to another order. With more than 30 rooms ripening, the plan may miss such a change.
12. A plan has nothing to spare:
    - It couldn't leave out a proposal, or a proposal's last pallet, without an order getting fewer boxes. That's so even where a loaded room's next run would then get the waiting fruit in place of fresh pallets.
    - It couldn't leave out a change without an order getting fewer boxes, or a proposal becoming impossible.
    - It proposes no run that changing one more room would make needless, at no cost to any order. With more than 30 rooms ripening, it may miss such a change.
13. Of changes that do equally well, a plan takes the one that moves the end day least, and then the pace least.
14. No proposal takes a pallet while one that turns sooner, and is green on its start day, is left unused, unless taking that one would cost an order boxes. That includes fruit in a loaded room that the plan leaves idle, if the run could be moved there without leaving its own room's waiting fruit behind.
15. A proposal's program is as near six days as its room and its fruit allow, for the same end day and color.

### Accounts
16. A write is refused if its token was taken back or replaced before its transaction began.
17. Only an admin can list the accounts, and the list never shows a token or anything made from one.

## Other rules

### Rooms and lots
- A room or a lot has at most 1,000 pallets, and a pallet 1,000 boxes. A lot keeps for at most 365 days.
- Fruit that's past its `green_until` counts as green and may be loaded, and a check puts its color right. It's never proposed, and is listed as at risk.
- Until its room is started, a batch can't be checked, discarded or assigned, and unloading the room returns its pallets to their lot.
- A room is sealed from its start until it's unloaded, even after its program has ended. It can be unloaded and started again on the same day.
- Fruit can be assigned from the day that its program ends. Unloading early ends the program, and is the way to use fruit that's ripe before then.
- A day's second change of pace that leaves `days` out keeps the end day that the first one set.
- Once a start is taken back, its batches' ids give 404. Loading the pallets again makes new batches.

### Color checks
- A check that finds fruit behind its projection is believed. So a batch that showed 3.5 yesterday can show 1.0 today.
- A batch's checks are listed in the order that they were entered.
- A `checked_on` of null isn't a date, and gets 400.
- A check's `reassigned` compares the check that the batch went on from once it was entered with the one that it went on from before, for the orders and the other fruit as they are when the reply is made. A repeat of a check that has been withdrawn gets 409 `already_done`.

### Orders
- An order is for at most 1,000,000 boxes, and its day can't be in the past. It's accepted even if there's no fruit for it.
- The order that's due soonest has first call on fruit, and on the same day the one that was entered first. So an assignment isn't a promise: a new order for an earlier day can take its fruit.
- An order takes the fruit that will spoil soonest, unless that has to make way for another order.
- An order that's still open after its day counts as due today, and needs fruit that's the right color today.
- A delivery is recorded on the order's day or later, and closes the order even if it's short. It may take any unloaded fruit of the right color, whichever order that was assigned to.

### Looking ahead
- The projection leaves out proposals.
- A plan only proposes runs and changes for the orders that are due within its days, even if a later order's room would have to start by then. The exception is a run that replaces what a change takes from a later order. Once the change is made, only a plan whose days reach that order proposes the run again.
- In choosing which rooms to start, a plan may go by the total of boxes, and so leave an earlier order shorter to fill a later one.
- A plan never unloads a room that hasn't been started. So if the fruit that's waiting there will have turned by the day that the room is needed, and no order wants it sooner, the room isn't used until someone unloads it.
- A proposal loads whole pallets, and prefers a room that's already loaded. A run that goes with a change takes another room if it would otherwise be too small.
- A proposal's fruit comes out as near its delivery day as it can, unless finishing early fills more boxes.
- A proposal may be for an order that already has fruit, to free that fruit for an order that no run could reach in time.
- A plan only changes a room to shrink a gap or to do without a whole run, and not just to keep fruit from spoiling.
- In `at_risk`, a proposal's spare boxes are counted against the last pallets to go into its room.
