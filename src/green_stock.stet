// The green pallets that a plan can still load, and which of them a run would take. Lots are known
// by their positions.
import time { DayNumber }
import ./allocation { positions }

pub data Lot { pallets: Size, boxes_per_pallet: Size, green_until: DayNumber }
pub data Load { lot: Size, pallets: Size, boxes_per_pallet: Size }

pub fn Load.boxes(self) -> Int { @pallets * @boxes_per_pallet }

pub fn boxes_in(loads: [Load]) -> Int { loads.sum(load => load.boxes()) }
pub fn pallets_in(loads: [Load]) -> Int { loads.sum(load => load.pallets) }

// Which pallets to take first: those that will turn soonest, or those with the most boxes.
pub type Preference = oldest | fullest

pub type GreenStock {
  pub readonly lots: List<Lot>,  // with the pallets that haven't been taken
  oldest_first: List<Size>,      // the lots that have pallets left
  fullest_first: List<Size>,     // the same, by their boxes on a pallet
}

pub fn GreenStock.new(lots: [Lot]) -> GreenStock {
  all = positions(lots.size)
  GreenStock {
    lots,
    oldest_first: all.sorted_by(at => rank(:oldest, lots, at)),
    fullest_first: all.sorted_by(at => rank(:fullest, lots, at)),
  }
}

fn rank(preference: Preference, lots: [Lot], at: Size) -> (Int, DayNumber, Size) {
  (if preference is :fullest { -lots[at].boxes_per_pallet } else { 0 }, lots[at].green_until, at)
}

// Whole pallets for up to `boxes`, of those that are still green on that day. With `older_than`,
// they also have to turn sooner than that lot.
pub fn GreenStock.pick(
  self,
  preference: Preference,
  start_on: DayNumber,
  boxes: Int,
  most_pallets: Int,
  older_than: Lot? = none,
) -> List<Load> {
  var loads = List<Load>(), boxes_wanted = boxes, space = most_pallets
  for at in if preference is :oldest { @oldest_first[..] } else { @fullest_first[..] } {
    if boxes_wanted <= 0 or space <= 0 { break }
    lot = @lots[at]
    if lot.green_until < start_on { continue }
    if older_than is some(fresh) and lot.green_until >= fresh.green_until { continue }

    pallets = min(min(lot.pallets, space), boxes_wanted.ceil_div(lot.boxes_per_pallet))
    loads.push(Load { lot: at, pallets, boxes_per_pallet: lot.boxes_per_pallet })
    boxes_wanted -= pallets * lot.boxes_per_pallet
    space -= pallets
  }

  loads
}

// Pallets that turn sooner than the lot's, with at least that many boxes, if enough fit in `space`.
pub fn GreenStock.pick_older(
  self,
  than: Lot,
  start_on: DayNumber,
  boxes: Int,
  space: Int,
) -> List<Load>? {
  for preference in Preference.all {
    loads = @pick(preference, start_on, boxes, space, older_than: than)
    if boxes_in(loads) >= boxes { return loads }
  }

  none
}

// The same pallets in one load for each lot, oldest first.
pub fn GreenStock.merged(self, loads: [Load]) -> List<Load> {
  var by_lot = Map<Size, Load>()
  for load in loads {
    by_lot.get_or_insert(load.lot, Load { ..load, pallets: 0 }).pallets += load.pallets
  }

  by_lot.values().sorted_by(load => @lots[load.lot].green_until)
}

// Of these pallets, the fullest that fit in `space`.
pub fn GreenStock.fullest_of(self, loads: [Load], take space: Int) -> List<Load> {
  var kept = List<Load>()
  for load in loads.sorted_by(load => rank(:fullest, @lots, load.lot)) {
    if space == 0 { break }
    kept.push(Load { ..load, pallets: min(load.pallets, space) })
    space -= min(load.pallets, space)
  }

  @merged(kept)
}

pub fn GreenStock.take_out(edit self, loads: [Load]) {
  for load in loads { @lots[load.lot].pallets -= load.pallets }
  if loads.all(load => @lots[load.lot].pallets > 0) { return }
  @oldest_first = @oldest_first.filter(at => @lots[at].pallets > 0)
  @fullest_first = @fullest_first.filter(at => @lots[at].pallets > 0)
}

pub fn GreenStock.put_back(edit self, loads: [Load]) {
  for load in loads {
    if @lots[load.lot].pallets == 0 {
      insert_lot(edit @oldest_first, :oldest, @lots, load.lot)
      insert_lot(edit @fullest_first, :fullest, @lots, load.lot)
    }

    @lots[load.lot].pallets += load.pallets
  }
}

fn insert_lot(edit order: List<Size>, preference: Preference, lots: [Lot], lot: Size) {
  place = order.partition_point(at => rank(preference, lots, at) < rank(preference, lots, lot))
  order.insert(place, lot)
}
