// How many boxes the demands would get, kept up to date as fruit is added and taken away. It gives
// each as many as `allocation.assign` does, but a plan has to try thousands of changes, and can't
// start afresh for each.
//
// Kinds of fruit and windows are the nodes of a graph, and a window is paired with the kinds that
// it has boxes from. The kinds are fewer, so they come first, which keeps most sets of nodes short.
import bitset { BitSet }
import time { DayNumber }
import ./allocation { Demand, Supply, Window }
import ./ripening { Course, Stage }

type Node = Size

// Fruit of one kind is at the same stages on the same days, so it suits the same windows.
pub type Kind = Node

pub data Fruit { kind: Kind, boxes: Int }

// Fruit that's added, or taken away where its boxes are negative.
pub type Delta = List<Fruit>

// The stages on each day that fruit could be sold, from `first_day` on.
data ShelfLife { first_day: Int, stages: List<Stage> }

fn shelf_life(course: Course, today: DayNumber) -> ShelfLife {
  first_day = max(course.ready_on(), today)
  var stages = List<Stage>()
  for day in first_day..course.unsellable_on() { stages.push(course.stage_on(day)) }
  ShelfLife { first_day, stages }
}

// A demand's turn among them all, and the boxes that its window has once it's filled.
data Place { turn: Size, filled_at: Int }

// A window's demands, in turn.
data Queue { window: Window, places: List<Place> }

type Graph {
  today: DayNumber,
  kinds: Map<ShelfLife, Kind>,
  queues: List<Queue>,      // in order of day
  neighbors: List<BitSet>,  // for each node, those that it could be paired with
}

fn Graph.new(today: DayNumber, demands: [Demand], courses: [Course]) -> Graph {
  var places = Map<Window, List<Place>>(), examples = Map<ShelfLife, Course>()
  for turn, demand in demands.sorted_by(demand => demand.window.day) {
    edit ahead = places.get_or_insert(demand.window, [])
    ahead.push(Place { turn, filled_at: (ahead.last()?.filled_at else 0) + demand.boxes })
  }

  for course in courses { examples[shelf_life(course, today)] = course }

  queues = places.map((window, in_turn) => Queue { window, places: in_turn })
  var kinds = Map<ShelfLife, Kind>()
  var neighbors = List.filled(examples.size + queues.size, BitSet.new())
  for life, course in examples {
    kind = kinds.size
    kinds[life] = kind
    for at, queue in queues {
      if not queue.window.accepts(course) { continue }
      neighbors[examples.size + at].add(kind)
      neighbors[kind].add(examples.size + at)
    }
  }

  Graph { today, kinds, queues, neighbors }
}

fn Graph.queue(self, window: Node) -> read Queue { @queues[window - @kinds.size] }

data Pair { other: Node, boxes: Int }

pub type Coverage {
  graph: Frozen<Graph>,
  pairs: List<Frozen<List<Pair>>>,  // for each node
  total: List<Int>,  // for each node, the boxes that it wants or that there are of it
  paired: List<Int>,  // for each node, how many of those are in its pairs
  promised: List<Int>,  // for each node, the boxes that it has to keep, if it's a window
}

// It starts with no fruit, and can be given any that's on one of these courses.
pub fn Coverage.new(today: DayNumber, demands: [Demand], courses: [Course]) -> Coverage {
  graph = Graph.new(today, demands, courses)
  nodes = graph.neighbors.size
  wanted = graph.queues.map(queue => queue.places[queue.places.size - 1].filled_at)
  Coverage {
    pairs: List.filled(nodes, Frozen.of(List<Pair>())),
    total: List.filled(graph.kinds.size, 0) + wanted,
    paired: List.filled(nodes, 0),
    promised: List.filled(nodes, 0),
    graph: Frozen.of(graph),
  }
}

pub fn Coverage.kind_of(self, course: Course) -> Kind {
  @graph.kinds.get(shelf_life(course, @graph.today)) else panic("every course was listed")
}

pub fn Coverage.fruit_of(self, course: Course, boxes: Int) -> Fruit {
  Fruit { kind: @kind_of(course), boxes }
}

fn Coverage.windows_until(self, last_day: DayNumber) -> List<Node> {
  count = @graph.queues.partition_point(queue => queue.window.day <= last_day)
  List.filled_by(count, at => @graph.kinds.size + at)
}

// Promises each demand up to that day what it gets now.
pub fn Coverage.promise_until(edit self, last_day: DayNumber) {
  for window in @windows_until(last_day) { @promised[window] = @paired[window] }
}

// The windows that get less than they were promised. A window's demands are filled in turn, so if
// it has as many boxes, so has each of them.
fn Coverage.broken(self) -> List<Node> {
  var windows = List<Node>()
  for window, boxes in @promised {
    if @paired[window] < boxes { windows.push(window) }
  }

  windows
}

pub fn Coverage.keeps_promises(self) -> Bool { @broken().is_empty() }

// How many boxes it would take, at the least, to keep every promise.
pub fn Coverage.owed(self) -> Int { @broken().sum(window => @promised[window] - @paired[window]) }

// How many more boxes the demands up to that day get than they were promised.
pub fn Coverage.gain_until(self, last_day: DayNumber) -> Int {
  @windows_until(last_day).sum(window => @paired[window] - @promised[window])
}

// What all the demands with one window lack, and the kinds of fruit that suit it.
pub data Gap { window: Window, kinds: BitSet, boxes: Int }

fn Coverage.short_until(self, last_day: DayNumber) -> List<Node> {
  @windows_until(last_day).filter(window => @unpaired(window) > 0)
}

pub fn Coverage.gaps_until(self, last_day: DayNumber) -> List<Gap> {
  @gaps_of(@short_until(last_day))
}

// They come by the turn of the first demand that's short.
fn Coverage.gaps_of(self, windows: [Node]) -> List<Gap> {
  windows.sorted_by(window => @place_of(window, @paired[window]).turn).map(window => Gap {
    window: @graph.queue(window).window,
    kinds: @graph.neighbors[window],
    boxes: @unpaired(window),
  })
}

// A gap that fruit of these kinds doesn't suit may still be filled by fruit that another window
// holds, if they suit that one. So this moves all the shortage that it can to the windows that they
// suit, as if those were served last, and returns the gaps that those then have.
pub fn Coverage.gaps_in_reach(self, kinds: [Kind], last_day: DayNumber) -> List<Gap> {
  if kinds.is_empty() { return [] }
  var in_reach = BitSet.new(), trial = copy self
  for kind in kinds { in_reach.add_all(@graph.neighbors[kind]) }
  for window in @short_until(last_day) {
    if not in_reach.has(window) { trial.serve_ahead_of(window, in_reach) }
  }

  trial.gaps_of(trial.short_until(last_day).filter(window => in_reach.has(window)))
}

// Fills a window that's short with what the others have, starting from their last demand in turn.
fn Coverage.serve_ahead_of(edit self, window: Node, others: BitSet) {
  while @unpaired(window) > 0 {
    reach = @search([window])
    var givers = copy others
    givers.retain_all(reach.takers)
    giver = @last_served(givers) else return
    boxes = min(@space_along(reach, giver), @could_give(giver, keeps_promises: false))
    @pass_along(reach, giver, min(boxes, @unpaired(window)))
  }
}

// ## Bottlenecks

// Some windows lack that many boxes between them, and only fruit of these kinds can get to them,
// directly or by freeing other fruit.
pub data Bottleneck { kinds: BitSet, lacking: Int }

pub fn Bottleneck.share_of(self, fruit: [Fruit]) -> Int {
  fruit.sum(each => if @kinds.has(each.kind) { each.boxes } else { 0 })
}

// If it's false, those windows certainly still lack some boxes once this fruit is added.
pub fn Bottleneck.could_be_cleared_by(self, fruit: [Fruit]) -> Bool { @share_of(fruit) >= @lacking }

// The bottleneck of the gaps up to that day. They can gain no more than is added to its share.
pub fn Coverage.gap_bottleneck(self, last_day: DayNumber) -> Bottleneck {
  short = @short_until(last_day)
  Bottleneck { lacking: short.sum(window => @unpaired(window)), kinds: @search(short).taken }
}

// What would have to be made up, at the least, for no demand to be worse off without this fruit.
pub fn Coverage.bottleneck_without(self, fruit: Fruit) -> Bottleneck {
  var without = copy self
  lacking = fruit.boxes - without.withdraw(fruit)
  kinds = if lacking > 0 { without.search_to_free(fruit.kind).taken } else { BitSet.new() }
  Bottleneck { lacking, kinds }
}

// What would have to be added after the delta, at the least, to keep every promise.
pub fn Coverage.bottleneck_with(self, delta: Delta) -> Bottleneck {
  trial = @with_delta(delta)
  Bottleneck { lacking: trial.owed(), kinds: trial.search(trial.broken()).taken }
}

// The kinds of fruit that could both make up every broken promise and bring a gain up to that day.
// Others certainly can't.
pub fn Coverage.kinds_to_gain(self, last_day: DayNumber) -> BitSet {
  due = @windows_until(last_day)
  var kinds = if due.any(window => @paired[window] > @promised[window]) {
    BitSet.new().complement(@total.size)
  } else {
    @search(due.filter(window => @promised[window] < @total[window])).taken
  }

  for window in @broken() { kinds.retain_all(@search([window]).taken) }
  kinds
}

// ## Adding and taking away

// Each box goes to the first demand in turn that can be got to, or else is left over.
pub fn Coverage.add(edit self, fruit: Fruit) {
  Fruit { kind, boxes } = fruit
  @total[kind] += boxes
  while @unpaired(kind) > 0 {
    reach = @search([kind])
    while @unpaired(kind) > 0 {
      window = @first_short(reach.taken) else return
      space = @space_along(reach, window)
      if space == 0 { break }
      owed = @place_of(window, @paired[window]).filled_at - @paired[window]
      @pass_along(reach, window, min(min(space, owed), @unpaired(kind)))
    }
  }
}

pub fn Coverage.add_all(edit self, supplies: [Supply]) {
  var by_kind = Map<Kind, Int>()
  for supply in supplies {
    by_kind.get_or_insert(@kind_of(supply.course), 0) += supply.boxes
  }

  for kind, boxes in by_kind { @add(Fruit { kind, boxes }) }
}

// This may break promises.
pub fn Coverage.exchange(edit self, removed: [Fruit], added: [Fruit]) {
  for fruit in added { @add(fruit) }
  for fruit in removed { _ = @take_away(fruit, keeps_promises: false) }
}

// The coverage with the delta, if that keeps every promise.
pub fn Coverage.try_delta(self, delta: Delta) -> Coverage? {
  trial = @with_delta(delta)
  if trial.keeps_promises() { trial } else { none }
}

fn Coverage.with_delta(self, delta: Delta) -> Coverage {
  var trial = copy self
  removed = delta.filter(each => each.boxes < 0).map(each => Fruit { ..each, boxes: -each.boxes })
  trial.exchange(removed, delta.filter(each => each.boxes > 0))
  trial
}

// Takes away as much of the fruit as breaks no promise, and returns how many boxes that was.
pub fn Coverage.withdraw(edit self, fruit: Fruit) -> Int { @take_away(fruit, keeps_promises: true) }

fn Coverage.take_away(edit self, fruit: Fruit, keeps_promises: Bool) -> Int {
  Fruit { kind, boxes: most } = fruit
  var taken = min(most, @unpaired(kind))
  @total[kind] -= taken
  while taken < most {
    reach = @search_to_free(kind)
    while taken < most {
      // Each box is made up from fruit that's left over, or else the last demand in turn loses it.
      end = reach.taken.iter().first_where(other => @unpaired(other) > 0)
        else @last_served(reach.takers)
        else panic("there are that many boxes")
      space = @space_along(reach, end)
      if space == 0 { break }
      boxes = min(min(space, most - taken), @could_give(end, keeps_promises))
      if boxes <= 0 { return taken }
      @pass_along(reach, end, boxes)
      @total[kind] -= boxes
      taken += boxes
    }
  }

  taken
}

// What `withdraw` would return.
pub fn Coverage.can_spare(self, fruit: Fruit) -> Int {
  var trial = copy self
  trial.withdraw(fruit)
}

// The boxes that a kind has left over, or that a window's last demand has and may lose.
fn Coverage.could_give(self, node: Node, keeps_promises: Bool) -> Int {
  if node < @graph.kinds.size { return @unpaired(node) }
  ahead = @graph.queue(node).places.last_where(place => place.filled_at < @paired[node])
  @paired[node] - max(ahead?.filled_at else 0, if keeps_promises { @promised[node] } else { 0 })
}

fn Coverage.day_of(self, window: Node) -> DayNumber { @graph.queue(window).window.day }
fn Coverage.unpaired(self, node: Node) -> Int { @total[node] - @paired[node] }

// The demand that a window's next box goes to, once it has that many.
fn Coverage.place_of(self, window: Node, boxes: Int) -> Place {
  places = @graph.queue(window).places
  places[places.partition_point(place => place.filled_at <= boxes)]
}

// Windows are in order of day, and an earlier day's turns all come first.
fn Coverage.first_short(self, windows: BitSet) -> Node? {
  var first: Node? = none, first_turn = 0
  for window in windows.iter() {
    if first is some(found) and @day_of(found) < @day_of(window) { break }
    if @unpaired(window) == 0 { continue }
    turn = @place_of(window, @paired[window]).turn
    if first is none or turn < first_turn { (first, first_turn) = (window, turn) }
  }

  first
}

fn Coverage.last_served(self, windows: BitSet) -> Node? {
  var last: Node? = none, last_turn = 0
  for window in reverse @graph.kinds.size..=try windows.last() {
    if last is some(found) and @day_of(window) < @day_of(found) { break }
    if not windows.has(window) or @paired[window] == 0 { continue }
    turn = @place_of(window, @paired[window] - 1).turn
    if last is none or turn > last_turn { (last, last_turn) = (window, turn) }
  }

  last
}

// ## Chains
// A search starts from windows that want fruit, or from fruit that wants windows. A node on that
// side can take any of its neighbors, whose partners then have to take another in turn.

data Reach { takers: BitSet, taken: BitSet, came_from: List<Node?> }

// It's breadth-first, so chains are as short as they can be.
fn Coverage.search(self, take takers: List<Node>, giving_up: Node? = none) -> Reach {
  var came_from = List.filled<Node?>(@total.size, none), taken = BitSet.new()
  var is_taker = BitSet.of(takers), next = 0
  if giving_up is some(node) { taken.add(node) }
  for taker in takers { came_from[taker] = giving_up }

  while next < takers.size {
    taker = takers[next]
    next += 1
    if taken.has_all(@graph.neighbors[taker]) { continue }
    var fresh = copy @graph.neighbors[taker]
    fresh.remove_all(taken)
    taken.add_all(fresh)
    for node in fresh.iter() {
      came_from[node] = taker
      for pair in @pairs[node].value {
        if not is_taker.add(pair.other) { continue }
        came_from[pair.other] = node
        takers.push(pair.other)
      }
    }
  }

  Reach { takers: is_taker, taken, came_from }
}

// Searches from the windows that have this fruit.
fn Coverage.search_to_free(self, kind: Kind) -> Reach {
  @search(@pairs[kind].value.map(pair => pair.other), giving_up: kind)
}

// The most that the chain to `end` can still carry. Passing boxes along a chain never brings more
// nodes within reach, so a search serves until the chain that's wanted has no space.
fn Coverage.space_along(self, reach: Reach, end: Node) -> Int {
  var space = Int.max_value(), node = end
  while reach.came_from[node] is some(previous) {
    if not reach.taken.has(node) {
      space =
        min(space, @pairs[node].value.first_where(pair => pair.other == previous)?.boxes else 0)
    }

    node = previous
  }

  space
}

fn Coverage.pass_along(edit self, reach: Reach, end: Node, boxes: Int) {
  var node = end
  while reach.came_from[node] is some(previous) {
    change = if reach.taken.has(node) { boxes } else { -boxes }
    @adjust(node, previous, change)
    @adjust(previous, node, change)
    node = previous
  }
}

fn Coverage.adjust(edit self, node: Node, other: Node, change: Int) {
  @paired[node] += change
  @pairs[node].edit_value(pairs => {
    at = pairs.find_where(pair => pair.other == other)
      else return pairs.push(Pair { other, boxes: change })
    pairs[at].boxes += change
    if pairs[at].boxes == 0 { _ = pairs.swap_remove(at) }
  })
}
