// Shares out stocks among groups that each accept only some of them. It's a maximum flow, built up
// one request at a time, so that a later request never reduces what an earlier one got. Groups and
// stocks are known by their positions.

pub type Matching {
  choices: List<Frozen<List<Size>>>,  // For each group, the stocks that it accepts, best first.
  free: List<Int>,  // For each stock, what no group holds.
  holders: List<Map<Size, Int>>,  // For each stock, how much each group holds, if that's any.
  used_up: List<Size>,  // For each group, how many of its first choices are known to have run out.
  is_stuck: List<Bool>,  // For each group, whether it's known that it can get no more.
}

pub fn Matching.new(choices: [List<Size>], take stocks: List<Int>) -> Matching {
  holders = List.filled(stocks.size, Map<Size, Int>())
  is_stuck = List.filled(choices.size, false)
  used_up = List.filled(choices.size, Size(0))
  Matching {
    choices: choices.map(each => Frozen.of(each)),
    free: stocks,
    holders,
    used_up,
    is_stuck,
  }
}

pub data Share { stock: Size, amount: Int }

// What a group holds, best first.
pub fn Matching.shares_of(self, group: Size) -> List<Share> {
  @choices[group].filter_map(stock => Share { stock, amount: try @holders[stock].get(group) })
}

// Gives the group as much of `wanted` as there's any way to, and returns how much that was.
pub fn Matching.request(edit self, group: Size, wanted: Int) -> Int {
  var given = 0
  while given < wanted and not @is_stuck[group] {
    if @find_chain(group) is some(chain) { given += @pass_along(chain, wanted - given) }
  }

  given
}

// In a chain, the first group takes a stock that's free. Each later one takes its stock from the
// group before it, so only the last ends up with more.
data Link { group: Size, stock: Size }

// The group's best choice that has any left.
fn Matching.best_free(edit self, group: Size) -> Size? {
  loop {
    stock = try @choices[group].get(@used_up[group])
    if @free[stock] > 0 { return stock }
    @used_up[group] += 1
  }
}

// A breadth-first search, so that as few groups as possible are disturbed. If there's no chain,
// every group that it reached is stuck for good, since stocks never become free again.
fn Matching.find_chain(edit self, group: Size) -> List<Link>? {
  if @best_free(group) is some(stock) { return [Link { group, stock }] }

  var reached: List<Size> = [group], gives_to = Map<Size, Link>(), next = 0
  var is_searched = List.filled(@free.size, false)
  while next < reached.size {
    taker = reached[next]
    next += 1
    for stock in copy @choices[taker] {
      if replace(edit is_searched[stock], true) { continue }
      for holder in @holders[stock].keys() {
        if holder == group or @is_stuck[holder] or gives_to.has(holder) { continue }
        gives_to[holder] = Link { group: taker, stock }
        reached.push(holder)

        free = @best_free(holder) else continue
        var chain: List<Link> = [Link { group: holder, stock: free }]
        while gives_to.get(chain[chain.size - 1].group) is some(link) { chain.push(link) }
        return chain
      }
    }
  }

  for stuck in reached { @is_stuck[stuck] = true }
  none
}

// Moves as much along the chain as it can carry, up to `most`, and returns how much that was.
fn Matching.pass_along(edit self, chain: [Link], most: Int) -> Int {
  var amount = min(most, @free[chain[0].stock])
  for i in 1..chain.size {
    amount = min(amount, @held(chain[i - 1].group, chain[i].stock))
  }

  @free[chain[0].stock] -= amount
  for i, link in chain {
    @adjust(link.group, link.stock, amount)
    if i > 0 { @adjust(chain[i - 1].group, link.stock, -amount) }
  }

  amount
}

fn Matching.held(self, group: Size, stock: Size) -> Int { @holders[stock].get(group) else 0 }

fn Matching.adjust(edit self, group: Size, stock: Size, change: Int) {
  held = @held(group, stock) + change
  if held == 0 { _ = @holders[stock].swap_remove(group) } else { @holders[stock][group] = held }
}

test "earlier groups move to other stocks to make way, and keep as much as they had" {
  var matching = Matching.new([[0, 1], [1, 2], [0]], [5, 5, 3])
  expect matching.request(0, 5) == 5 and matching.request(1, 5) == 5
  expect matching.request(2, 5) == 3 and matching.request(2, 1) == 0

  expect matching.shares_of(0) == [Share { stock: 0, amount: 2 }, Share { stock: 1, amount: 3 }]
  expect matching.shares_of(1) == [Share { stock: 1, amount: 2 }, Share { stock: 2, amount: 3 }]
  expect matching.shares_of(2) == [Share { stock: 0, amount: 3 }]
}
