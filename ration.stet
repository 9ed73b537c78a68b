// Shares a switchboard's budget among its thrusters, by putting a price on its power.
//
// A thruster whose ideal load is `pull` takes the load u that makes (u - pull)^2 / 2 least, once
// the power for u^1.5 is paid for. So u + 2 toll sqrt(u) = pull, where the toll is the price times
// the thruster's appetite for each newton. The price is the least that keeps within the budget.

import ./solver { Part }
import ./thruster { switchboard_count }

// The price of power on each switchboard. It's zero where there's power to spare.
pub type PowerPrices = [F64; switchboard_count]

pub const free_power: PowerPrices = [0.0; switchboard_count]

// The size of load that a thruster would take if nothing held it back, and the sizes that it may.
pub data Bid { pull: F64, low: F64 = 0.0, high: F64 = 1.0 }

// A load, or a share of a budget, that's too small to matter.
const negligible = 1e-12

// This bounds the time that a tick takes.
const max_steps = 100

pub fn is_rationed(parts: [Part]) -> Bool { parts.any(part => part.appetite > 0.0) }

pub fn toll_on(part: Part, prices: PowerPrices) -> F64 {
  if part.appetite > 0.0 { prices[part.switchboard] * cost_of(part) } else { 0.0 }
}

fn cost_of(part: Part) -> F64 { part.appetite / part.capacity }

// Returns the square root of the load that a thruster would take at a toll, if it had no limits.
pub fn root_load(pull: F64, toll: F64) -> F64 {
  if pull > 0.0 { pull / (toll + (toll * toll + pull).sqrt()) } else { 0.0 }
}

// Returns the greatest total of each thrust times its bid's `pull`, within the budgets.
pub fn greatest_total(parts: [Part], bid_of: fn(Part) -> Bid) -> F64 {
  // With pulls this strong, only their proportions count.
  boost = 1e30
  prices = find_prices(parts, part => {
    bid = bid_of(part)
    Bid { ..bid, pull: bid.pull * boost }
  })

  parts.sum(part => {
    bid = bid_of(part)
    root = root_load(bid.pull * boost, toll_on(part, prices))
    part.capacity * bid.pull * (root * root).clamp(bid.low, bid.high)
  })
}

pub fn find_prices(parts: [Part], bid_of: fn(Part) -> Bid) -> PowerPrices {
  var markets = [Market {}; switchboard_count], prices = free_power
  for part in parts {
    if part.appetite > 0.0 { markets[part.switchboard].add(part, bid_of(part)) }
  }

  for board, market in markets {
    if market.wanted > 1.0 { prices[board] = market.find_price(parts, board, bid_of) }
  }

  prices
}

// The bids on one switchboard.
type Market {
  // The shares of the budget that they'd draw if power were free, and at their least loads.
  wanted: F64 = 0.0,
  needed: F64 = 0.0,
  // No load falls until the price is `cheap`, and all have fallen as far as they can by `dear`.
  cheap: F64 = F64.infinity(),
  dear: F64 = 0.0,
}

fn Market.add(edit self, part: Part, bid: Bid) {
  load = bid.pull.clamp(bid.low, bid.high)
  @wanted += share_drawn(part, load)
  @needed += share_drawn(part, bid.low)
  if part.appetite * (load - bid.low) > negligible {
    @cheap = min(@cheap, price_for(part, bid, load))
    @dear = max(@dear, price_for(part, bid, max(bid.low, negligible)))
  }
}

fn share_drawn(part: Part, load: F64) -> F64 { part.appetite * load * load.sqrt() }

// The price at which a part would take this load.
fn price_for(part: Part, bid: Bid, load: F64) -> F64 {
  (bid.pull - load) / (2.0 * load.sqrt() * cost_of(part))
}

// This is Newton's method, which falls back on narrowing the range where loads are at their limits.
// If it doesn't converge, it errs on the side of drawing too little.
fn Market.find_price(self, parts: [Part], board: Int, bid_of: fn(Part) -> Bid) -> F64 {
  if @needed >= 1.0 or @cheap >= @dear { return @dear }

  var cheap = @cheap, dear = @dear, price = cheap.sqrt() * dear.sqrt()
  for _ in 0..max_steps {
    demand = demand_at(price, parts, board, bid_of)
    surplus = 1.0 - demand.fixed - demand.free
    if surplus.abs() <= negligible { return price }

    if surplus > 0.0 { dear = price } else { cheap = price }
    if dear - cheap <= 1e-15 * dear { break }

    // The free part is nearly in proportion to the price's inverse cube.
    price += ((demand.free / (1.0 - demand.fixed)).cbrt() - 1.0) * demand.free / demand.give
    if not cheap < price < dear { price = max(cheap, dear / 256.0).sqrt() * dear.sqrt() }
  }

  dear
}

// The shares of a budget that are drawn by loads at their limits, and by the rest. `give` is a
// third of the rate at which the rest falls as the price rises.
type Demand { fixed: F64 = 0.0, free: F64 = 0.0, give: F64 = 0.0 }

fn demand_at(price: F64, parts: [Part], board: Int, bid_of: fn(Part) -> Bid) -> Demand {
  var demand = Demand {}
  for part in parts {
    if part.switchboard != board or part.appetite == 0.0 { continue }

    (bid, cost) = (bid_of(part), cost_of(part))
    root = root_load(bid.pull, price * cost)
    load = root * root
    if bid.low < load <= bid.high {
      share = part.appetite * load * root
      demand.free += share
      demand.give += share * cost / (root + price * cost)
    } else {
      demand.fixed += share_drawn(part, load.clamp(bid.low, bid.high))
    }
  }

  demand
}
