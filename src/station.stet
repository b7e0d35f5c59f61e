// One station's rules. Nothing here touches a file: what the station has to tell others goes in
// its outbox, which is saved together with the change that caused it.
import ./names { Pallet, Route, StationName }
import ./papers { Letter, Paper }
import ./plan { Plan }

pub type Station {
  pub readonly name: StationName,
  pub readonly stock: Set<Pallet>,
  // The number of the last letter that was sent to each destination, and taken from each source.
  pub readonly sent: Map<StationName, Size>,
  pub readonly received: Map<StationName, Size>,
  pub readonly outbox: List<Paper> = [],
}

// Why a station won't send some pallets, or won't take a letter.
pub type Refusal = no_route(Route) | not_held(Pallet) | already_held(Pallet) | out_of_turn

Refusal is Shown {
  fn text(self) -> LogLine {
    match self {
      :no_route(route) => "there's no route from {route.from} to {route.to}"
      :not_held(pallet) => "pallet {pallet} isn't at this station"
      :already_held(pallet) => "pallet {pallet} is already at this station"
      :out_of_turn => "it isn't the next on any route to this station"
    }
  }
}

pub fn Station.new(plan: Plan, name: StationName) -> Station {
  Station {
    name,
    stock: Set.of(plan.first_stock(name)),
    sent: Map.of(plan.destinations(name), to => (to, 0)),
    received: Map.of(plan.sources(name), from => (from, 0)),
  }
}

// Sends the pallets in one transfer, and returns its number.
pub fn Station.send(edit self, to: StationName, pallets: Set<Pallet>) -> Size {
  claim succeeds == ((old @sent).has(to) and every pallet in pallets { (old @stock).has(pallet) })
  claim if fails { identical(self, old self) }

  // What leaves the stock is exactly what's in the transfer.
  claim if succeeds {
    every pallet: Pallet {
      @stock.has(pallet) == ((old @stock).has(pallet) and not pallets.has(pallet))
    }
  }

  claim if succeeds {
    letter = Letter { route: Route { from: @name, to }, number: result, body: :transfer(pallets) }
    identical(@outbox, old @outbox + [:letter(letter)])
  }

  claim if succeeds { result == (old @sent)[to] + 1 and @sent.get(to) == result }

  route = Route { from: @name, to }
  last = @sent.get(to) else fail Refusal.no_route(route)
  for pallet in pallets {
    if not @stock.has(pallet) { fail Refusal.not_held(pallet) }
  }

  number = last + 1
  @sent[to] = number
  @stock.remove_all(pallets)
  @outbox.push(:letter(Letter { route, number, body: :transfer(pallets) }))
  number
}

pub fn Station.receive(edit self, letter: Letter) {
  // Letters are taken in order, so none is skipped or taken twice.
  claim if succeeds {
    letter.route.to == @name
      and (old @received).get(letter.route.from) == letter.number - 1
      and @received.get(letter.route.from) == letter.number
  }

  claim if fails { identical(self, old self) }

  // What joins the stock is exactly what's in the transfer.
  claim if succeeds {
    every pallet: Pallet {
      @stock.has(pallet)
        == ((old @stock).has(pallet) or (letter.body is :transfer(pallets) and pallets.has(pallet)))
    }
  }

  from = letter.route.from
  if letter.route.to != @name or @received.get(from) != letter.number - 1 {
    fail Refusal.out_of_turn
  }

  match letter.body {
    :transfer(pallets) => @unload(pallets)
  }

  @received[from] = letter.number
}

fn Station.unload(edit self, pallets: Set<Pallet>) {
  for pallet in pallets {
    if @stock.has(pallet) { fail Refusal.already_held(pallet) }
  }

  @stock.add_all(pallets)
}

pub fn Station.empty_outbox(edit self) -> List<Paper> { replace(edit @outbox, []) }
