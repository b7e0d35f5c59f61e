// Which of the orders in its inbox a station serves first.
import ./names { Pallet, StationName }
import ./orders { Ticket }
import ./store { Store }

pub type OrderQueue {
  // The files of the orders that went last in the latest round, so that each is read only once.
  put_off: Set<Text>,
}

pub fn OrderQueue.new() -> OrderQueue { OrderQueue { put_off: Set() } }

// The orders among the inbox's files, oldest first. But the receipts that want `stuck` labels,
// which a frozen station holds, go last. They'll only be refused, but each takes a round.
pub fn OrderQueue.in_turn(
  edit self,
  store: Store,
  name: StationName,
  files: [Text],
  stuck: Set<Pallet>,
) -> List<Ticket> {
  tickets = files.filter_map(file => Ticket.of(name, file))
  put_off = replace(edit @put_off, Set())
  if stuck.is_empty() { return tickets }
  for ticket in tickets {
    if put_off.has(ticket.order_file) or wants_any(store, ticket, stuck) {
      @put_off.add(ticket.order_file)
    }
  }

  tickets.sorted_by(ticket => @put_off.has(ticket.order_file))
}

fn wants_any(store: Store, ticket: Ticket, pallets: Set<Pallet>) -> Bool {
  order = ticket.read_order(store) catch _ { return false }
  order is some(:receive(load) | :take_back(load)) and pallets.has_any(load)
}
