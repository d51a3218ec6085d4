// Which messages are in flight on each route, so that finding those on one route doesn't mean
// looking at every message that's delayed on the others.
import ./message { Message, MessageId }
import ./record { ServerId }
import ./server_set { ServerSet }

data Route { sender: ServerId, receiver: ServerId }

fn route_of(message: Message) -> Route {
  Route { sender: message.sender(), receiver: message.receiver() }
}

pub type Routes {
  ids: Map<Route, Set<MessageId>>,  // A route with nothing in flight has no entry.
  receivers: List<ServerSet>,       // For each sender, where its routes in `ids` lead.
}

pub fn Routes.new(server_count: Size) -> Routes {
  Routes { ids: Map(), receivers: List.filled(server_count, ServerSet.new()) }
}

pub fn Routes.add(edit self, id: MessageId, message: Message) {
  route = route_of(message)
  edit ids = @ids.get_or_insert(route, Set())
  if ids.is_empty() { @receivers[route.sender].add(route.receiver) }
  ids.add(id)
}

pub fn Routes.remove(edit self, id: MessageId, message: Message) {
  route = route_of(message)
  edit ids = @ids[route]
  ids.swap_remove(id)
  if ids.is_empty() {
    @ids.swap_remove(route)
    @receivers[route.sender].remove(route.receiver)
  }
}

// Returns the messages from any of `senders` to any of `receivers`, oldest first.
pub fn Routes.between(self, senders: [ServerId], receivers: [ServerId]) -> List<MessageId> {
  wanted = ServerSet.of(receivers)
  var found = List<MessageId>()

  // Trying every pair of servers would be slow for a large group, and so would going through all of
  // a sender's routes, since those to servers outside the group may have messages delayed.
  for sender in Set.of(senders) {
    @receivers[sender].each_shared(wanted, receiver => {
      found.append(@ids[Route { sender, receiver }].keys())
    })
  }

  found.sort()
  found
}
