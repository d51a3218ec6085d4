// Which messages are in flight on each route, so that finding those on one route doesn't mean
// looking at every message that's delayed on the others.
import ./message { Message, MessageId }
import ./record { ServerId }

data Route { sender: ServerId, receiver: ServerId }

fn route_of(message: Message) -> Route {
  Route { sender: message.sender(), receiver: message.receiver() }
}

// A route with nothing in flight has no entry.
pub type Routes { ids: Map<Route, Set<MessageId>> }

pub fn Routes.new() -> Routes { Routes { ids: Map() } }

pub fn Routes.add(edit self, id: MessageId, message: Message) {
  @ids.get_or_insert(route_of(message), Set()).add(id)
}

pub fn Routes.remove(edit self, id: MessageId, message: Message) {
  route = route_of(message)
  @ids[route].swap_remove(id)
  if @ids[route].is_empty() { @ids.swap_remove(route) }
}

// Returns the messages from any of `senders` to any of `receivers`, oldest first.
pub fn Routes.between(self, senders: [ServerId], receivers: [ServerId]) -> List<MessageId> {
  from = Set.of(senders)
  to = Set.of(receivers)
  var found = List<MessageId>()
  for route, ids in @ids {
    if from.has(route.sender) and to.has(route.receiver) { found.append(ids.keys()) }
  }

  found.sort()
  found
}
