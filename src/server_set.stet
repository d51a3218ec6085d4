// A set of servers, which is compared with another 64 servers at a time. Unlike a BitSet, it's
// small if it has few servers, however high their numbers are, so every server can have one.
import masks
import ./record { ServerId }

const block_size = 64

// Each block of servers has a bit for each of them, or no entry if none of them is in the set.
pub type ServerSet { blocks: Map<Size, u64> }

pub fn ServerSet.new() -> ServerSet { ServerSet { blocks: Map() } }

pub fn ServerSet.of(servers: [ServerId]) -> ServerSet {
  var set = ServerSet.new()
  for server in servers { set.add(server) }
  set
}

fn bit_of(server: ServerId) -> u64 { 1 << (server % block_size) }

pub fn ServerSet.add(edit self, server: ServerId) {
  @blocks.get_or_insert(server / block_size, 0) |= bit_of(server)
}

pub fn ServerSet.remove(edit self, server: ServerId) {
  block = server / block_size
  edit bits = @blocks.get(block) else return
  bits &= ~bit_of(server)
  if bits == 0 { @blocks.swap_remove(block) }
}

// Visits the servers that are in both sets, in no particular order. It only goes through the blocks
// of the set that has fewer.
pub fn ServerSet.each_shared(self, other: ServerSet, visit: fn(ServerId)) {
  if other.blocks.size < @blocks.size { return other.each_shared(self, visit) }
  for block, bits in @blocks {
    var shared = bits & (other.blocks.get(block) else 0)
    while shared != 0 {
      visit(block * block_size + masks.first_set_bit(shared))
      shared = masks.clear_first_set_bit(shared)
    }
  }
}
