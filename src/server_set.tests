// These are at the edges of blocks, and few enough that the sets often share them.
const servers: List<ServerId> = [0, 1, 62, 63, 64, 65, 127, 128, 1000, 1_000_000]

fn server_at(choice: u8) -> ServerId { servers[Int(choice) % servers.size] }

test "it shares the same servers with another set as a plain Set does" (
  changes: List<(Bool, u8)>,
  choices: List<u8>,
) {
  others = choices.map(server_at)
  var set = ServerSet.new(), model = Set<ServerId>()
  for (is_added, choice) in changes {
    server = server_at(choice)
    if is_added {
      set.add(server)
      model.add(server)
    } else {
      set.remove(server)
      model.swap_remove(server)
    }

    var shared = List<ServerId>()
    set.each_shared(ServerSet.of(others), found => shared.push(found))
    expect shared.sorted() == model.keys().filter(kept => others.has(kept)).sorted()
    expect set.blocks.all((_, bits) => bits != 0)
  }
}
