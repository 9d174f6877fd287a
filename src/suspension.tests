fn member(pid: Int, parent: Int, start_tick: Int = 0) -> Stat {
  Stat {
    pid,
    name: [],
    parent,
    group: 100,
    session: 100,
    start_tick,
    state: :still,
    is_exiting: false,
    is_killed: false,
    has_ended: false,
    blocks_term: false,
    catches_term: false,
  }
}

data Birth { starter: u8, is_orphaned: Bool }
type Births = List<Birth> where it.size <= 20

// Each process is started by an earlier one. Their pids go down, as they do when pids wrap around.
fn family(births: Births) -> List<Stat> {
  var members: List<Stat> = [member(100, 1)], tick = 0
  for at, birth in births {
    if birth.is_orphaned { tick += 1 }
    members.push(member(99 - at, if birth.is_orphaned { 1 } else { starter_of(at, birth) }, tick))
  }

  members.reversed()
}

fn starter_of(at: Int, birth: Birth) -> Int { 100 - Int(birth.starter) % (at + 1) }

test "each process is suspended once, after its parent" (births: Births) {
  members = family(births)
  order = generations(members).flat_map(generation => generation.map(each => each.pid))
  expect order.sorted() == members.map(each => each.pid)
  for child in members {
    expect order.find(child.pid) is some(at) and not order[at..].has(child.parent)
  }
}

test "each is woken before the one that started it, even if it's an orphan" (births: Births) {
  members = family(births)
  order = ancestors_first(members).map(each => each.pid)
  expect order.sorted() == members.map(each => each.pid)
  for at, birth in births {
    expect order.find(99 - at) is some(place) and order[..place].has(starter_of(at, birth))
  }
}

test "processes that seem to be each other's parents are still suspended" {
  members: List<Stat> = [member(7, 8), member(8, 7)]
  expect generations(members) == [members]
}
