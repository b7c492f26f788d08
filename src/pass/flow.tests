import ../input/listing

fn flow_of(code: Str) -> Flow { Flow(listing.parse("memory x\nthread a\n{code}")[0].code) }

fn Flow.sites_after(self, site: Site) -> List<Site> {
  node = @sites.find(site) else panic("there's no such site")
  @forward.successors(node).map(next => @sites[next])
}

test "each way into a join has a site of its own" {
  flow = flow_of("jz r0, join\nnop\njoin: nop")
  expect flow.sites_after(:before(0)) == [:before(1), :taken(0)]
  expect flow.sites_after(:before(1)) == [:after(1)]
  expect flow.sites_after(each(:taken(0), :after(1))) == [:before(2)]
}

test "the start of a thread counts as a way in" {
  expect flow_of("top: jz r0, top").sites_after(:before(0)) == [:before(1), :taken(0)]
}

test "code that can't be reached is left out" {
  flow = flow_of("jump end\nstore x, 1\nend: halt\nload r0, x")
  expect flow.order == [0, 2] and flow.backward.successors(2) == [0]
  expect not flow.ops.any(op => op is :access(_))
}

expect flow_of("").order == [0]

test "gathering agrees with a search from each node" (pairs: List<(u8, u8)>) {
  edges = Graph.from_edges(8, pairs.map(((from, to)) => (Int(from % 8), Int(to % 8))))
    else panic("the nodes are in range")
  marks: List<u32?> = List.filled_by(8, node => if node % 3 == 0 { none } else { u32(node * 20) })
  gathered = Gathered(edges, marks)
  for node in 0..8 {
    expected = edges.reachable([node]).filter_map(found => marks[found]).sorted()
    expect gathered.at(node).list().map(mark => u32(mark)) == expected
  }
}
