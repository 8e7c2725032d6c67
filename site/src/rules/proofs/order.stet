// Why two objects can be merged whenever nothing lies between them.
part of order

// A depth for each object, which is the same for `near` and `far`. It's the place in `ids`, except
// that `near` goes back to where `far` is, and what lies `behind` it goes beyond all the rest.
spec data Depths { ids: List<Id>, behind: List<Id>, near: Id, far: Id }

spec fn Depths.place(self, id: Id) -> Int { @ids.find(id) else 0 }

spec fn Depths.of(self, id: Id) -> Int {
  if id == @near { return @place(@far) }
  is_sent_back = @behind.has(id) and @place(id) > @place(@near)
  @place(id) + (if is_sent_back { @ids.size } else { 0 })
}

spec fn Depths.agree_with(self, link: Link) -> Bool { @of(link.back) > @of(link.front) }

proof fn depths_agree(order: Order, depths: Depths) {
  require depths.ids == order.front_to_back and order.is_before(depths.near, depths.far)
  require depths.behind.has(depths.near) and not depths.behind.has(depths.far)
  require every link in order.links {
    if depths.behind.has(link.front) { depths.behind.has(link.back) }
  }

  claim depths.of(depths.near) == depths.of(depths.far)
  claim every link in order.links { depths.agree_with(link) }
}

// A statement that agrees with the same depths as all the others closes no loop.
proof fn no_way_back(added: Link, links: [Link], depths: Depths) {
  require depths.agree_with(added), every link in links { depths.agree_with(link) }
  claim every chain: List<Id> { not leads(chain, added.front, added.back, links) }

  prove every chain: List<Id> { not leads(chain, added.front, added.back, links) } by {
    if leads(chain, added.front, added.back, links) {
      gets_no_deeper(chain, chain.size - 1, links, depths)
    }
  }
}

proof fn gets_no_deeper(chain: [Id], at: Int, links: [Link], depths: Depths) {
  require 0 <= at < chain.size, leads(chain, chain[0], chain[chain.size - 1], links)
  require every link in links { depths.agree_with(link) }
  claim depths.of(chain[at]) <= depths.of(chain[0])

  if at > 0 { gets_no_deeper(chain, at - 1, links, depths) }
}
