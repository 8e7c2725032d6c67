// What lies behind what. The labeller says it of pairs, and this keeps one order from front to back
// that agrees with all that they've said. No such order can exist if the statements make a loop.
import json { Json }

part proofs/order

pub type Id = Size

// One statement: `back` lies behind `front`.
pub data Link { back: Id, front: Id }

// Whether a statement is about this pair, either way round.
pub spec fn Link.is_of(self, one: Id, other: Id) -> Bool {
  (@back == one and @front == other) or (@back == other and @front == one)
}

// Each object of `chain` is already said to lie behind the next.
pub data WouldLoop { chain: List<Id> }

pub type Order { pub readonly front_to_back: List<Id>, pub readonly links: List<Link> }
  // allow(slow-guard): Only loading tests this, and it grows with just one picture's objects.
  claim agrees(@front_to_back, @links)
    and @links.all(link => @front_to_back.has(link.back) and @front_to_back.has(link.front))

pub Order is Json

// Nothing is listed twice, or is said to lie behind itself or behind something that's listed later.
fn agrees(ids: [Id], links: [Link]) -> Bool {
  every later in 0..ids.size {
    every earlier in 0..=later {
      not links.has(Link { back: ids[earlier], front: ids[later] })
        and (earlier == later or ids[earlier] != ids[later])
    }
  }
}

// Whether `chain` leads from `back` to `front`, with each object said to lie behind the next.
pub spec fn leads(chain: [Id], back: Id, front: Id, links: [Link]) -> Bool {
  chain.size > 0
    and chain[0] == back
    and chain[chain.size - 1] == front
    and every at in 1..chain.size { links.has(Link { back: chain[at - 1], front: chain[at] }) }
}

// No chain of statements, however long, puts an object behind itself.
pub proof fn nothing_is_behind_itself(order: Order, id: Id, chain: [Id]) {
  claim chain.size < 2 or not leads(chain, id, id, order.links)

  if chain.size >= 2 and leads(chain, id, id, order.links) {
    moves_forward(order, chain, chain.size - 1)
  }
}

// Each step of a chain is a step toward the front, so it can't come back to where it began.
proof fn moves_forward(order: Order, chain: [Id], at: Int) {
  require 1 <= at < chain.size, leads(chain, chain[0], chain[chain.size - 1], order.links)
  claim order.is_before(chain[at], chain[0])

  if at > 1 { moves_forward(order, chain, at - 1) }
}

pub fn Order.new() -> Order { Order { front_to_back: [], links: [] } }

pub fn Order.says(self, back: Id, front: Id) -> Bool { @links.has(Link { back, front }) }

pub fn Order.said_in_front_of(self, back: Id) -> List<Id> {
  claim every front: Id { result.has(front) == @links.has(Link { back, front }) }

  @links.filter(link => link.back == back).map(link => link.front).sorted()
}

pub fn Order.is_before(self, one: Id, other: Id) -> Bool {
  claim result == any later in 0..@front_to_back.size {
    any earlier in 0..later {
      @front_to_back[earlier] == one and @front_to_back[later] == other
    }
  }

  @front_to_back.find(one) is some(first)
    and @front_to_back.find(other) is some(second)
    and first < second
}

// People outline what's in plain view first, so a new object starts at the back.
pub fn Order.add(edit self, id: Id) {
  proved require not @front_to_back.has(id)
  claim @front_to_back == old @front_to_back + [id] and @links == old @links

  @front_to_back.push(id)
}

pub fn Order.remove(edit self, id: Id) {
  claim every other: Id {
    @front_to_back.has(other) == (other != id and (old @front_to_back).has(other))
  }

  claim @links == (old @links).filter(link => link.back != id and link.front != id)

  @links.retain(link => link.back != id and link.front != id)
  @front_to_back.retain(other => other != id)
}

pub fn Order.put_behind(edit self, back: Id, front: Id) {
  proved require @front_to_back.has(back) and @front_to_back.has(front)
  claim if fails { identical(self, old self) }
  claim if succeeds {
    every link: Link {
      @links.has(link) == (link == Link { back, front } or (old @links).has(link))
    }
  }

  claim every id: Id { @front_to_back.has(id) == (old @front_to_back).has(id) }

  // It's refused only for a real loop, which the refusal spells out.
  claim if fails WouldLoop { chain } { leads(chain, front, back, @links) }

  chains = @chains_to(back)
  if chains.get(front) is some(chain) { fail WouldLoop { chain } }
  if @says(back, front) { return }

  // If the object has to move, it goes to the very back, and takes with it all that lies behind it.
  if not @is_before(front, back) {
    @front_to_back = sent_back(@front_to_back, chains.keys(), @links)
  }

  @links.push(Link { back, front })
}

fn sent_back(ids: [Id], group: [Id], links: [Link]) -> List<Id> {
  proved require agrees(ids, links)
  proved require every link in links {
    if group.has(link.front) { group.has(link.back) }
  }

  claim agrees(result, links)
  claim every id: Id { result.has(id) == ids.has(id) }
  claim every later in 0..result.size {
    every earlier in 0..later {
      if group.has(result[earlier]) { group.has(result[later]) }
    }
  }

  staying = ids.filter(id => not group.has(id))
  going = ids.filter(id => group.has(id))

  // Each half keeps its order.
  prove agrees(staying, links) and agrees(going, links)

  // Nothing that stays was said to lie behind something that goes.
  prove every back in staying {
    every front in going { back != front and not links.has(Link { back, front }) }
  }

  staying + going
}

// Takes back whatever was said of this pair, either way round.
pub fn Order.forget(edit self, one: Id, other: Id) {
  claim @front_to_back == old @front_to_back
  claim every link: Link {
    @links.has(link) == ((old @links).has(link) and not link.is_of(one, other))
  }

  @links.retain(
    link => link != Link { back: one, front: other } and link != Link { back: other, front: one }
  )
}

// Takes out `gone`, and says of `kept` all that was said between `gone` and a third object.
pub fn Order.merge(edit self, kept: Id, gone: Id) {
  proved require @front_to_back.has(kept) and @front_to_back.has(gone) and kept != gone
  claim if fails { identical(self, old self) }
  claim if succeeds { is_merged(@links, old @links, kept, gone) }
  claim if succeeds {
    every id: Id {
      @front_to_back.has(id) == (id != gone and (old @front_to_back).has(id))
    }
  }

  // It's refused only if a third object lies between the two, which the refusal spells out.
  claim if fails WouldLoop { chain } { passes_between(chain, kept, gone, @links) }

  var changed = self
  changed.forget(kept, gone)
  (near, far) = if @is_before(kept, gone) { (kept, gone) } else { (gone, kept) }
  chains = changed.chains_to(near)
  if chains.get(far) is some(chain) { fail WouldLoop { chain } }

  // With nothing between the two, none of the statements that are taken over can be refused.
  spec depths = Depths { ids: @front_to_back, behind: chains.keys(), near, far }
  proof depths_agree(changed, depths)

  said = changed.links
  changed.remove(gone)
  for at, link in said {
    invariant every id: Id {
      changed.front_to_back.has(id) == (id != gone and @front_to_back.has(id))
    }

    invariant every other in changed.links { depths.agree_with(other) }
    invariant every back: Id, front: Id {
      changed.links.has(Link { back, front })
        == ((back != gone and front != gone and said.has(Link { back, front }))
          or (back == kept and said[..at].has(Link { back: gone, front }))
          or (front == kept and said[..at].has(Link { back, front: gone })))
    }

    if link.back != gone and link.front != gone { continue }
    (back, front) = if link.back == gone { (kept, link.front) } else { (link.back, kept) }
    proof no_way_back(Link { back, front }, changed.links, depths)
    changed.put_behind(back, front)
  }

  self = changed
}

// Nothing is said of `gone`. What's said between `kept` and a third object is just what was said
// of either, and what's said between third objects is as it was.
pub spec fn is_merged(after: [Link], before: [Link], kept: Id, gone: Id) -> Bool {
  every back: Id, front: Id {
    after.has(Link { back, front })
      == (back != gone
        and front != gone
        and back != front
        and (before.has(Link { back, front })
          or (back == kept and before.has(Link { back: gone, front }))
          or (front == kept and before.has(Link { back, front: gone }))))
  }
}

// Whether `chain` leads from either of the two to the other, by way of some third object.
pub spec fn passes_between(chain: [Id], one: Id, other: Id, links: [Link]) -> Bool {
  chain.size > 2 and (leads(chain, one, other, links) or leads(chain, other, one, links))
}

// Finds `front` and all that lies behind it, directly or not, each with a chain that shows it. One
// pass is enough, since an object is listed after everything that it lies behind.
pub fn Order.chains_to(self, front: Id) -> Map<Id, List<Id>> {
  claim result.has(front)
  claim every id, chain in result { leads(chain, id, front, @links) }
  claim every link in @links {
    if result.has(link.front) { result.has(link.back) }
  }

  var chains = Map<Id, List<Id>>()
  chains[front] = [front]
  for at, id in @front_to_back {
    invariant chains.has(front)
    invariant every found, chain in chains { leads(chain, found, front, @links) }
    invariant every done in 0..at {
      every link in @links {
        if link.back == @front_to_back[done] and chains.has(link.front) { chains.has(link.back) }
      }
    }

    step = @links.first_where(link => link.back == id and chains.has(link.front)) else continue
    chains[id] = [id] + chains[step.front]
  }

  chains
}
