// The item of Second look that's pointed at or has the focus, whose objects stand out.
import ../rules/order { Id, Link }

pub type Item = duplicate(Id, Id) | order(Link) | unnamed(Id)

var pointed: Item? = none
var focused: Item? = none

live item: Item? = if @pointed is none { @focused } else { @pointed }

pub live is_on = @item is not none

pub live objects: List<Id> = match @item {
  some(:duplicate(one, other)) => [one, other]
  some(:order(link)) => [link.back, link.front]
  some(:unnamed(id)) => [id]
  none => []
}

pub fn fades(id: Id) -> Bool { @is_on and not @objects.has(id) }

pub fn shows_guess(link: Link) -> Bool { not @is_on or @item == Item.order(link) }

pub fn point_at(next: Item) { @pointed = next }

pub fn point_away(from: Item) {
  if @pointed == from { @pointed = none }
}

// The keyboard takes over from a pointer that's been left resting on another item.
pub fn focus(next: Item) {
  @focused = next
  if @pointed != next { @pointed = none }
}

pub fn blur(from: Item) {
  if @focused == from { @focused = none }
}
