// The classes that the camera has to count. An object is saved with one of these and never with a
// name, so renaming a class can't change which one it has.
pub type Product = bottle | can | jar | box | carton | bag | apple | banana | baguette | own(OwnId)

pub const first_own_id = 10

pub type OwnId = Int where it >= first_own_id

// The classes that the page comes with, and can draw.
pub type BuiltIn = Product where it is not :own(_)

pub const built_in: List<BuiltIn> = [
  :bottle, :can, :jar, :box, :carton, :bag, :apple, :banana, :baguette,
]

pub const built_in_labels: List<Text> = [
  "Bottle", "Can", "Jar", "Box", "Carton", "Bag", "Apple", "Banana", "Baguette",
]

// Exports give this as the category's id.
pub table Product.id(self) -> Int {
  :bottle   => 1
  :can      => 2
  :jar      => 3
  :box      => 4
  :carton   => 5
  :bag      => 6
  :apple    => 7
  :banana   => 8
  :baguette => 9
  :own(id)  => id
}

pub proof fn ids_are_unique(one: Product, other: Product) {
  claim one.id() > 0 and (one.id() == other.id()) == (one == other)
}
