// The classes that the camera has to count.

// An object is saved with one of these and never with a name, so renaming a class can't change
// which one it has. A class of our own carries its id, and its name is in `Classes`.
pub table Product | built_in_id: Int = 0 | built_in_label: Str = "" {
  bottle          | 1                    | "Bottle"
  can             | 2                    | "Can"
  jar             | 3                    | "Jar"
  box             | 4                    | "Box"
  carton          | 5                    | "Carton"
  bag             | 6                    | "Bag"
  apple           | 7                    | "Apple"
  banana          | 8                    | "Banana"
  baguette        | 9                    | "Baguette"
  own(OwnId)
}

pub const first_own_id = 10

pub type OwnId = Int where it >= first_own_id

// The classes that the page comes with, and can draw.
pub type BuiltIn = Product where it is not :own(_)

// Stet can't list the cases of a table if one holds a value, as `own` does.
pub const built_in: List<BuiltIn> = [
  :bottle, :can, :jar, :box, :carton, :bag, :apple, :banana, :baguette,
]

pub proof fn none_is_left_out(product: BuiltIn) { claim built_in.has(product) }

// Exports give this as the category's id.
pub fn Product.id(self) -> Int {
  if self is :own(id) { id } else { @built_in_id }
}

pub proof fn ids_are_unique(one: Product, other: Product) {
  claim one.id() > 0 and (one.id() == other.id()) == (one == other)
}
