// The classes that the camera has to count. Exports number them from 1 in this order, so a new one
// goes at the end.
pub table Product | label: Str {
  bottle          | "Bottle"
  can             | "Can"
  jar             | "Jar"
  box             | "Box"
  carton          | "Carton"
  bag             | "Bag"
  apple           | "Apple"
  banana          | "Banana"
  baguette        | "Baguette"
}
