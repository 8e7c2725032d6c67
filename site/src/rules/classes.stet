// The names of the classes, including those that the labellers have added.
import json { Json }
import unicode
import ./product { OwnId, Product, built_in, first_own_id }

pub const longest_name = 40

// What exports call the class of an object that has none.
pub const no_class = "unnamed"

// What the page calls such an object, before its number.
pub const no_class_label = "Object"

pub type BadName = blank | too_long | taken

// A class's id is its place in `own`, counting from 10.
pub type Classes { own: List<Text> }
  // No class is ever deleted, and no change, including one that's added later, gives a bad name.
  claim every method {
    @own.size >= (old @own).size
      and every at, name in @own { (old @own).get(at) == name or is_allowed(name, at, @own) }
  }

pub Classes is Json { is_saved = true }

// Whether the class at this place may have this name.
spec fn is_allowed(name: Str, place: Int, own: [Text]) -> Bool {
  1 <= name.char_count() <= longest_name
    and (any c in name.chars { not c.is_space() and not unicode.is_default_ignorable(c) })
    and not is_reserved(name)
    and every at, other in own { at == place or not are_alike(name, other) }
}

fn is_reserved(name: Str) -> Bool {
  are_alike(name, no_class)
    or are_alike(name, no_class_label)
    or built_in.any(product => are_alike(name, product.built_in_label))
}

fn are_alike(one: Str, other: Str) -> Bool { key_of(one) == key_of(other) }

// This leaves out what can't be seen, and makes each run of white space one space.
fn key_of(name: Str) -> Text {
  var seen = ""
  for c in name.chars {
    if not unicode.is_default_ignorable(c) { seen.push_char(c) }
  }

  unicode.name_key(unicode.words(seen).join(" "))
}

fn is_blank(name: Str) -> Bool {
  name.chars.all(c => c.is_space() or unicode.is_default_ignorable(c))
}

pub fn Classes.new() -> Classes { Classes { own: [] } }

pub fn Classes.own_ids(self) -> List<OwnId> {
  List<OwnId>.filled_by(@own.size, at => first_own_id + at)
}

pub spec fn Classes.count(self) -> Int { 9 + @own.size }

// These are in order of their ids.
pub fn Classes.all(self) -> List<Product> {
  claim result.size == @count() and every at, product in result { product.id() == at + 1 }

  built_in + @own_ids().map(id => Product.own(id))
}

// What the page calls a class. One that another tab has only just added may have no name here yet.
pub fn Classes.label(self, product: Product) -> Text {
  :own(id) = product else return product.built_in_label
  @own.get(id - first_own_id) else "Class {id}"
}

pub fn Classes.exported_name(self, product: Product) -> Text {
  if product is :own(_) { @label(product) } else { @label(product).lower_ascii() }
}

pub fn Classes.add(edit self, typed: Str) {
  spec name = unicode.trim(typed)
  claim succeeds == is_allowed(name, (old @own).size, old @own)
  claim if fails { identical(self, old self) } else { @own == old @own + [name] }

  @own.push(checked(typed, @own.size, @own))
}

pub fn Classes.rename(edit self, id: OwnId, typed: Str) {
  require id - first_own_id < @own.size
  spec name = unicode.trim(typed)
  claim succeeds == is_allowed(name, id - first_own_id, old @own)
  claim if fails { identical(self, old self) } else { @label(:own(id)) == name }
  claim every other: Product {
    other == :own(id) or @label(other) == (old self).label(other)
  }

  @own[id - first_own_id] = checked(typed, id - first_own_id, @own)
}

fn checked(typed: Str, place: Int, own: [Text]) -> Text {
  name = unicode.trim(typed)
  if is_blank(name) { fail BadName.blank }
  if name.char_count() > longest_name { fail BadName.too_long }
  if is_reserved(name) { fail BadName.taken }
  for at, other in own {
    if at != place and are_alike(name, other) { fail BadName.taken }
  }

  name
}
