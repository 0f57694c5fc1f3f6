// The three base glazes, and the one list of materials that they merge into.
import json { Json }
import unicode
import ./blend { Corner }

// These limits keep exact portions within an i128.
pub const max_ingredients = 30
pub type Amount = Decimal(2) where 0.01 <= it <= 10_000, "Enter an amount from 0.01 to 10000."

pub data Ingredient { name: Text, amount: Amount }

// The amounts are relative to each other, so they needn't add up to 100.
pub data Base { name: Text = "", ingredients: List<Ingredient> = [] }
  where ingredients.size <= max_ingredients

pub data Bases { a: Base = Base {}, b: Base = Base {}, c: Base = Base {} }
pub Bases is Json

pub fn Bases.at(self, corner: Corner) -> edit Base {
  match corner {
    :a => @a
    :b => @b
    :c => @c
  }
}

pub fn Bases.name_of(self, corner: Corner) -> Text {
  name = @at(corner).name
  if name.is_blank() { "Glaze {corner.letter}" } else { name }
}

// Whether all three have a recipe.
pub fn Bases.are_entered(self) -> Bool {
  Corner.all.all(corner => not @at(corner).ingredients.is_empty())
}

// How much of a material each base has, in hundredths of that base's own units.
pub data Material { name: Text, a: Size = 0, b: Size = 0, c: Size = 0 }

pub fn Material.amount_in(self, corner: Corner) -> Size {
  match corner {
    :a => @a
    :b => @b
    :c => @c
  }
}

// Names are the same material if they differ only in case or spacing.
pub fn material_key(name: Str) -> Text {
  var key = ""
  for char in unicode.name_key(name).chars {
    if not char.is_space() { key.push_char(char) }
  }

  key
}

// Returns each material once, under its key, with the spelling that it first had.
pub fn Bases.merged(self) -> Map<Text, Material> {
  claim every key: Text {
    every corner: Corner {
      merged_amount(result, key, corner) == listed_amount(@at(corner).ingredients, key)
    }
  }

  claim every corner: Corner {
    every ingredient in @at(corner).ingredients { result.has(material_key(ingredient.name)) }
  }

  claim is_keyed_by_name(result)
  claim result.values().sum(it => it.a) == total_amount(@a.ingredients)
  claim result.values().sum(it => it.b) == total_amount(@b.ingredients)
  claim result.values().sum(it => it.c) == total_amount(@c.ingredients)

  var materials = Map<Text, Material>()
  merge_into(edit materials, :a, @a.ingredients)
  merge_into(edit materials, :b, @b.ingredients)
  merge_into(edit materials, :c, @c.ingredients)
  materials
}

// Returns the materials as the sheets name and order them.
pub fn Bases.material_names(self) -> List<Text> { @merged().values().map(it => it.name) }

// Whether any glaze has a row of this material, however that's spelled.
pub fn Bases.has_material(self, name: Str) -> Bool {
  key = material_key(name)
  Corner.all.any(corner => @at(corner).ingredients.any(row => material_key(row.name) == key))
}

// Whether giving a material this name would make it one with another.
pub fn Bases.would_join(self, material: Str, name: Str) -> Bool {
  material_key(name) != material_key(material) and @has_material(name)
}

pub fn Bases.renamed(self, material: Str, name: Str) -> Bases {
  key = material_key(material)
  Bases { a: @a.renamed(key, name), b: @b.renamed(key, name), c: @c.renamed(key, name) }
}

fn Base.renamed(self, key: Str, name: Str) -> Base {
  ingredients = @ingredients.map(row => {
    if material_key(row.name) == key { Ingredient { ..row, name } } else { row }
  })

  Base { ..self, ingredients }
}

fn merge_into(edit materials: Map<Text, Material>, corner: Corner, ingredients: [Ingredient]) {
  proved require is_keyed_by_name(materials)
  claim has_gained(old materials, materials, corner, ingredients)
  claim totals_have_gained(old materials, materials, corner, total_amount(ingredients))
  claim is_keyed_by_name(materials)

  for at, ingredient in ingredients {
    invariant has_gained(old materials, materials, corner, ingredients[..at])
    invariant totals_have_gained(old materials, materials, corner, total_amount(ingredients[..at]))
    invariant is_keyed_by_name(materials)

    edit material =
      materials.get_or_insert(material_key(ingredient.name), Material { name: ingredient.name })
    match corner {
      :a => material.a += ingredient.amount.units
      :b => material.b += ingredient.amount.units
      :c => material.c += ingredient.amount.units
    }
  }
}

pub spec fn total_amount(ingredients: [Ingredient]) -> Int {
  ingredients.sum(it => it.amount.units)
}

// How much a recipe lists under one name, on however many rows.
pub spec fn listed_amount(ingredients: [Ingredient], key: Text) -> Int {
  ingredients.sum(it => if material_key(it.name) == key { it.amount.units } else { 0 })
}

spec fn merged_amount(materials: Map<Text, Material>, key: Text, corner: Corner) -> Int {
  if materials.get(key) is some(material) { material.amount_in(corner) } else { 0 }
}

spec fn is_keyed_by_name(materials: Map<Text, Material>) -> Bool {
  every key, material in materials { material_key(material.name) == key }
}

spec fn totals_have_gained(
  before: Map<Text, Material>,
  after: Map<Text, Material>,
  corner: Corner,
  gain: Int,
) -> Bool {
  after.values().sum(it => it.a)
      == before.values().sum(it => it.a) + (if corner == :a { gain } else { 0 })
    and after.values().sum(it => it.b)
      == before.values().sum(it => it.b) + (if corner == :b { gain } else { 0 })
    and after.values().sum(it => it.c)
      == before.values().sum(it => it.c) + (if corner == :c { gain } else { 0 })
}

spec fn has_gained(
  before: Map<Text, Material>,
  after: Map<Text, Material>,
  corner: Corner,
  ingredients: [Ingredient],
) -> Bool {
  every key: Text {
    every other: Corner {
      merged_amount(after, key, other)
        == merged_amount(before, key, other)
          + (if other == corner { listed_amount(ingredients, key) } else { 0 })
    }
  }
}
