const silica = Base { name: "Clear", ingredients: [Ingredient { name: "Silica", amount: 60 }] }

test "an empty row or a space at a name's end is typing, but no edit" {
  var form = GlazeForm(silica)
  expect not form.has_typing(silica)
  match each("row", "name", "material") {
    "row" => form.add_row()
    "name" => form.name = "Clear "
    else => form.rows[0].material = " Silica"
  }

  expect form.has_typing(silica) and form.read().typed == silica
}

test "what another tab has saved is no typing, whether or not it was typed here too" {
  theirs = Base { name: "Liner", ingredients: [Ingredient { name: "Silica", amount: 65 }] }
  var form = GlazeForm(silica)
  if each(true, false) { form.name = "Liner" }
  if each(true, false) { form.rows[0].amount = 65 }
  expect not form.has_typing(theirs)
}

test "a row that's removed and typed again as it was is no typing" {
  var form = GlazeForm(silica)
  form.add_row()
  _ = form.rows.remove(0)
  (form.rows[0].material, form.rows[0].amount) = ("Silica", 60)
  expect not form.has_typing(silica)
}
