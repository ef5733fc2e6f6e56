// What a script can do with the labels on stretches.
import ./catalog { Catalog }
import ./problem { Mistake }
import ./value { Value }

// Evaluates `value.name`, where the name is a label's or a table's.
pub fn select(catalog: Catalog, value: Value, name: Str) -> Value {
  :stretches(stretches) = value
    else fail Mistake { message: "`.{name}` needs stretches, but found {value.described()}" }
  if catalog.narrow(stretches.items, name) is some(narrowed) { return Value.of_stretches(narrowed) }
  :simple(catalog.label(stretches.items, name))
}
