// Choosing which of the pasted properties are exported.
import ../input/properties { Property }
import ../output/columns { Column, Handling, handling_of }
import ../state/export_settings
import ../state/preview
import ./wording

pub view PropertyList(properties: [Property]) {
  if properties.is_empty() { return }

  <section class="properties" aria-label="Your properties">
    <h3>"Your properties"</h3>
    <small class="muted">"TopoJSON and GeoJSON carry these. The SVG and the lists don't."</small>
    <ul class="list">
      for property in properties key property.key { <PropertyRow property={property}/> }
    </ul>
  </section>
}

view PropertyRow(property: Property) {
  handling = handling_of(property, export_settings.choices)

  <li>
    <div>
      {property.key}
      if preview.chosen_columns.first_where(it => it.property.key == property.key) is some(column) {
        <small>{report(column)}</small>
      }
    </div>
    <select
      aria-label={property.key}
      value={handling}
      on.change={export_settings.handle(property.key, value)}
    >
      for offer in Handling.all if offer.suits(property) {
        <option value={offer.name}>{offer.label}</option>
      }
    </select>
  </li>
}

fn report(column: Column) -> Text {
  var sentences = List<Text>()
  if column.empty_cells() > 0 {
    sentences.push("{column.empty_cells().with_noun("district has", "districts have")} no value.")
  }

  if column.short_sums > 0 {
    sentences.push("{column.short_sums.with_noun("sum lacks", "sums lack")} a member.")
  }

  if sentences.is_empty() { sentences.push(wording.nothing_missing) }
  if column.property.exported_key != column.property.key {
    sentences.push("It's exported as {column.property.exported_key}.")
  }

  sentences.join(" ")
}
