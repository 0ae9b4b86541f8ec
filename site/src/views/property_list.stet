// Choosing which of the pasted properties are exported.
import ../input/properties { Property }
import ../output/columns { Column, Handling, handling_of }
import ../state/job

pub view PropertyList(properties: [Property]) {
  if properties.is_empty() { return }

  <section class="properties" aria-label="Your properties">
    <h3>"Your properties"</h3>
    <small class="muted">"TopoJSON and GeoJSON carry these. The SVG and the lists don't."</small>
    <ul class="list">
      for property in properties key property.key { <PropertyRow property={property}/> }
    </ul>
  </section>
}

view PropertyRow(property: Property) {
  handling = handling_of(property, job.choices)

  <li>
    <div>
      {property.key}
      if job.chosen_columns.first_where(it => it.property.key == property.key) is some(column) {
        <small>{report(column, handling)}</small>
      }
    </div>
    <select aria-label={property.key} value={handling} on.change={job.handle(property.key, value)}>
      for offer in Handling.all if offer.suits(property) {
        <option value={offer.name}>{offer.label}</option>
      }
    </select>
  </li>
}

fn report(column: Column, handling: Handling) -> Text {
  var text: Text = "{column.empty_cells().with_noun("district has", "districts have")} no value."
  if handling is :add_up {
    text.add(" {column.short_sums.with_noun("sum lacks", "sums lack")} a member.")
  }

  if column.property.exported_key != column.property.key {
    text.add(" It's exported as {column.property.exported_key}.")
  }

  text
}
