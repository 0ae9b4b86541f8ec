// Choosing districts to merge, and splitting them again.
import extra/data_table
import ../stages/roster { group_name }
import ../state/districts
import ../state/job { Job }
import ./wording

pub view MergePanel(work: Job) {
  roster = work.plan.roster

  <p>"Click districts on the map, or tick them below. The borders between them will go."</p>
  <MergeForm/>
  if not work.traced.properties.all.is_empty() { <PropertyForm key={job.maps_opened} work={work}/> }
  if not roster.merged_names().is_empty() {
    <div class="row">
      <h3>{roster.merged_names().size.with_noun("merge", "merges")}</h3>
      <button class="small end" on.click={job.ask(:split_all)}>"Split all"</button>
    </div>
    <ul class="list merges">
      for name in roster.merged_names() {
        <li>
          <div>{name}<small>{roster.members(name).join(", ")}</small></div>
          <button class="small" aria-label="Split {name}" on.click={job.ask(:split(name))}>
            "Split"
          </button>
        </li>
      }
    </ul>
  }
  <data_table.Search table={districts.listing} label="Find a district"/>
  <data_table.Table table={districts.listing} label="Districts" cards={false} class="districts">
    view header(index, column) {
      if column.field == "chosen" {
        <th scope="col" class="table-select">
          <input
            type="checkbox"
            aria-label="Select all rows shown"
            checked={districts.are_all_shown_chosen}
            indeterminate={districts.is_any_shown_chosen and not districts.are_all_shown_chosen}
            on.change={districts.choose_all_shown(checked)}
          />
        </th>
      } else {
        <data_table.Header table={districts.listing} index={index} column={column}/>
      }
    }
    view cell(row, field) {
      match field {
        "chosen" => <input
          type="checkbox"
          aria-label="Select {row.name}"
          checked={districts.is_chosen(row.name)}
          on.click={districts.toggle(row.name, extend: event.shift)}
        />
        "area" => "{row.area.to_fixed(1)}%"
        else => "{districts.listing.cell_text(row, field)}"
      }
    }
  </data_table.Table>
  if districts.listing.page_count > 1 { <data_table.Footer table={districts.listing}/> }
}

view MergeForm() {
  var typed_name = ""
  live suggested_name: Text = match districts.chosen {
    [] | [_] => ""
    [one, other] => "{one} + {other}"
    [first, ..] => "{first} + {districts.chosen.size - 1} more"
  }

  // The name stays after a refusal, so that it can be corrected.
  task forget_name {
    run while districts.chosen.is_empty()

    @typed_name = ""
  }

  fn submit() {
    job.ask(
      :merge(
        districts.chosen,
        if @typed_name.is_blank() { @suggested_name } else { @typed_name.trim() },
      )
    )
  }

  <form class="merge" on.submit={submit()}>
    <label>"New name" <input placeholder={@suggested_name} value={edit @typed_name}/></label>
    <button class="primary" disabled={districts.chosen.size < 2 or job.ask.running}>
      if districts.chosen.size < 2 {
        "Choose two or more"
      } else {
        "Merge {districts.chosen.size} districts"
      }
    </button>
  </form>
}

view PropertyForm(work: Job) {
  // A key can be empty, so the options go by their places in the list.
  var place: Int? = none
  live key: Text? = work.traced.properties.all.get(try @place)?.key

  <form class="by-property" on.submit={if @key is some(key) { job.ask(:merge_by(key)) }}>
    <label>
      "Or merge by a property"
      <select value={edit @place}>
        <option value="">"Choose one"</option>
        for at, property in work.traced.properties.all key at {
          <option value={at}>{property.key}</option>
        }
      </select>
    </label>
    <button disabled={@key is none or job.ask.running}>"Merge by it"</button>
  </form>
  if @key is some(key) { <p id="outcome" role="status">{outcome_of(work, key)}</p> }
}

fn outcome_of(work: Job, key: Str) -> Text {
  left = Set.of(work.merged_by(key).names()).size
  alone = work.traced.properties.values_of(key).count(value => group_name(value) is none)
  missing: Text = if alone == 0 {
    wording.nothing_missing
  } else {
    "{alone.with_noun("has", "have")} no value or a blank one, and won't be merged."
  }

  "{left.with_noun("district", "districts")} would be left. {missing}"
}
