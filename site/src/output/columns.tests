import random
import ../pipeline { Options, Traced }
import ../slim { Slim }
import ../stages/roster { Roster }
import ../test_support/geojson { squares }
import ../test_support/precincts { carried_in, six_precincts }
import ../test_support/readers { read_geojson }
import ./formats { Format }

fn choosing(kept: Str = "", added: Str = "") -> Choices {
  var choices: Choices = Map()
  for key in kept.words() { choices[key] = :keep }
  for key in added.words() { choices[key] = :add_up }
  choices
}

fn export(traced: Traced, roster: Roster, choices: Choices, format: Format = :geojson) -> Text {
  slim = Slim.at(traced.plan(roster), traced.grid, 0)
  format.write(slim, chosen(traced.properties, choices, roster.names()))
}

test "GeoJSON and TopoJSON carry what's chosen as it was pasted, and the other two don't" {
  traced = Traced.of(six_precincts(), Options {})
  (roster, format) = (traced.plan().roster, each(Format.all))
  plain = export(traced, roster, choosing(), format)
  exported = export(
    traced,
    roster,
    each(choosing("geoid votes km2"), choosing("geoid", "votes km2")),
    format,
  )
  if format is :svg | :lists {
    expect exported == plain
    return
  }

  expect carried_in(plain) == ["1:", "2:", "3:", "4:", "5:", "6:"]
  expect carried_in(exported)[1..3] == [`2: geoid="008" votes=80 km2=1.50`, `3: geoid="009" km2=2`]
}

test "a merge has the exact sum and the shared values, and the page's own keys stay its own" {
  text = squares([
    `{"name":"A","label":"x","pasted_label":"y","n":9007199254740993,"open":true,"tags":[1]}`,
    `{"name":"B","label":"x","pasted_label":"z","n":2e0,"open":true,"tags":null}`,
  ])

  traced = Traced.of(text, Options {})
  expect traced.properties.all.map(it => it.key) == ["name", "label", "pasted_label", "n", "open"]
  exported =
    export(traced, Roster(["A", "B"]).merged(["A", "B"], "AB"), choosing("label open", "n"))
  expect carried_in(exported) == [`AB: pasted_pasted_label="x" n=9007199254740995 open=true`]
  (x, y) = read_geojson(exported)[0].label
  expect 0.0 < x < 20.0 and 0.0 < y < 10.0
}

test "no key or value can break an export" {
  odd = each("", "\"", "\\", "\n", "__proto__", "\",\"name\":\"")
  traced = Traced.of(squares([`{"name":"A",` + "{json.quote(odd)}:{json.quote(odd)}}"]), Options {})
  exported = export(traced, Roster(["A"]), Map.of([odd], key => (Text(key), Handling.keep)))
  expect carried_in(exported) == ["A: {odd}={json.quote(odd)}"]
}

test "a choice that was saved for another map is left out if it can't be carried out" {
  properties = Traced.of(six_precincts(), Options {}).properties
  expect chosen(properties, choosing("gone", "ward"), ["A", "A", "A", "A", "A", "A"]).is_empty()
}

// Each is as it's pasted, and as it's compared. The numbers are first, with their worth in cents.
const samples = [
  ("7", "7", 700),
  ("7.0", "7.0", 700),
  ("-0.25", "-0.25", -25),
  ("15e-1", "15e-1", 150),
  (`" 7"`, "7", 0),
  (`"07"`, "07", 0),
  (`""`, "", 0),
  ("true", "true", 0),
  (`"true"`, "true", 0),
]

test "each district has what its members give it, and the gaps are counted" (
  seed: u64,
  is_added: Bool,
) {
  var dice = random.new(seed)
  names: List<Text> = List.filled_by(1 + dice.below(7), _ => "D{dice.below(4)}")
  palette = List.filled_by(3, _ => dice.below(if is_added { 4 } else { samples.size }))
  picks: List<Int?> = names.map(_ => if dice.below(4) == 0 { none } else { palette[dice.below(3)] })
  if picks.all(it => it is none) { return }

  pasted = picks.map(pick => `{"v":` + (pick.map(at => samples[at].0) else "null") + "}")
  properties = Traced.of(squares(pasted), Options {}).properties
  column = chosen(properties, if is_added { choosing(added: "v") } else { choosing("v") }, names)[0]
  var empty = 0, short = 0
  for name in Set.of(names) {
    own = List.filled_by(names.size, at => at).filter(at => names[at] == name).map(at => picks[at])
    found = own.filter_map(pick => pick).map(at => samples[at])
    expected: Text? = if is_added and own.size > 1 and not found.is_empty() {
      if found.size < own.size { short += 1 }
      Text("{F64(found.sum(it => it.2)) / 100.0}")
    } else if found.size == own.size and found.all(it => it.1 == found[0].1) {
      Text(found[0].0)
    } else {
      empty += 1
      none
    }

    expect column.cells[name]?.json() == expected
  }

  expect column.empty_cells() == empty and column.short_sums == short
}
