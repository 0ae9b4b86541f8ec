import random
import ../output/columns
import ../pipeline { Options, Traced }
import ../slim { Slim, Step }
import ../test_support/geojson { squares }

// There's a word for each district, and "-" is no value.
fn values(words: Str) -> List<Value?> {
  words.words().map(word => if word == "-" { none } else { Value.text(word.replace("_", " ")) })
}

fn pasted_as(names: Str) -> Roster { Roster(names.words().map(name => name.replace("_", " "))) }

fn wards() -> Roster { pasted_as("1 2 3 4 5 6").merged_by(values("2 1 1_ 2 3 -")) }

test "a group takes its name from a district, which has it back once it's free" {
  expect wards().names() == ["2", "1", "1", "2", "3", "6"]
  expect wards().merged_names() == ["2", "1", "3"]

  split = wards().split("1")
  expect split.names() == ["2", "2 (2)", "3 (2)", "2", "3", "6"]
  expect split.merged_names() == ["2", "3"]
  expect split.split("3").names() == ["2", "2 (2)", "3", "2", "5", "6"]
  expect split.merged(["2", "6"], "West").names() == ["West", "2", "3 (2)", "West", "3", "West"]
}

test "a number takes no name that was pasted, or that a group has" {
  roster = pasted_as("A A_(2) B C").merged_by(values("_ A A A_(3)"))
  expect roster.names() == ["A (4)", "A", "A", "A (3)"]
}

test "a district that's alone with its value counts as a merge only if its name is new" {
  roster = pasted_as("A B C D").merged_by(values("A C - C_(3)"))
  expect roster.names() == ["A", "C", "C (2)", "C (3)"] and roster.merged_names() == ["C", "C (3)"]
}

test "a group can be merged further under its own name, but no other district can take that" {
  expect wards().merged(["2", "6"], "2").names() == ["2", "1", "1", "2", "3", "2"]
  expect wards().split("1").merged(["2 (2)", "6"], each("2", "3 (2)")) fails Problem { .. }
}

test "a merge by hand can take the name that a member of another group was pasted with" {
  roster = wards().split("1").merged(["2 (2)", "6"], "4")
  expect roster.names() == ["2", "4", "3 (2)", "2", "3", "4"]
  expect roster.split("2").names() == ["1", "4", "3 (2)", "4 (2)", "3", "4"]
}

test "merges that were saved before districts could be numbered still open" {
  saved =
    `{"entries":[{"pasted":"A","name":"A"},{"pasted":"B","name":"A"},{"pasted":"C","name":"C"}]}`
  roster = json.decode<Roster>(saved)
  expect roster == pasted_as("A B C").merged(["A", "B"], "A") and roster.merged_names() == ["A"]
}

// Names and values are both drawn from these, so that they often clash.
const labels = ["1", "2", "3", "1 (2)", "2 (2)", "1 (3)"]

type Place = Int where 0 <= it <= 5
type Regrouping = by_value(seed: u8) | join(Place, Place, name: Place) | split(Place)
type Regroupings = List<Regrouping> where it.size <= 10

fn drawn_labels(seed: u8) -> List<Text?> {
  var dice = random.new(seed)
  List.filled_by(6, _ => labels.get(dice.below(9)).map(it => Text(it)))
}

fn as_values(drawn: [Text?]) -> List<Value?> { drawn.map(it => it.map(text => Value.text(text))) }

// Six squares, each with a name that may be repeated, and with twice the votes of the last.
fn traced_squares(seed: u8) -> Traced {
  names = drawn_labels(seed)
  rows = List.filled_by(6, at => json.fill(`{"name": ?, "votes": ?}`, names[at], 2.pow(at)))
  Traced.of(squares(rows), Options { name_field: "name" })
}

test "whatever names clash, each district has just its members and their votes" (
  seed: u8,
  steps: Regroupings,
) {
  set_time_limit(120s)
  traced = traced_squares(seed)
  var roster = traced.plan().roster, choices: columns.Choices = Map()
  choices["votes"] = :add_up

  // The model has the name of the merge that each square is in, if any.
  var model = List.filled_by<Text?>(6, _ => none)
  for step in steps {
    before = roster.names()
    match step {
      :by_value(draw) => {
        model = drawn_labels(draw)
        roster = roster.merged_by(as_values(model))
      }
      :join(one, other, name) => {
        chosen: List<Text> = [before[one], before[other]]
        if before.any(it => it == labels[name] and not chosen.has(it)) {
          expect roster.merged(chosen, labels[name]) fails Problem { .. }
          continue
        }

        roster = roster.merged(chosen, labels[name])
        for at in 0..6 {
          if chosen.has(before[at]) { model[at] = Text(labels[name]) }
        }
      }
      :split(one) => {
        roster = roster.split(before[one])
        for at in 0..6 {
          if before[at] == before[one] { model[at] = none }
        }
      }
    }

    votes = columns.chosen(traced.properties, choices, roster.names())[0].cells
    for at, entry in roster.entries {
      members = [0, 1, 2, 3, 4, 5].filter(
        it => it == at or (model[at] is not none and model[it] == model[at])
      )
      expect votes[entry.name]?.json() == "{members.sum(it => 2.pow(it))}"
      if model[at] is none and model.has(entry.pasted) {
        expect entry.name.starts_with("{entry.pasted} (")
          and not roster.pasted_names().has(entry.name)
      } else {
        expect entry.name == (model[at] else entry.pasted)
      }

      is_listed = model[at] is some(name) and (members.size > 1 or name != entry.pasted)
      expect roster.merged_names().has(entry.name) == is_listed
    }

    expect json.decode<Roster>(json.encode(roster)) == roster
  }
}

test "merging by a property gives the outlines and labels that merging by hand does" (
  seed: u8,
  draw: u8,
  step: Step,
) {
  set_time_limit(120s)
  (traced, drawn) = (traced_squares(seed), drawn_labels(draw))
  pasted = traced.plan().roster
  var by_hand = copy pasted
  for label in labels {
    chosen = [0, 1, 2, 3, 4, 5].filter(at => drawn[at] == label).map(at => pasted.names()[at])
    if chosen.size > 1 { by_hand = by_hand.merged(chosen, "Ward {label}") }
  }

  drawings = [pasted.merged_by(as_values(drawn)), by_hand].map(roster => {
    Slim.at(traced.plan(roster), traced.grid, step).figures.map(it => (it.rings, it.label))
  })

  expect drawings[0] == drawings[1]
}
