// These merge and split districts, and judge the ground that each is left with.
import ../geometry/ring { area }
import ../pipeline { Options, Traced }
import ../stages/roster { Roster }

// Each strip is twice as wide as the last, so a district's width says which strips are in it.
const strips = """
  A: 0,0 1,0 1,9 0,9
  B: 1,0 3,0 3,9 1,9
  C: 3,0 7,0 7,9 3,9
  D: 7,0 15,0 15,9 7,9
  """

type Strip = Int where 0 <= it <= 3
type Regrouping = join(Strip, Strip) | split(Strip)
type Regroupings = List<Regrouping> where it.size <= 8

test "after any merges and splits, each district has the ground of just its members" (
  steps: Regroupings,
) {
  traced = Traced.of(strips, Options {})
  var plan = traced.plan(), model: List<Text> = ["A", "B", "C", "D"]
  unit = area(plan.atlas.outline(0)[0])
  for number, step in steps {
    match step {
      :join(one, other) => {
        chosen: List<Text> = [model[one], model[other]]
        plan = traced.plan(plan.roster.merged(chosen, "M{number}"))
        model = model.map(name => if chosen.has(name) { "M{number}" } else { name })
      }
      :split(one) => {
        name = copy model[one]
        plan = traced.plan(plan.roster.split(name))
        for at in 0..4 {
          if model[at] == name { model[at] = "ABCD"[at..at + 1] }
        }
      }
    }

    expect Set.of(plan.atlas.names()) == Set.of(model)
    for district, name in plan.atlas.names() {
      width = [0, 1, 2, 3].sum(at => if model[at] == name { 2.pow(at) } else { 0 })
      expect plan.atlas.outline(district).sum(points => area(points)) == F64(width) * unit
    }
  }
}

test "the merges of another paste aren't carried out" {
  roster = Roster(["A", "B", "D", "C"]).merged(["A", "B"], "AB")
  expect Traced.of(strips, Options {}).plan(roster).atlas.names() == ["A", "B", "C", "D"]
}
