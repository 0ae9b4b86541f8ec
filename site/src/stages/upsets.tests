import ../test_support/sketches { atlas_of, baseline_of }

// What's wrong with the second map, as what became of the first.
fn upsets(pasted: [Str], snapped: [Str]) -> List<Text> {
  found = baseline_of(pasted, 5.0).upsets_in(atlas_of(snapped)).map(upset => {
    (names, point) = (upset.districts.map(it => "ABCD"[it..it + 1]).join(""), upset.place[0])
    "{upset.kind.name} {names}" + match upset.kind {
      :junction => " {point.x},{point.y}"
      :pieces => " {area(upset.place).abs()}"
      :neighbors => ""
    }
  })

  found.sorted()
}

const west = "0,0 100,0 100,100 0,100"
const east = "100,0 200,0 200,100 100,100"

test "a border may change between its ends, but they may not" {
  bent = ["0,0 100,0 103,50 100,100 0,100", "100,0 200,0 200,100 100,100 103,50"]
  expect upsets([west, east], bent).is_empty()
  expect upsets([west, east], [west, "100,1 200,0 200,100 100,100"])
    == ["junction AB 100,0", "junction AB 100,1"]
}

test "neighbors may not part, even if their border is a loop with no junction" {
  lake = "{west} | 20,20 60,20 60,60 20,60"
  expect upsets([lake, "20,20 60,20 60,60 20,60"], [lake, "21,21 59,21 59,59 21,59"])
    == ["neighbors AB"]
}

test "districts that met at a corner may not part, or gain a border" {
  corner = "100,100 200,100 200,200 100,200"
  expect upsets([west, corner], [west, "101,101 200,100 200,200 100,200"])
    == ["junction AB 100,100"]
  expect upsets([west, corner], [west, "100,100 100,99 200,100 200,200 100,200"])
    == ["junction AB 100,99", "neighbors AB"]
}

test "a crumb, a pinhole and a lost island are each found, and a pasted speck isn't blamed" {
  speck = "0,200 1,200 0,201"
  pasted = ["{west} | {speck}", east]
  expect upsets(pasted, ["{west} | {speck} | 0,110 4,110 0,114", east]) == ["pieces A 8"]
  expect upsets(pasted, ["{west} | {speck} | 5,5 7,5 5,7", east]) == ["pieces A 2"]
  expect upsets(pasted, [west, east]) == ["pieces A 0.5"]
}

test "an outline that was pasted touching itself may be two pieces" {
  pasted = ["0,0 100,0 100,100 50,100 50,150 0,150 50,100 0,100", east]
  expect upsets(pasted, pasted).is_empty()
}

test "a town on top may cover a junction or cut a district in two, but excuses nothing else" {
  town = each("80,80 120,80 120,120 80,120", "30,0 50,0 50,100 30,100")
  expect upsets([west, east, town], [west, east, town]).is_empty()
  expect upsets([west, east, town], [west, "100,1 200,0 200,100 100,100", town])
    == ["junction AB 100,0", "junction AB 100,1"]
}

test "junctions may become one only across a ragged seam, and within the distance" {
  joined = [west, east, "0,100 100,100 100,200 0,200", "100,100 200,100 200,200 100,200"]
  for x in [104, 105] {
    above = ["0,103 {x},103 100,200 0,200", "{x},103 200,103 200,200 100,200"]
    expect upsets([west, east, above[0], above[1]], joined)
      == if x == 104 { [] } else { ["junction CD 100,100", "junction CD 105,103"] }
  }

  staggered = [west, east, "0,100 102,100 100,200 0,200", "102,100 200,100 200,200 100,200"]
  expect upsets(staggered, joined).has("junction CD 102,100")
}
