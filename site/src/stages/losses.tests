import random
import ../pipeline { Options, SnapStep, Traced }
import ../test_support/piles { pile }

fn losses_in(text: Str, snap_step: SnapStep) -> List<(Size, F64)> {
  Traced.of(text, Options { snap_step }).losses.map(it => (it.district, it.share.round_to(4)))
}

test "just the districts that keep under half of their cells are found" (
  seed: u64,
  snap_step: SnapStep,
) {
  set_time_limit(120s)
  var dice = random.new(seed)
  drawn = pile(edit dice)
  expect Traced.of(drawn.text, Options { snap_step }).losses.map(it => ("D{it.district}", it.share))
    == drawn.losers().map(it => (it.name, F64(it.kept) / F64(it.pasted)))
}

test "a district that's pasted twice, slightly shifted, is found" {
  text = "A: 0,0 360,0 360,360 0,360\nB: 0.9,0 360.9,0 360.9,360 0.9,360"
  expect losses_in(text, 5) == [(1, 0.0025)]
}

test "a lake isn't ground, and an outline that crosses itself has both of its lobes" {
  belt = "Belt: 0,0 10,0 10,10 0,10 0,0 1,1 9,1 9,9 1,9"
  expect losses_in("{belt}\nIsle: 2,2 8,2 8,8 2,8", 5).is_empty()
  expect losses_in("Bow: 0,0 20,10 20,0 0,10\nCap: 0,0 10,5 0,10 0,0 20,0 20,10 15,5", 5)
    == [(0, 0.25)]
}

test "ground that snapping adds doesn't make up for ground that's covered" {
  // County's eastern edge comes 3 units out to meet Shire, which is smaller.
  text = """
    County: 0,0 200,0 200,200 0,200
    Ward: 0,0 101,0 101,200 0,200
    Shire: 203,0 360,0 360,200 203,200
    """
  expect losses_in(text, SnapStep(each(0, 10))) == [(0, 0.495)]
}

test "a district isn't warned of while it's merged, and others still are" {
  all: List<Loss> = [Loss { district: 2, share: 0.1 }, Loss { district: 0, share: 0.2 }]
  roster = Roster(["A", "B", "C"])
  expect unmerged(all, roster) == all
  expect unmerged(all, roster.merged(["B", "C"], each("B", "C", "BC"))) == all[1..]
}

test "nor do the gaps that are closed beside a thin district" {
  // Road has a gap on each side, and each is nearly a quarter of its size.
  text = """
    Road: 180,0 181,0 181,100 180,100
    Lane: 180.2,0 180.8,0 180.8,100 180.2,100
    West: 0,0 180,0 179.55,50 180,100 0,100
    East: 181,0 360,0 360,100 181,100 181.45,50
    Northwest: 0,100 90,100 90,200 0,200
    Northeast: 270,100 360,100 360,200 270,200
    """
  expect Traced.of(text, Options { snap_step: 8 }).gaps_closed == 2
  expect losses_in(text, 8) == [(0, 0.4)]
}
