// Runs the slow stages, from the pasted text to the ranking of its points. What's left for each
// move of the slider is in slim.stet.
import json { Json }
import ./input/grid { Axes, Grid }
import ./input/meridian { Join, joined_up }
import ./input/paste
import ./input/properties { Properties }
import ./input/shape { Shape }
import ./map/atlas { Atlas, Refusal }
import ./problem { Problem }
import ./stages/first_pass { FirstPass }
import ./stages/islands { Cutoff, Dropped, drop_islands, is_left_of }
import ./stages/losses { Loss }
import ./stages/mend { mend }
import ./stages/merge { are_distinct, is_merge_of, merge }
import ./stages/outline { Outline }
import ./stages/roster { Roster }
import ./stages/simplify { Ranking, rank }
import ./stages/snap { Move }
import ./stages/upsets { Upset }

// The snap distances on offer, in pixels on a phone.
pub const snap_pixels = [0.0, 0.005, 0.01, 0.02, 0.05, 0.1, 0.2, 0.5, 1.0, 2.0, 4.0]

pub type SnapStep = Int where 0 <= it <= 10

pub data Source { title: Text, text: Text }

Source is Json { is_saved = true }

// How the text is read and snapped, and which islands are dropped. A choice that's none is guessed.
pub data Options is Json {
  axes: Axes? = none,
  name_field: Text? = none,
  snap_step: SnapStep = 5,
  cutoff: Cutoff = :keep_all,
}

// The map once its borders have been found, with a report of what that took.
pub data Traced {
  atlas: Atlas,
  grid: Grid,
  // How the map was joined up, if it straddles the 180th meridian.
  join: Join?,
  fields: List<Text>,
  properties: Properties,
  pasted_points: List<Int>,
  moves: List<Move>,
  has_overlaps: Bool,
  gaps_closed: Int,
  // Where snapping has changed districts that fit.
  upsets: List<Upset>,
  // The districts that overlaps have left with less than half of their ground.
  losses: List<Loss>,
}

// The map after merging and dropping islands, ready for the slider.
pub data Plan { roster: Roster, atlas: Atlas, dropped: Dropped, ranking: Ranking }

pub fn Traced.of(text: Str, options: Options) -> Traced fails Problem {
  // The map has each district that was read from the paste, under a name of its own, and no other.
  // They're in the same order as their properties.
  claim if succeeds {
    if paste.read(text, name_field: options.name_field) returns pasted {
      result.atlas.names() == pasted.shapes.map(shape => shape.name)
        and result.properties == pasted.properties
    }
  }

  claim if succeeds { are_distinct(result.atlas.names()) }

  pasted = paste.read(text, name_field: options.name_field)
  axes = options.axes else Axes.guess(pasted.shapes)
  joined = joined_up(pasted.shapes, axes)
  grid = Grid.fitting(joined.shapes, axes)
  snap_distance = snap_pixels[options.snap_step] * grid.phone_pixel()
  FirstPass { moves, found, baseline } =
    take FirstPass.of(outlines_of(joined.shapes, grid), snap_distance, grid.ruler())
  drawn = Atlas(found.borders, pasted.shapes.map(shape => shape.name)) catch refusal {
    fail explain(refusal)
  }

  mended = mend(drawn, baseline)
  Traced {
    losses: losses.find(baseline.outlines, found, mended.atlas),
    atlas: mended.atlas,
    grid,
    join: joined.join,
    fields: pasted.fields,
    properties: pasted.properties,
    pasted_points: pasted.shapes.map(shape => shape.point_count()),
    moves: moves + mended.moves,
    has_overlaps: found.has_overlaps,
    gaps_closed: found.gaps_closed,
    upsets: mended.upsets,
  }
}

fn outlines_of(shapes: [Shape], grid: Grid) -> List<Outline> {
  var outlines = List<Outline>()
  for district, shape in shapes {
    for ring, points in grid.rings_of(shape) {
      outlines.push(Outline { district, polygon: shape.polygon_of(ring), points })
    }
  }

  outlines
}

// A roster that was made for other districts is set aside, and nothing is merged.
pub fn Traced.plan(self, wanted: Roster? = none, cutoff: Cutoff = :keep_all) -> Plan fails Problem {
  claim if succeeds {
    if wanted is some(it) and it.pasted_names() == @atlas.names() {
      result.roster == it
    } else {
      result.roster.pasted_names() == @atlas.names() == result.roster.names()
    }
  }

  // The merges that are carried out are just the roster's, and nothing else goes but specks.
  claim if succeeds {
    any merged: Atlas {
      is_merge_of(merged, @atlas, result.roster.names())
        and is_left_of(result.atlas, merged, cutoff.doubled_area(@grid))
    }
  }

  // Keeping all leaves the merged map as it is.
  claim if succeeds and cutoff is :keep_all {
    is_merge_of(result.atlas, @atlas, result.roster.names())
      and if merge(@atlas, result.roster.names()) returns merged { identical(result.atlas, merged) }
  }

  // With no roster, every pasted district is still there.
  claim if succeeds and wanted is none and are_distinct(@atlas.names()) {
    result.atlas.districts.size == @atlas.districts.size
  }

  names = @atlas.names()
  roster = if wanted is some(it) and it.pasted_names() == names { it } else { Roster(names) }
  merged = merge(@atlas, roster.names()) catch refusal { fail explain(refusal) }
  (left, dropped) = drop_islands(merged, cutoff.doubled_area(@grid)) catch refusal {
    fail explain(refusal)
  }

  Plan { roster, ranking: rank(left, @grid.ruler()), atlas: left, dropped }
}

pub fn explain(refusal: Refusal) -> Problem {
  message: Text = match refusal {
    :vanishes(name) => "{name} would vanish. It has no area, or other districts cover all of it."
    :shrinks(name) => "That would take more than a quarter of the area of {name}."
    :borders_cross => "That would make borders cross."
    :comes_apart => "That would leave a district's outline open."
    :loose_junction => "That would leave a junction free to move."
    :overlaps => "That would put one district on top of another, or a lake outside its district."
  }

  Problem { message }
}
