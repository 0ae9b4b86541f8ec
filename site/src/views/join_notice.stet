// Says which side of the map was moved, if it was joined up.
import ../input/meridian { Join }

pub view JoinNotice(join: Join?) {
  if join is some(made) { <p id="joined" class="alert">{explained(made)}</p> }
}

fn explained(join: Join) -> Text {
  (side, way, beyond) = if join.moves_positive_side {
    ("positive", "west", "below -180")
  } else {
    ("negative", "east", "above 180")
  }

  if join.west < 0.0 < join.east {
    return "This map straddles the 180th meridian. To join it up, its {side} longitudes were "
      + "moved 360 degrees {way}, so they're exported {beyond}."
  }

  // Longitudes that are counted from 0 to 360 part at Greenwich, and both sides are positive.
  range: Text = if join.moves_positive_side { "{join.east} up" } else { "{join.west} down" }
  "To join this map up, its longitudes from {range} were moved 360 degrees {way}."
}

expect explained(Join { west: 2.5, east: 355.5, moves_positive_side: true })
  == "To join this map up, its longitudes from 355.5 up were moved 360 degrees west."
