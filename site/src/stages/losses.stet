// Finds the districts that overlaps have left with less than half of their ground.
import ../geometry/ring { area }
import ../map/atlas { Atlas }
import ./borders { Found }
import ./covers { share_overlapped }
import ./outline { Outline }
import ./roster { Roster }

// `share` is how much the district still has of the ground that was pasted for it, out of 1.
pub data Loss { district: Size, share: F64 }

// `found` tells of the outlines once they were snapped. Those that keep least are first.
pub fn find(pasted: [Outline], found: Found, atlas: Atlas) -> List<Loss> {
  var losses = List<Loss>()
  for district, outlines in pasted.group_by(outline => outline.district) {
    // The atlas's area includes any gaps that it was given, and they weren't pasted for it.
    size = found.sizes[district]
    ground = min(atlas.area_of(district), size - (found.ceded.get(district) else 0.0))

    // Laying one over the other is slow, so it's skipped for a district that plainly has enough. A
    // ring snaps by at most a quarter of its thickness, which is worth half of its area.
    most_pasted = size + outlines.sum(it => area(it.points).abs()) / 2.0
    if 2.0 * ground >= most_pasted { continue }

    kept = atlas.outline(district).map(points => Outline { district: district + 1, points })
    share = share_overlapped(outlines + kept, district) else ground / size
    if share < 0.5 { losses.push(Loss { district, share }) }
  }

  losses.sorted_by(loss => loss.share)
}

// The losses to warn of, in the same order.
pub fn unmerged(losses: [Loss], roster: Roster) -> List<Loss> {
  require losses.all(loss => loss.district < roster.entries.size)

  claim identical(result, losses.filter(loss => stands_alone(loss.district, roster)))

  losses.filter(loss => not roster.is_merged(loss.district))
}

spec fn stands_alone(district: Size, roster: Roster) -> Bool {
  district < roster.entries.size and every other, entry in roster.entries {
    other == district or entry.name != roster.entries[district].name
  }
}
