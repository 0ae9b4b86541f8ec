// Says which districts have lost most of their ground to overlaps.
import ../pipeline { Traced }
import ../stages/losses
import ../stages/roster { Roster }
import ./wording

pub view LossWarning(traced: Traced, roster: Roster) {
  names = roster.names()
  phrases: List<Text> = losses.unmerged(traced.losses, roster)
    .map(loss => "{names[loss.district]} with {share_in_words(loss.share)}")

  if phrases.is_empty() { return }

  <p id="covered" class="alert warning">
    "Overlaps leave {wording.listed(phrases)}"
    if phrases.size > wording.most_listed { " with less than half" }
    " of the ground that was pasted for {if phrases.size == 1 { "it" } else { "them" }}. "
    "Where outlines overlap, the smaller district keeps the ground."
  </p>
}

// The share is under a half and the district is still there, so this says neither 50% nor 0%.
fn share_in_words(share: F64) -> Text {
  if share < 0.001 { "under 0.1%" } else { "only {min((100.0 * share).round_to(1), 49.9)}%" }
}

expect [0.0004, 0.005, 0.29, 0.49999].map(share_in_words)
  == ["under 0.1%", "only 0.5%", "only 29%", "only 49.9%"]
