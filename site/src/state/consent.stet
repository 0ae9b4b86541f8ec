// Asks the reporter before her work is thrown away.
import widgets/dialog

// The changes that start the districts afresh, and so drop the merges.
pub table Change | question: Str                           | agreement: Str {
  read_paste     | "Replace the map with this paste?"      | "Replace the map"
  open_file      | "Replace the map with this file?"       | "Replace the map"
  use_sample     | "Replace the map with the sample?"      | "Replace the map"
  rename         | "Name the districts by this property?"  | "Rename them"
  merge_by       | "Merge the districts by this property?" | "Replace the merges"
  split_all      | "Split all the merged districts?"       | "Split them"
}

pub fn is_given(change: Change, merges: Size, is_own_map: Bool) -> Bool {
  var losses = List<Text>()
  if change is :use_sample and is_own_map { losses.push("Your own map would go.") }
  if merges > 0 {
    losses.push("{merges.with_noun("merge", "merges")} would go.")
  }

  if losses.is_empty() { return true }

  await dialog.confirm(
    change.question,
    detail: "{losses.join(" ")} This can't be undone.",
    accept: change.agreement,
    decline: "Keep my work",
    is_destructive: true,
  )
}
