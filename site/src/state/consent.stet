// Asks the reporter before her work is thrown away.
import widgets/dialog

// The changes that start the districts afresh, and so drop the merges.
pub table FreshStart | question: Str                           | agreement: Str {
  read_paste         | "Replace the map with this paste?"      | "Replace the map"
  open_file          | "Replace the map with this file?"       | "Replace the map"
  use_sample         | "Replace the map with the sample?"      | "Replace the map"
  rename             | "Name the districts by this property?"  | "Rename them"
  merge_by           | "Merge the districts by this property?" | "Replace the merges"
  split_all          | "Split all the merged districts?"       | "Split them"
}

pub fn is_given(start: FreshStart, merges: Size, is_own_map: Bool) -> Bool {
  var warnings = List<Text>()
  if start is :use_sample and is_own_map { warnings.push("Your own map would go.") }
  if merges > 0 {
    warnings.push("{merges.with_noun("merge", "merges")} would go.")
  }

  if warnings.is_empty() { return true }

  await dialog.confirm(
    start.question,
    detail: "{warnings.join(" ")} This can't be undone.",
    accept: start.agreement,
    decline: "Keep my work",
    is_destructive: true,
  )
}
