// Choosing which islands are dropped, and how many that was.
import ../pipeline { Options }
import ../stages/islands { Cutoff, Dropped }
import ../state/job
import ./wording

pub view IslandChoice(dropped: Dropped) {
  <label>
    "Drop islands under"
    <select
      value={job.wanted.cutoff}
      on.change={job.choose(Options { ..job.wanted, cutoff: value })}
    >
      for cutoff in Cutoff.all { <option value={cutoff.name}>{cutoff.label}</option> }
    </select>
  </label>
  <p id="dropped" role="status">{report(dropped)}</p>
}

fn report(dropped: Dropped) -> Text {
  count: Text = if dropped.count == 0 {
    "No islands were dropped."
  } else {
    "{dropped.count.with_noun("island was", "islands were")} dropped."
  }

  match dropped.spared {
    [] => count
    [name] => "{count} {name} keeps its largest island, or it would vanish."
    else =>
      "{count} {wording.listed(dropped.spared)} keep their largest islands, or they would vanish."
  }
}
