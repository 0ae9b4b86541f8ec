// How numbers and lists are put to the reporter.
import ../input/grid { Grid }

pub fn file_size(bytes: Int) -> Text {
  if bytes < 1000 { return "{bytes} B" }
  if bytes < 999_500 { return "{rounded(F64(bytes) / 1e3)} KB" }
  "{rounded(F64(bytes) / 1e6)} MB"
}

// This rounds down, so that it never says that a file is 100% smaller.
pub fn saving(before: Int, after: Int) -> Text {
  if after >= before { return "No smaller" }
  "{(before - after) * 100 / before}% smaller"
}

pub fn length(grid: Grid, cells: F64) -> Text {
  real = grid.real_length(cells)
  if not grid.axes.is_in_degrees { return "{rounded(real)} units" }
  if real < 999.5 { "{rounded(real)} m" } else { "{rounded(real / 1e3)} km" }
}

// A whole number from 10 up, and two significant digits below that.
pub fn rounded(number: F64) -> Text {
  if number <= 0.0 { return "0" }
  places = (1.0 - number.log10().floor()).to_int_clamped(0, 15)
  number.round_to(places).without_exponent()
}

pub const nothing_missing = "Every district has a value."

pub const most_listed = 3

pub fn listed(names: [Text]) -> Text {
  if names.size > most_listed {
    return "{names[..most_listed].join(", ")} and {names.size - most_listed} more"
  }

  if names is [only] {
    only
  } else {
    "{names[..names.size - 1].join(", ")} and {names[names.size - 1]}"
  }
}

expect listed(["A"]) == "A" and listed(["A", "B", "C"]) == "A, B and C"
expect listed(["A", "B", "C", "D"]) == "A, B, C and 1 more"
expect [999, 1540, 287_400, 999_700].map(file_size) == ["999 B", "1.5 KB", "287 KB", "1 MB"]
expect [0.0, 0.01234, 0.501, 9.97, 123.4].map(rounded) == ["0", "0.012", "0.5", "10", "123"]
expect saving(100_000, 1) == "99% smaller" and saving(10, 40) == "No smaller"
