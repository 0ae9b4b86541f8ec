// A line of a paste, which a refusal can point to.
import ../problem { Problem }

// The first line is number 1.
pub data Line { number: Size, text: Str }

pub fn Line.blamed_for(self, problem: Problem) -> Problem {
  Problem { message: "Line {@number}: {problem.message}" }
}
