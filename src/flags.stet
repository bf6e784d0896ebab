// Finishes a document's flags, once every field has been read.
import ./circles
import ./describe
import ./document { Document, Problem }
import ./framing { Breach }
import ./lapses
import ./sharing { Sharer }

// What the decoder has met that can't be flagged until the end.
pub data Findings {
  sharers: List<Sharer> = [],
  breaches: List<Breach> = [],
  // Those of the windows around a shared target. They come after the flags of its own reading.
  late_flags: Set<Problem> = Set(),
}

pub fn Findings.add_unflagged(edit self, take breaches: List<Breach>) {
  for breach in breaches { @late_flags.extend(breach.problems()) }
  @breaches.append(breaches)
}

pub fn finish(take file: Document, findings: Findings) -> Document {
  claim result.has_sorted_problems()
  claim every problem in old file.problems { result.shows_flag(problem.field) }

  sharers_flags = lapses.sharers_flags(file, findings.sharers, findings.breaches)
  for problem in findings.late_flags { file.flag(problem.field, problem.fault) }
  for problem in sharers_flags { file.flag(problem.field, problem.fault) }
  for offset in circles.find(file) { file.flag(offset, :circular) }
  file.sort_problems()
  document.with_problems(file, without_repeats(file))
}

// Whether one of these is at the same field as `problem`, and has the same words.
spec fn is_said_in(file: Document, problems: [Problem], problem: Problem) -> Bool {
  any other in problems {
    file.original(other.field) == file.original(problem.field)
      and describe.problem(file, other) == describe.problem(file, problem)
  }
}

// Keeps just the first of the flags that have the same words at the same field.
fn without_repeats(file: Document) -> List<Problem> {
  proved require file.has_sorted_problems()
  claim every problem in file.problems { result.has(problem) or is_said_in(file, result, problem) }

  var kept = List<Problem>(), said = Set<Text>()
  for index, problem in file.problems {
    invariant every earlier in 0..index {
      kept.has(file.problems[earlier]) or is_said_in(file, kept, file.problems[earlier])
    }

    invariant every words in said {
      kept.last() is some(last) and any other in kept {
        file.original(other.field) == file.original(last.field)
          and describe.problem(file, other) == words
      }
    }

    // Words are slow to make, so a field's first flag is put into them only if it has another. A
    // copy of one that was just kept never is, as when two offsets flag one count for one target.
    if kept.last() is some(last) and file.original(last.field) == file.original(problem.field) {
      if kept.last_items(4).has(problem) { continue }
      if said.is_empty() { said.add(describe.problem(file, last)) }
      if not said.add(describe.problem(file, problem)) { continue }
    } else {
      said.clear()
    }

    kept.push(problem)
  }

  kept
}
