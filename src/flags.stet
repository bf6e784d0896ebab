// Finishes a document's flags, once every field has been read.
import ./circles
import ./describe
import ./document { Document, Problem }
import ./framing { Breach }
import ./lapses
import ./sharing { Sharer }

pub fn finish(take file: Document, sharers: [Sharer], breaches: [Breach]) -> Document {
  claim result.has_sorted_problems() and result.differs_only_in_flags(old file)
  claim every problem in old file.problems { result.shows_flag(problem.field) }

  var last = missed(file, sharers, breaches)
  for offset in circles.find(file) { last.push(Problem { field: offset, fault: :circular }) }
  file.merge_problems(last)
  without_repeats(file)
}

// The flags that sharing has left out. There may be a million that the file has already. It would
// be right to return those too, since they're repeats, but slower to sort them and put them into
// words.
fn missed(file: Document, sharers: [Sharer], breaches: [Breach]) -> List<Problem> {
  if breaches.is_empty() and (sharers.is_empty() or file.problems.is_empty()) { return [] }

  var present = Set.of(file.problems), found = List<Problem>()
  lapses.each_flag(file, sharers, breaches, problem => {
    if present.add(problem) { found.push(problem) }
  })

  found
}

// Whether one of these is at the same field as `problem`, and has the same words.
spec fn is_said_in(file: Document, problems: [Problem], problem: Problem) -> Bool {
  any other in problems {
    file.original(other.field) == file.original(problem.field)
      and describe.problem(file, other) == describe.problem(file, problem)
  }
}

// Keeps just the first of the flags that have the same words at the same field.
fn without_repeats(take file: Document) -> Document {
  proved require file.has_sorted_problems()
  claim result.has_sorted_problems() and result.differs_only_in_flags(old file)
  claim every problem in old file.problems {
    result.shows_flag(problem.field)
      and (result.problems.has(problem) or is_said_in(old file, result.problems, problem))
  }

  var kept = List<Problem>(), said = Set<Text>()
  for index, problem in file.problems {
    invariant every earlier in 0..index {
      kept.has(file.problems[earlier]) or is_said_in(file, kept, file.problems[earlier])
    }

    invariant every words in said {
      kept.last() is some(last) and any other in kept {
        file.original(other.field) == file.original(last.field)
          and describe.problem(file, other) == words
      }
    }

    // Most fields have one flag, so the first isn't put into words until there's a second.
    if kept.last() is some(last) and file.original(last.field) == file.original(problem.field) {
      if said.is_empty() { said.add(describe.problem(file, last)) }
      if not said.add(describe.problem(file, problem)) { continue }
    } else {
      said.clear()
    }

    kept.push(problem)
  }

  document.with_problems(file, kept)
}
