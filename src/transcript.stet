// The words that the command prints.
import printf
import ./cases { Case }
import ./script { Step }
import ./sessions { Event }

// One line for the step, and then one for each case that it found, or that was in its way.
pub fn lines(step: Step, event: Event) -> List<Text> {
  var out: List<Text> = [printf.replace_control_chars("{step.text} -> {summary(event)}")]
  if event is :found(found) | :changed(:in_the_way(found)) {
    for case in found { out.push("  {case_line(case)}") }
  }

  out
}

pub fn case_line(case: Case) -> Text {
  var line = "case {case.number} parcel {case.run.first}"
  if not case.run.is_single() { line.add("..{case.run.last}") }
  if case.is_exclusive { line.add(" exclusive") }
  line.add(" {case.status.name}")
  if not case.title.is_empty() { line.add(" {printf.replace_control_chars(case.title)}") }
  line
}

fn summary(event: Event) -> Text {
  match event {
    :began | :changed(:done) => "ok"
    :changed(:already_exists) => "refused: the case already exists"
    :changed(:no_such_case) => "refused: no such case"
    :changed(:nothing_to_revert) => "refused: nothing to revert"
    :changed(:in_the_way(_)) => "refused: open cases are in the way"
    :found(found) => "found {found.size}"
    :committed => "committed"
    :aborted => "aborted"
    :waits(clerks) => "waits for {clerks.join(", ")}"
    :queued => "queued"
    :deadlock(rival) => "aborted: deadlock with {rival}"
    :skipped => "skipped: the transaction was aborted"
  }
}
