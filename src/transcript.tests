// Returns the script that a transcript is of, so that a test needn't give both. A step that waited
// or was queued is printed again when it runs, but is only given once. Two steps that are written
// the same can't be told apart while both are unfinished.
pub fn script_of(transcript: Str) -> Text {
  var steps = List<Text>(), unfinished = Set<Text>()
  for line in transcript.lines() {
    (step, some(answer)) = line.cut_text(" -> ") else continue
    if step.ends_with("(still open at the end of the script)") { continue }
    if not unfinished.swap_remove(step) { steps.push(step) }
    if answer.starts_with("waits") or answer == "queued" { unfinished.add(step) }
  }

  steps.join("\n")
}

test "a transcript's script has each step once, and nothing that the program added" {
  transcript = """
    ann begin -> ok
    ann delete 1 -> ok
    bob begin -> ok
    bob read 1 -> waits for ann
    bob commit -> queued
    ann (still open at the end of the script) -> aborted
    bob read 1 -> found 1
      case 1 parcel 105 open Bakery
    bob commit -> committed
    """

  expect script_of(transcript) == "ann begin\nann delete 1\nbob begin\nbob read 1\nbob commit"
}
