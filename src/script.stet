// The lines of a script. Each is a clerk's name and what that clerk does next.
import ./cases { Case, Id, Index, ParcelRun, Range, Status }
import ./change { Change, Field }

pub type Action = begin | search(Range) | change(Change) | revert(Id) | commit | abort

// `text` is the line as it was written, to show beside its result.
pub data Step { clerk: Text, action: Action, text: Text }

pub table SyntaxError | message: Str {
  not_utf8            | "the line isn't UTF-8"
  unknown_action      | "expected a name, and then begin, read, search, add, change, delete, revert, commit or abort"
  bad_number          | "expected a whole number from 0 to 9223372036854775807"
  bad_index           | "expected `search cases LOW..HIGH` or `search parcels LOW..HIGH`"
  backward_range      | "the range ends before it starts"
  bad_case            | "expected `add NUMBER parcel PARCEL STATUS TITLE`"
  bad_field           | "expected parcel, status or title after the case number"
  bad_status          | "expected open or closed"
  extra_words         | "there are extra words at the end of the line"
}

// Returns none for a blank line or a comment.
pub fn parse(line: [u8]) -> Step? {
  text = (line.utf8() else fail SyntaxError.not_utf8).trim()
  if text.is_empty() or text.starts_with("#") { return none }

  var words = Words { text, at: 0 }
  clerk: Text = words.next()
  action = words.action()
  if not words.rest().is_empty() { fail SyntaxError.extra_words }
  Step { clerk, action, text }
}

const blank = ascii_set(" \t")

type Words { text: Text, at: Size }

// Returns "" at the end of the line.
fn Words.next(edit self) -> Text {
  start = @text.skip(@at, blank)
  @at = start + (@text[start..].find_in(blank) else @text.size - start)
  copy @text[start..@at]
}

fn Words.rest(edit self) -> Text {
  start = @text.skip(@at, blank)
  @at = @text.size
  copy @text[start..]
}

fn Words.action(edit self) -> Action {
  match @next() {
    "begin" => :begin
    "commit" => :commit
    "abort" => :abort
    "search" => :search(@range())
    "add" => :change(:add(@case()))
    "delete" => :change(:delete(parse_id(@next())))
    "revert" => :revert(parse_id(@next()))
    "read" => {
      number = parse_id(@next())
      :search(Range { index: :number, low: number, high: number })
    }
    "change" => {
      number = parse_id(@next())
      :change(:amend(number, @field()))
    }
    else => fail SyntaxError.unknown_action
  }
}

fn Words.range(edit self) -> Range {
  index: Index = match @next() {
    "cases" => :number
    "parcels" => :parcel
    else => fail SyntaxError.bad_index
  }

  (low, high) = @ends()
  Range { index, low, high }
}

fn Words.run(edit self) -> ParcelRun {
  (first, last) = @ends()
  ParcelRun { first, last }
}

// Reads `LOW..HIGH`, or one number that's both.
fn Words.ends(edit self) -> (Id, Id) {
  word = @next()
  (first, last) = word.cut_text("..")
  (low, high) = (parse_id(first), parse_id(last else first))
  if low > high { fail SyntaxError.backward_range }
  (low, high)
}

fn Words.case(edit self) -> Case {
  number = parse_id(@next())
  if @next() != "parcel" { fail SyntaxError.bad_case }
  run = @run()
  word = @next()
  is_exclusive = word == "exclusive"
  status = parse_status(if is_exclusive { @next() } else { word })
  Case { number, run, is_exclusive, status, title: @rest() }
}

fn Words.field(edit self) -> Field {
  match @next() {
    "parcel" => :run(@run())
    "status" => :status(parse_status(@next()))
    "title" => :title(@rest())
    else => fail SyntaxError.bad_field
  }
}

fn parse_id(word: Str) -> Id {
  number = word.parse_digits(10) else fail SyntaxError.bad_number
  Id.of(number) else fail SyntaxError.bad_number
}

fn parse_status(word: Str) -> Status { Status.from_name(word) else fail SyntaxError.bad_status }
