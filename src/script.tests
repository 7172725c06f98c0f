import ./sample_cases { open_case }

fn action_of(line: Str) -> Action? { parse(line)?.action }

fn add_titled(title: Str, is_exclusive: Bool = false) -> Action {
  :change(:add(Case { ..open_case(7, 12), is_exclusive, title }))
}

test action_of {
  ""                                        => none
  "  # ann begin"                           => none
  "ann begin"                               => :begin
  "ann commit"                              => :commit
  "ann abort"                               => :abort
  "ann read 7"                              => :search(Range { index: :number, low: 7, high: 7 })
  "ann search cases 0..9"                   => :search(Range { index: :number, low: 0, high: 9 })
  "ann search parcels 12"                   => :search(Range { index: :parcel, low: 12, high: 12 })
  "ann add 7 parcel 12 open O'Neil's  café #2" => add_titled("O'Neil's  café #2")
  "ann add 7 parcel 12..12 open"            => add_titled("")
  "ann add 7 parcel 12 open"                => add_titled("")
  "ann add 7 parcel 12 exclusive open Mall" => add_titled("Mall", is_exclusive: true)
  "ann add 7 parcel 12 open exclusive Mall" => add_titled("exclusive Mall")
  "ann change 7 parcel 13"                  => :change(:amend(7, :run(ParcelRun.single(13))))
  "ann change 7 parcel 13..20"              => :change(:amend(7, :run(ParcelRun { first: 13, last: 20 })))
  "ann change 7 status closed"              => :change(:amend(7, :status(:closed)))
  "ann change 7 title Old mill"             => :change(:amend(7, :title("Old mill")))
  "ann delete 9223372036854775807"          => :change(:delete(Int.max_value()))
  "ann revert 7"                            => :revert(7)
}

expect parse(" zoë \t begin ") == Step { clerk: "zoë", action: :begin, text: "zoë \t begin" }

fn error_in(line: [u8]) -> SyntaxError? {
  _ = parse(line) catch e { return e }
  none
}

test error_in {
  [0xff]                               => :not_utf8
  "begin"                              => :unknown_action
  "ann file 7"                         => :unknown_action
  "ann read"                           => :bad_number
  "ann read -1"                        => :bad_number
  "ann read 9223372036854775808"       => :bad_number
  "ann revert"                         => :bad_number
  "ann revert 1..3"                    => :bad_number
  "ann search parcels 5.."             => :bad_number
  "ann search titles 1..2"             => :bad_index
  "ann search cases 9..1"              => :backward_range
  "ann add 7 parcel 9..1 open"         => :backward_range
  "ann change 7 parcel 9..1"           => :backward_range
  "ann add 7 parcel 1.. open"          => :bad_number
  "ann add 7..8 parcel 1 open"         => :bad_number
  "ann add 7 12 open"                  => :bad_case
  "ann add 7 parcel 12 Bakery"         => :bad_status
  "ann add 7 parcel 1 exclusive"       => :bad_status
  "ann change 7 status exclusive open" => :bad_status
  "ann change 7 number 8"              => :bad_field
  "ann change 7 parcel 1 closed"       => :extra_words
  "ann revert 1 2"                     => :extra_words
  "ann commit now"                     => :extra_words
}
