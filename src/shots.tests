fn accepted(file: Str, lives: fn(Kind) -> Bool) -> List<Shot> { parse(file).accept(lives) }

fn fault_in(line: Str) -> Fault? {
  _ = accepted(line, kind => kind != :mother_ship) catch BadShot(bad) { return bad.fault }
  none
}

test fault_in {
  "1 1 1 whole"                    => none
  "100000 60 60 whole"             => none
  " \t007\t 1  60 whole \t"        => none
  "1 1 1"                          => :wrong_words
  "0 1 1 whole"                    => :bad_length
  "100001 1 1 whole"               => :bad_length
  "1.5 1 1 whole"                  => :bad_length
  "+1 1 1 whole"                   => :bad_length
  "99999999999999999999 1 1 whole" => :bad_length
  "1 0 1 whole"                    => :bad_year
  "1 1 61 whole"                   => :bad_year
  "1 -1 1 whole"                   => :bad_year
  "1 2 1 whole"                    => :runs_backward
  "1 1 1 Whole"                    => :bad_view
  "1 1 1 whole 2"                  => :bad_view
  "1 1 1 whole # the start"        => :bad_view
  "1 1 1 at 320 122 1"             => none
  "1 1 1 at 1599 961 8"            => none
  "1 1 1 at 319 500 2"             => :bad_point
  "1 1 1 at 1600 500 2"            => :bad_point
  "1 1 1 at 900 121 2"             => :bad_point
  "1 1 1 at 900 962 2"             => :bad_point
  "1 1 1 at 900 500 0"             => :bad_zoom
  "1 1 1 at 900 500 9"             => :bad_zoom
  "1 1 1 at 900 500 2.5"           => :bad_zoom
  "1 1 1 at 900 500"               => :bad_view
  "1 1 1 whole glide"              => none
  "1 1 1 at 900 500 2 glide"       => none
  "1 1 1 glide"                    => :bad_view
  "1 1 1 glide whole"              => :bad_view
  "1 1 1 whole glide glide"        => :bad_view
  "1 1 1 at 900 500 glide"         => :bad_view
  "1 1 1 follow skiff 8 glide"     => none
  "1 1 1 follow skiff"             => :bad_view
  "1 1 1 follow skiff 9"           => :bad_zoom
  "1 1 1 follow side_trawler 2"    => :bad_kind
  "1 1 1 follow mother 2"          => :absent_kind
}

test "years may be held or skipped, and the first bad line is named" {
  expect accepted(
    "\u{feff}#a\r\n2 1 5 whole\r\n \t\r\n  # b\r\n3 5 5 whole\r\n4 9 60 whole",
    _ => true,
  ).map(shot => (shot.frames, shot.from, shot.to)) == [(2, 1, 5), (3, 5, 5), (4, 9, 60)]
  expect accepted("# a\n2 1 20 whole\n\n2 19 30 whole\nnonsense\n", _ => true) fails BadShot {
    line: 4,
    fault: :runs_backward,
  }
}

expect accepted(each("", "\n \n", "# 1 1 1 whole\n"), _ => true) fails NoShots {}

test "a kind that doesn't live in the sea is found before a later line's fault" {
  expect accepted("1 1 1 whole\n1 1 1 follow mother 1\nnonsense\n", _ => false) fails BadShot {
    line: 2,
    fault: :absent_kind,
  }
}

expect ["skiff", "launch", "seiner", "common", "sturgeon", "mother"].filter_map(
  word => kind_named(word)
) == Kind.all

// A badly written shot is reported before a folder that's in use, so the folder isn't tried.
expect parse("1 1 1 whole\n1 1 1 follow skiff 8\n").follows_a_boat()
expect not parse(each("1 1 1 whole\n", "1 1 1 follow skiff 8\nnonsense\n")).follows_a_boat()
