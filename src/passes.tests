import ./helpers { scanned, shown }

fn cleaned(words: Str, side: Side) -> (Text, Text) {
  pass = Pass(scanned(words), side)
  (shown(pass.pages), shown(pass.fed_again))
}

fn turn(words: Str) -> Size? { find_turn(scanned(words), :unbroken) }

test "backs are put in the order of their sheets" {
  expect cleaned("_ 4 2", :back) == ("2 4 _", "")
}

test "sheets that are fed again after a jam replace their first scans" {
  expect cleaned("1 3 5 | 3.new 5.new 7", :front) == ("1 3.new 5.new 7", "3 5")
  expect cleaned("6 4 | 4.new 2", :back) == ("2 4.new 6", "4")
  expect cleaned("1 3 | 3! | 5", :front) == ("1 3 5", "3!")
}

test "a repeated number is a second feed only straight after a stop" {
  expect cleaned("1 3 | 5 3", :front) == ("1 3 5 3", "")
  expect cleaned("1 3 1 3", :front) == ("1 3 1 3", "")
}

test "a jam's unnumbered scan is left out only if there's no room for it" {
  expect cleaned("1 ? | 3", :front) == ("1 3", "?")
  expect cleaned("_ | 1", :front) == ("1", "_")
  expect cleaned("6 _ | 4", :back) == ("4 6", "_")
  expect cleaned("1 _ | 5", :front) == ("1 _ 5", "")
  expect cleaned("_ | 4 2", :back) == ("2 4 _", "")
  expect cleaned("1 _ 3", :front) == ("1 _ 3", "")
}

fn risk_of(words: Str, ends_in_jam: Bool = false) -> StopRisk {
  Pass(scanned(words), :front, ends_in_jam).risk
}

test "a pass is steady unless it stops and has an unnumbered page" {
  expect risk_of(each("| _ _", "1 | 3", "1 ? | 3")) == :steady
  expect risk_of("_ 3 | 5") == :among_unnumbered
}

test "a stop just after an unnumbered page is as risky at the end of a pass as inside it" {
  expect risk_of("_ | _") == :after_unnumbered and risk_of("1 _", true) == :after_unnumbered
  expect risk_of("? | _") == :likely_extra and risk_of("1 ?", true) == :likely_extra
}

test "an unnumbered sheet that's fed again with a numbered one is likely a scan too many" {
  expect risk_of("_ 3 | _ 3") == :likely_extra
  expect risk_of("_ 3 | _ 3 _ | _") == :likely_extra
}

test "the turn is found by page numbers, or by the only stop that they allow" {
  expect turn("1 3 4 2") == 2 and turn("1 | 3 5 4 2") == 3
  expect turn("1 | 3 | _ 2") == 2 and turn("_ _ _ | _") == 3
  expect turn("1 2 | _ _") == 2 and turn("1 2 3 | _ _") == 3
  expect find_turn(scanned("_ _"), :stop) == 2
}

test "the turn is never guessed" {
  expect turn(each("_ _ _ _", "1 3 _ 2", "_ _ | _ | _", "1 3 4 | _")) is none
  expect find_turn(scanned(each("_ | _", "1 2")), :stop) is none
}

test "a run ends at a stop, or where the numbers turn back" {
  expect run_sizes(scanned("| 1 _ 5 | 5 7 1"), :front) == [3, 2, 1]
  expect run_sizes(scanned("_ 4 2 4"), :back) == [3, 1]
}

test "numbers restart where they turn back and then repeat, unless it's a second feed" {
  expect number_restarts(scanned("1 3 _ 1 3 5 1"), :front) == [3, 6]
  expect number_restarts(scanned(each("3 5 1 3", "1 | 3 1")), :front) == [2]
  expect number_restarts(scanned("4 2 6 4 2"), :back) == [2]
  expect number_restarts(scanned(each("1 3 | 1 3 5", "_ _", "1 9 5")), :front).is_empty()
}
