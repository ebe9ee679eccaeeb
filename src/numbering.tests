import ./helpers { office_after, scanned }

// Each word is a side, and "-" is one that's wanted.
fn slots_of(words: [Text]) -> List<Page?> {
  words.map(word => if word == "-" { none } else { some(scanned(word)[0]) })
}

fn verdict(sides: Str, highest_page: PageCount = 0) -> Text {
  match misfit(slots_of(sides.words().map(word => copy word)), highest_page) else return "fits" {
    :out_of_place(page) => page.name()
    :no_room_for(number) => "no room for {number}"
  }
}

test "numbers may count every side, or skip covers and unnumbered backs" {
  expect verdict(each("1 2 _ 4", "1 - 3 _", "_ _ 1 2", "1 _ - _ 3 _", "_ _", "- -")) == "fits"
}

test "where numbers don't fit, the page at fault is named" {
  expect verdict("1 _ 2 _ 4 _") == "4" and verdict("1 _ 3 _") == "3"
  expect verdict("1 _ 3 4 6 5") == "6" and verdict("1 _ 1.again -") == "1.again"
  expect verdict("1/3 _ 2/3 _") == "no room for 3" and verdict("1 _ 3 4", 6) == "no room for 6"
}

// Whether a clean trip of these sides is published, after a spoiled one that told of a page.
fn is_published(sides: [Text], highest_page: PageCount) -> Bool {
  earlier = if highest_page > 0 { "A {highest_page}! | A' |" } else { "" }
  fed = if highest_page > 0 { with_one_total(sides) } else { copy sides }
  fronts = fed.chunks(2).map(sheet => copy sheet[0]).join(" ")
  backs = fed.chunks(2).map(sheet => copy sheet[1]).reversed().join(" ")
  office_after(["{earlier} A {fronts} | {backs} A'"]).published() == ["A"]
}

// A rescan with two totals is refused whatever its numbers, so each total becomes the highest.
fn with_one_total(sides: [Text]) -> List<Text> {
  highest = sides.filter_map(side => side.cut('/').1?.to_int()).max() else return sides
  sides.map(side => if side.has('/') { "{side.cut('/').0}/{highest}" } else { side })
}

// Each way to put one of these words on every side.
fn every_way(words: [Text], sides: Size) -> List<List<Text>> {
  var ways: List<List<Text>> = [[]]
  for _ in 0..sides { ways = ways.flat_map(way => words.map(word => way + [word])) }
  ways
}

test "numbers fit just if a trip with some pages on the wanted sides would be published" {
  (marks, sides) =
    each(("_ 1 2 3 4 5", 2), ("_ 1 2 3 4 5", 4), ("_ 1 2/2 3/3 4/5", 4), ("_ 1 2 3", 6))
  highest_page = each(0, 1, 2, 3, 5)
  placed: List<Text> = marks.words().map(word => copy word)

  // A wanted side may get any number that the deed has room for.
  var fillable = Set<List<Text>>()
  fills = Set.of(placed + List.filled_by(sides, at => "{at + 1}")).keys()
  for whole in rising(fills, sides).filter(way => is_published(way, highest_page)) {
    for holes in every_way(["-", ""], sides) {
      fillable.add(List.filled_by(sides, at => if holes[at] == "-" { "-" } else { whole[at] }))
    }
  }

  for way in every_way(placed + ["-"], sides) {
    expect (way, misfit(slots_of(way), highest_page) is none) == (way, fillable.has(way))
  }
}

// The same, where the numbers rise. No other deed is ever published.
fn rising(words: [Text], sides: Size) -> List<List<Text>> {
  var ways: List<List<Text>> = [[]]
  for _ in 0..sides {
    ways = ways.flat_map(way => {
      latest = way.last_where(word => word != "_")?.bytes[0] else '0'
      words.filter(word => word == "_" or word.bytes[0] > latest).map(word => way + [word])
    })
  }

  ways
}
