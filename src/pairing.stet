// Matches each image with its companion. A restarted counter gives several pages the same name,
// companions can come early or late, and either file can be lost. So each name is paired in one of
// two ways:
//
// - By order, the first image with the first companion and so on, if the name has as many of each
//   and nothing suggests that it lost one of each.
// - Otherwise by evidence, one pair at a time.
//
// A file that neither way is sure of stays alone, which spoils its scan. series.stet says what a
// pass and a sequence are. The examples are files in the order of their arrival, with a + where
// the counter restarts, and pairing.tests has each of them.
import ./scans { File, Arrival }
import ./series { PageFile, Sequence, Series }

// Returns the files of each page, with the image first. `arrived` has only images and companions.
// Of the pages that have already gone to their deeds, `previous` is a file of the last, and
// `unpaired` has the stems whose latest page lacked a file.
pub fn pair_up(arrived: [Arrival], previous: File?, unpaired: Set<Text>) -> List<List<Arrival>> {
  var pages = List<List<Arrival>>()
  for name, group in arrived.group_by(arrival => series_of(arrival.file)) {
    assembled_up_to = if previous is some(last) and series_of(last) == name {
      scans.counter(last.name)?.value
    } else {
      none
    }

    files = Series(group, assembled_up_to)
    by_order = pairs_by_order(files, unpaired)
    pages.append(pages_from(files, by_order + pairs_by_evidence(files, by_order)))
  }

  pages
}

// Names with no counter make up one series.
fn series_of(file: File) -> Text? { copy (try scans.counter(file.name)).series }

// Positions among a series's images and among its companions.
data Pair { image: Size, companion: Size }

// For each companion, the pass of the image that it's paired with.
fn image_passes(files: Series, pairs: [Pair]) -> List<Size?> {
  var passes: List<Size?> = List.filled(files.companions.size, none)
  for pair in pairs { passes[pair.companion] = files.images[pair.image].pass }
  passes
}

fn by_stem(files: [PageFile]) -> Map<Text, List<Size>> {
  var found = Map<Text, List<Size>>()
  for at, file in files { found.get_or_insert(file.stem, []).push(at) }
  found
}

// A name with as many companions as images has most likely lost none, however late they came.
fn pairs_by_order(files: Series, unpaired: Set<Text>) -> List<Pair> {
  images = by_stem(files.images)
  var proposed = List<Pair>()
  for stem, companions in by_stem(files.companions) {
    if images.get(stem) is some(namesakes) and namesakes.size == companions.size {
      for at, image in namesakes { proposed.push(Pair { image, companion: companions[at] }) }
    }
  }

  var doubted = stems_that_may_have_lost_both(files, proposed)
  for pair in proposed {
    // One that seems early may be late, for a page that has gone to its deed without it.
    companion = files.companions[pair.companion]
    if unpaired.has(companion.stem) and companion.came_before(files.images[pair.image]) {
      doubted.add(companion.stem)
    }
  }

  proposed.filter(pair => not doubted.has(files.companions[pair.companion].stem))
}

// A name's counts also agree if one page lost its companion and another its image. That shows as a
// companion in a pass that lacks an image of its name, as 1.txt is in `1.txt 2.tif 2.txt + 1.tif`.
fn stems_that_may_have_lost_both(files: Series, proposed: [Pair]) -> Set<Text> {
  image_pass = image_passes(files, proposed)
  var stems = Set<Text>()
  for sequence in files.sequences() {
    if is_straggler(files, sequence) { continue }
    passes = likely_passes(files, sequence, image_pass)
    for at in sequence.first..sequence.end {
      companion = files.companions[at]
      if image_pass[at] is not none and passes.any(pass => files.may_lack_image(pass, companion)) {
        stems.add(companion.stem)
      }
    }
  }

  stems
}

// A companion that comes out of turn and by itself is from another pass, as 3.txt is in
// `3.tif + 1.tif 1.txt 3.txt 2.tif 2.txt`. With others in its sequence it may be this pass's, and
// just as early as they are, as 2.txt is in `1.txt 2.txt 1.tif + 1.tif 2.tif`.
fn is_straggler(files: Series, sequence: Sequence) -> Bool {
  [only] = files.companions[sequence.first..sequence.end] else return false
  files.came_before_it_was_due(only)
}

// The passes that a sequence may be from. If several of its companions have a proposed image, they
// bear each other out, wherever they came: `1.tif 2.tif + 1.tif 1.txt 2.txt 1.txt`. A single one
// can't vouch for itself, so it's taken to be from the pass that it came in: `2.tif + 1.tif 2.txt`.
fn likely_passes(files: Series, sequence: Sequence, image_pass: [Size?]) -> Set<Size> {
  var proposed = List<Size>()
  for at in sequence.first..sequence.end {
    if image_pass[at] is not none { proposed.push(at) }
  }

  if proposed is [only] { return Set.of([files.companions[only].pass]) }
  Set.of(proposed.filter_map(at => image_pass[at]))
}

// Order can't say which page of a name lost a file, so something else has to vouch for each pair.
// A file may be in several of these, and those that were written closest in time come first.
fn pairs_by_evidence(files: Series, by_order: [Pair]) -> List<Pair> {
  images = by_stem(files.images)
  image_pass = image_passes(files, by_order)
  var pairs = List<Pair>()
  for sequence in files.sequences() {
    shown = passes_shown_by(files, sequence, image_pass)
    for at in sequence.first..sequence.end {
      if image_pass[at] is not none { continue }
      namesakes = images.get(files.companions[at].stem) else continue
      for image in namesakes {
        pair = Pair { image, companion: at }
        if is_vouched_for(files, pair, namesakes, shown, image_pass) { pairs.push(pair) }
      }
    }
  }

  pairs.sorted_by(pair => time_apart(files, pair))
}

// `namesakes` has each image of the pair's name, and `shown` the passes of the companion's
// sequence.
fn is_vouched_for(
  files: Series,
  pair: Pair,
  namesakes: [Size],
  shown: [Size],
  image_pass: [Size?],
) -> Bool {
  if files.companions[pair.companion].is_beside_namesake {
    return came_as_one_page(files, pair, namesakes)
  }

  match shown {
    // Its sequence gives no help, as for 1.txt in `1.tif 2.tif 1.txt 3.tif + 1.tif`.
    [] => is_just_late(files, pair, image_pass)

    // It goes with its sequence, as 2.txt does in `1.tif 2.tif + 1.tif 2.tif 3.tif 2.txt 3.txt`.
    [pass] => files.images[pair.image].pass == pass

    // Its sequence mixes passes, so it could be from any of them.
    else => false
  }
}

// The passes that order has found for a sequence's companions. One that came beside its image was
// on time, so it says nothing about those that are early or late, as the last 2.txt says nothing
// about 1.txt in `1.tif 2.txt 1.txt 2.tif + 1.tif 2.tif 2.txt`.
fn passes_shown_by(files: Series, sequence: Sequence, image_pass: [Size?]) -> List<Size> {
  var passes = Set<Size>()
  for at in sequence.first..sequence.end {
    if image_pass[at] is some(pass) and not files.companions[at].is_beside_namesake {
      passes.add(pass)
    }
  }

  passes.keys()
}

// They came together, as in `1.tif + 1.tif 1.txt`. But a late companion can land beside the next
// image of its name, as in `1.tif 2.tif 1.txt + 1.tif`. So the image also has to be nearer to it in
// time than each earlier one.
fn came_as_one_page(files: Series, pair: Pair, namesakes: [Size]) -> Bool {
  wait = time_apart(files, pair)
  series.came_together(files.images[pair.image].arrival, files.companions[pair.companion].arrival)
    and namesakes.all(other => {
      other >= pair.image or time_apart(files, Pair { ..pair, image: other }) > wait
    })
}

// It came after an image that had none beside it, and before that image's pass had ended. After a
// restart it could still be the earlier pass's, as in `1.tif + 1.tif 2.tif 1.txt`, unless the
// companion before it is already this pass's, as in `1.tif + 1.tif 2.txt 1.txt 2.tif`.
fn is_just_late(files: Series, pair: Pair, image_pass: [Size?]) -> Bool {
  image = files.images[pair.image]
  companion = files.companions[pair.companion]
  not image.is_beside_namesake
    and image.came_before(companion)
    and companion.pass == image.pass
    and (image.pass == 0 or (pair.companion > 0 and image_pass[pair.companion - 1] == image.pass))
}

fn time_apart(files: Series, pair: Pair) -> Duration {
  scans.apart(
    files.images[pair.image].arrival.written,
    files.companions[pair.companion].arrival.written,
  )
}

// Each file goes with the first of its pairs whose other file is still free, or else stays alone.
fn pages_from(files: Series, pairs: [Pair]) -> List<List<Arrival>> {
  var pages = files.images.map(image => List.filled(1, image.arrival))
  var is_taken = List.filled(files.companions.size, false)
  for pair in pairs {
    if pages[pair.image].size == 1 and not is_taken[pair.companion] {
      pages[pair.image].push(files.companions[pair.companion].arrival)
      is_taken[pair.companion] = true
    }
  }

  for at, companion in files.companions {
    if not is_taken[at] { pages.push([companion.arrival]) }
  }

  pages
}
