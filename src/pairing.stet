// Matches each image with its companion. A restarted counter gives several pages the same name, so
// this works out which lap of the counter each file is from. A file that's in doubt stays alone.
import ./scans { File, Scan }

// Returns the files of each page, with the image first. `arrived` has only images and companions.
// Of the pages that have already gone to their deeds, `previous` is a file of the last, and
// `unpaired` has the stems whose latest page lacked a file.
pub fn pair_up(arrived: [Scan], previous: File?, unpaired: Set<Text>) -> List<List<Scan>> {
  var pages = List<List<Scan>>()
  for name, files in arrived.group_by(scan => series_of(scan.file)) {
    counted = if previous is some(last) and series_of(last) == name {
      scans.counter(last.name)?.value
    } else {
      none
    }

    var series = Series(files, counted)
    series.pair_in_order()
    series.part_doubtful(unpaired)
    series.pair_where_sure()
    pages.append(series.pages())
  }

  pages
}

// Names with no counter make up one series.
fn series_of(file: File) -> Text? { copy (try scans.counter(file.name)).series }

// The files whose names share a counter, each kind in the order of arrival.
type Series { images: List<Arrival>, companions: List<Arrival>, laps: List<Lap> }

data Arrival {
  scan: Scan,
  stem: Text,
  counter: Int,
  is_prompt: Bool,     // It came straight before or after a namesake of the other kind.
  lap: Size = 0,       // the one that it came in, which for a companion may not be its own
  mate: Size? = none,  // among the other kind
}

fn Arrival.came_before(self, other: Arrival) -> Bool { @scan.file.serial < other.scan.file.serial }

fn Arrival.wait_for(self, other: Arrival) -> Duration {
  scans.apart(@scan.written, other.scan.written)
}

fn is_companion(scan: Scan) -> Bool { scan.content is :companion(_) }

fn came_together(one: Scan, other: Scan) -> Bool {
  (one.file.serial - other.file.serial).abs() == 1
    and is_companion(one) != is_companion(other)
    and scans.stem(one.file.name) == scans.stem(other.file.name)
}

// The images from one restart of the counter to the next.
data Lap {
  stems: Set<Text> = Set(),
  highest: Int = 0,
  counted: Int? = none,  // The pages up to this one have already gone to their deeds.
}

fn is_counted(file: Arrival, counted: Int?) -> Bool {
  counted is some(last) and file.counter <= last
}

// Whether the counter came to this name, or was about to, and no image of it did.
fn Lap.has_room_for(self, companion: Arrival) -> Bool {
  companion.counter <= @highest + 1
    and not @stems.has(companion.stem)
    and not is_counted(companion, @counted)
}

// `counted` is where the counter was before these files.
fn Series.new(files: [Scan], counted: Int?) -> Series {
  var images = List<Arrival>(), companions = List<Arrival>()
  for at, scan in files {
    neighbors = files[max(at - 1, 0)..min(at + 2, files.size)]
    edit kind = if is_companion(scan) { companions } else { images }
    kind.push(Arrival {
      scan,
      stem: scans.stem(scan.file.name),
      counter: scans.counter(scan.file.name)?.value else 0,
      is_prompt: neighbors.any(other => came_together(scan, other)),
    })
  }

  var laps: List<Lap> = [Lap { highest: counted else 0, counted }]
  starts = restarts(images, counted)
  for at, edit image in images {
    if starts.has(at) { laps.push(Lap {}) }
    image.lap = laps.size - 1
    edit lap = laps[image.lap]
    lap.stems.add(image.stem)
    lap.highest = max(lap.highest, image.counter)
  }

  // Between two laps, a companion is in the second if its name leads on to that one's first image.
  for edit companion in companions {
    next = images.partition_point(image => image.came_before(companion))
    companion.lap = if images.get(next) is some(image) and companion.counter < image.counter {
      image.lap
    } else {
      images[..next].last()?.lap else 0
    }
  }

  Series { images, companions, laps }
}

// Where the counter turns back and then repeats. If it doesn't repeat, an upload was just slow.
fn restarts(images: [Arrival], counted: Int?) -> Set<Size> {
  var found = Set<Size>(), start = 0, turned_back = 0, latest = Map<Text, Size>()
  var began_at = counted else images.first()?.counter else return found
  for at, image in images {
    if image.counter <= (images[..at].last()?.counter else began_at) { turned_back = at }
    is_repeat = if latest.get(image.stem) is some(before) {
      before >= start
    } else {
      found.is_empty() and is_counted(image, counted)
    }

    // After the last image, the repeat may be yet to come.
    if is_repeat or (at == images.size - 1 and image.counter < began_at) {
      start = turned_back
      began_at = images[start].counter
      found.add(start)
    }

    latest[image.stem] = at
  }

  found
}

fn by_stem(files: [Arrival]) -> Map<Text, List<Size>> {
  var found = Map<Text, List<Size>>()
  for at, file in files { found.get_or_insert(file.stem, []).push(at) }
  found
}

fn Series.pair(edit self, image: Size, companion: Size) {
  @images[image].mate = companion
  @companions[companion].mate = image
}

// A name with as many companions as images has most likely lost none, however late they came.
fn Series.pair_in_order(edit self) {
  images = by_stem(@images)
  for stem, companions in by_stem(@companions) {
    if images.get(stem) is some(namesakes) and namesakes.size == companions.size {
      for at, image in namesakes { @pair(image, companions[at]) }
    }
  }
}

// But it may have lost one of each, if a companion came where another lap has room for it. And one
// that seems early may be late for a page that has gone to its deed without it.
fn Series.part_doubtful(edit self, unpaired: Set<Text>) {
  var doubtful = Set<Text>()
  for (first, end) in @runs() {
    paired = @companions[first..end].filter(companion => companion.mate is not none)
    laps = if paired is [only] { Set.of([only.lap]) } else { @laps_of(paired) }
    for companion in paired {
      image = @images[companion.mate else panic("it's paired")]
      may_be_another_laps = laps.any(lap => @laps[lap].has_room_for(companion))
        and not (end - first == 1 and @is_ahead_of_its_lap(companion))
      if may_be_another_laps or (unpaired.has(companion.stem) and companion.came_before(image)) {
        doubtful.add(companion.stem)
      }
    }
  }

  for edit file in @images {
    if doubtful.has(file.stem) { file.mate = none }
  }

  for edit file in @companions {
    if doubtful.has(file.stem) { file.mate = none }
  }
}

// Its lap hasn't passed its name, and still had lower ones to go when it came.
fn Series.is_ahead_of_its_lap(self, companion: Arrival) -> Bool {
  next = @images.get(@images.partition_point(image => image.came_before(companion)))
  next?.lap == companion.lap and @laps[companion.lap].highest < companion.counter
}

// Order can't say which page of a name lost a file, so something else has to vouch for each pair.
fn Series.pair_where_sure(edit self) {
  images = by_stem(@images)
  var pairs = List<(Duration, Size, Size)>()
  for (first, end) in @runs() {
    laps = @laps_of(@companions[first..end].filter(companion => not companion.is_prompt)).keys()
    for at in first..end {
      companion = @companions[at]
      if companion.mate is not none { continue }
      namesakes = images.get(companion.stem) else continue
      for image in namesakes {
        is_sure = if companion.is_prompt {
          @is_beside(image, companion, namesakes)
        } else if laps is [lap] {
          @images[image].lap == lap
        } else {
          laps.is_empty() and @is_just_late(@images[image], at)
        }

        if is_sure { pairs.push((@images[image].wait_for(companion), image, at)) }
      }
    }
  }

  for (_, image, companion) in pairs.sorted_by(pair => pair.0) {
    if @images[image].mate is none and @companions[companion].mate is none {
      @pair(image, companion)
    }
  }
}

// They came together, and no earlier image of the name was written as close in time.
fn Series.is_beside(self, image: Size, companion: Arrival, namesakes: [Size]) -> Bool {
  wait = @images[image].wait_for(companion)
  came_together(@images[image].scan, companion.scan)
    and namesakes.all(other => other >= image or @images[other].wait_for(companion) > wait)
}

// It came after an image that had none, while both kinds of file were still in that image's lap.
fn Series.is_just_late(self, image: Arrival, companion: Size) -> Bool {
  not image.is_prompt
    and image.came_before(@companions[companion])
    and @companions[companion].lap == image.lap
    and (image.lap == 0 or @laps_of(@companions[..companion].last_items(1)).has(image.lap))
}

// Where each run of rising companions begins and ends. They're most likely all of one lap.
fn Series.runs(self) -> List<(Size, Size)> {
  var runs = List<(Size, Size)>()
  for at in 0..@companions.size {
    if edit runs.last() is some(run) and @leads_on(at) {
      run.1 += 1
    } else {
      runs.push((at, at + 1))
    }
  }

  runs
}

// In `1, 2, 5, 3`, companion 5 has strayed in.
fn Series.leads_on(self, at: Size) -> Bool {
  before = @companions[at - 1].counter
  counter = @companions[at].counter
  before < counter
    and not (@companions.get(at + 1) is some(next) and before < next.counter < counter)
}

// The laps of the images that these companions are paired with.
fn Series.laps_of(self, companions: [Arrival]) -> Set<Size> {
  Set.of(companions.filter_map(companion => @images[try companion.mate].lap))
}

fn Series.pages(self) -> List<List<Scan>> {
  var pages = List<List<Scan>>()
  for image in @images {
    pages.push(
      if image.mate is some(mate) { [image.scan, @companions[mate].scan] } else { [image.scan] }
    )
  }

  for companion in @companions {
    if companion.mate is none { pages.push([companion.scan]) }
  }

  pages
}
