// The images and companions whose names share a counter, and which pass each one came in. Here a
// pass is all that's scanned from one restart of the counter to the next, so a jam can begin one.
//
// The examples are files in the order of their arrival, with a + where the counter restarts. Those
// with no extension are all of one kind.
import ./scans { Arrival }

pub type Series {
  pub readonly images: List<PageFile>,      // in the order of arrival
  pub readonly companions: List<PageFile>,  // likewise
  passes: List<NamesInPass>,
}

pub data PageFile {
  arrival: Arrival,
  stem: Text,
  counter: Int,
  is_beside_namesake: Bool,  // It came straight before or after the other kind of file of its name.
  pass: Size = 0,            // the one that it came in, which for a companion may not be its own
}

pub fn PageFile.came_before(self, other: PageFile) -> Bool {
  @arrival.file.serial < other.arrival.file.serial
}

// The names that one pass's images had.
data NamesInPass {
  stems: Set<Text> = Set(),
  highest: Int = 0,
  assembled_up_to: Int? = none,  // The pages up to this one have already gone to their deeds.
}

// `assembled_up_to` is the counter of the last page before these files, if that's in this series.
pub fn Series.new(files: [Arrival], assembled_up_to: Int?) -> Series {
  var images = List<PageFile>(), companions = List<PageFile>()
  for at, arrival in files {
    neighbors = files[max(at - 1, 0)..min(at + 2, files.size)]
    edit kind = if is_companion(arrival) { companions } else { images }
    kind.push(PageFile {
      arrival,
      stem: scans.stem(arrival.file.name),
      counter: scans.counter(arrival.file.name)?.value else 0,
      is_beside_namesake: neighbors.any(other => came_together(arrival, other)),
    })
  }

  passes = divide_into_passes(edit images, assembled_up_to)
  for edit companion in companions { companion.pass = pass_on_arrival(companion, images) }
  Series { images, companions, passes }
}

fn is_companion(arrival: Arrival) -> Bool { arrival.content is :companion(_) }

// Whether they're an image and a companion of one name, with no file between them.
pub fn came_together(one: Arrival, other: Arrival) -> Bool {
  (one.file.serial - other.file.serial).abs() == 1
    and is_companion(one) != is_companion(other)
    and scans.stem(one.file.name) == scans.stem(other.file.name)
}

fn divide_into_passes(edit images: List<PageFile>, assembled_up_to: Int?) -> List<NamesInPass> {
  var passes: List<NamesInPass> = [NamesInPass { highest: assembled_up_to else 0, assembled_up_to }]
  starts = counter_restarts(images, assembled_up_to)
  for at, edit image in images {
    if starts.has(at) { passes.push(NamesInPass {}) }
    image.pass = passes.size - 1
    edit names = passes[image.pass]
    names.stems.add(image.stem)
    names.highest = max(names.highest, image.counter)
  }

  passes
}

// Where the counter turns back and then repeats a name, as at the 1 of `2 3 + 1 2`. If no name
// repeats, as in `1 3 2 4`, an upload was just slow.
fn counter_restarts(images: [PageFile], assembled_up_to: Int?) -> Set<Size> {
  var found = Set<Size>(), start = 0, turned_back = 0, latest = Map<Text, Size>()
  var began_at = assembled_up_to else images.first()?.counter else return found
  for at, image in images {
    if image.counter <= (images[..at].last()?.counter else began_at) { turned_back = at }
    is_repeat = if latest.get(image.stem) is some(before) {
      before >= start
    } else {
      found.is_empty() and is_assembled(image, assembled_up_to)
    }

    // After the last image, the repeat may be yet to come.
    if is_repeat or (at == images.size - 1 and image.counter < began_at) {
      start = turned_back
      began_at = images[start].counter
      found.add(start)
    }

    latest[image.stem] = at
  }

  found
}

fn is_assembled(file: PageFile, assembled_up_to: Int?) -> Bool {
  assembled_up_to is some(last) and file.counter <= last
}

// Between two passes, a companion is in the second if its name leads on to that one's first image,
// as in `3.tif + 1.txt 2.tif`.
fn pass_on_arrival(companion: PageFile, images: [PageFile]) -> Size {
  next = images_before(companion, images)
  if images.get(next) is some(image) and companion.counter < image.counter { return image.pass }
  images[..next].last()?.pass else 0
}

fn images_before(companion: PageFile, images: [PageFile]) -> Size {
  images.partition_point(image => image.came_before(companion))
}

// Whether this pass may have lost an image of the companion's name: its counter came to that name,
// or was about to, and no image of it did.
pub fn Series.may_lack_image(self, pass: Size, companion: PageFile) -> Bool {
  names = @passes[pass]
  companion.counter <= names.highest + 1
    and not names.stems.has(companion.stem)
    and not is_assembled(companion, names.assembled_up_to)
}

// Whether the pass that it came in never got to its name, and still had lower ones to go.
pub fn Series.came_before_it_was_due(self, companion: PageFile) -> Bool {
  next = @images.get(images_before(companion, @images))
  next?.pass == companion.pass and @passes[companion.pass].highest < companion.counter
}

// The companions from `first` up to `end`, which came in the order of their names. However early or
// late they are, they're most likely all of one pass.
pub data Sequence { first: Size, end: Size }

pub fn Series.sequences(self) -> List<Sequence> {
  var found = List<Sequence>()
  for at in 0..@companions.size {
    if edit found.last() is some(sequence) and @continues_sequence(at) {
      sequence.end += 1
    } else {
      found.push(Sequence { first: at, end: at + 1 })
    }
  }

  found
}

// In `1 2 5 3`, companion 5 has strayed in, and is a sequence by itself.
fn Series.continues_sequence(self, at: Size) -> Bool {
  before = @companions[at - 1].counter
  counter = @companions[at].counter
  before < counter
    and not (@companions.get(at + 1) is some(next) and before < next.counter < counter)
}
