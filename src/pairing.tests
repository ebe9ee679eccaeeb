// Each page is shown as the places of its files in the order of arrival, with ? if it lacks one.
import ./helpers { arrive, pages_of }
import ./pages

test "a companion may come before its image, or long after it" {
  expect pages_of("1.txt 1.tif 2.tif 3.tif + 2.txt 3.tif.txt") == "2+1 3+5 4+6"
}

test "a name that's reused after a jam doesn't borrow the other page's file" {
  expect pages_of("1.tif + 1.tif 1.txt") == "1? | 2+3"
  expect pages_of("1.tif + 1.txt 1.tif") == "1? | 3+2"
  expect pages_of("1.txt + 1.tif 1.txt") == "1? | 2+3"
  expect pages_of("1.tif + 1.tif 1.txt 1.txt") == "1+3 | 2+4"
}

// The order in which a scanner's files reach the inbox. In a pass that's shorter than
// `least_pages`, a companion can land beside another pass's image of its name, and nothing shows
// whose it is.
table Delivery                | least_pages: Size {
  image_first                 | 2
  companion_first             | 2
  companions_two_behind       | 4
  companions_after_each_pass  | 3
  companions_before_each_pass | 3
  companions_after_all        | 3
}

// `page` counts through all the passes, and says which files really belong together.
data Sent { page: Size, name: Text }

// The counter restarts for each pass.
fn send(passes: [Size], delivery: Delivery) -> List<Sent> {
  var timed = List<(Int, Sent)>(), first = 0
  for length in passes {
    for at in 0..length {
      page = first + at
      companion_due = match delivery {
        :image_first => page * 2 + 1
        :companion_first => page * 2 - 1
        :companions_two_behind => page * 2 + 5
        :companions_after_each_pass => (first + length) * 2 - 1
        :companions_before_each_pass => first * 2 - 1
        :companions_after_all => passes.sum() * 2
      }

      timed.push((page * 2, Sent { page, name: "{at + 1}.tif" }))
      timed.push((companion_due, Sent { page, name: "{at + 1}.txt" }))
    }

    first += length
  }

  timed.sorted_by(file => file.0).map(file => file.1)
}

// Which pages each paired image and its companion are really of. Unless pages take some time, the
// files' times give no help.
fn pairs_in(sent: [Sent], per_page: Duration = 0s) -> List<(Size, Size)> {
  var arrived = arrive(sent.map(file => file.name).join(" "))
  for at, edit arrival in arrived { arrival.written = Moment.epoch() + per_page * sent[at].page }
  pages.from_arrivals(arrived, none, 5s).filter_map(page => {
    [image, text] = page.files else return none
    some((sent[image.serial - 1].page, sent[text.serial - 1].page))
  })
}

fn pages_with_both_files(sent: [Sent]) -> List<(Size, Size)> {
  whole = sent.filter(file => sent.count(other => other.page == file.page) == 2)
  Set.of(whole.map(file => (file.page, file.page))).keys().sorted()
}

test "whichever two files are lost, no image gets another page's companion" {
  delivery = each(Delivery.all)
  least = delivery.least_pages
  all = send([least + each(0, 1), least + each(0, 1, 2), least + each(0, 1)], delivery)
  for second in 0..all.size {
    for first in 0..=second {
      sent = all.filter(file => file != all[first] and file != all[second])
      expect (sent, pairs_in(sent).filter(pair => pair.0 != pair.1)) == (sent, [])

      // Nor is any other page spoiled, if each one's files come together.
      if delivery is :image_first | :companion_first {
        expect (sent, pairs_in(sent, 1s).sorted()) == (sent, pages_with_both_files(sent))
      }
    }
  }
}

test "if none is lost, companions that keep their order are all paired" {
  sent = send([each(2..=4), each(2..=4), each(2..=4)], each(Delivery.all))
  expect (sent, pairs_in(sent).sorted()) == (sent, pages_with_both_files(sent))
}

test "if none is lost, a companion that's early or late by less than a pass is paired" {
  all = send([5, 5, 5], each(Delivery.image_first, Delivery.companion_first))
  for from, moved in all {
    if not moved.name.ends_with(".txt") { continue }
    for to in max(from - 9, 0)..min(from + 10, all.size) {
      var sent = copy all
      sent.insert(to, sent.remove(from))
      expect (sent, pairs_in(sent).sorted()) == (sent, pages_with_both_files(sent))
    }
  }
}

test "a companion from before the restart is paired, unless it comes just where its name is due" {
  expect pages_of("3.tif + 1.tif 1.txt 3.txt 2.tif 2.txt").starts_with("1+4 ")
  expect pages_of("3.tif + 1.tif 1.txt 2.tif 2.txt 3.txt") == "1? | 2+3 4+5 6?"
}

test "a name isn't paired by order if its companion came in a pass that lacks its image" {
  expect pages_of("1.txt 2.tif 2.txt + 1.tif") == "1? 2+3 | 4?"
  expect pages_of("2.tif + 1.tif 2.txt") == "1? | 2? 3?"
}

test "a companion that comes before it's due is only taken for another pass's if it's by itself" {
  expect pages_of("3.tif + 1.tif 1.txt 3.txt 2.tif 2.txt") == "1+4 | 2+3 5+6"
  expect pages_of("1.txt 2.txt 1.tif + 1.tif 2.tif") == "1? 2? | 3? | 4? 5?"
}

test "companions that come in sequence are paired with one pass, even during the next" {
  expect pages_of("1.tif 2.tif + 1.tif 1.txt 2.txt 1.txt") == "1+4 2+5 | 3+6"
}

test "a companion whose name lost a file goes with its sequence, unless that mixes passes" {
  expect pages_of("1.tif 2.tif + 1.tif 2.tif 3.tif 2.txt 3.txt") == "1? 2? | 3? 4+6 5+7"
  expect pages_of("1.tif 2.tif 3.tif + 1.tif 2.tif 3.tif 1.txt 1.txt 2.txt 3.txt 3.txt")
    == "1+7 2? 3+10 | 4+8 5? 6+11 | 9?"
}

test "a companion that's on time doesn't draw a late one into its pass" {
  expect pages_of("1.tif 2.txt 1.txt 2.tif + 1.tif 2.tif 2.txt") == "1+3 4+2 | 5? 6+7"
}

test "a late companion isn't given to the next image of its name for landing beside it" {
  expect pages_of("1.tif 2.tif 1.txt + 1.tif") == "1? 2? | 3? | 4?"
}

test "a companion that's late within its pass is paired, unless it may be the pass before's" {
  expect pages_of("1.tif 2.tif 1.txt 3.tif + 1.tif") == "1+3 2? 4? | 5?"
  expect pages_of("1.tif + 1.tif 2.tif 1.txt") == "1? | 2? 3? | 4?"
  expect pages_of("1.tif + 1.tif 2.txt 1.txt 2.tif") == "1? | 2+4 5+3"
}
