import ./reach { Reach }
import ./samples { Images, TinyWindow }

// Returns what each pass writes, in a window that reaches two bytes each way.
fn images_from(
  old_image: Str,
  new_image: Str,
  pass_count: PassCount,
  pieces: [(Size, Size, Int)],
) -> List<Text> {
  job = Update { old_image: old_image.bytes, new_image: new_image.bytes, window: 5 }
  var mover = Mover.new(job, Plan {
    pass_count,
    pieces: pieces.map(((at, length, shift)) => Piece { at, length, shift, matched: length }),
  })

  var images = List<Text>()
  while mover.next_pass() is some(pass) { images.push(pass.new_image.utf8_lossy()) }
  images
}

test "a block is added or removed a part at a time" {
  expect images_from("abcd", "ab12345cd", 3, [(0, 2, 0), (7, 2, -5)])
    == ["ab12cd", "ab1234cd", "ab12345cd"]
  expect images_from("ab12345cd", "abcd", 3, [(0, 2, 0), (2, 2, 5)]) == ["ab345cd", "ab5cd", "abcd"]
}

test "what's been added at either end is kept by the later passes" {
  expect images_from("ab", "12345ab", 3, [(5, 2, -5)]) == ["12ab", "1234ab", "12345ab"]
  expect images_from("ab", "ab12345", 3, [(0, 2, 0)]) == ["ab12", "ab1234", "ab12345"]
}

test "an edit that one pass can make isn't split" {
  expect images_from("abc", "a1b23c", 2, [(0, 1, 0), (2, 1, -1), (5, 1, -3)]) == ["a1bc", "a1b23c"]
  expect images_from("aXbc", "a12b34c", 2, [(0, 1, 0), (3, 1, -1), (6, 1, -3)])
    == ["a12bc", "a12b34c"]
}

test "pieces move both ways at once, and the image doesn't grow" {
  expect images_from("aXXXXXXXXbc", "1234ab5678c", 2, [(4, 1, -4), (5, 1, 4), (10, 1, 0)])
    == ["12aXXXXb56c", "1234ab5678c"]
}

test "a change that moves nothing is left to the last pass" {
  expect images_from("aXb", "123aYb", 2, [(3, 1, -3), (5, 1, -3)]) == ["12aXb", "123aYb"]
}

test "seeds are planted before the last pass, or before the three that grow them" {
  expect [3, 2, 1, 0].map(after => kind_of_pass(:full_size, after))
    == [:slide(3), :slide(2), :slide_and_plant(1), :finish_sliding]
  expect [4, 3, 2, 1, 0].map(after => kind_of_pass(:growing, after))
    == [:slide(1), :slide_and_plant(0), :grow, :grow, :finish_growing]
}

test "each pass starts from the last, stays in the flash and keeps every piece in reach" (
  images: Images,
  window: TinyWindow,
  pass_count: PassCount,
) {
  job = images.update(window)
  pieces = aligner.align(job, Reach.of(window, pass_count))
  var mover = Mover.new(job, Plan { pass_count, pieces })
  var flash = copy job.old_image, shifts = pieces.map(piece => piece.shift)
  for passes_left in reverse 0..pass_count {
    pass = mover.next_pass() else panic("a pass is missing")
    expect pass.old_image == flash and pass.window == window
    expect pass.new_image.size <= max(job.old_image.size, job.new_image.size)
    flash = pass.new_image
    if passes_left == 0 { break }

    for number, piece in pieces {
      shift = mover.slider.pieces[number + 1].shift
      expect -window <= 2 * (shifts[number] - shift) < window
      expect Reach.of(window, passes_left).has(shift)
      expect flash[piece.at + shift..][..piece.length]
        == job.old_image[piece.at + piece.shift..][..piece.length]
      shifts[number] = shift
    }
  }

  expect flash == job.new_image and mover.next_pass() is none
}
