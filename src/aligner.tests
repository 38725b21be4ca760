import random
import ./samples { Images, noise, repeated }
import ./tables { Table }

// Returns where each piece is, its length and its shift.
fn pieces_of(old_image: [u8], new_image: [u8]) -> List<(Int, Int, Int)> {
  align(Update { old_image, new_image, window: 4096 }, Reach.of(4096, 32))
    .map(piece => (piece.at, piece.length, piece.shift))
}

test "images with nothing in common have no pieces" {
  expect pieces_of(noise(each(0, 1000)), noise(each(0, 1000), seed: 2)) == []
}

test "the pieces end just where bytes were added or removed" {
  image = noise(20_000)
  expect pieces_of(image, concat([
    image[..1001],
    noise(5003, seed: 2),
    image[1001..9005],
    image[19_003..],
  ])) == [(0, 1001, 0), (6004, 8004, -5003), (14_008, 997, 4995)]
}

test "code with an address changed every few bytes is one piece" {
  image = noise(20_000)
  var moved = copy image[5000..]
  for at in 9..moved.size - 9 by 10 { moved[at] ^= 1 }
  expect pieces_of(image, moved) == [(0, 15_000, 5000)]
}

test "of two parts that changed places, the larger is kept" {
  (small, large) = (noise(3000), noise(4000, seed: 2))
  expect pieces_of(small + large, large + small) == [(0, 4000, 3000)]
  expect pieces_of(large + small, small + large) == [(3000, 4000, -3000)]
}

test "new padding that's like the padding at the end doesn't hide the code between them" {
  (code, word) = (noise(9000), noise(each(1, 3, 4, 16, 32), seed: 2))
  padding = repeated(word, each(8000, 20_000))
  expect pieces_of(code + padding, padding + code) == [(padding.size, 9000, -padding.size)]
}

test "any table that has moved far is one piece" (pattern: Table) {
  image = concat([noise(100), pattern.image(40_000), noise(100, seed: 2)])
  expect pieces_of(image, List.filled(6000, u8(7)) + image) == [(6000, image.size, -6000)]
}

test "the pieces are in reach, and in order in both images" (images: Images, passes: u8) {
  job = images.update(16)
  reach = Reach.of(16, passes)
  var old_end = 0, new_end = 0
  for piece in align(job, reach) {
    expect reach.has(piece.shift) and piece.at >= new_end and piece.at + piece.shift >= old_end
    (old_end, new_end) = (piece.end() + piece.shift, piece.end())
  }

  expect old_end <= job.old_image.size and new_end <= job.new_image.size
}

test "specks in padding don't make up moves" {
  var rng = random.new(u64(each(1..=4))), image = List<u8>()
  for _ in 0..60 {
    image.append(rng.bytes(1000) + List.filled(rng.below(5000), u8(0)))
  }

  var moved = copy image[150..]
  for _ in 0..moved.size / 100 { moved[rng.below(moved.size)] = u8(rng.below(256)) }
  expect pieces_of(image, moved).all(((_, _, shift)) => shift == 150)
}

test "in an image with many copies of the same code, a move needn't be to the nearest" {
  bank = noise(10_000)
  image = concat([bank, bank, bank, bank])
  expect pieces_of(image, concat([
    image[..11_000],
    image[18_000..25_000],
    noise(7000, seed: 2),
    image[25_000..],
  ])) == [(0, 11_000, 0), (11_000, 7000, 7000), (25_000, 15_000, 0)]
}

test "padding between sections stays where it is when the next section loses its start" {
  (first, padding, second) = (noise(1000), List.filled(9000, u8(0xff)), noise(6000, seed: 2))
  expect pieces_of(concat([first, padding, second]), concat([first, padding, second[5000..]]))
    == [(0, 10_000, 0), (10_000, 1000, 5000)]
}

test "what's after one block is one piece, even if it's padding or equal records" {
  record = noise(each(1, 4, 200, 3000), seed: 3)
  (start, end) = (noise(1000) + record, repeated(record, 30_000))
  (short, long) = (start + end, concat([start, noise(20_000, seed: 2), end]))
  expect pieces_of(long, short) == [(0, start.size, 0), (start.size, 30_000, 20_000)]
  expect pieces_of(short, long) == [(0, start.size, 0), (start.size + 20_000, 30_000, -20_000)]
}
