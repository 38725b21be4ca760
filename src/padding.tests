import random
import ./samples { SmallWindow, repeated }
import ./seeds { SeedKind, Seeds }
import ./update { Update }

test "a run is found from its first byte to its last, if it's long enough and repeats in reach" {
  (period, length, window, is_found) = each(
    (1, 512, 4096, true),
    (1, 511, 4096, false),
    (4, 512, 4096, true),
    (3, 9001, 4096, true),
    (1024, 2048, 4096, true),
    (1025, 9000, 4096, false),
    (32, 9000, 64, true),
    (33, 9000, 64, false),
  )

  var rng = random.new(1)
  at = each(0, 1, 127, 1000)
  image = concat([rng.bytes(at), repeated(rng.bytes(period), length), rng.bytes(each(0, 300))])
  expect long_runs(image, window) == if is_found { [Run { at, length, period }] } else { [] }
}

test "words carry on from their second cell to their last whole one, and records don't" {
  (period, length, cells) = each((4, 24, 2), (3, 24, 0), (3, 804, 99), (32, 800, 99), (33, 800, 0))
  var rng = random.new(1)
  image = concat([rng.bytes(80), repeated(rng.bytes(period), length), rng.bytes(80)])
  words = Words.new(image, 4096)
  for cell in 0..image.size / 8 {
    expect words.carry_on_through(8 * cell, 8) == (10 < cell <= 10 + cells)
  }
}

test "runs repeat as they say, and their seeds can be planted in an image of any size" (
  stretches: List<(List<u8>, u8)>,
  window: SmallWindow,
  flash_size: u16,
) {
  image = stretches.flat_map(((word, count)) => repeated(word, word.size * count))
  runs = long_runs(image, window)
  var end = 0
  for run in runs {
    expect run.at >= end and run.length >= 2 * run.period
    expect image[run.at..run.end()] == repeated(image[run.at..][..run.period], run.length)
    end = run.end()
  }

  var flash = List.filled(flash_size, u8(0))
  job = Update { old_image: [], new_image: image, window }
  for kind in SeedKind.all { Seeds { runs, kind }.plant(edit flash, job) }
  for passes_after in 1..seeds.growing_passes {
    Seeds { runs, kind: :growing }.grow(edit flash, job, passes_after)
  }
}
