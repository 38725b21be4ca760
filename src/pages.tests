import ./model

test "the fill ends with the page, or with the old image if that ends in the same page" {
  (old_size, new_size, page_size, fill_size) = each(
    (600, 500, 64, 12),
    (600, 513, 64, 63),
    (600, 501, 100, 99),
    (513, 500, 64, 12),
    (512, 500, 64, 12),
    (511, 500, 64, 11),
    (501, 500, 64, 1),
    (600, 1, 1_048_576, 599),
    (600, 640, 64, 0),
    (600, 641, 64, 63),
    (512, 513, 64, 63),
    (513, 514, 64, 0),
    (0, 1, 64, 63),
    (0, 0, 64, 0),
  )

  new_image = List.filled(new_size, u8(2))
  expect with_fill(new_image, List.filled(old_size, u8(1)), page_size)
    == new_image + List.filled(fill_size, u8(0xff))
}

test "the fill is a plain model's, for all small sizes" {
  for old_size in 0..=20 {
    for new_size in 0..=20 {
      old_image = List.filled(old_size, u8(1))
      new_image = List.filled_by(new_size, at => u8(at))
      for page_size in 1..=21 {
        expect with_fill(new_image, old_image, page_size)
          == model.with_fill(new_image, old_size, page_size)
      }
    }
  }
}
