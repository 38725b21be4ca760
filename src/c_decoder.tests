import leb128
import ./ops { Length, Op, Shift }

const most = 0xffff_ffff

// The largest images and window that a header can name.
fn roomiest(position: Int) -> Place {
  Place { position: u32(position), window: most, old_size: most, new_size: most }
}

fn decode_copy(place: Place, length: Length, shift: Shift) -> Decoded {
  CDecoder.decode(place, ops.encode(:copy_old(length, shift)) + [0xff])
}

test "a copy's length reads back on each side of where its varint gains a byte" {
  (length, size) = each(
    (1, 1),
    (0x3f, 1),
    (0x40, 2),
    (0x1fff, 2),
    (0x2000, 3),
    (0xf_ffff, 3),
    (0x10_0000, 4),
    (0x7ff_ffff, 4),
    (0x800_0000, 5),
    (0x7fff_ffff, 5),
    (0x8000_0000, 5),
    (most, 5),
  )

  expect decode_copy(roomiest(0), length, 0) == :copy_old(length, 0, size + 1)
}

test "a shift reads back on each side of where its varint gains a byte" {
  for size, edge in [0x40, 0x2000, 0x10_0000, 0x800_0000] {
    for shift in [edge - 1, -edge] {
      expect decode_copy(roomiest(0x8000_0000), 1, shift) == :copy_old(1, shift, size + 2)
    }

    for shift in [edge, -edge - 1] {
      expect decode_copy(roomiest(0x8000_0000), 1, shift) == :copy_old(1, shift, size + 3)
    }
  }
}

test "the largest window reaches 2 GiB each way, and a longer shift doesn't wrap around" {
  for shift in [0x7fff_ffff, -0x7fff_ffff] {
    expect decode_copy(roomiest(0x7fff_ffff), 1, shift) == :copy_old(1, shift, 6)
  }

  for shift in [0x8000_0000, most - 1] {
    expect decode_copy(roomiest(0), 1, shift) == :outside_window
    expect decode_copy(roomiest(most - 1), 1, -shift) == :outside_window
  }
}

test "an insert reads back on each side of where its varint gains a byte" {
  (length, size) = each((1, 1), (0x3f, 1), (0x40, 2), (0x1fff, 2), (0x2000, 3), (0xffff, 3))
  bytes = List.filled_by(length, at => u8(at % 251))
  encoded = ops.encode(:insert(bytes))
  expect CDecoder.decode(roomiest(0), encoded + [0xff]) == :insert(bytes, size + length)
  expect CDecoder.decode(roomiest(0), encoded[..encoded.size - 1]) == :bad_operation
}

// The C has to find what the proved decoder does, and take it just if README.md's rules allow it.
fn compare(place: Place, input: [u8]) {
  found = CDecoder.decode(place, input)
  some((op, size)) = ops.decode(input) else {
    // The C calls a shift of over 32 bits outside the window. Either way, it refuses.
    expect found is :bad_operation | :outside_window
    return
  }

  position = Int(place.position)
  expected: Decoded = match op {
    :insert(bytes) if position + bytes.size > place.new_size => :bad_operation
    :insert(bytes) => :insert(bytes, size)
    :copy_old(length, _) if position + length > place.new_size => :bad_operation
    :copy_old(length, shift) => {
      is_in_window = -Int(place.window) <= 2 * shift < place.window
      is_in_image = 0 <= position + shift <= place.old_size - length
      if is_in_window and is_in_image { :copy_old(length, shift, size) } else { :outside_window }
    }
  }

  expect found == expected
}

fn varints(numbers: [Int]) -> List<u8> {
  var bytes = List<u8>()
  for number in numbers { leb128.put(edit bytes, u64(number)) }
  bytes
}

test "the decoders agree on the numbers around each power of two, even those too large" {
  var edges = List<Int>()
  for bits in 1..=36 {
    edges.extend([(1 << bits) - 2, (1 << bits) - 1, 1 << bits, (1 << bits) + 1])
  }

  place = roomiest(each(0, 0x8000_0000, most - 1))
  for tag in edges {
    for zigzag in edges { compare(place, varints([tag, zigzag])) }
  }
}

test "the decoders agree on every small operation, on every small device" {
  (window, old_size, new_size) = (u32(each(1..=5)), u32(each(0..=4)), u32(each(0..=4)))
  for position in 0..=new_size {
    for tag in 0..12 {
      for next in 0..12 {
        compare(Place { position, window, old_size, new_size }, varints([tag, next, 0]))
      }
    }
  }
}

test "the decoders agree on varints that are padded, too long or cut short" {
  tag = [u8(0x83)] + List.filled(each(0..6), u8(0x80)) + [0]
  zigzag = [u8(0x81)] + List.filled(each(0..6), u8(0x80)) + [0]
  for size in 0..=tag.size + zigzag.size { compare(roomiest(1), (tag + zigzag)[..size]) }
}

test "the decoders agree on any operation" (op: Op, position: u32, later: List<u8>) {
  compare(roomiest(position), ops.encode(op) + later)
}

test "the decoders agree on any bytes" (place: Place, input: List<u8>) { compare(place, input) }
