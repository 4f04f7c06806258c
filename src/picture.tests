test "the same pixels have the same id, however the file spells them" {
  binary = from_ppm("P6 2 1 255\nabcdef")
  text = from_ppm("P3\r\n# a comment\r\n2 1\r\n255\r\n97 98 99 # another\n100 101 102\n")
  expect binary == Picture { width: 2, height: 1, samples: [97, 98, 99, 100, 101, 102] }
  expect text == binary and text.id() == binary.id()
}

test "a picture's shape is part of its id" {
  expect from_ppm("P6 2 1 255\nabcdef").id() != from_ppm("P6 1 2 255\nabcdef").id()
}

test "binary samples may look like whitespace or a comment" {
  expect from_ppm("P6 1 1 255\n\n# ").samples == ['\n', '#', ' ']
}

expect from_ppm("") fails :not_ppm
expect from_ppm("P5 1 1 255\na") fails :not_ppm
expect from_ppm("P6 1 -1 255\nabc") fails :bad_header
expect from_ppm("P6 1 1 255abcd") fails :bad_header
expect from_ppm("P6 99999999999999999999 1 255\nabc") fails :bad_header
expect from_ppm("P6 0 1 255\n") fails :no_pixels
expect from_ppm("P6 1 1 65535\naabbcc") fails :wrong_depth
expect from_ppm("P3 1 1 255 1 2 256") fails :bad_sample
expect from_ppm("P3 1 1 255 1 2 x") fails :bad_sample
expect from_ppm("P6 1 1 255\nab") fails :wrong_size
expect from_ppm("P6 1 1 255\nabcd") fails :wrong_size
expect from_ppm("P6 4294967296 4294967296 255\n") fails :wrong_size

test "a picture reads back" (pixels: List<[u8; 3]>) {
  if pixels.is_empty() { return }
  var samples = List<u8>()
  for pixel in pixels { samples.extend(pixel) }
  picture = Picture { width: pixels.size, height: 1, samples }
  expect from_ppm(picture.to_ppm()) == picture
}

test "a damaged file is read or refused, and never panics" (position: u8, new_byte: u8?) {
  var file = copy each("P3 #c\n2 1 255 1 2 3 4 5 6", "P6 #c\n2 1 255\nabcdef").bytes
  at = Int(position) % file.size
  if new_byte is some(byte) { file[at] = byte } else { file.truncate(at) }
  picture = from_ppm(file) catch _ { return }
  expect from_ppm(picture.to_ppm()) == picture
}
