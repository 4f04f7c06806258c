test "the same pixels have the same id, however the file spells them" {
  binary = from_ppm("P6 2 1 255\nabcdef")
  text = from_ppm("P3\r\n# a comment\r\n2 1\r\n255\r\n97 98 99 # another\n100 101 102\n")
  expect binary == Picture { width: 2, height: 1, samples: [97, 98, 99, 100, 101, 102] }
  expect text == binary and text.id() == binary.id()
}

test "a picture's shape is part of its id" {
  expect from_ppm("P6 2 1 255\nabcdef").id() != from_ppm("P6 1 2 255\nabcdef").id()
}

test "binary samples may look like whitespace or a comment" {
  expect from_ppm("P6 1 1 255\n\n# ").samples == ['\n', '#', ' ']
}

expect from_ppm("") fails :not_ppm
expect from_ppm("P5 1 1 255\na") fails :not_ppm
expect from_ppm("P3") fails :not_ppm
expect from_ppm("P31 1 255 1 2 3\n") fails :not_ppm
expect from_ppm("P6 1 -1 255\nabc") fails :bad_header
expect from_ppm("P6 1 1 255abcd") fails :bad_header
expect from_ppm("P6 99999999999999999999 1 255\nabc") fails :bad_header
expect from_ppm("P6 0 1 255\n") fails :no_pixels
expect from_ppm("P6 1 1 65535\naabbcc") fails :wrong_depth
expect from_ppm("P3 1 1 255 1 2 256") fails :bad_sample
expect from_ppm("P3 1 1 255 1 2 x") fails :bad_sample
expect from_ppm("P3 1 1 255 1 2 255") fails :cut_off
expect from_ppm("P3 1 1 255 1 2") fails :cut_off
expect from_ppm("P3 1 1 255 1 2 3#4").samples == [1, 2, 3]
expect from_ppm("P6 1 1 255\nab") fails :wrong_size
expect from_ppm("P6 1 1 255\nabcd") fails :wrong_size
expect from_ppm("P6 4294967296 4294967296 255\n") fails :wrong_size

test "a picture reads back" (pixels: List<[u8; 3]>) {
  if pixels.is_empty() { return }
  var samples = List<u8>()
  for pixel in pixels { samples.extend(pixel) }
  picture = Picture { width: pixels.size, height: 1, samples }
  expect from_ppm(picture.to_ppm()) == picture
}

test "a damaged file is read or refused, and never panics" (position: u8, new_byte: u8?) {
  var file = copy each("P3 #c\n2 1 255 1 2 3 4 5 6\n", "P6 #c\n2 1 255\nabcdef").bytes
  at = Int(position) % file.size
  if new_byte is some(byte) { file[at] = byte } else { file.truncate(at) }
  picture = from_ppm(file) catch _ { return }
  expect from_ppm(picture.to_ppm()) == picture
}

// ## Generated files

type Pixels = List<[u8; 3]> where 1 <= it.size <= 4

// What may follow each word of a file.
table Gap | text: Str {
  space   | " "
  newline | "\n"
  tab     | "\t"
  crlf    | "\r\n"
  comment | "#7\n"
  remark  | " # frame 7\r"
}

data SampleFile { is_text: Bool, pixels: Pixels, gaps: [Gap; 5] }

fn SampleFile.picture(self) -> Picture {
  var samples = List<u8>()
  for pixel in @pixels { samples.extend(pixel) }
  Picture { width: @pixels.size, height: 1, samples }
}

fn SampleFile.bytes(self) -> List<u8> {
  samples = @picture().samples
  var words: List<Text> = [if @is_text { "P3" } else { "P6" }, "{@pixels.size}", "1"]
  if @is_text { words.append(["255"] + samples.map(sample => "{sample}")) }

  var text = ""
  for at, word in words { text.add("{word}{@gaps[at % @gaps.size].text}") }
  if @is_text { text.into_bytes() } else { concat([text, "255\n", samples]) }
}

test "wherever a file is cut off, it's never read as another picture" (sample: SampleFile) {
  file = sample.bytes()
  expect from_ppm(file) == sample.picture()
  for end in 0..file.size {
    picture = from_ppm(file[..end]) catch _ { continue }
    expect picture == sample.picture()
  }
}

// A word only counts once whitespace or a comment has ended it.
fn complete_words(file: [u8]) -> List<List<u8>> {
  var words = List<List<u8>>(), word = List<u8>(), is_in_comment = false
  for byte in file {
    is_in_comment = byte == '#' or (is_in_comment and byte is not '\r' | '\n')
    if not is_in_comment and byte is not ' ' | 9..=13 {
      word.push(byte)
    } else if not word.is_empty() {
      words.push(replace(edit word, []))
    }
  }

  words
}

fn is_spelled_by(picture: Picture, file: [u8]) -> Bool {
  words = complete_words(file)
  [kind, ..] = words else return false
  numbers = words[1..].map(word => word.parse_digits(10) else -1)
  header: List<Int> = [picture.width, picture.height, 255]
  if kind == "P3".bytes {
    return numbers == header + picture.samples.map(sample => Int(sample))
  }

  kind == "P6".bytes and numbers.first_items(3) == header and file.ends_with(picture.samples)
}

test "whichever byte is lost or changed, a file is only read as what its words say" (
  sample: SampleFile,
  new_byte: u8?,
) {
  for at in 0..sample.bytes().size {
    var file = sample.bytes()
    if new_byte is some(byte) { file[at] = byte } else { _ = file.remove(at) }
    picture = from_ppm(file) catch _ { continue }
    expect is_spelled_by(picture, file)
  }
}
