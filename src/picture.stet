// Grids of pixels, the PPM files that hold them, and the ids that the store knows them by.
import codec
import sha256

const hex_digits = ascii_set("0123456789abcdef")
const digits = ascii_set("0123456789")
const whitespace = ascii_set_where(c => c is ' ' | 9..=13)
const line_ends = ascii_set("\r\n")

// The SHA-256 of a picture's `to_ppm`, so the same pixels always have the same id.
pub type ImageId = Text
  where it.size == 64 and it.bytes.all(byte => hex_digits.has(byte)),
    "must be 64 lower-case hex digits"

// `samples` has each pixel's red, green and blue, row by row.
pub data Picture { width: Size, height: Size, samples: List<u8> }
  where samples.size == 3 * width * height

pub table PpmError | message: Str {
  not_ppm          | "it isn't a PPM picture (P3 or P6)"
  bad_header       | "its header needs a width, a height and a maximum value"
  no_pixels        | "it has no pixels"
  wrong_depth      | "its maximum value isn't 255"
  bad_sample       | "a sample isn't a number from 0 to 255"
  wrong_size       | "it doesn't have the number of pixels that its header gives"
  cut_off          | "it may be cut off inside its last sample, and needs a final newline"
}

pub fn Picture.header(self) -> Text { "P6\n{@width} {@height}\n255\n" }

pub fn Picture.to_ppm(self) -> List<u8> { concat([@header(), @samples]) }

pub fn Picture.id(self) -> ImageId { codec.hex(sha256.sha256(@to_ppm())) }

pub spec fn Picture.has_id(self, id: ImageId) -> Bool { @id() returns _ and @id() == id }

pub fn from_ppm(file: [u8]) -> Picture {
  is_text = file.starts_with("P3")
  if not is_text and not file.starts_with("P6") { fail PpmError.not_ppm }

  separator = file.get(2) else fail PpmError.not_ppm
  if not whitespace.has(separator) and separator != '#' { fail PpmError.not_ppm }

  var reader = Reader { rest: file[2..] }
  width = reader.number() else fail PpmError.bad_header
  height = reader.number() else fail PpmError.bad_header
  max_value = reader.number() else fail PpmError.bad_header
  if width == 0 or height == 0 { fail PpmError.no_pixels }
  if max_value != 255 { fail PpmError.wrong_depth }

  samples = if is_text { reader.text_samples() } else { reader.binary_samples() }
  if samples.size != 3 * i128(width) * height { fail PpmError.wrong_size }
  Picture { width, height, samples }
}

type Reader { rest: [u8] }

fn Reader.skip_to_token(edit self) {
  loop {
    @rest = @rest[@rest.skip(0, whitespace)..]
    if not @rest.starts_with("#") { return }
    @rest = @rest[@rest.find_in(line_ends) else @rest.size..]
  }
}

fn Reader.number(edit self) -> Size? {
  @skip_to_token()
  end = @rest.skip(0, digits)
  number = try @rest[..end].to_int()
  @rest = @rest[end..]
  Size.of(number)
}

fn Reader.text_samples(edit self) -> List<u8> {
  var samples = List<u8>()
  loop {
    @skip_to_token()
    if @rest.is_empty() { return samples }
    number = @number() else fail PpmError.bad_sample
    samples.push(u8.of(number) else fail PpmError.bad_sample)
    if @rest.is_empty() { fail PpmError.cut_off }  // More digits may have been meant to follow.
  }
}

// Just one byte ends the header, since the first sample may look like whitespace too.
fn Reader.binary_samples(self) -> List<u8> {
  separator = @rest.first() else fail PpmError.wrong_size
  if not whitespace.has(separator) { fail PpmError.bad_header }
  copy @rest[1..]
}
