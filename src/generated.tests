// Generated trees and pictures for end_to_end/, and a plain version of the tolerance. Like the
// fake store, this shares no code with the program.
import ./fake_store { Edit, Fault }

// There are few values, so that pictures are often equal or close.
type Small = u8 where it <= 3
type Spots = List<(u8, Small)> where it.size <= 3

// A gray picture, in which a few samples are brighter.
pub data SamplePicture { shape: u8, gray: Small, spots: Spots }

pub type SampleOverride = inherits | blank | picture(SamplePicture)
pub data SamplePlatform { parent: u8, override: SampleOverride, approved: SamplePicture? }
pub type SamplePlatforms = List<SamplePlatform> where it.size <= 12
pub type FewPlatforms = List<SamplePlatform> where it.size <= 7  // for the model of a branch
pub data Limits { levels: u8, outliers: Small } where levels <= 5

// What the command names, besides its pictures.
pub type SampleMode = plain | branch(top: u8) | inherit(heirs: SampleHeirs)
pub type SampleHeirs = List<u8> where 1 <= it.size <= 4

// Without an override, the colleague puts back the one that the platform began with. A delay is a
// number of requests.
pub data SampleEdit { delay: Small, platform: u8, override: SampleOverride? }
pub type SampleEdits = List<SampleEdit> where it.size <= 4

// The bits of `adopts` say which of its parent's children move under it.
pub data SampleNewcomer { delay: Small, parent: u8, adopts: u8 }
pub type SampleNewcomers = List<SampleNewcomer> where 1 <= it.size <= 3

// A retired card's override is to no reference, to one of the scene's images or the approved
// pictures, or to an image of its own.
pub type SampleRetired = blank | known(image: u8) | own(SamplePicture)
pub type SampleRetirees = List<SampleRetired> where 1 <= it.size <= 3

pub type SampleFault = request_lost | reply_lost | late(delay: Small)
pub data SampleOutage { delay: Small, is_refusal: Bool }

// What a download gives in place of an image.
pub type Harm = missing | cut_short | other_pixels | other_header
pub data SampleDamage { image: u8, harm: Harm }
pub type SampleDamages = List<SampleDamage> where it.size <= 2

table dimensions(shape: Int) -> (Int, Int) {
  5    => (4, 1)
  6    => (1, 4)
  7    => (1, 1)
  else => (2, 2)
}

const header_size = "P6\n2 2\n255\n".size

pub fn SamplePicture.file(self) -> List<u8> {
  (width, height) = dimensions(@shape % 8)
  var samples = List.filled(3 * width * height, u8(@gray))
  for (at, rise) in @spots { samples[Int(at) % samples.size] += 2 * rise + 1 }
  concat(["P6\n{width} {height}\n255\n", samples])
}

pub fn SampleOverride.to_edit(self) -> Edit {
  match self {
    :inherits => :remove
    :blank => :blank
    :picture(sample) => :picture(sample.file())
  }
}

pub fn SampleFault.at(self, request: Int) -> Fault {
  match self {
    :request_lost => :request_lost(502)
    :reply_lost => :reply_lost(502)
    :late(delay) => :late(408, request + 1 + delay)
  }
}

pub fn Harm.done_to(self, file: [u8]) -> List<u8>? {
  last = file.size - 1
  match self {
    :missing => none
    :cut_short => copy file[..last]
    :other_pixels => concat([file[..last], [file[last] ^ 1]])
    :other_header => concat(["P6 ", file[3..]])
  }
}

pub fn Limits.accept(self, reference: List<u8>?, picture: [u8]) -> Bool {
  file = reference else return false
  if file[..header_size] != picture[..header_size] { return false }

  var outliers = Set<Int>()
  for at in header_size..file.size {
    if (Int(file[at]) - picture[at]).abs() > @levels { outliers.add((at - header_size) / 3) }
  }

  outliers.size <= @outliers
}

// Returns the largest gap between two pictures of one shape, and how many of their pixels differ.
pub fn distance(file: [u8], picture: [u8]) -> (Int, Int) {
  var largest = 0, pixels = Set<Int>()
  for at in header_size..file.size {
    largest = max(largest, (Int(file[at]) - picture[at]).abs())
    if file[at] != picture[at] { pixels.add((at - header_size) / 3) }
  }

  (largest, pixels.size)
}
