// Stands for a text, so that long texts can be joined and compared in constant time.
//
// Equal texts always have equal fingerprints, however they were pieced together. Different ones
// almost never do, but someone could arrange it, so only rely on a match where that does no harm.

const prime = 0x1fff_ffff_ffff_ffff
const base = 0x0123_4567_89ab_cdef

type Residue = Int where 0 <= it < prime

// `value` reads the characters as digits in `base`, and `scale` is `base` to the power of their
// count.
pub type Fingerprint { value: Residue, scale: Residue }

pub fn Fingerprint.new(chars: [Char]) -> Fingerprint {
  var whole = Fingerprint { value: 0, scale: 1 }
  for char in chars {
    whole = whole.then(Fingerprint { value: Int(char), scale: base })
  }

  whole
}

pub fn Fingerprint.then(self, next: Fingerprint) -> Fingerprint {
  Fingerprint {
    value: Int((i128(@value) * next.scale + next.value) % prime),
    scale: Int(i128(@scale) * next.scale % prime),
  }
}
