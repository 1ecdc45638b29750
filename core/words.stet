// The tagged word that fills every slot and field. Its low two bits say what it holds:
//
//     x1  a number, in the other 63 bits
//     10  the address of a young object
//     00  the address of an old object, or nil if that's 0

pub type Word = distinct Int

// A number that fits in a word beside its tag.
pub type Number = Int where -(1 << 62) <= it < 1 << 62

pub const nil = Word(0)

pub fn Word.of_number(number: Number) -> Word { Word(number * 2 + 1) }

pub fn Word.young_at(address: Size) -> Word { Word(address * 4 + 2) }

pub fn Word.old_at(address: Size) -> Word { Word(address * 4) }

pub fn Word.is_number(self) -> Bool { (Int(self) & 1) == 1 }

pub fn Word.is_young(self) -> Bool { (Int(self) & 3) == 2 }

pub fn Word.is_old(self) -> Bool { (Int(self) & 3) == 0 and Int(self) != 0 }

pub fn Word.number(self) -> Number { Int(self) >> 1 }

pub fn Word.address(self) -> Int { Int(self) >> 2 }

// A collector that took a number for a reference would change it.
claim every number: Number {
  word = Word.of_number(number)
  word.is_number() and word.number() == number and not word.is_young() and not word.is_old()
}

claim every address: Size {
  word = Word.young_at(address)
  word.is_young() and word.address() == address and not word.is_number() and not word.is_old()
}

claim every address: Size {
  word = Word.old_at(address)
  word.is_old() == (address > 0)
    and word.address() == address
    and not word.is_number()
    and not word.is_young()
}
