// The package's claims about values suppose that their type is lawful. This shows that the
// package's own types are, apart from those with floats.

import ./src/orientation { Orientation }
import ./src/turnable { Arrow, is_lawful }

pub proof fn directed_types_are_lawful() {
  claim is_lawful<Arrow>() and is_lawful<Arrow?>()
  claim is_lawful<Orientation>() and is_lawful<Orientation?>()
}

pub proof fn plain_types_are_lawful() {
  claim is_lawful<Bool>() and is_lawful<Char>() and is_lawful<Text>()
  claim is_lawful<Int>() and is_lawful<i8>() and is_lawful<i16>() and is_lawful<i32>()
  claim is_lawful<u8>() and is_lawful<u16>() and is_lawful<u32>() and is_lawful<u64>()
}
