// The varints that an index's records are made of. Each is checked against a range as it's read.
must not panic

import leb128

// The failure for bytes that a build couldn't have written.
pub data Damaged {}

pub Damaged is Shown {
  fn text(self) -> Text { "the index is damaged, so build it again" }
}

pub spec fn bytes_of(number: Int) -> List<u8> { leb128.encoding(number.abs()) }

pub spec fn signed_bytes_of(number: Int) -> List<u8> { bytes_of(Int(leb128.zigzag(number))) }

pub fn put(edit out: List<u8>, number: Int) {
  require number >= 0
  claim out == old out + bytes_of(number)

  leb128.put(edit out, u64(number))
}

pub fn put_signed(edit out: List<u8>, number: Int) {
  claim out == old out + signed_bytes_of(number)

  leb128.put_zigzag(edit out, number)
}

pub type Reader { pub readonly rest: [u8] }

pub fn Reader.new(bytes: [u8]) -> Reader { Reader { rest: bytes } }

pub fn Reader.number(edit self, low: Int, high: Int) -> Int fails Damaged {
  claim if succeeds { low <= result <= high }
  claim every number in max(low, 0)..high + 1 {
    if (old @rest).starts_with(bytes_of(number)) {
      succeeds and result == number and old @rest == bytes_of(number) + @rest
    }
  }

  in_range(Int.of(@varint()) else fail Damaged {}, low, high)
}

pub fn Reader.signed(edit self, low: Int, high: Int) -> Int fails Damaged {
  claim if succeeds { low <= result <= high }
  claim every number in low..high + 1 {
    if (old @rest).starts_with(signed_bytes_of(number)) {
      succeeds and result == number and old @rest == signed_bytes_of(number) + @rest
    }
  }

  in_range(leb128.from_zigzag(@varint()), low, high)
}

fn Reader.varint(edit self) -> u64 {
  claim every written: u64 {
    if (old @rest).starts_with(bytes_of(Int(written))) {
      succeeds and result == written and old @rest == bytes_of(Int(written)) + @rest
    }
  }

  var size = 0
  number = leb128.read(@rest, edit size) else fail Damaged {}
  @rest = @rest[size..]
  number
}

fn in_range(number: Int, low: Int, high: Int) -> Int {
  if not low <= number <= high { fail Damaged {} }
  number
}
