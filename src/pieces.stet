// Cuts packets to the link's MTU.
//
// A packet may have a million pieces, so they're never listed. Those that a queue takes are kept as
// one count of bytes, which gives the same pieces when it's cut again.
import ./bucket { PacketSize }

// No packet is larger than this, so it cuts none.
pub const no_mtu = 1_000_000

// Returns the sizes of the pieces, in order.
pub spec fn cut(bytes: Int, mtu: Int) -> [Int] {
  require mtu >= 1
  claim result.sum() == max(bytes, 0) and every piece in result { 1 <= piece <= mtu }
  claim every i in 0..result.size - 1 { result[i] == mtu }

  if bytes <= 0 { [] } else if bytes <= mtu { [bytes] } else { [mtu] + cut(bytes - mtu, mtu) }
}

// The pieces of an arriving packet that its queue takes, and the smallest that's above a ceiling.
pub data Admission { bytes: Int, places: Int, too_large: PacketSize? }

// Drops each piece that's above `ceiling`, and then each that finds none of the `free_places` left.
pub fn admit(size: PacketSize, mtu: PacketSize, ceiling: Int, free_places: Int) -> Admission {
  require free_places >= 0
  claim cut(result.bytes, mtu)
    == cut(size, mtu).filter(piece => piece <= ceiling).first_items(free_places)
  claim 0 <= result.bytes <= size and result.places == cut(result.bytes, mtu).size
  claim if result.too_large is some(smallest) {
    smallest > ceiling
      and cut(size, mtu).has(smallest)
      and every piece in cut(size, mtu) { piece <= ceiling or piece >= smallest }
  } else {
    every piece in cut(size, mtu) { piece <= ceiling }
  }

  // A packet that isn't above the MTU is taken or dropped whole, whatever the MTU is.
  claim if size <= mtu {
    places = if size <= ceiling and free_places > 0 { 1 } else { 0 }
    result.places == places
      and result.bytes == places * size
      and result.too_large == if size > ceiling { size } else { none }
  }

  // Only the last piece can be smaller than the first.
  first = min(size, mtu)
  last = (size - 1) % mtu + 1
  proof fitting_pieces(size, mtu, ceiling)
  if last > ceiling { return Admission { bytes: 0, places: 0, too_large: last } }
  too_large: PacketSize? = if first > ceiling { first } else { none }
  fitting = if first > ceiling { last } else { size }
  places = min(fitting.ceil_div(mtu), free_places)
  proof first_pieces(fitting, mtu, free_places)
  Admission { bytes: min(fitting, places * mtu), places, too_large }
}

proof fn fitting_pieces(bytes: Int, mtu: Int, ceiling: Int) {
  require bytes >= 1, mtu >= 1

  spec last = (bytes - 1) % mtu + 1
  claim cut(bytes, mtu).has(last)
    and every piece in cut(bytes, mtu) { piece == mtu or piece == last }
  claim cut(bytes, mtu).filter(piece => piece <= ceiling)
    == if last > ceiling { [] } else if mtu > ceiling { [last] } else { cut(bytes, mtu) }

  if bytes > mtu { fitting_pieces(bytes - mtu, mtu, ceiling) }
}

proof fn first_pieces(bytes: Int, mtu: Int, count: Int) {
  require bytes >= 0, mtu >= 1, count >= 0
  claim cut(bytes, mtu).size == bytes.ceil_div(mtu)
  claim cut(bytes, mtu).first_items(count) == cut(min(bytes, count * mtu), mtu)

  if bytes > mtu { first_pieces(bytes - mtu, mtu, max(count - 1, 0)) }
}
