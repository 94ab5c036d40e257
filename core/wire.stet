// The header that starts every packet. Its numbers are big-endian.
//
//   1 byte    the kind: 0 data, 1 probe, 2 data's acknowledgment, 3 probe's acknowledgment
//   2 bytes   the size of the whole packet, or of the one that's acknowledged
//   4 bytes   the packet's number, or that of the one that's acknowledged. Data and probes are
//             numbered separately
//   8 bytes   the token that the two ends share
//   8 bytes   for data, where it starts in the stream. For its acknowledgment, how much of the
//             stream has arrived without a gap. Otherwise 0
//
// Data is followed by its bytes, a probe by zeros, and an acknowledgment by nothing.

must not panic

pub const header_size = 23

// No stream goes past this, which is the largest Size.
pub const max_offset = 1 << 56

// How many bytes of the stream one packet can carry.
pub type PayloadSize = Int where 1 <= it <= 65_535 - header_size

pub type Kind = payload | probe | payload_ack | probe_ack

pub data Header { kind: Kind, size: u16, number: u32, token: u64, offset: Size = 0 }

pub fn Header.encode(self) -> [u8; header_size] {
  claim decode(result) == self

  var bytes = [u8(0); header_size]
  bytes[0] = u8(Int(@kind))
  bytes.store_be16(1, @size)
  bytes.store_be32(3, @number)
  bytes.store_be64(7, @token)
  bytes.store_be64(15, u64(@offset))
  bytes
}

// Reads the header at the start of a packet, or of the part of one that a complaint quotes.
pub fn decode(packet: [u8]) -> Header? {
  if packet.size < header_size { return none }

  Header {
    kind: try Kind.all.get(packet[0]),
    size: packet.load_be16(1),
    number: packet.load_be32(3),
    token: packet.load_be64(7),
    offset: try Size.of(packet.load_be64(15)),
  }
}
