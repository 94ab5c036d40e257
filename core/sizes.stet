// The sizes that the package deals in. Each counts a whole packet as the caller sends it, so over
// UDP it's the size of the datagram's payload.

// Every path that carries anything is assumed to carry a packet this small. It's less than the 40
// bytes that the smallest IPv4 link leaves for UDP.
pub const min_size = 32

pub type PacketSize = u16 where it >= min_size

// The range to search. The floor is used before it has been probed, and nothing above the ceiling
// is ever sent. The defaults are QUIC's minimum, and what Ethernet leaves for UDP over IPv4.
pub data SizeRange { floor: PacketSize = 1200, ceiling: PacketSize = 1472 } where floor <= ceiling
