// Describes a path for the simulation: its hops, the tunnels that they run inside, and its luck.

pub module

// What a tunnel does with a complaint from a hop inside it. One that `adjusts` takes its own header
// off the limit, and one that `forwards` doesn't, so that the limit is overstated.
pub type Complaints = swallows | adjusts | forwards

pub data Tunnel { header: u16, complaints: Complaints = :swallows }

// A link that carries `limit` bytes, including the header of each tunnel that it's inside. Unless
// it's silent, it complains about anything larger.
pub data Hop { limit: u16, tunnels: List<Tunnel> = [], is_silent: Bool = false }

pub type Chance = F64 where 0.0 <= it <= 1.0

// The delay and the chances apply in each direction, to packets, replies and complaints alike.
pub data Route {
  hops: List<Hop>,
  delay: Duration = 20ms,
  // Each packet takes up to this much longer, so packets overtake each other.
  jitter: Duration = 0s,
  loss: Chance = 0.0,
  duplication: Chance = 0.0,
} where delay > 0s and jitter >= 0s

// What the hops do with a packet. A refusal has the limit that the complaint names.
pub type Passage = fits | vanishes | refused(Int)

pub fn Route.passage(self, size: Int) -> Passage {
  hop = @hops.first_where(hop => size > hop.capacity()) else return :fits
  if hop.is_silent or hop.tunnels.any(tunnel => tunnel.complaints is :swallows) { return :vanishes }

  adjusting = hop.tunnels.filter(tunnel => tunnel.complaints is :adjusts)
  :refused(Int(hop.limit) - adjusting.sum(tunnel => Int(tunnel.header)))
}

// Returns the largest packet that gets through, or none if there are no hops to limit it.
pub fn Route.capacity(self) -> Int? { @hops.map(hop => hop.capacity()).min() }

fn Hop.capacity(self) -> Int { Int(@limit) - @tunnels.sum(tunnel => Int(tunnel.header)) }
