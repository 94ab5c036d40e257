// Sends data along a lossy path whose route changes twice, and prints what the search does.

import pathsize/route { Hop, Route, Tunnel }
import pathsize/simulation { Event, Simulation }

const vpn = Tunnel { header: 60, complaints: :adjusts }
const overlay = Tunnel { header: 50, complaints: :swallows }

fn through(take tunnels: List<Tunnel>) -> Route {
  Route { hops: [Hop { limit: 1472 }, Hop { limit: 1472, tunnels }], loss: 0.02, jitter: 5ms }
}

fn describe(event: Event) -> Text {
  match event {
    :probe_sent(size, :fits) => "probe {size}"
    :probe_sent(size, :vanishes) => "probe {size}, which the path swallows"
    :probe_sent(size, :refused(_)) => "probe {size}, which the path refuses"
    :probe_acknowledged(size) => "  {size} is acknowledged"
    :complaint_believed(limit) => "  a complaint names {limit}, and quotes a packet that was sent"
    :size_changed(size) => "  the working size is now {size}"
  }
}

// Moves to a new route, sends `bytes`, and prints what happens in the next `span`.
fn act(edit simulation: Simulation, title: Str, take route: Route, bytes: [u8], span: Duration) {
  Console.print("{title} The path carries {route.capacity() else panic("it has hops")} bytes.")
  simulation.route = route
  simulation.sender.write(bytes)
  simulation.run(span)
  for entry in simulation.log.take() {
    Console.print("{entry.time.float_seconds().to_fixed(2).pad_start(8)}s  {describe(entry.event)}")
  }

  verdict = if simulation.output.take() == bytes { "arrived intact" } else { "DIDN'T all arrive" }
  Console.print("The size is {simulation.sender.size()}, and {bytes.size} bytes {verdict}.\n")
}

fn main() {
  bytes = List.filled_by(500_000, i => u8(i % 251))
  var simulation = Simulation.new(through([]), seed: 1)
  act(edit simulation, "A VPN passes complaints on.", through([vpn]), bytes, 1m)
  act(edit simulation, "A silent tunnel opens inside it.", through([vpn, overlay]), bytes, 1m)
  act(edit simulation, "Both tunnels close.", through([]), bytes, 11m)
}
