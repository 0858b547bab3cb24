import ./flows { PlanKind, cut_run, piece_sizes, traces_of }
import ./plan { ClassId }
import ./shaper { ClassResult, run }
import ./tally { Tally }

test "a queue takes the pieces that it has places for, from the first on" {
  expect admit(4000, 1500, 9000, 3) == Admission { bytes: 4000, places: 3, too_large: none }
  expect admit(4000, 1500, 9000, 2) == Admission { bytes: 3000, places: 2, too_large: none }
  expect admit(4000, 1500, 9000, 0) == Admission { bytes: 0, places: 0, too_large: none }
}

test "the last piece may fit under a ceiling that the others are above" {
  expect admit(4000, 1500, 1000, 9) == Admission { bytes: 1000, places: 1, too_large: 1500 }
  expect admit(4000, 1500, 999, 9) == Admission { bytes: 0, places: 0, too_large: 1000 }
  expect admit(4500, 1500, 1000, 9) == Admission { bytes: 0, places: 0, too_large: 1500 }
}

test "the largest packet, in the longest queue" {
  longest = Int.max_value()
  expect admit(1_000_000, 1, 1, longest).places == 1_000_000
  expect admit(1_000_000, no_mtu, 1_000_000, longest).places == 1
}

// ## Whole runs

// Returns all that the report shows of a class, but for the table of packets.
fn ClassResult.apart_from_packets(self) -> (ClassResult, Map<ClassId, Int>, Int?) {
  (ClassResult { ..self, tally: Tally() }, @tally.borrowed, @tally.active_ticks())
}

test "pieces fare just as they would if the traces listed them as packets" (
  kind: PlanKind,
  is_ranked: Bool,
  seed: u16,
) {
  (plan, ports, mtu) = cut_run(kind, is_ranked, seed)
  listed = ports.map(port => {
    rows = port.packets.flat_map(packet => {
      name = plan.classes[packet.class].name
      piece_sizes(packet.size, mtu).map(size => "{packet.tick},{name},{size}\n")
    })

    rows.join("")
  })

  expect run(plan, ports, :in_turn, mtu).map(class => class.apart_from_packets())
    == run(plan, traces_of(plan, listed), :in_turn).map(class => class.apart_from_packets())
}

test "an MTU changes nothing if no packet is larger" (kind: PlanKind, is_ranked: Bool, seed: u16) {
  (plan, ports, _) = cut_run(kind, is_ranked, seed)
  sizes = ports.flat_map(port => port.packets.map(packet => packet.size))
  largest = sizes.max() else panic("there's a packet")
  expect run(plan, ports, :in_turn, largest + each(0, 1)) == run(plan, ports, :in_turn)
}
