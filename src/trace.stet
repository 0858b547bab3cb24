// Reads the packets that arrive at one egress port.
import csv
import ./bucket { PacketSize }
import ./input { Invalid, invalid_line }
import ./plan { ClassId, Plan }

// The limit leaves room to count the ticks that the queues take to drain afterward.
type ArrivalTick = Int where 0 <= it <= 1_000_000_000_000_000_000

pub data Packet { tick: ArrivalTick, class: ClassId, size: PacketSize }

// Its packets are in the order in which they arrive.
pub type Trace { pub readonly packets: List<Packet> }

data Row { tick: ArrivalTick, class: Text, bytes: PacketSize }
Row is csv.Csv

// The rows may be in any order. Those of the same tick keep theirs.
pub fn parse(text: Str, plan: Plan) -> Trace fails Invalid {
  var packets = List<Packet>()
  input.each_row<Row>(text, [], (line, row) => {
    class = plan.find(row.class) else fail invalid_line(line, "there's no class \"{row.class}\"")
    if not plan.classes[class].is_leaf {
      fail invalid_line(line, "\"{row.class}\" has children, so it can't have packets")
    }

    packets.push(Packet { tick: row.tick, class, size: row.bytes })
  })

  packets.sort_by_int(packet => packet.tick)
  Trace { packets }
}
