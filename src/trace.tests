import ./plan as plans

fn read(rows: Str) -> Trace {
  plan = plans.parse("class,parent,rate,ceiling\nlink,,9,9\nweb,link,1,9\nvoice,link,1,9")
  parse("tick,class,bytes\n{rows}", plan)
}

fn refusal(rows: Str) -> Text {
  _ = read(rows) catch e { return e.message }
  "accepted"
}

test "packets are sorted by tick, and ties keep their order" {
  expect read("7,web,30\n2,voice,20\n7,web,10\n").packets == [
    Packet { tick: 2, class: 2, size: 20 },
    Packet { tick: 7, class: 1, size: 30 },
    Packet { tick: 7, class: 1, size: 10 },
  ]
}

test refusal {
  ""                  => "accepted"
  "0,video,1"         => "line 2: there's no class \"video\""
  "0,web,1\n0,link,1" => "line 3: \"link\" has children, so it can't have packets"
  "0,web,0"           => "line 2: bytes: must be 1 to 1000000"
  "-1,web,1"          => "line 2: tick: must be 0 to 1000000000000000000"
}
