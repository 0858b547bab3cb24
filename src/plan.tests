fn refusal(rows: Str, header: Str = "class,parent,rate,ceiling,queue") -> Text {
  _ = parse("{header}\n{rows}") catch e { return e.message }
  "accepted"
}

test "classes may come in any order, and are put in the tree's" {
  plan = parse("""
    class, parent, rate, ceiling, queue
    web, office, 30, 90, 5
    office, link, 60, 80,
    guest, link, 0, 50,
    link, , 100, 100,
    voice, office, 20, 20,
    """)

  expect plan.classes.map(class => class.name) == ["link", "office", "web", "voice", "guest"]
  expect plan.classes.map(class => class.depth) == [0, 1, 2, 2, 1]
  expect plan.classes.map(class => class.is_leaf) == [false, false, true, true, true]
  expect plan.classes.map(class => class.promised_to_children) == [60, 50, 0, 0, 0]
  expect plan.classes.map(class => class.largest_packet) == [100, 80, 80, 20, 50]
  expect plan.classes[2].queue_limit == 5 and plan.classes[3].queue_limit == 1000
  expect plan.find("voice") == 3 and plan.find("video") is none
  expect plan.path(3) == [3, 1, 0] and plan.path(0) == [0]
}

test refusal {
  "a,,5,5,"                     => "accepted"
  "a,,5,5,\nb,a,2,9,\nc,a,3,9," => "accepted"
  "a,,5,5,\nb,a,3,9,\nc,a,3,9," => "line 2: the children's rates add up to 6, which is above 5"
  ""                            => "there's no root, which is a class with no parent"
  "a,a,5,5,"                    => "there's no root, which is a class with no parent"
  "a,,5,5,\nb,,5,5,"            => "line 3: \"a\" is already the root"
  "a,,5,5,\na,a,5,5,"           => "line 3: there's already a class \"a\""
  "a,,5,5,\nb,x,5,5,"           => "line 3: there's no class \"x\" to be the parent"
  "a,,5,5,\nb,c,1,1,\nc,b,1,1," => "line 3: the parents of \"b\" go round in a circle"
  "a,,5,5,9\nb,a,1,1,"          => "line 2: \"a\" has children, so it has no queue"
  ",,5,5,"                      => "line 2: the class has no name"
  "a,,5,4,"                     => "line 2: the ceiling is below the rate"
  "a,,0,4,"                     => "line 2: the root's rate can't be 0"
  "a,,-1,4,"                    => "line 2: rate: must be 0 to 1000000000000"
  "a,,5,5,0"                    => "line 2: queue: must be at least 1"
  "a,,5"                        => "line 2: a row has a different number of cells than the header"
}

test "only the queue column may be left out, and a misspelled one is noticed" {
  expect refusal("a,,5,5", "class,parent,rate,ceiling") == "accepted"
  expect refusal("a,,5", "class,parent,rate") == "the header has no column \"ceiling\""
  expect refusal("a,,5,5,9", "class,parent,rate,ceiling,qeue")
    == "the header has an unknown column \"qeue\""
}
