fn action(text: Str) -> Action { parse("nodes 3\n0s n0 {text}").steps[0].action }

test action {
  "read oat"                       => :ask("oat", :read)
  "write oat shelf#2  # a comment" => :ask("oat", :write("shelf#2"))
  "update oat bench"               => :update_newest("oat", "bench")
  "update oat bench if v0"         => :ask("oat", :update("bench", blank.stamp))
  "crash"                          => :suffer(:crash)
  "stall 5ms"                      => :suffer(:stall(5ms))
  "freeze 1.5s"                    => :suffer(:freeze(1500ms))
  "isolate 0s"                     => :suffer(:isolate(0s))
  "cut n2 5ms"                     => :suffer(:cut(2, 5ms))
}

expect parse("# A title\n\nnodes 2\n  15ms\tn1 crash\n")
  == Scenario { node_count: 2, steps: [Step { at: 15ms, node: 1, action: :suffer(:crash) }] }

test "a read or either form of update may end with a time limit" {
  words = each("read oat", "read within", "update oat bench", "update oat within if v2.n0")
  expect parse("nodes 3\n0s n0 {words} within 1us  # soon").steps
    == [Step { at: 0s, node: 0, action: action(words), time_limit: 1us }]
}

test "a sample may still be called `within`" {
  (words, expected) = each(
    ("write within 5ms", Action.ask("within", :write("5ms"))),
    ("update within 5ms", Action.update_newest("within", "5ms")),
  )

  expect parse("nodes 3\n0s n0 {words}").steps == [Step { at: 0s, node: 0, action: expected }]
}

test "a version reads back as it's printed" (counter: Size, author: NodeId) {
  stamp = Stamp { counter, author }
  expect parse_stamp("{stamp}") == stamp
}

test "a script starts with its number of nodes" {
  expect parse(each("", "nodes 0", "nodes", "nodes many", "0s n0 crash")) fails BadLine {
    number: 1,
    problem: :no_node_count,
  }
}

test "a script may have 1,000 nodes, counting newcomers, and no more" {
  expect parse(each("nodes 1000", "nodes 998\n9ms n999 join\n5ms n998 join")).node_count >= 998

  (script, number) = each(
    ("# A title\nnodes 1001", 2),
    ("nodes 100000000000", 1),
    ("nodes 99999999999999999999", 1),
    ("nodes 999\n9ms n1000 join\n5ms n999 join", 2),
    ("nodes 1000\n5ms n0 crash\n500ms n1000 join", 3),
  )

  expect parse(script) fails bad and bad == BadLine { number, problem: :too_many_nodes }
}

test "a step may begin or end at 168h, and its time limit doesn't count" {
  line = each("168h n0 crash", "167h n0 stall 1h", "168h n0 read oat within 36000y")
  expect parse("nodes 3\n{line}").steps[0].ends_at() == 168h
}

test "no step may begin or end after 168h" {
  fault = each("stall", "freeze", "isolate", "cut n1")
  line = each(
    "168h1us n0 read oat",
    "169h n3 join",
    "99999999999999999999h n0 crash",
    "168h n0 {fault} 1us",
    "0s n0 {fault} 2000000h",
    "36000y n0 {fault} 36000y",
    "0s n0 {fault} 999999999y",
  )

  expect parse("nodes 3\n{line}") fails BadLine { number: 2, problem: :too_late }
}

test "a mistake is reported with its line" {
  (line, problem) = each(
    ("0s n0", Problem.bad_step),
    ("soon n0 crash", Problem.bad_time),
    ("ms n0 crash", Problem.bad_time),
    ("15 n0 crash", Problem.bad_time),
    ("0s n0 stall -1ms", Problem.bad_time),
    ("0s n3 crash", Problem.bad_node),
    ("0s n0 cut n3 1s", Problem.bad_node),
    ("0s n0 cut n0 1s", Problem.bad_peer),
    ("0s n0 update oat bench if v2", Problem.bad_version),
    ("0s n0 read \u{1b}[2J", Problem.bad_name),
    ("0s n0 write oat", Problem.bad_action),
    ("0s n0 read oat within 0s", Problem.bad_limit),
    ("0s n0 update oat bench within -1ms", Problem.bad_limit),
    ("0s n0 update oat bench if v0 within soon", Problem.bad_limit),
    ("0s n0 write oat bench within 5ms", Problem.limited_write),
    ("0s n0 read oat within", Problem.bad_action),
    ("0s n0 read oat within 5ms within 5ms", Problem.bad_action),
    ("0s n0 update oat bench within 5ms if v0", Problem.bad_action),
    ("0s n0 stall 5ms within 5ms", Problem.bad_action),
  )

  expect parse("nodes 3\n\n{line}") fails bad and bad == BadLine { number: 3, problem }
}

test "newcomers are numbered in the order that their joins run" {
  steps = parse("nodes 1\n9ms n2 cut n1 1s\n7ms n2 join\n7ms n2 crash\n5ms n1 join  # first").steps
  expect steps.filter(step => step.action == :join).map(step => step.node) == [2, 1]
}

test "a wrong join, or a newcomer that's named too soon, is reported with its line" {
  (lines, number, problem) = each(
    ("5ms n0 join", 2, Problem.bad_join),
    ("5ms n4 join\n9ms n4 read oat", 2, Problem.bad_join),
    ("5ms n3 join\n9ms n3 join", 3, Problem.bad_join),
    ("9ms n3 join\n5ms n4 join", 3, Problem.bad_join),
    ("5ms n4 join\n5ms n3 join", 2, Problem.bad_join),
    ("5ms n3 join now", 2, Problem.bad_node),
    ("9ms n3 join\n5ms n3 crash", 3, Problem.not_joined),
    ("5ms n3 crash\n5ms n3 join", 2, Problem.not_joined),
    ("9ms n3 join\n5ms n0 cut n3 1s", 3, Problem.not_joined),
    ("5ms n3 join\n9ms n4 crash", 3, Problem.not_joined),
  )

  expect parse("nodes 3\n{lines}") fails bad and bad == BadLine { number, problem }
}

test "of two mistakes, an unknown node comes first only if nobody joins" {
  (lines, without_join, with_join) = each(
    ("5ms n7 read oat\n9ms n0 dance", (2, Problem.bad_node), (3, Problem.bad_action)),
    ("5ms n7 dance", (2, Problem.bad_node), (2, Problem.bad_action)),
    ("5ms n0 cut n7 soon", (2, Problem.bad_node), (2, Problem.bad_time)),
    ("169h n7 crash", (2, Problem.bad_node), (2, Problem.too_late)),
    ("9ms n7 crash\n5ms n8 crash", (2, Problem.bad_node), (3, Problem.not_joined)),
  )

  expect parse("nodes 2\n{lines}") fails bad and (bad.number, bad.problem) == without_join
  expect parse("nodes 2\n{lines}\n1ms n2 join") fails bad and (bad.number, bad.problem) == with_join
}

test "a step's time is checked before its node, and its time limit before its operands" {
  (line, problem) = each(
    ("soon n7 crash", Problem.bad_time),
    ("0s n0 update oat bench if v2 within soon", Problem.bad_limit),
    ("0s n0 read \u{1b} within soon", Problem.bad_limit),
    ("0s n0 write \u{1b} bench within soon", Problem.limited_write),
  )

  expect parse("nodes 2\n{line}") fails bad and bad == BadLine { number: 2, problem }
}
