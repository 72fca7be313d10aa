import ./examples { Column, Day, carrier, decision, intake, needs_info, official, withdrawn }

fn ordered(events: [(Int, Int)]) -> List<Int> {
  in_order(events.map(((at, column)) => Event { at, column }), official, 99).map(it => it.column)
}

test "a tie that can follow the route does, though its rows are the other way round" {
  expect ordered([(5, decision), (5, carrier), (1, intake)]) == [intake, carrier, decision]
}

test "a tie inside a loop doesn't double the loop" {
  events = [(0, intake), (1, carrier), (2, intake), (2, carrier), (3, intake), (4, carrier)]
  expect ordered(events) == [intake, carrier, carrier, intake, intake, carrier]
}

test "a case that's withdrawn as it reaches the carrier doesn't come back from being withdrawn" {
  expect ordered([(0, intake), (1, withdrawn), (1, carrier)]) == [intake, carrier, withdrawn]
}

test "nor does one whose withdrawal is logged again later" {
  events = [(0, withdrawn), (0, carrier), (0, intake), (5, withdrawn)]
  expect ordered(events) == [intake, carrier, withdrawn, withdrawn]
}

test "days that may have been spent on the route aren't blamed on a detour" {
  events = [(0, intake), (1, carrier), (1, needs_info), (9, decision)]
  expect ordered(events) == [intake, needs_info, carrier, decision]
}

test "a case begins on the route if it can" {
  expect ordered([(0, needs_info), (0, intake), (1, carrier)]) == [intake, needs_info, carrier]
}

test "times that differ are never reordered" {
  expect ordered([(2, intake), (1, carrier)]) == [carrier, intake]
}

// Counts the steps that leave the route or go back on it, without using Process.
fn detour_steps(columns: [Int]) -> Int {
  path = columns.chunks_by(column => column).map(run => run[0])
  var furthest = -1, steps = 0
  for i, column in path {
    if furthest < column <= decision {
      furthest = column
    } else if column != withdrawn or i < path.size - 1 {
      steps += 1
    }
  }

  steps
}

fn ends_closed(columns: [Int]) -> Bool {
  columns.last() is some(examples.decision | examples.withdrawn)
}

// Every order that the times allow.
fn all_orders(events: [(Int, Int)]) -> List<List<Int>> {
  now = events.map(event => event.0).min() else return [[]]
  var orders = List<List<Int>>()
  for i, (at, column) in events {
    if at == now {
      orders.append(all_orders(events[..i] + events[i + 1..]).map(it => [column] + it))
    }
  }

  orders
}

test "a case ends closed if it can, and no such order has fewer detour steps" (
  drawn: List<(Day, Column)>,
) {
  events = drawn.first_items(7).map(((at, column)) => (Int(at), Int(column)))
  orders = all_orders(events)
  can_close = orders.any(order => ends_closed(order))
  expect ends_closed(ordered(events)) == can_close
  expect detour_steps(ordered(events))
    == orders
      .filter(order => ends_closed(order) == can_close)
      .map(order => detour_steps(order))
      .min()
}

// README.md's rule for the order of ties, as a key in which less is better.
fn blame(order: [(Int, Int)], process: Process) -> (Bool, Bool, Int, Int, Int) {
  stays = order.chunks_by(event => event.1).map(run => run[0])
  is_open = not process.closing.has(order[order.size - 1].1)
  end = if is_open { 99 } else { order[order.size - 1].0 }
  var furthest = -1, strays = false, steps = 0, days = 0
  var skipped = if process.route.has(stays[0].1) { 0 } else { 1 }
  for i, (at, column) in stays {
    stop = process.route.find(column) else -1
    if stop > furthest {
      skipped += stop - furthest - 1
      furthest = stop
      continue
    }

    strays = true
    days += (stays.get(i + 1)?.0 else end) - at
    if is_open or stop >= 0 or i < stays.size - 1 { steps += 1 }
  }

  (strays, is_open, steps, skipped, days)
}

// Gives each column of an order its time.
fn timed(columns: [Int], events: [(Int, Int)]) -> List<(Int, Int)> {
  times = events.map(event => event.0).sorted()
  List.filled_by(columns.size, i => (times[i], columns[i]))
}

fn is_best_order(events: [(Int, Int)], process: Process) -> Bool {
  found = in_order(events.map(((at, column)) => Event { at, column }), process, 99)
  blame(found.map(event => (Int(event.at), event.column)), process)
    == all_orders(events).map(order => blame(timed(order, events), process)).min()
}

test "ties get the best order by README.md's rule, for any route and closing columns" (
  first: (Day, Column),
  rest: List<(Day, Column)>,
  last_stop: Column,
  closing: List<Column>,
) {
  distinct = Map.of([first] + rest.first_items(5), event => (event, true)).keys()
  process = Process {
    route: List.filled_by(last_stop + 1, stop => stop),
    closing: closing.first_items(3).map(column => Int(column)),
  }

  expect is_best_order(distinct.map(((at, column)) => (Int(at), Int(column))), process)
}

test "a case that has to end in its earliest stop still begins on the route" {
  process = Process { route: [intake, decision, carrier], closing: [decision] }
  expect is_best_order([(0, needs_info), (0, carrier), (0, decision)], process)
}

test "the order of the rows makes no difference" (drawn: List<(Day, Column)>) {
  events = drawn.map(((at, column)) => (Int(at), Int(column)))
  expect ordered(events) == ordered(events.reversed())
}
