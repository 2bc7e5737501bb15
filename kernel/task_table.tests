import ./claims { Claims, Terms }
import ./ids { Reason }

fn event(message: Int) -> Event<Int> {
  var claims = Claims.new()
  Event { message, claim: claims.begin(Reason(0), Terms { holder: none, deadline: 1s }) }
}

test "events come out in order, and are unhandled until their task is done" {
  var tasks = TaskTable<Int>.new()
  input = tasks.add("input")
  for message in [1, 2] { tasks.post(input, event(message)) }
  for message in [1, 2] {
    expect tasks.begin_event(input)?.message == message
    expect tasks.unhandled == 3 - message and tasks.unhandled_by(input) == 3 - message
    tasks.reach_safe_point(input)
  }

  expect tasks.begin_event(input) is none
  expect tasks.unhandled == 0 and tasks.busy == 0
}

test "work with no event makes a task busy, and leaves its inbox alone" {
  var tasks = TaskTable<Int>.new()
  _ = tasks.add("input")
  scanner = tasks.add("scanner")
  tasks.post(scanner, event(1))
  tasks.begin_work(scanner)
  expect tasks.busy == 1 and tasks.first_busy() == scanner and tasks.name(scanner) == "scanner"
  tasks.reach_safe_point(scanner)
  expect tasks.busy == 0 and tasks.first_busy() is none and tasks.unhandled == 1
}

test "a task is stopped until each reason has been lifted" {
  var tasks = TaskTable<Int>.new()
  task = tasks.add("scanner")
  for reason in StopReason.all { tasks.set_stop(task, reason, true) }
  lifted = each(StopReason.all)
  tasks.set_stop(task, lifted, false)
  expect tasks.is_stopped(task)
  for reason in StopReason.all { tasks.set_stop(task, reason, false) }
  expect not tasks.is_stopped(task)
}
