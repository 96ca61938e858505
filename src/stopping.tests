import exec { FakeExec, Orphan, Scripts }

with Exec, Scripts = FakeExec.new()

fn running() -> List<Int> { Exec.orphans.filter(it => it.is_running).map(it => it.pid) }

test "tasks that stop orphans together all wait for the last, and spare the bystanders" {
  Exec.orphans.push(Orphan { pid: 10, is_running: true })
  Orphans.adopt()
  Exec.orphans.push(Orphan { pid: 11, is_running: true })
  Exec.orphans.push(Orphan { pid: 12, is_running: true, ignores_signals: true })
  Orphans.adopt()
  began = Clock.monotonic()
  tasks.each_index(3, _ => {
    stop_orphans()
    expect running() == [10] and 2s <= Clock.monotonic() - began < 3s
  })

  expect Exec.orphans.map(it => it.pid) == [10]
  expect Exec.signal_adopted.calls.map(call => (call.args.pid, call.args.kind))
    == [(11, :term), (11, :cont), (12, :term), (12, :cont), (12, :kill)]
}

test "a listing that fails isn't taken for an empty one" {
  Orphans.adopt()
  Exec.orphans.push(Orphan { pid: 11, is_running: true })
  Exec.adopted.answer_next(:failed(:too_many))
  stop_orphans()
  expect running().is_empty()
}
