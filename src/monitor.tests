test "a round trip is measured without a shared clock, and leaves out the wait for the reply" {
  var ann = Monitor.new(0), bo = Monitor.new(1)
  bo.receive(ann.probe(0ms), 1h + 30ms)
  expect bo.own_report(1h + 30ms)[0] == :one_way
  ann.receive(bo.probe(1h + 100ms), 110ms)
  expect ann.own_report(110ms)[1] == :two_way(40ms)

  // The pair counts as connected once Bo's report says so too.
  expect ann.reports(110ms).delay(0, 1) is none
  bo.receive(ann.probe(200ms), 1h + 230ms)
  expect bo.reports(1h + 230ms).delay(0, 1) == 40ms
}

test "a link is down after a second of silence, and the other end finds out" {
  var ann = Monitor.new(0), bo = Monitor.new(1)
  bo.receive(ann.probe(0ms), 0ms)
  expect bo.own_report(999ms)[0] == :one_way
  expect bo.own_report(1s)[0] == :silent
  ann.receive(bo.probe(1s), 1s)
  expect ann.own_report(1s)[1] == :one_way
}

test "a report is passed on, and a copy doesn't keep it alive" {
  var bo = Monitor.new(1), cy = Monitor.new(2)
  bo.receive(Monitor.new(0).probe(0ms), 0ms)
  cy.receive(bo.probe(100ms), 100ms)
  cy.receive(bo.probe(900ms), 900ms)
  expect cy.reports(1099ms).has_report_from(0)
  expect not cy.reports(1100ms).has_report_from(0)
}

test "a probe that has been overtaken changes no report" {
  var ann = Monitor.new(0), bo = Monitor.new(1)
  late = bo.probe(0ms)
  bo.receive(ann.probe(0ms), 10ms)
  ann.receive(bo.probe(100ms), 110ms)
  before = ann.reports(200ms)
  ann.receive(late, 200ms)
  expect ann.reports(200ms) == before
}

test "an overtaken probe keeps the link up, and the round trip stays right" {
  var ann = Monitor.new(0), bo = Monitor.new(1)
  late = bo.probe(0ms)
  ann.receive(bo.probe(100ms), 110ms)
  ann.receive(late, 900ms)
  expect ann.own_report(1899ms)[1] == :one_way and ann.own_report(1900ms)[1] == :silent
  bo.receive(ann.probe(1500ms), 1510ms)
  expect bo.own_report(1510ms)[0] == :two_way(20ms)
}

test "a request carries only its sender's report, and passing that on isn't a request" {
  var ann = Monitor.new(0), ivy = Monitor.new(1)
  ivy.receive(ann.probe(0ms), 0ms)
  request = ivy.request(100ms)
  expect request.is_request() and request.reports[0] is none
  ann.receive(request, 100ms)
  expect ann.own_report(100ms)[1] == :two_way(0ms)
  expect ann.probe(200ms).reports[1] == request.reports[1] and not ann.probe(200ms).is_request()
}

test "a missing probe is a gap until a second after the next, and the report tells of it" {
  var ann = Monitor.new(0), bo = Monitor.new(1)
  pair = Group.matching(player => player < 2)
  for tick in 0..20 {
    now = tick * probe_interval
    if tick != 5 { bo.receive(ann.probe(now), now) }
    ann.receive(bo.probe(now + 50ms), now + 50ms)
    expect ann.has_gaps(pair, now + 50ms) == (5 <= tick < 16)
  }
}

test "a member who hasn't reported, or whose report has expired, counts as a gap" {
  var ann = Monitor.new(0)
  pair = Group.matching(player => player < 2)
  expect ann.has_gaps(pair, 0s)
  ann.receive(Monitor.new(1).probe(0s), 0s)
  expect not ann.has_gaps(pair, 0s) and ann.has_gaps(pair, 1s)
}
