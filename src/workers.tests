import ./climate { Parcel }
import ./components { Trio }
import ./samples { free, negotiate, plain_terms }

// Workers 0, 1 and 2 have the ocean, the air and the ice. The tests follow the air's.
const world = World { rows: 2, columns: 1, intervals: 2 }

fn first_plan() -> Plan { Plan.first(world, Trio { ocean: 1, air: 1, ice: 1 }) }
fn first_order() -> ToWorker { :order(Frozen.of(first_plan())) }

fn second_order() -> ToWorker {
  :order(Frozen.of(negotiate(first_plan(), plain_terms(world, :fixed, free), _ => [1, 1])))
}

fn vapor(interval: Size, water: Size) -> ToWorker {
  parcels: List<Parcel> = [Parcel { source: :ocean, component: :air, row: 0, cells: [water] }]
  :shipment(Frozen.of(Shipment { interval, sender: 0, parcels }))
}

fn reported(actions: [Action]) -> Report {
  [:send(:to_leader(:air, :report(report)))] = actions else panic("expected just a report")
  report
}

test "a worker ships, waits for its border values, computes and reports" {
  var air = Worker(1, world, first_plan())
  expect air.receive(first_order()) is [:send(:to_worker(2, :shipment(_)))]
  expect air.retry() == [:send(:to_worker(0, :request(1, 1)))]
  expect air.receive(vapor(1, 7)) == [:compute(6)]
  expect not air.is_waiting()

  report = reported(air.finish())
  expect report.row_ticks == [3, 3] and report.imported == 7
  expect reported(air.receive(first_order())) == report
}

test "a shipment that comes early is kept, even if an old one is then repeated" {
  var air = Worker(1, world, first_plan())
  expect air.receive(vapor(1, 7)) == []
  expect air.receive(first_order()) is [_, :compute(_)]
  expect air.receive(vapor(1, 7)) == []
  _ = air.finish()

  expect air.receive(vapor(2, 9)) == [] and air.receive(vapor(1, 7)) == []
  expect air.receive(second_order()) is [_, :compute(_)]
  expect reported(air.finish()).imported == 9
}

test "a crash loses a calculation in progress, so the worker asks for its shipments again" {
  var air = Worker(1, world, first_plan())
  _ = air.receive(first_order())
  _ = air.receive(vapor(1, 7))
  expect air.restart() == [:send(:to_worker(0, :request(1, 1)))]
  expect air.receive(first_order()) == []
  expect air.receive(vapor(1, 7)) == [:compute(6)]
  expect reported(air.finish()).imported == 7
}

test "a worker that has finished and crashed can still repeat its shipments and its report" {
  var air = Worker(1, world, first_plan())
  shipped = air.receive(first_order())
  _ = air.receive(vapor(1, 7))
  report = reported(air.finish())
  expect reported(air.restart()) == report
  expect air.receive(:request(1, 2)) == shipped
}

test "a crash loses a shipment that came early" {
  var air = Worker(1, world, first_plan())
  _ = air.receive(vapor(1, 7))
  expect air.restart() == []
  expect air.receive(first_order()) is [:send(_)]
  expect air.retry() == [:send(:to_worker(0, :request(1, 1)))]
}
