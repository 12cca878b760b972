import random { Rng }
import ./bench { Bench }
import ./description
import ./samples { device_of, ints }

fn Device.id(self, name: Str) -> PartId { @model.find_part(name) else panic("no such part") }

fn route_to(device: Device, target: Str, must_spare: [Str] = []) -> Text {
  steps =
    find(device, device.id(target), must_spare.map(name => device.id(name))) else return "no route"
  device.model.names_of(steps)
}

test "a route follows the removal order, and takes out nothing else" {
  device = device_of("part c;after b;part b;after a;part a;part other;after a")
  expect route_to(device, "c") == "a, b, c"
}

test "parts that are already out take no steps" {
  var device = device_of("part a;part b;after a;part c;after b")
  device.take_apart([0])
  device.mark_gone([1])
  expect route_to(device, "c") == "c"
  expect route_to(device, "a") == ""
}

test "a part comes out after its assembly, unless it comes out in place" {
  device = device_of("part lid;part case;after lid;part a;inside case;part b;inside case;in-place")
  expect route_to(device, "a") == "lid, case, a"
  expect route_to(device, "b") == "b"
}

test "a part that left with its assembly is out of the way" {
  var device = device_of("part lid;part cable;inside lid;part board;after cable")
  expect route_to(device, "board") == "lid, board"
  device.take_apart([0])
  expect route_to(device, "board") == "board"
}

test "a part that's set aside is no short cut, once something lies over its place" {
  var device = device_of("part lid;part cell;after lid;part wire;inside cell;part board;after cell")
  device.take_apart([1])
  expect route_to(device, "board") == "lid, board"
  expect route_to(device, "wire") == "wire"
}

test "what's inside an assembly that's set aside leaves a gap of its own" {
  var device = device_of("""
    part lid;part tape;part tray;after lid;part cell;inside tray;in-place;after tape
    part board;after cell;part fan;after tray
    """)
  device.take_apart([2])
  device.mark_gone(if each(true, false) { device.contents(2) } else { [] })
  expect route_to(device, "board") == "lid, board"
  device.take_apart([1])
  expect route_to(device, "board") == "board"
  expect route_to(device, "fan") == "lid, fan"
}

test "a useful part is lifted clear of a removal that would destroy it" {
  var device = device_of("part port;destroys antenna;part antenna;after lid;part lid")
  expect route_to(device, "port") == "lid, antenna, port"
  device.mark_failed(device.id("antenna"))
  expect route_to(device, "port") == "port"
}

test "a part that can't be saved is spoiled, unless it has to be spared" {
  device = device_of("part battery;destroys coil;part coil;after battery")
  expect route_to(device, "battery") == "battery"
  expect route_to(device, "battery", ["coil"]) == "no route"
}

test "one part isn't saved at the cost of two, unless it has to be spared" {
  device = device_of("""
    part port;destroys antenna;part antenna;destroys x y;part x;after antenna;part y;after antenna
    """)
  expect route_to(device, "port") == "port"
  expect route_to(device, "port", ["antenna"]) == "antenna, port"
}

test "a part that's doomed anyway is the one to lose, but isn't lost for nothing" {
  device = device_of("part port;destroys flex;part flex;destroys clip;part clip;after flex")
  expect find(device, 0, [], doomed: [1]) == [0]
  expect find(device, 0, [], doomed: [2]) == [1, 0]
  expect find(device_of("part port;destroys flex;part flex"), 0, [], doomed: [1]) == [1, 0]
}

test "a long run of choices still ends, with a route that loses one part for each" {
  var parts = "part target"
  for n in 0..12 { parts.add(";destroys a{n}") }
  for n in 0..12 { parts.add(";part a{n};destroys b{n};part b{n};after a{n}") }
  device = device_of(parts)
  expect find(device, 0, []).map(steps => device.spoiled_by(steps).size) == 12
}

// Checks the route to each fitted part against trying every order of removals on the bench.
fn check_routes(device: Device, on: Bench, edit rng: Rng) {
  here = device.ids().filter(id => device.is_here(id))
  spared = here.filter(_ => rng.below(4) == 0)
  for target in here.filter(id => device.is_fitted(id)) {
    least = on.least_loss(target, ints(spared))
    steps = find(device, target, spared) else {
      expect least is none
      continue
    }

    var opened = copy on
    opened.follow(ints(steps))
    expect steps.last() == target and not spared.any(id => opened.pieces[id].is_broken)
    expect on.all().count(n => on.is_useful(n) and not opened.is_useful(n)) == least
  }
}

test "a route is found whenever there is one, and no order of removals spoils less" (seed: u32) {
  var rng = random.new(seed)
  whole = Bench.random(edit rng, 7)
  check_routes(Device(description.parse(whole.description("m"))), whole, edit rng)
}

test "a device that came in with parts missing gets the best route, if it has one" (seed: u32) {
  var rng = random.new(seed)
  var on = Bench.random(edit rng, 7)
  var device = Device(description.parse(on.description("m")))
  for _ in 0..rng.between(1, 2) {
    missing = rng.below(7)
    on.carry_off(missing)
    device.mark_gone(device.contents(missing))
  }

  check_routes(device, on, edit rng)
}

test "a device that was closed up with parts left out gets the best route, if it has one" (
  seed: u32,
) {
  var rng = random.new(seed)
  var on = Bench.random(edit rng, 7)
  var device = Device(description.parse(on.description("m")))
  left_out = device.ids().filter(_ => rng.below(3) == 0)
  device.mark_gone(left_out)
  device.mark_returned(left_out, fitted: [])
  for id in left_out { on.pieces[id].is_attached = false }
  on.cover_gaps()
  check_routes(device, on, edit rng)
}
