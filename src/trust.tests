import ./description

fn strip() -> Device {
  Device(description.parse("""
    model strip
    area left
    area middle
      next-to left right
    area right

    part a
      at left
    part b
      at middle
    part c
      at right
    part tail
      inside c
      at left
    part unplaced
    """))
}

fn scores(device: Device) -> List<Int> { device.ids().map(id => Int(of(device, id))) }

test "damage costs most where it struck, less next door and nothing beyond" {
  var device = strip()
  expect scores(device) == [80, 80, 80, 80, 80]
  device.add_damage(Damage { cause: :water, area: "right" })
  expect scores(device) == [80, 60, 45, 80, 60]
  device.add_damage(Damage { cause: :impact, area: "middle" })
  expect scores(device) == [70, 35, 35, 70, 50]
}

test "only the closest damage of one cause counts" {
  var device = strip()
  for area in ["left", "middle"] { device.add_damage(Damage { cause: :water, area }) }
  expect scores(device)[..2] == [45, 45]
}

test "damage with no area reaches every part" {
  var device = strip()
  device.add_damage(Damage { cause: :impact, area: none })
  expect scores(device) == [55, 55, 55, 55, 55]
}

test "an assembly is as exposed as the worst part that's still inside it" {
  var device = strip()
  device.add_damage(Damage { cause: :water, area: "left" })
  expect of(device, 2) == 45
  device.mark_gone([3])
  expect of(device, 2) == 80
}

test "a pass raises trust, but doesn't cancel damage" {
  var device = strip()
  device.mark_passed(0)
  expect of(device, 0) == 100
  device.add_damage(Damage { cause: :water, area: "left" })
  expect of(device, 0) == 65
}

test "a part of a failed assembly is suspect until it passes" {
  var device = strip()
  device.mark_failed(2)
  expect of(device, 3) == 60
  device.mark_passed(3)
  expect of(device, 3) == 100
}
