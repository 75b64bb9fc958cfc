import ./files { end_bytes, line_bytes }

fn lines(numbers: [Int]) -> List<u8> { numbers.flat_map(number => line_bytes(number, "X")) }

test "a run is eight whole lines with rising numbers" {
  eight = lines([0, 1, 2, 3, 4, 5, 6, 0xFFFE])
  expect starts_run(eight) and starts_run(eight + line_bytes(0, "X"))
  expect not starts_run(eight[..each(0..eight.size)])
  expect not starts_run(lines([1, 2, 3, 4, 5, 6, 7, each(6, 7)]) + end_bytes)
}

test "fewer lines are a run if the end marker follows them" {
  few = lines(List.filled_by(each(1..=7), at => at))
  expect starts_run(few + end_bytes) and starts_run(concat([few, end_bytes, "MORE"]))
  expect not starts_run(few + [0xFF])
}

test "the end marker alone is a run only as the file's last two bytes" {
  expect starts_run(end_bytes) and ends_damage(end_bytes)
  expect not starts_run(end_bytes + [each<u8>(0, 0xFF)])
  expect not starts_run(line_bytes(0xFFFF, "X") + end_bytes)
}

test "a line hides a run that starts at any of its bytes but the first" {
  run = line_bytes(0x0909, []) + end_bytes
  expect hides_run([0] + run) and hides_run([0, 0] + run) and hides_run([0, 0, 1] + run)
  expect hides_run([0, 0, 200, 0xFF, 0xFF]) and hides_run([0, 0xFF, 0xFF])
  expect not hides_run([0, 0, 0] + run) and not hides_run(run)
}

test "the first rule that applies says whether damage starts" {
  // The end marker and a run's first line are listed, whatever they hide or follow.
  hiding = line_bytes(5, line_bytes(6, "X") + end_bytes)
  expect not starts_damage([0xFF, 0xFF, 0xFF], 9) and not starts_damage(hiding + end_bytes, 9)

  expect starts_damage(hiding, none)
  expect starts_damage(line_bytes(5, "X"), each<u16>(5, 9))
  expect not starts_damage(line_bytes(5, "X"), 4) and not starts_damage(line_bytes(0, "X"), none)
  expect not starts_damage(line_bytes(5, "X")[..each(0..4)], 9)
}

test "damage passes over a run whose first line hides another" {
  expect ends_damage(line_bytes(5, "X") + end_bytes)
  expect not ends_damage(line_bytes(5, line_bytes(6, "X") + end_bytes) + end_bytes)
}

test "a guess can depend on the last byte of the lookahead" {
  full = List.filled(255, u8(0xFE))
  file = line_bytes(0, full)[..257] + List.filled_by(8, at => line_bytes(at + 1, full)).flatten()
  expect file.size == lookahead
  expect starts_damage(file, none) and not starts_damage(file[..lookahead - 1], none)
}
