fn light_of(line: Str) -> Light? { Reading.parse(line)?.light }

test "a line has a time and a brightness" {
  noon = time.parse("2027-02-20T12:00:00Z") else panic("that's a time")
  line = each(
    "2027-02-20T12:00:00Z 85.5",
    "2027-02-20T12:00:00Z, 86\r",
    " 2027-02-20T13:00:00+01:00  86 ",
  )
  expect Reading.parse(line) == Reading { at: noon, light: 86 }
}

test "the time can be as `date --rfc-3339=seconds` prints it" {
  expect light_of("2027-02-20 12:00:00+00:00 86") == 86
}

test "every way of writing the time goes with every separator" (light: Light) {
  noon = time.parse("2027-02-20T12:00:00Z") else panic("that's a time")
  stamp = "2027-02-20" + each("T", " ") + each("12:00:00Z", "12:00:00.000z", "11:00:00-01:00")
  line = stamp + each(" ", "  ", ",", " , ") + "{light}" + each("", " ", "\r")
  expect Reading.parse(line) == Reading { at: noon, light }
}

test "drift below zero is darkness, and an error code is no reading" {
  expect light_of("2027-02-20T02:00:00Z -0.8") == 0
  value = each("-9999", "5001", "NaN", "inf", "1e300", "", "dark", "1 2")
  expect light_of("2027-02-20T02:00:00Z {value}") is none
  expect light_of("02:00 5") is none
}

test light_of {
  "2027-02-20T02:00:00Z -10"   => 0
  "2027-02-20T02:00:00Z -10.1" => none
  "2027-02-20T02:00:00Z 5000"  => 5000
}

test "a minute has the mean of its readings" {
  var readings = Readings.new()
  for light in [100, 200, 100, 200] { readings.add(600, light) }
  expect readings.light_in(600) == 150
}

test "a reading stands for fifteen minutes, or until the next" {
  var readings = Readings.new()
  readings.add(4, 70)
  readings.add(1, 50)
  expect readings.until(5) == [none, 50, 50, 50, 70]
  expect readings.light_in(18) == 70 and readings.light_in(19) is none
}

test "a reading from the future changes nothing that's past" (now: Time, at: Minute, light: Light) {
  var readings = Readings.new()
  readings.add(at, light)
  if at >= now { expect readings.until(now).all(measured => measured is none) }
}
