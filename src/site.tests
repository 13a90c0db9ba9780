test "sensors keep the file's order and places, and case matters" {
  site = Site.parse("name,x,y\noak,-2000,900.25\nOak,+.5,1e3\nZ9-_,0,0\n")
  expect site.sensors.keys() == ["oak", "Oak", "Z9-_"]
  expect site.sensors.values() == [Place(-2000.0, 900.25), Place(0.5, 1000.0), Place(0.0, 0.0)]
}

test "a byte order mark, CRLF, blank lines and spaces change nothing" {
  contents = each(
    "\u{feff}name,x,y\r\nford,1,2\r\n\r\nhide,3,4",
    "\u{feff}\n  \n name , x , y \n\tford , 1 , 2\n \r\nhide,3,4 \n\n",
  )
  expect Site.parse(contents) == Site.parse("name,x,y\nford,1,2\nhide,3,4\n")
}

test "a file with no sensors is refused" {
  expect Site.parse(each("", "\u{feff}", "\n \n", "name,x,y", "name,x,y\n\n")) fails :no_sensors
}

test "a wrong header is refused by its line" {
  header = each("ford,0,0", "name,y,x", "Name,X,Y", "name,x", "name,x,y,", "name;x;y")
  expect Site.parse("\n{header}\nhide,0,0\n") fails :at_line(2, :wrong_header)
}

test "the first faulty line is the one refused, counting blank ones" {
  (line, fault) = each(
    ("hide,1", Fault.bad_line),
    ("hide,1,2,", Fault.bad_line),
    (",1,2", Fault.bad_name),
    ("7,1,2", Fault.bad_name),
    ("_a,1,2", Fault.bad_name),
    ("old oak,1,2", Fault.bad_name),
    ("café,1,2", Fault.bad_name),
    ("\"hide\",1,2", Fault.bad_name),
    ("\u{feff}hide,1,2", Fault.bad_name),
    ("hide,,2", Fault.bad_number),
    ("hide,1,2m", Fault.bad_number),
    ("hide,nan,2", Fault.bad_number),
    ("hide,1,-inf", Fault.bad_number),
    ("hide,1e999,2", Fault.bad_number),
    (" ford ,1,2", Fault.repeated_name),
  )
  _ = Site.parse("name,x,y\nford,0,0\n\n{line}\nworse\n") catch refusal {
    expect refusal == :at_line(4, fault)
    return
  }

  panic("the line was accepted")
}

test "bytes that aren't UTF-8 are refused by their line, in their turn" {
  expect Site.parse(concat(["name,x,y\nford,0,0\ncaf", [0xe9], ",1,2\n"])) fails :at_line(3, _)
  expect Site.parse(concat(["name,x,y\nford,0\n", [0xff]])) fails :at_line(2, _)
}

test "any finite place reads back as written, and any other is refused" (x: F64, y: F64) {
  contents = "name,x,y\nford,{x},{y}"
  if x.is_finite() and y.is_finite() {
    expect Site.parse(contents).sensors["ford"] == Place(x, y)
  } else {
    expect Site.parse(contents) fails :at_line(2, :bad_number)
  }
}
