// Where the sensors of a real site stand, as read from its file.
import ./places { Place }

// The sensors are in the file's order, and their places are in meters east and north.
pub type Site { pub readonly sensors: Map<Text, Place> }

pub type Refusal = no_sensors | at_line(number: Int, Fault)

pub table Fault | message: LogLine {
  wrong_header  | "the header must be name,x,y"
  bad_line      | "expected a name, x and y"
  bad_name      | "a name is a letter, and then any letters, digits, - and _"
  bad_number    | "x and y must be finite numbers"
  repeated_name | "an earlier sensor has this name"
}

pub Refusal is Shown {
  fn text(self) -> LogLine {
    match self {
      :no_sensors => "there are no sensors"
      :at_line(number, fault) => "line {number}: {fault.message}"
    }
  }
}

pub fn Site.parse(contents: [u8]) -> Site {
  var sensors = Map<Text, Place>(), has_header = false

  // A byte that isn't UTF-8 fits no field, so its line is refused like any other.
  text = contents.utf8_lossy()
  for at, line in text.lines() {
    if line.is_blank() { continue }
    fields = line.split(',').map(field => field.trim())
    if has_header {
      add_sensor(edit sensors, fields) catch fault { fail Refusal.at_line(at + 1, fault) }
    } else if fields is ["name", "x", "y"] {
      has_header = true
    } else {
      fail Refusal.at_line(at + 1, :wrong_header)
    }
  }

  if sensors.is_empty() { fail Refusal.no_sensors }
  Site { sensors }
}

fn add_sensor(edit sensors: Map<Text, Place>, fields: [Str]) {
  [name, east, north] = fields else fail Fault.bad_line
  if not is_name(name) { fail Fault.bad_name }
  (some(x), some(y)) = (east.to_float(), north.to_float()) else fail Fault.bad_number
  if sensors.has(name) { fail Fault.repeated_name }
  sensors[name] = Place(x, y)
}

pub fn is_name(text: Str) -> Bool {
  text.get(0) is some(first)
    and first.is_letter()
    and text.bytes.all(byte => byte.is_letter() or byte.is_digit() or byte is '-' | '_')
}
