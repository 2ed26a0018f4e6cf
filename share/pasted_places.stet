// Reads a list of settlements that was typed, or pasted from a spreadsheet.
import calls
import unicode
import ./census { Households, Place }
import ./trip { Km, Name }

// Each line has a name, its km and its households. A refusal names the first line that doesn't.
pub fn read(text: Str) -> List<Place> {
  var places = List<Place>()
  for index, line in text.lines() {
    if line.is_blank() { continue }
    place = read_line(line.trim()) else fail calls.invalid(
      "Line {index + 1} should have a name, a whole number of km and a number of households.",
      field: "lines",
    )
    places.push(place)
  }

  places
}

// A Brazilian spreadsheet separates by semicolons, since a comma there marks a fraction.
fn read_line(line: Str) -> Place? {
  separator: Ascii = if line.has('\t') { '\t' } else if line.has(';') { ';' } else { ',' }
  [name, km, households] = line.split(separator).list() else return none
  Place {
    name: try Name.of(unicode.trim(name)),
    km: try Km.of(try km.trim().to_int()),
    households: try Households.of(try households.trim().to_int()),
  }
}

expect read("Ariá, 50, 12\n\nFé, Luz e Paz\t150\t20\r\nCajual;250;30") == [
  Place { name: "Ariá", km: 50, households: 12 },
  Place { name: "Fé, Luz e Paz", km: 150, households: 20 },
  Place { name: "Cajual", km: 250, households: 30 },
]

test "a line that can't be read is named" {
  line = each(
    "Bacuri",
    "Bacuri, 5",
    ", 5, 5",
    "Bacuri, -1, 5",
    "Bacuri, 5, 0",
    "Bacuri;5,5;5",
    "Bacuri, 5,5, 5",
  )
  expect read("Ariá, 50, 12\n{line}") fails e and e.message.starts_with("Line 2 ")
}
