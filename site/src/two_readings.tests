// Figures that can be read in two ways, from the paste to the records.
import test_tabs
import ./steps { listed, start }

with test_tabs

const german = "|Mai|Juni\nKiel|1.200|2.300\nUlm|3.100|4.500"
const stray_comma = "|May|June\nHull|1,200|2,300\nYork|3,100|2,3"

test "figures that may be a thousand times too small are listed" {
  expect listed(start(german, "Start with a draft")) == "B2 C2 B3 C3"
}

test "so are those that one stray comma has shrunk" {
  expect listed(start(stray_comma, "Start with a draft")) == "B2 C2 B3"
}
