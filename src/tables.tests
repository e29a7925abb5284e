import ./helpers { box_tank, minute }

const box = "shape,height_mm,liters\nbox,0,0\nbox,700,700\n"
const receipts_header = "receipt,truck,time,liters,place\n"

fn problem_of<R>(read: fn() -> R fails BadLine) -> Text {
  _ = read() catch e { return "{e.line}: {e.problem}" }
  "accepted"
}

test "tanks get their shapes, and are grouped by truck" {
  trucks = read_tanks(
    "truck,tank,shape,accuracy_mm\nA,main,box,3\nB,main,box,3\nA,aux,box,1.5",
    read_shapes(box),
  )
  expect trucks.keys() == ["A", "B"]
  expect trucks["A"] == [box_tank(), Tank { ..box_tank(), name: "aux", accuracy: 15 }]
}

// The scale of a sensor with this error, or why it's refused.
fn scale_for(cell: Str, separator: Str) -> Text {
  text = "truck,tank,shape,accuracy_mm,error_percent\nA,main,box,3,".replace(",", separator)
  trucks = read_tanks("{text}{cell}\n", read_shapes(box)) catch e { return "{e.line}: {e.problem}" }

  "{trucks["A"][0].scale}"
}

test "a stated error is from -20 to 20, with at most one decimal and the table's own mark" {
  (separator, mark, other_mark) = each((",", ".", ","), (";", ",", "."))
  good = ["", " ", "0", "-0", "-6", " -6.1 ", "+5.0", "-0.5", "-20", "20.0"]
  expect good.map(cell => scale_for(cell.replace(".", mark), separator))
    == ["1000", "1000", "1000", "1000", "940", "939", "1050", "995", "800", "1200"]

  bad: List<Str> = [
    "-20.1", "20.1", "6.15", "6.10", "6%", "low", "+", "-", ".", "+-6", "- 6", "1e1", "1.e",
  ] + ["922337203685477580.7", "99999999999999999999"]
  for cell in bad.map(cell => cell.replace(".", mark)) + ["\"6{other_mark}1\""] {
    expect scale_for(cell, separator)
      == "2: error_percent: must be from -20 to 20, with at most one decimal"
  }
}

test "every error in the range is read exactly" {
  for tenths in 0..=200 {
    expect scale_for("{tenths / 10}.{tenths % 10}", ",") == "{1000 + tenths}"
    expect scale_for("-{tenths / 10},{tenths % 10}", ";") == "{1000 - tenths}"
  }
}

test "a Polish spreadsheet's receipts are read" {
  text =
    "\u{feff}truck;receipt;liters;time;place\r\nA;7/27;412,53;2027-01-04 01:30;\"Łódź; A1\"\r\n"
  expect read_receipts(text)["A"]
    == [Receipt { id: "7/27", place: "Łódź; A1", time: minute(90), volume: 412_530 }]
}

test "a till's time may have seconds or a zone, and the place is optional" {
  cell = each("2027-01-04 01:30", "2027-01-04T01:30:00", "2027-01-04T03:30:00+02:00")
  expect read_receipts("receipt,truck,time,liters\n1,A,{cell},5")["A"][0].time == minute(90)
}

test "a bad shape is refused with its line" {
  expect ["box,700,701", "box,701,699", "cube,0,0", "box,7000,800", ",1,1", "box,1"].map(
    row => problem_of(() => read_shapes(box + row))
  )
    == [
      "4: a shape's heights have to rise, and its liters can't fall",
      "4: a shape's heights have to rise, and its liters can't fall",
      "4: a shape needs at least two rows",
      "4: height_mm: must be from 0 to 6553.5",
      "4: shape: can't be blank",
      "4: {csv.ErrorKind.wrong_cell_count.message()}",
    ]
  expect problem_of(() => read_shapes("")) == "1: the header is missing"
}

test "a bad tank is refused with its line" {
  tanks = "truck,tank,shape,accuracy_mm\nA,main,box,3\n"
  expect ["A,aux,cube,3", "A,main,box,3"].map(
    row => problem_of(() => read_tanks(tanks + row, read_shapes(box)))
  ) == ["3: there's no shape called cube", "3: A already has a tank called main"]
}

test "a bad receipt is refused with its line" {
  first = receipts_header + "1,A,2027-01-04 01:30,400,Lodz\n"
  expect [
    "1,B,2027-01-05 01:30,300,Lodz",
    "1,B,2027-01-05 01:30,300,Kaunas",
    "2,A,2027-01-04,400,Lodz",
    "2,A,2027-01-04 01:30,0,Lodz",
    "2,A,2027-01-04 01:30,-5,Lodz",
    "2,A,2027-01-04 01:30,1.0005,Lodz",
  ].map(row => problem_of(() => read_receipts(first + row)))
    == [
      "3: receipt 1 is already on line 2",
      "accepted",
      "3: time: should be like 2027-01-04 06:30",
      "3: liters: can't be 0",
      "3: liters: must be from 0 to 1000000",
      "3: liters: must be a number with at most 3 decimal places",
    ]
}

test "a receipt with no header above it isn't taken for the header" {
  expect problem_of(() => read_receipts("1,A,2027-01-04 01:30,400,Lodz\n"))
    == "1: the header has no column called receipt"
}

fn problem_with_table(name: Str, text: Str) -> Text {
  match name {
    "shapes" => problem_of(() => read_shapes(text))
    "tanks" => problem_of(() => read_tanks(text, read_shapes(box)))
    else => problem_of(() => read_receipts(text))
  }
}

test "every table needs each of its columns but the place, even if it has no rows" {
  (name, header) = each(
    ("shapes", "shape, height_mm, liters"),
    ("tanks", "truck;tank;shape;accuracy_mm"),
    ("receipts", "receipt,truck,time,liters,place"),
  )
  expect problem_with_table(name, "\u{feff}{header}\r\n") == "accepted"
  for column in header.replace(",", " ").replace(";", " ").words() {
    expect problem_with_table(name, header.replace(column, "other"))
      == if column == "place" { "accepted" } else { "1: the header has no column called {column}" }
  }
}
