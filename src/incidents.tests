import csv

// Returns the rows of a file in which one open incident has this cell.
pub fn citing(cell: Str) -> List<Citation> {
  [Citation { incident: "INC-1", status: "open", dump: cell }]
}

pub fn cited_dumps(rows: Str) -> List<Text> {
  open_citations(parse("incident,status,dump\n{rows}")).map(citation => citation.dump)
}

test "any status but closed or resolved is open" {
  expect cited_dumps("1,open,a\n2,Closed,b\n3, resolved ,c\n4,mitigated, d \n5,,e\n6,open,\n")
    == ["a", "d", "e"]
}

test "an incident whose rows disagree is open" {
  expect cited_dumps("1,closed,a\n1,reopened,\n") == ["a"]
}

test "a file without the columns is refused, and other columns are ignored" {
  expect parse(each("", "incident,status,file\n1,open,a\n", "1,open,a\n")) fails csv.RecordError {
    ..,
  }

  expect parse("dump,title,status,incident\r\na,\"Down, again\",open,1\r\n")
    == [Citation { incident: "1", status: "open", dump: "a" }]
}
