// Reads the incidents file, and picks out the citations of the open incidents.
import csv

// A row of the file. Its `dump` cell may list several names.
pub data Citation { incident: Text, status: Text, dump: Text }

Citation is csv.Csv

pub fn parse(text: Str) -> List<Citation> {
  csv.decode<Citation>(text, ',', csv.RecordOptions { trim_cells: true })
}

// An incident is open unless all its rows say it's closed.
pub spec fn is_open(rows: [Citation], incident: Str) -> Bool {
  any row in rows {
    row.incident == incident and row.status.lower_ascii() is not "closed" | "resolved"
  }
}

pub fn open_citations(rows: [Citation]) -> List<Citation> {
  claim every row: Citation {
    result.has(row) == (rows.has(row) and row.dump != "" and is_open(rows, row.incident))
  }

  open = Set.of(rows.filter(row => not is_closed(row.status)).map(row => row.incident))
  rows.filter(row => open.has(row.incident) and not row.dump.is_empty())
}

fn is_closed(status: Str) -> Bool { status.lower_ascii() is "closed" | "resolved" }
