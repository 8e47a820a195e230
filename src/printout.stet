// The printed list of affected cartons, which is saved as a text file in the working folder.
import io
import unicode
import ./affected
import ./batches { Group }
import ./gaps
import ./mill { LotId, Mark, Mill, is_carton }
import ./report
import ./routes { leads_to }
import ./weights

// This leaves room for the rest of the name within a file system's limit.
const max_name_bytes = 100

// Notes are left out, since one could mention another carton.
const column_names: List<Text> = ["Carton", "Weight", "Mark", "Customer"]

pub table Layout | file_suffix: Str {
  plain          | ""
  by_batch       | "-by-batch"
}

// Returns the name of the new file. A list that was printed earlier may have been sent to a
// customer, so it's kept, and this one gets a number.
pub fn save(mill: Mill, marks: [Mark], source: LotId, layout: Layout) -> Text {
  // It only reports success once the whole list has been saved.
  claim before io.save_new(_, saved) {
    saved == match layout {
      :plain => plain_text(mill, marks, source)
      :by_batch => by_batch_text(mill, marks, source)
    }
  }

  claim if succeeds { last io.save_new returned _ }

  contents = match layout {
    :plain => plain_text(mill, marks, source)
    :by_batch => by_batch_text(mill, marks, source)
  }

  stem = "affected-{file_safe(mill.lots[source].name)}{layout.file_suffix}"
  var name = "{stem}.txt", number = 1
  loop {
    io.save_new("./{name}", contents) catch io.Error { reason: :exists, .. } {
      number += 1
      name = "{stem}.{number}.txt"
      continue
    }

    return name
  }
}

fn file_safe(name: Str) -> Text {
  var safe = ""
  for char in name.first_bytes(max_name_bytes).chars {
    safe.push_char(if unicode.is_letter(char) or char.is_digit() { char } else { '-' })
  }

  safe
}

fn plain_text(mill: Mill, marks: [Mark], source: LotId) -> Text {
  claim result.starts_with(preamble(mill, source))
  claim result.ends_with(table_text(carton_rows(mill, marks, source)))

  "{preamble(mill, source)}\n{table_text(carton_rows(mill, marks, source))}"
}

fn by_batch_text(mill: Mill, marks: [Mark], source: LotId) -> Text {
  claim result
    == preamble(mill, source)
      + batches.arrange(mill, source).groups.map(group => group_text(mill, marks, group)).join("")
      + mixed_in_text(mill, batches.arrange(mill, source).mixed_in)

  grouping = batches.arrange(mill, source)
  sections = grouping.groups.map(group => group_text(mill, marks, group))
  preamble(mill, source) + sections.join("") + mixed_in_text(mill, grouping.mixed_in)
}

fn group_text(mill: Mill, marks: [Mark], group: Group) -> Text {
  claim result.starts_with("\n{group_line(mill, group)}\n")
  claim result.ends_with(table_text(group_rows(mill, marks, group)))

  "\n{group_line(mill, group)}\n{table_text(group_rows(mill, marks, group))}"
}

fn table_text(take rows: List<List<Text>>) -> Text {
  claim result == unicode.format_table([column_names] + old rows, [:left, :right])

  rows.insert(0, column_names)
  unicode.format_table(rows, [:left, :right])
}

fn group_rows(mill: Mill, marks: [Mark], group: Group) -> List<List<Text>> {
  claim result.size == group.cartons.size
  claim every at, id in group.cartons {
    id < marks.size and describes(result[at], mill, id, marks[id])
  }

  group.cartons.map(id => carton_row(mill, id, marks[id]))
}

fn group_line(mill: Mill, group: Group) -> Text {
  claim result.ends_with(": {report.totals(mill, group.cartons)}")
  claim if group.batch is some(batch) {
    batch < mill.lots.size and result.starts_with("Dye batch {mill.lots[batch].name}: ")
  } else {
    result.starts_with("No recorded batch: ")
  }

  totals = report.totals(mill, group.cartons)
  batch = group.batch else return "No recorded batch: {totals}"
  "Dye batch {mill.lots[batch].name}: {totals}"
}

fn mixed_in_text(mill: Mill, mixed_in: [LotId]) -> Text {
  if mixed_in.is_empty() { return "" }
  lines = mixed_in.map(batch => {
    "Some towels from {mill.lots[batch].title()} are in cartons shown under another batch.\n"
  })

  "\n" + lines.join("")
}

// The title, the summary and any warning, with which both layouts begin.
fn preamble(mill: Mill, source: LotId) -> Text {
  claim if report.gap_warning_for_list(gaps.unlisted_in_doubt(mill, source)) is some(warning) {
    result.ends_with("{warning}\n")
  }

  summary = report.summary(mill, affected.cartons_from(mill, source))
  lines = "Cartons made from {mill.lots[source].title()}\n{summary}\n"
  warning = report.gap_warning_for_list(gaps.unlisted_in_doubt(mill, source)) else return lines
  lines + "{warning}\n"
}

spec fn describes(row: [Text], mill: Mill, id: LotId, mark: Mark) -> Bool {
  carton = mill.lots.get(id) else return false
  row.size == 4
    and row[0] == carton.name
    and row[1] == report.kilograms(weights.left_in(mill, id))
    and row[2] == match mark {
      :unknown => ""
      :good => "good"
      :bad => "bad"
    }
    and row[3]
      == if weights.was_emptied(mill, id) {
        "(emptied)"
      } else if carton.stage == :carton and carton.customer == "" {
        "(not shipped)"
      } else {
        carton.customer
      }
}

fn carton_rows(mill: Mill, marks: [Mark], source: LotId) -> List<List<Text>> {
  require source < mill.lots.size, marks.size == mill.lots.size

  // Each row begins with the name of an affected carton, and each of those begins exactly one row.
  claim every row in result {
    row.size > 0 and any id, lot in mill.lots {
      row[0] == lot.name
        and is_carton(mill, id)
        and leads_to(mill, source, id)
        and describes(row, mill, id, marks[id])
    }
  }

  claim every id, lot in mill.lots {
    if is_carton(mill, id) and leads_to(mill, source, id) {
      result.count(row => row.size > 0 and row[0] == lot.name) == 1
    }
  }

  affected.cartons_from(mill, source).map(id => carton_row(mill, id, marks[id]))
}

fn carton_row(mill: Mill, id: LotId, mark: Mark) -> List<Text> {
  require id < mill.lots.size
  claim describes(result, mill, id, mark)

  [
    mill.lots[id].name,
    report.kilograms(weights.left_in(mill, id)),
    report.mark_text(mark),
    report.destination(mill, id),
  ]
}
