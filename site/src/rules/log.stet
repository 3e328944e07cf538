// The log, as it's read on the page and in a spreadsheet.
import csv
import fields
import ./darkroom { Darkroom }
import ./run { Run }
import ./temperature { Scale }
import ./times { Elapsed }

// `number` is the run's place in the log, counted from 1.
pub data Entry {
  number: Int,
  began: Moment,
  film: Text,
  rolls: Int,
  temperature: Text,
  developed: Text,
  bottles: Text,
  remarks: Text,
  note: Text,
}

pub Entry is fields.Fields
Entry is csv.Csv

spec fn shown(time: Elapsed?) -> Str {
  if time is some(known) { times.show_passed(known) } else { "" }
}

spec fn is_true_to(entry: Entry, run: Run) -> Bool {
  entry.began == run.began
    and entry.film == run.plan.recipe.name
    and entry.rolls == run.plan.rolls
    and entry.remarks.starts_with("Abandoned") == run.is_abandoned
    and entry.remarks.ends_with("outside the table") == run.development.has_left_table()
    and every place, step in run.steps() {
      step.bath != :develop or entry.developed == shown(run.spent.get(place))
    }
}

// Every run that has had a pour, oldest first.
pub fn entries(room: Darkroom) -> List<Entry> {
  claim result.size == room.runs.count(run => run.pours() > 0)
  claim every index, entry in result {
    entry.number == index + 1 and room.runs.get(index) is some(run) and is_true_to(entry, run)
  }

  var found = List<Entry>()
  for index, run in room.runs {
    if run.pours() == 0 { continue }
    found.push(Entry {
      number: index + 1,
      began: run.began,
      film: run.plan.recipe.name,
      rolls: run.plan.rolls,
      temperature: temperature_range(run, room.setup.scale),
      developed: run.developed().map(time => times.show_passed(time)) else "",
      bottles: bottles_used(run),
      remarks: remarks(run),
      note: room.notes.get(index) else "",
    })
  }

  found
}

pub fn to_csv(room: Darkroom) -> Text {
  var writer = csv.Writer.for_people(',')
  writer.write_header<Entry>()
  for entry in entries(room) { writer.write_record(entry) }

  // Without UTF-8's mark, Excel garbles every degree sign and accent.
  "\u{feff}{writer.take_text()}"
}

fn temperature_range(run: Run, scale: Scale) -> Text {
  sorted = run.development.readings().map(reading => reading.temperature).sorted()
  (low, high) = (sorted[0], sorted[sorted.size - 1])
  if low == high { scale.show(low) } else { "{scale.number(low)}–{scale.show(high)}" }
}

fn bottles_used(run: Run) -> Text {
  run.steps()[..run.pours()].filter_map(step => run.plan.source(step.bath)?.label).join(", ")
}

fn remarks(run: Run) -> Text {
  claim result.starts_with("Abandoned") == run.is_abandoned
  claim result.ends_with("outside the table") == run.development.has_left_table()

  var text = if run.is_abandoned {
    "Abandoned"
  } else if run.phase == :ended {
    "Finished"
  } else {
    "In progress"
  }

  for index, time in run.spent {
    step = run.steps()[index]
    if time < run.drains_at(step) and not run.is_abandoned {
      text.add(", {step.bath.title.lower_ascii()} cut short")
    }
  }

  if run.development.has_left_table() { text.add(", outside the table") }
  text
}
