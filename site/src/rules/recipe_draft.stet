// A recipe as it's typed, and what's said when it can't be read.
import ./agitation { Agitation, Pace }
import ./bath { Bath }
import ./bath_list { BathList, Flaw, Step }
import ./recipe { Recipe }
import ./temperature { Scale, Temperature }
import ./time_table { Row, TimeTable }
import ./times { Seconds }

// `original` is the temperature that the row was opened with.
pub data DraftRow { temperature: Text = "", time: Text = "", original: Temperature? = none }

// `id` stays with a bath as it's moved. Develop's `time` isn't read.
pub data DraftBath { key id: Int, bath: Bath, time: Text = "" }

pub data Draft {
  scale: Scale,
  name: Text = "",
  rows: List<DraftRow> = [DraftRow {}, DraftRow {}, DraftRow {}],
  first: Text = "30",
  burst: Text = "10",
  interval: Text = "60",
  baths: List<DraftBath> = draft_baths(BathList.usual(60, 300, 600)),
}

pub data Mistake { message: Text }

pub fn Draft.from_recipe(recipe: Recipe, scale: Scale) -> Draft {
  Draft {
    scale,
    name: recipe.name,
    rows: recipe.time_table.rows.map(row => DraftRow {
      temperature: scale.number(row.temperature),
      time: times.show(row.time),
      original: row.temperature,
    }),
    first: "{recipe.agitation.first}",
    burst: "{recipe.agitation.burst}",
    interval: "{recipe.agitation.interval}",
    baths: draft_baths(recipe.baths),
  }
}

fn draft_baths(list: BathList) -> List<DraftBath> {
  List.filled_by(list.steps.size, id => {
    step = list.steps[id]
    DraftBath { id, bath: step.bath, time: step.time.map(time => times.show(time)) else "" }
  })
}

pub fn Draft.to_recipe(self) -> Recipe {
  if @name.is_blank() { fail Mistake { message: "Give the table a name." } }
  Recipe {
    name: @name.trim(),
    time_table: @to_table(),
    agitation: Agitation {
      first: read_pace(@first),
      burst: read_pace(@burst),
      interval: read_pace(@interval),
    },
    baths: @to_baths(),
  }
}

fn Draft.to_baths(self) -> BathList {
  steps = @baths.map(row => row.to_step())
  BathList.from_steps(steps) catch flaw { fail Mistake { message: explain(flaw) } }
}

fn DraftBath.to_step(self) -> Step {
  if @bath == :develop { return Step { bath: :develop } }
  Step { bath: @bath, time: read_time(@time, @bath.title) }
}

fn explain(flaw: Flaw) -> Text {
  match flaw {
    :too_many => "A table can list ten baths at most."
    :no_develop => "The baths have to include Develop."
    :repeated(bath) => "{bath.title} is listed more than once. Only Wash may repeat."
    :late_presoak => "Presoak can only come first."
    :before_develop(bath) => "{bath.title} can't come before Develop. Only Presoak can."
  }
}

fn Draft.to_table(self) -> TimeTable {
  var rows = List<Row>()
  for index, row in @rows {
    if row.temperature.is_blank() and row.time.is_blank() { continue }
    place = "Row {index + 1}"
    temperature = row.read_temperature(@scale)
      else fail Mistake { message: "{place}: {@scale.advice()}" }
    rows.push(Row { temperature, time: read_time(row.time, place) })
  }

  if rows.is_empty() { fail Mistake { message: "Fill in at least one row." } }
  TimeTable.from_rows(rows) else fail Mistake { message: "Two rows have the same temperature." }
}

// A row from the other scale is shown rounded. If she leaves it alone, it mustn't move.
fn DraftRow.read_temperature(self, scale: Scale) -> Temperature? {
  if @original is some(exact) and scale.number(exact) == @temperature { return exact }
  scale.parse(@temperature)
}

fn read_time(text: Str, place: Str) -> Seconds {
  times.parse(text)
    else fail Mistake { message: "{place}: Enter minutes and seconds, such as 7:30." }
}

fn read_pace(text: Str) -> Pace {
  if text.trim().to_int() is some(seconds) and Pace.of(seconds) is some(pace) { return pace }
  fail Mistake { message: "Agitation: Enter a whole number of seconds, or 0 for none." }
}
