// Her tank, and her tables of times and temperatures.
import page
import widgets/dialog
import ../rules/agitation { Agitation }
import ../rules/bath_list { Step }
import ../rules/recipe { Recipe }
import ../rules/time_table { TimeTable }
import ../rules/times
import ../state/saved
import ./plot { Axis, BottomLabel, Plot, SideLabel }
import ./recipe_form { RecipeForm }
import ./tank_form { TankForm }

pub view TablesScreen() {
  // The id of the recipe that's open, which may be a new one.
  var editing: Text? = none

  <div class="screen">
    <TankForm/>
    <header>
      <hgroup>
        <h2>"Your tables"</h2>
        <p>"Between two rows, the timer follows the line. Beyond the ends, it warns you."</p>
      </hgroup>
      <button class="primary" on.click={@editing = page.uuid()}>"Add a table"</button>
    </header>
    if saved.room.setup.recipes.is_empty() {
      <p class="empty">"There are no tables. Copy one from your film's data sheet."</p>
    }
    <div class="cards" tabindex="-1">
      for id, recipe in saved.room.setup.recipes {
        <RecipeCard
          recipe={recipe}
          on.edit={@editing = id}
          on.delete={ask_to_delete(id, recipe.name)}
        />
      }
    </div>
    if @editing is some(id) { <RecipeForm id={id} on.close={@editing = none}/> }
  </div>
}

action ask_to_delete(id: Text, name: Text) {
  skip if running

  if await dialog.confirm(
    "Delete {name}?",
    detail: "Its rolls stay in the log.",
    accept: "Delete it",
    is_destructive: true,
  ) {
    saved.change(room => room.setup.delete_recipe(id))
  }
}

view RecipeCard(recipe: Recipe, on.edit, on.delete) {
  live rows = recipe.time_table.rows

  <article class="card stack recipe">
    <h3>{recipe.name}</h3>
    <Curve time_table={recipe.time_table}/>
    <ul>
      for row in @rows key row.temperature {
        <li><small>"{saved.scale.show(row.temperature)} "</small>{times.show(row.time)}</li>
      }
    </ul>
    if recipe.time_table.slows_as_it_warms() {
      <p class="flag">"A warmer row takes longer than a colder one. Is that a slip?"</p>
    }
    if not recipe.baths.has(:fix) { <p class="flag">"There's no Fix. Is that a slip?"</p> }
    <div class="muted">
      <p>{describe(recipe.agitation)}</p>
      <p>
        for index, step in recipe.baths.steps key index {
          if index > 0 { " · " }
          <span class="step">{describe_step(step)}</span>
        }
      </p>
    </div>
    <footer class="row">
      <button class="small" on.click={on.edit()}>"Edit"</button>
      <button class="small ghost" on.click={on.delete()}>"Delete"</button>
    </footer>
  </article>
}

fn describe(agitation: Agitation) -> Text {
  start = "Agitate for {agitation.first} s"
  if agitation.interval == 0 or agitation.burst == 0 { return "{start}, then let it stand" }
  "{start}, then {agitation.burst} s every {agitation.interval} s"
}

fn describe_step(step: Step) -> Text {
  time = step.time else return step.bath.title
  "{step.bath.title} {times.show(time)}"
}

view Curve(time_table: TimeTable) {
  live across = Axis {
    low: time_table.coldest().temperature,
    high: time_table.warmest().temperature,
  }

  live up = Axis { low: 0, high: time_table.rows.map(row => row.time).max() else 0 }
  live points = time_table.rows.map(row => (@across.x(row.temperature), @up.y(row.time)))

  <Plot label="Developing time against temperature">
    <SideLabel y={@up.y(@up.high)} text={times.show(@up.high)}/>
    <SideLabel y={@up.y(0)} text="0:00"/>
    <BottomLabel x={@across.x(@across.low)} text="{saved.scale.number(@across.low)}°"/>
    <BottomLabel x={@across.x(@across.high)} text="{saved.scale.number(@across.high)}°"/>
    <polyline points={@points.map(((x, y)) => "{x},{y}").join(" ")}/>
    for index, (x, y) in @points key index { <circle cx={x} cy={y} r="4.5"/> }
  </Plot>
}
