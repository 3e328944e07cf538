// Warnings of a bottle that's spent, or too small for the tank.
import icons { Icon }
import ../rules/run { Run }
import ../state/saved

// These warn her and don't stop her, since she knows her chemicals best.
pub view BottleWarnings(run: Run) {
  live plan = run.plan

  // A bottle that has been poured already has this run's rolls.
  for bath in @plan.recipe.baths.chemicals().filter(bath => run.awaits(bath)) {
    source = @plan.source(bath) else continue
    bottle = saved.room.shelf.bottles[source.bottle]
    total = saved.room.rolls_used(source.bottle) + @plan.rolls
    if total > bottle.capacity {
      <Warning text="This would be roll {total} for {source.label}, which lasts for {bottle.capacity}."/>
    }
    if bottle.volume < @plan.volume {
      <Warning text="{source.label} holds {bottle.volume} ml, and your tank needs {@plan.volume} ml."/>
    }
  }
}

view Warning(text: Str) {
  <p class="flag" role="alert"><Icon name={icons.flask_conical}/>{text}</p>
}
