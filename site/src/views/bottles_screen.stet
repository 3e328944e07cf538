// The shelf, and how worn each bottle is.
import widgets/dialog
import ../rules/bath { chemicals }
import ../rules/shelf { BottleId, Handover }
import ../state/saved
import ./bottle_form { BottleForm }

pub view BottlesScreen() {
  var is_adding = false
  live ids = chemicals.flat_map(bath => saved.room.shelf.bottles_of(bath))

  <div class="screen">
    <header>
      <hgroup>
        <h2>"On the shelf"</h2>
        <p>"A roll counts against a bottle the moment you pour from it."</p>
      </hgroup>
      <button class="primary" on.click={@is_adding = true}>"Add a bottle"</button>
    </header>
    if @ids.is_empty() {
      <p class="empty">"There are no bottles, so every bath is mixed for one use."</p>
    }
    <div class="cards" tabindex="-1">
      for id in @ids { <BottleCard id={id}/> }
    </div>
    if @is_adding { <BottleForm id={none} on.close={@is_adding = false}/> }
  </div>
}

view BottleCard(id: BottleId) {
  var is_editing = false
  live bottle = saved.room.shelf.bottles[id]
  live used = saved.room.rolls_used(id)
  live wear = saved.room.wear_of(id)
  live is_in_use = saved.room.is_in_use(id)

  <article class="card bottle {@bottle.bath.name}">
    <BottlePicture rolls_left={max(@bottle.capacity - @used, 0)} capacity={@bottle.capacity}/>
    <div class="facts">
      <h3>{@bottle.label()}</h3>
      <small>"{@bottle.volume} ml of {@bottle.bath.liquid}"</small>
      <p class="used">"{@used} of {@bottle.capacity.with_noun("roll", "rolls")} used"</p>
      <p class="wear">
        if @wear == 0 { "No extra time" } else { "Next time +{@wear}%" }
      </p>
      if @used >= @bottle.capacity { <span class="badge danger">"Spent"</span> }
      if @is_in_use { <span class="badge">"In use"</span> }
    </div>
    <footer class="row">
      <button class="small" disabled={@is_in_use} on.click={ask_to_retire(id, true)}>
        "Mix fresh"
      </button>
      <button class="small ghost" on.click={@is_editing = true}>"Edit"</button>
      <button class="small ghost" disabled={@is_in_use} on.click={ask_to_retire(id, false)}>
        "Retire"
      </button>
    </footer>
    if @is_editing { <BottleForm id={id} on.close={@is_editing = false}/> }
  </article>
}

// If another tab changes what would become of the bath while she's being asked, she's asked again.
action ask_to_retire(id: BottleId, mixes_fresh: Bool) {
  skip if running

  bottle = saved.room.shelf.bottles[id]
  label = bottle.label()
  question = if mixes_fresh { "Replace {label} with a fresh batch?" } else { "Retire {label}?" }
  warning = "This bottle leaves the shelf for good. Its rolls stay in the log."
  accept = if mixes_fresh { "Replace it" } else { "Retire it" }
  while saved.room.shelf.bottles_of(bottle.bath).has(id) and not saved.room.is_in_use(id) {
    told = saved.room.shelf.handover(id, mixes_fresh)
    detail = if told is some(handover) { "{warning} {describe(handover)}" } else { warning }
    if not await dialog.confirm(question, detail: detail, accept: accept) { return }
    saved.change(room => room.retire_bottle(id, mixes_fresh, told))
  }
}

fn describe(handover: Handover) -> Text {
  match handover.successor {
    some(id) => "{handover.bath.title} will use {saved.room.shelf.bottles[id].label()}."
    none => "{handover.bath.title} will be mixed for one use until you choose a bottle."
  }
}

// The level shows the life that's left in the bottle, and not its volume.
view BottlePicture(rolls_left: Int, capacity: Int) {
  live level = 100 * rolls_left / capacity

  <svg viewBox="0 0 80 160" role="img" aria-label="{rolls_left.with_noun("roll", "rolls")} left">
    <path
      class="glass"
      d="M29 16v10C29 38 3 34 3 54v94q0 10 10 10h54q10 0 10-10V54C77 34 51 38 51 26V16z"
    />
    <rect class="liquid" x="8" y={153 - @level} width="64" height={@level} rx="6"/>
    <rect class="cap" x="25" y="1" width="30" height="16" rx="3"/>
    <rect class="sticker" x="19" y="82" width="42" height="42" rx="3"/>
    <text x="40" y="104" font-size="18" font-weight="700">{rolls_left}</text>
    <text x="40" y="117" font-size="10">"left"</text>
  </svg>
}
