// The size of her tank, and the scale on her thermometer.
import ../rules/temperature { Scale }
import ../state/saved

pub view TankForm() {
  live tank = saved.room.setup.tank

  <div class="card fields">
    <label>
      "Tank size in ml"
      <input
        inputmode="numeric"
        value={@tank.volume}
        on.change={saved.change(room => room.setup.tank.volume = value)}
      />
    </label>
    <label>
      "Rolls it holds"
      <input
        inputmode="numeric"
        value={@tank.reels}
        on.change={saved.change(room => room.setup.tank.reels = value)}
      />
    </label>
    <label>
      "Thermometer"
      <select value={saved.scale} on.change={saved.change(room => room.setup.scale = value)}>
        for scale in Scale.all { <option value={scale.name}>{scale.symbol}</option> }
      </select>
    </label>
  </div>
}
