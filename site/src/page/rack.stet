// The row of shells to choose from.
import ./studio
import ./thumbnail { Thumbnail }

pub view Rack() {
  <div class="rack" role="group" aria-label="Shells">
    for slot, design in studio.work.rack key slot {
      <button
        class="plain"
        aria-pressed={slot == studio.slot}
        on.click={studio.take_from_rack(slot)}
      >
        <Thumbnail packing={design.shell}/>
        <span>{design.name}</span>
      </button>
    }
  </div>
}
