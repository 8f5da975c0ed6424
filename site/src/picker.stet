// The spot that's picked on the map.
import ./rules/map_spot { MapSpot }

pub var picked = MapSpot {}

// Only this file can tie a field to the spot. A tied field goes back to what it held if the text
// turns out to be refused, so typing 180 doesn't leave 18.
pub view SpotFields() {
  <div class="pair">
    <label>
      <span>"Tilt " <small>"from B"</small></span>
      <input type="number" aria-label="Tilt" min="1" max="179" value={edit @picked.tilt}/>
    </label>
    <label>
      <span>"Bearing " <small>"around B"</small></span>
      <input type="number" aria-label="Bearing" min="0" max="359" value={edit @picked.bearing}/>
    </label>
  </div>
}
