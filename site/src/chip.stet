// A sighting's button in the diary, with a small map of it.
import icons { Icon }
import ./judge { Standing }
import ./paint/outline { outline }
import ./sighting { Sighting }
import ./wording

pub view Chip(sighting: Sighting, index: Size, standing: Standing, ...button) {
  <button
    class="plain sighting {standing.name}"
    aria-label="{wording.name_of(sighting, index)} on day {sighting.day}"
    aria-description={verdict(standing)}
    ...
  >
    <svg class="map" viewBox="0 0 1 1" aria-hidden="true">
      <polygon points={outline(sighting).map(spot => "{spot.x},{1.0 - spot.y}").join(" ")}/>
    </svg>
    <span class="witness">{wording.witness(index)}</span>
    match standing {
      :agrees => <span class="verdict"><Icon name={icons.check}/></span>
      :clashes => <span class="verdict">"!"</span>
      :open => {}
    }
  </button>
}

table verdict(standing: Standing) -> Str? {
  :open    => none
  :agrees  => "Agrees with your diary"
  :clashes => "Clashes with your diary"
}
