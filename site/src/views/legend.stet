// The key to the map, painted by the same code as the map itself.
import ../paint/ground
import ../paint/trees
import ../rules/soil { Soil }
import ../rules/wood { Species }
import ./thumbnail { Thumbnail }

table promise(species: Species) -> Str {
  :oak   => "best"
  :hazel => "good"
  :birch => "slight"
  :pine  => "no help"
}

pub view Legend() {
  <div class="legend">
    <p>"Truffles favor the ground near some trees."</p>
    <ul class="trees">
      for species in Species.all {
        <li>
          <Thumbnail on.ready={trees.paint(value, species)}/>
          <span>{species.label}<small>{promise(species)}</small></span>
        </li>
      }
    </ul>
    <p>"The soil sets how long it takes to dig to the bottom."</p>
    <ul class="soils">
      for kind in Soil.all {
        <li>
          <Thumbnail on.ready={ground.paint_sample(value, kind)}/>
          <span>{kind.label}<small>"{kind.minutes_between(0, soil.bottom)} min"</small></span>
        </li>
      }
    </ul>
  </div>
}
