// The choice of a pig, and then the one that was taken. Beside the map both are the same height, so
// that the buttons below don't shift under the pointer as the first move begins.
import browser
import ../game
import ../paint/animal
import ../paint/pen { Pen }
import ../rules/pig { Pig }
import ../words
import ./thumbnail { Thumbnail }

pub view Sty() {
  <div class="sty">
    if game.is_pig_fixed { <Taken key={game.pig.name} pig={game.pig}/> } else { <Choice/> }
  </div>
}

view Choice() {
  <fieldset>
    <legend>"Choose your pig, or just start"</legend>
    for pig in Pig.all {
      <label class="pig" class.chosen={pig == game.pig}>
        <input
          type="radio"
          name="pig"
          aria-label={pig.label}
          aria-describedby="about-{pig.name}"
          checked={pig == game.pig}
          on.change={game.choose_pig(pig)}
        />
        <span class="name">
          <span class="portrait"><Thumbnail on.ready={paint_portrait(value, pig)}/></span>
          <b>{pig.label}</b>
        </span>
        <small id="about-{pig.name}">
          <span>"Sniffs in {pig.sniff_minutes} min "</span>
          <span>"Wrong {words.error_range(pig)}"</span>
        </small>
      </label>
    }
  </fieldset>
}

view Taken(pig: Pig) {
  <div class="taken">
    <Thumbnail on.ready={paint_portrait(value, pig)}/>
    <p>
      <span>"You’re hunting with " <b>{pig.label}</b> ", {pig.nature}."</span>
      <small>
        "She sniffs in {pig.sniff_minutes} min, and is wrong {words.error_range(pig)} of the time."
      </small>
    </p>
  </div>
}

fn paint_portrait(pen: Pen, pig: Pig) {
  pen.translate(-2, 20)
  pen.scale(1.15, 1.15)
  animal.paint(pen, pig, :standing, 0.0)
}
