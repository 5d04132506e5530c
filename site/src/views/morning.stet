// The strip above the map, with the clock, the wind's forecast and the basket.
import icons { Icon }
import ../rules/clue { truffle_count }
import ../rules/situation { Situation }
import ../rules/wind { Wind }
import ../rules/wood { morning_minutes, spell_minutes }
import ../words

pub view MorningBar(now: Situation) {
  <div class="morning">
    <div class="clock">
      <b>{words.clock_time(now.minute)}</b>
      <small>"{now.minutes_left()} min left"</small>
    </div>
    <div class="forecast">
      <ol aria-label="Wind forecast">
        for spell, wind in now.wood.winds key spell {
          <li aria-current={if spell == wood.spell_at(now.minute) { "time" }}>
            <WindArrow wind={wind}/>
            <span>
              <small>"{words.clock_time(spell * spell_minutes)} "</small>
              <span class="wind-name">"{wind.label} wind"</span>
            </span>
          </li>
        }
      </ol>
      <progress aria-label="Minutes used" max={morning_minutes} value={now.minute}></progress>
    </div>
    <Basket count={now.found.size}/>
  </div>
}

// The arrow points the way that the wind blows.
view WindArrow(wind: Wind) {
  <span class="arrow" style.rotate="{45 * Int(wind)}deg"><Icon name={icons.arrow_down}/></span>
}

pub view Basket(count: Int) {
  <div class="basket" role="img" aria-label="{count} of {truffle_count} truffles">
    for place in 0..truffle_count { <i class.full={place < count}></i> }
  </div>
}
