// How to play. Its numbers come from the rules, so it can't fall out of step with them.
import fields
import extra/data_table
import widgets/dialog
import widgets/shortcuts
import ../commands
import ../rules/pig { Pig, Scent }
import ../rules/situation { tether_minutes }
import ../rules/soil
import ../rules/wood { morning_minutes, spell_minutes }
import ../words
import ./legend { Legend }

pub view Guide(on.close) {
  <dialog.Dialog class="guide" aria-label="How to play" on.close={on.close()}>
    <h2 tabindex="-1" autofocus>"How to play"</h2>
    <p>
      "Three truffles are buried in the wood, and you have {morning_minutes} minutes to find them. "
      "Pick a square, and then sniff or dig there. Walking takes a minute for every two squares."
    </p>
    <Legend/>
    <h3>"Sniffing"</h3>
    <p>
      "A sniff covers the blue fan upwind of your pig. The wind shifts every {spell_minutes} minutes. "
      "She should be excited by a truffle in the bright part, curious at one in the dim part, and otherwise bored."
    </p>
    <h3>"The pigs"</h3>
    <p>
      "They’re good pigs, but none is perfect. Switch as you like until your first move begins or you head home. "
      "After that, the wood keeps its pig."
    </p>
    for pig in Pig.all {
      <p class="pig">
        <b>{pig.label}</b> " is {pig.nature}. A sniff takes {pig.sniff_minutes} minutes."
      </p>
      <Rates pig={pig}/>
    }
    <h3>"Digging"</h3>
    <p>
      "It takes {tether_minutes} minutes to tie her up, and then you dig for as long as you chose, or until "
      "you strike a truffle. Most lie shallow, and none lies below {soil.bottom} cm. You can deepen a hole later."
    </p>
    <h3>"The odds"</h3>
    <p>
      "The golden numbers give each square’s chance, from the trees and all that has happened. A speck is a "
      "small chance, but a real one. Hide the odds to hunt by instinct."
    </p>
    <h3>"Your rival"</h3>
    <p>
      "Afterward the Reverend hunts the same wood, with the same pig, and without seeing the truffles "
      "or your holes. The fuller basket wins. If they’re equal, it’s whoever had theirs sooner."
    </p>
    <div class="wide-only">
      <h3>"Keys"</h3>
      <p>"The arrow keys pick a square while the map has the focus."</p>
      <shortcuts.Sheet commands={commands.all}/>
    </div>
    <footer><button class="primary" on.click={on.close()}>"Back to the wood"</button></footer>
  </dialog.Dialog>
}

data RateRow { truffle: Text, bored: Text, curious: Text, excited: Text }
RateRow is fields.Fields

table whereabouts(scent: Scent) -> Str {
  :strong  => "Bright part"
  :faint   => "Dim part"
  :nothing => "None in the fan"
}

fn rate_row(pig: Pig, scent: Scent) -> RateRow {
  RateRow {
    truffle: whereabouts(scent),
    bored: words.percent(pig.chance_of(scent, :bored)),
    curious: words.percent(pig.chance_of(scent, :curious)),
    excited: words.percent(pig.chance_of(scent, :excited)),
  }
}

view Rates(pig: Pig) {
  live columns = [
    data_table.column("truffle", "Nearest truffle", sortable: false),
    data_table.column("bored", "Bored", sortable: false, numeric: true),
    data_table.column("curious", "Curious", sortable: false, numeric: true),
    data_table.column("excited", "Excited", sortable: false, numeric: true),
  ]
  live rows = Scent.all.reversed().map(scent => rate_row(pig, scent))
  live table = data_table.table(@rows, row => row.truffle, @columns)

  <data_table.Table table={@table} label="How {pig.label} reacts" cards={false}/>
}
