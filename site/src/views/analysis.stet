// The figures that tell skill from luck, and the rival's opinion of each move.
import fields
import extra/data_table
import ../rules/clue { Layout }
import ../rules/review { Opinion, Record, Review }
import ../words
import ./notebook { OutcomeLabel }

pub view Figures(review: Review) {
  live chances = review.player.sum_of_chances()
  live chances_in_words = words.sum_in_a_sentence(@chances)
  live found = review.player.end.found.size
  live missed = review.slip_count(:missed_scent)
  live false_alarms = review.slip_count(:false_alarm)

  <dl class="figures">
    if review.instinct() is some(instinct) {
      <div class="instinct">
        <dt>"Your instinct"</dt>
        <dd class="figure">"{instinct} out of 100"</dd>
        <dd>
          "That’s how he rates your average move against his own choice, knowing only what you knew."
        </dd>
      </div>
    }
    <div class="luck">
      <dt>"Your luck"</dt>
      <dd class="figure">{words.luck(F64(@found) - @chances)}</dd>
      <dd>
        "Your digs’ chances add up to {@chances_in_words}, "
        "and you found {@found.with_noun("truffle", "truffles")}."
      </dd>
    </div>
    <div class="nose">
      <dt>"Your pig, {review.player.end.pig.label}"</dt>
      <dd class="figure">
        "{(@missed + @false_alarms).with_noun("slip", "slips")} in "
        {review.player.sniff_count().with_noun("sniff", "sniffs")}
      </dd>
      <dd>
        "She missed {@missed.with_noun("real scent", "real scents")}, "
        "and raised {@false_alarms.with_noun("false alarm", "false alarms")}."
      </dd>
    </div>
  </dl>
}

data Totals {
  hunter: Text,
  found: Int,
  chances: Text,
  sniffs: Int,
  empty_digs: Int,
  walking: Int,
  used: Int,
}

Totals is fields.Fields

fn totals(hunter: Str, record: Record) -> Totals {
  Totals {
    hunter,
    found: record.end.found.size,
    chances: words.sum_of_chances(record.sum_of_chances()),
    sniffs: record.sniff_count(),
    empty_digs: record.empty_dig_count(),
    walking: record.walking_minutes(),
    used: record.end.minute,
  }
}

pub view Comparison(review: Review) {
  live rows: List<Totals> = [totals("You", review.player), totals("The Reverend", review.rival)]
  live columns = [
    ("hunter", "Hunter"),
    ("found", "Truffles"),
    ("chances", "Sum of chances"),
    ("sniffs", "Sniffs"),
    ("empty_digs", "Empty digs"),
    ("walking", "Minutes walking"),
    ("used", "Minutes in all"),
  ].map(
    ((field, label)) => data_table.column(field, label, sortable: false, numeric: field != "hunter")
  )
  live table = data_table.table(@rows, row => row.hunter, @columns)

  <section class="comparison">
    <h3>"Side by side"</h3>
    <data_table.Table table={@table} label="Side by side"/>
  </section>
}

// The "Result" column is drawn from the move with this number, and ends with the note of any slip.
data MoveRow { number: Int, time: Text, move: Text, slip_note: Text, advice: Text, rating: Int }
MoveRow is fields.Fields

fn move_row(number: Int, opinion: Opinion, truffles: Layout) -> MoveRow {
  turn = opinion.turn
  MoveRow {
    number,
    time: words.clock_time(turn.before.minute),
    move: words.move_with_odds(turn.before, turn.move),
    slip_note: match review.slip_in(turn, truffles) {
      some(:missed_scent) => "(she missed a scent)"
      some(:false_alarm) => "(a false alarm)"
      none => ""
    },
    advice: if opinion.advice == turn.move {
      "The same"
    } else {
      words.move_with_odds(turn.before, opinion.advice)
    },
    rating: opinion.rating,
  }
}

fn move_rows(review: Review) -> List<MoveRow> {
  List.filled_by(
    review.opinions.size,
    number => move_row(number, review.opinions[number], review.truffles),
  )
}

pub view Opinions(review: Review) {
  live rows = move_rows(review)
  live columns = [
    data_table.column("time", "Time"),
    data_table.column("move", "Your move", sortable: false),
    data_table.column("result", "Result", has_data: false),
    data_table.column("advice", "In your boots, he’d", sortable: false),
    data_table.column("rating", "His rating", numeric: true),
  ]

  // Every move takes at least two minutes, so one page holds them all.
  var query = data_table.Query { page_size: 60 }
  live table = data_table.table(@rows, row => row.time, @columns, @query, on.query: @query = value)

  <section class="opinions">
    <h3>"Move by move"</h3>
    <data_table.Table table={@table} label="Move by move" empty="You made no moves.">
      view cell(row, field) {
        match field {
          "result" => <span>
            if review.opinions.get(row.number) is some(opinion) {
              <OutcomeLabel turn={opinion.turn}/>
            }
            " {row.slip_note}"
          </span>
          "rating" => <span class="rating">
            <meter aria-hidden="true" max="100" value={row.rating}></meter>"{row.rating}"
          </span>
          else => "{@table.cell_text(row, field)}"
        }
      }
    </data_table.Table>
  </section>
}
