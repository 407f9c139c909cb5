// The committee's scores, with a row for each option and a column for each priority.
import browser
import fields
import extra/data_table
import widgets/toasts
import ../desk
import ../rules/scores { BadScore, Option }
import ./paper_table { Cell, PaperRow, PaperTable }

data Line { at: Size, option: Text, shown: List<Text> }
Line is fields.Fields

pub view ScoreGrid(names: List<Text>, options: List<Option>) {
  live lines = List.filled_by(options.size, at => Line {
    at,
    option: options[at].name,
    shown: options[at].scores.map(score => scores.write(score)),
  })

  // A priority's column is named by its place in the list.
  live columns = [data_table.column("option", "Option", sortable: false, cell_class: "wrap")]
    + List.filled_by(names.size, at => {
      data_table.column("{at}", names[at], numeric: true, has_data: false)
    })

  live table = data_table.table(@lines, line => "{line.at}", @columns)

  <data_table.Table
    table={@table}
    label="Scores"
    cards={false}
    class="scores pin-first screen-only"
  >
    view cell(line, field) {
      if field.to_int() is some(priority) {
        (some(name), some(shown)) = (names.get(priority), line.shown.get(priority)) else return
        <label>
          <span class="swatch tone-{priority}"></span>
          <span class="priority">{name}</span>
          <ScoreField
            place={line.at * names.size + priority}
            across={names.size}
            down={options.size}
            option={line.option}
            priority={name}
            shown={shown}
          />
        </label>
      } else {
        <b>{line.option}</b>
      }
    }
  </data_table.Table>
  <PaperTable corner="Option" headings={names} rows={@lines.map(line => on_paper(line))}/>
}

fn on_paper(line: Line) -> PaperRow {
  PaperRow { name: line.option, cells: line.shown.map(text => Cell { text }) }
}

// It has the names, since another tab may move or remove either while the score is being typed.
data Draft { option: Text, priority: Text, text: Text }

// `place` counts in reading order, in a grid that's `across` fields wide and `down` high.
view ScoreField(place: Int, across: Int, down: Int, option: Text, priority: Text, shown: Text) {
  var draft: Draft? = none
  var field: HTMLInputElement? = none

  // Returns false if what was typed is refused.
  fn save() -> Bool {
    typed = @draft.take() else return true
    score = scores.read(typed.text) catch problem {
      toasts.show(
        "{explain(problem)} {typed.option}'s {typed.priority} is unchanged.",
        kind: :error,
      )
      return false
    }

    desk.change(it => {
      (row, column) = (it.option_names().find(typed.option), it.priorities.find(typed.priority))
      it.set_score(row else return, column else return, score)
    })

    true
  }

  // Whatever is typed next then takes the place of the score that's shown.
  action start_over() {
    restart if running

    @draft = none
    await next_draw()
    @field?.select()
  }

  fn move_by(steps: Int) {
    next = place + steps
    if save() and 0 <= next < across * down { Window.focus("score-{next}") } else { start_over() }
  }

  <input
    id="score-{place}"
    aria-label="{option}: {priority}"
    inputmode="decimal"
    enterkeyhint="next"
    autocomplete="off"
    value={@draft?.text else shown}
    on.mount={@field = element}
    on.focus={@field?.select()}
    on.input={@draft = Draft { ..@draft else Draft { option, priority, text: "" }, text: value }}
    on.blur={_ = save()}
    on.keydown.enter={move_by(1)}
    on.keydown.down.prevent={move_by(across)}
    on.keydown.up.prevent={move_by(-across)}
    on.keydown.escape={start_over()}
  />
}

fn explain(problem: BadScore) -> Text {
  match problem {
    :not_a_number => "A score has to be a number, such as 7 or 7.5."
    :out_of_range => "A score has to be from 0 to 10."
    :too_precise => "A score can have one decimal at most."
  }
}
