// The committee's scores, with a row for each option and a column for each priority.
import browser
import widgets/toasts
import ../desk
import ../rules/scores { BadScore, Option }
import ./cross_table { Cell, CrossTable, Line }

pub view ScoreGrid(names: List<Text>, options: List<Option>) {
  live lines = List.filled_by(options.size, at => Line {
    id: at,
    name: options[at].name,
    cells: options[at].scores.map(score => Cell { text: scores.write(score), style: :editable }),
  })

  <CrossTable
    label="Scores"
    corner="Option"
    headings={names}
    lines={@lines}
    cards={false}
    class="scores pin-first"
  >
    view name(option) { <b>{option}</b> }
    view editor(row, priority, shown) {
      option = options.get(row) else return
      heading = names.get(priority) else return
      <label>
        <span class="swatch tone-{priority}"></span>
        <span class="priority">{heading}</span>
        <ScoreField
          number={row * names.size + priority}
          across={names.size}
          down={options.size}
          option={option.name}
          priority={heading}
          shown={shown}
        />
      </label>
    }
  </CrossTable>
}

// It has the names, since another tab may move or remove either while the score is being typed.
data Draft { option: Text, priority: Text, text: Text }

// `number` counts in reading order, in a grid that's `across` fields wide and `down` high.
view ScoreField(number: Int, across: Int, down: Int, option: Text, priority: Text, shown: Text) {
  var draft: Draft? = none
  var field: HTMLInputElement? = none

  // Returns false if what was typed is refused.
  fn save() -> Bool {
    typed = @draft.take() else return true
    score = scores.read(typed.text) catch problem {
      toasts.show(
        "{explain(problem)} {typed.option}'s {typed.priority} is unchanged.",
        kind: :error,
      )
      return false
    }

    desk.change(it => {
      (row, column) = (it.option_names().find(typed.option), it.priorities.find(typed.priority))
      it.set_score(row else return, column else return, score)
    })

    true
  }

  // Whatever is typed next then takes the place of the score that's shown.
  action start_over() {
    restart if running

    @draft = none
    await next_draw()
    @field?.select()
  }

  fn move_by(steps: Int) {
    next = number + steps
    if save() and 0 <= next < across * down { Window.focus("score-{next}") } else { start_over() }
  }

  <input
    id="score-{number}"
    aria-label="{option}: {priority}"
    inputmode="decimal"
    enterkeyhint="next"
    autocomplete="off"
    value={@draft?.text else shown}
    on.mount={@field = element}
    on.focus={@field?.select()}
    on.input={@draft = Draft { ..@draft else Draft { option, priority, text: "" }, text: value }}
    on.blur={_ = save()}
    on.keydown.enter={move_by(1)}
    on.keydown.down.prevent={move_by(across)}
    on.keydown.up.prevent={move_by(-across)}
    on.keydown.escape={start_over()}
  />
}

fn explain(problem: BadScore) -> Text {
  match problem {
    :not_a_number => "A score has to be a number, such as 7 or 7.5."
    :out_of_range => "A score has to be from 0 to 10."
    :too_precise => "A score can have one decimal at most."
  }
}
