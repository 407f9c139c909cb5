// A member's answers, with the most doubtful first.
import fields
import icons { Icon }
import extra/data_table
import ../rules/answers { Answer }
import ../rules/doubts { Doubt }
import ../rules/wording

data Line { said: Text, suggested: Text, verdict: Text, answer: Answer, is_circular: Bool }
Line is fields.Fields

fn line_for(names: [Text], answer: Answer, doubt: Doubt?) -> Line {
  Line {
    said: wording.said(names, answer),
    suggested: doubt.map(found => wording.compare(names, answer, found.implied)) else "",
    verdict: doubt.map(verdict) else "",
    answer,
    is_circular: (doubt?.circle_count else 0) > 0,
  }
}

fn verdict(doubt: Doubt) -> Text {
  if doubt.circle_count == 0 { return "Off by {wording.factor(doubt.gap)}" }
  "In {doubt.circle_count.with_noun("circle", "circles")}"
}

pub view AnswerTable(
  names: List<Text>,
  answers: List<Answer>,
  doubted: List<Doubt>,
  on.revisit: Answer,
  on.forget: Answer,
) {
  live undoubted = answers.filter(answer => not doubted.any(doubt => doubt.answer == answer))
  live lines = doubted.map(doubt => line_for(names, doubt.answer, doubt))
    + @undoubted.map(answer => line_for(names, answer, none))
  live columns = [
    data_table.column("said", "You said", sortable: false, cell_class: "wrap"),
    data_table.column("verdict", "Conflict", sortable: false),
    data_table.actions_column("Change or forget", width: 104),
  ]
  live table = data_table.table(
    @lines,
    line => "{line.answer.heavier} {line.answer.lighter}",
    @columns,
    is_paged: false,
  )

  <data_table.Table table={@table} label="Your answers" cards={false} style.max-height="36rem">
    view cell(line, field) {
      match field {
        "said" => {
          <div class="said">{line.said}</div>
          if not line.suggested.is_empty() {
            <small class="muted">"The rest suggest {line.suggested}"</small>
          }
        }
        "verdict" => if not line.verdict.is_empty() {
          <span class="badge" class.danger={line.is_circular} class.warning={not line.is_circular}>
            {line.verdict}
          </span>
        }
        else => {
          <button
            class="ghost icon"
            aria-label="Change: {line.said}"
            data-tip="Change"
            on.click={on.revisit(line.answer)}
          >
            <Icon name={icons.pencil}/>
          </button>
          <button
            class="ghost icon"
            aria-label="Forget: {line.said}"
            data-tip="Forget"
            on.click={if event.click_count <= 1 { on.forget(line.answer) }}
          >
            <Icon name={icons.x}/>
          </button>
        }
      }
    }
  </data_table.Table>
}
