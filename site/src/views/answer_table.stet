// A member's answers, with the most doubtful first.
import fields
import icons { Icon }
import extra/data_table
import ../rules/answers { Answer }
import ../rules/doubts { Doubt }
import ../rules/wording

data Line { said: Text, answer: Answer, doubt: Doubt? }
Line is fields.Fields

fn lines_for(names: [Text], answers: [Answer], doubted: [Doubt]) -> List<Line> {
  ranked =
    answers.sorted_by(answer => doubted.find_where(it => it.answer == answer) else doubted.size)
  ranked.map(answer => Line {
    said: wording.said(names, answer),
    answer,
    doubt: doubted.first_where(it => it.answer == answer),
  })
}

pub view AnswerTable(
  names: List<Text>,
  answers: List<Answer>,
  doubted: List<Doubt>,
  on.revisit: Answer,
  on.forget: Answer,
) {
  live lines = lines_for(names, answers, doubted)
  live columns = [
    data_table.column("said", "You said", sortable: false, cell_class: "wrap"),
    data_table.actions_column("Change or forget", width: 92),
  ]
  live table =
    data_table.table(@lines, line => "{line.answer.heavier} {line.answer.lighter}", @columns)

  <section class="card screen">
    <h2>"Your answers"</h2>
    <data_table.Table table={@table} label="Your answers" cards={false}>
      view cell(line, field) {
        if field == "said" {
          <div class="said">{line.said}</div>
          if line.doubt is some(doubt) { <Conflict names={names} doubt={doubt}/> }
        } else {
          <button
            class="ghost icon"
            aria-label="Change: {line.said}"
            data-tip="Change"
            on.click={on.revisit(line.answer)}
          >
            <Icon name={icons.pencil}/>
          </button>
          <button
            class="ghost icon"
            aria-label="Forget: {line.said}"
            data-tip="Forget"
            on.click={on.forget(line.answer)}
          >
            <Icon name={icons.x}/>
          </button>
        }
      }
    </data_table.Table>
    if @table.page_count > 1 { <data_table.Footer table={@table}/> }
  </section>
}

view Conflict(names: List<Text>, doubt: Doubt) {
  if doubt.circle_count > 0 {
    <span class="badge danger">"In {doubt.circle_count.with_noun("circle", "circles")}"</span>
  } else {
    <span class="badge warning">"Off by {wording.factor(doubt.gap)}"</span>
  }
  " "
  <small class="muted">
    "The rest suggest {wording.compare(names, doubt.answer, doubt.implied)}"
  </small>
}
