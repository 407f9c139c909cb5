// What one member's answers come to: their weights, and their circles.
import ../rules/answers { Answer }
import ../rules/circles { Circle }
import ../rules/islands
import ../rules/labels
import ../rules/rounding { heaviest_first, percentages }
import ../rules/weights { Weights }
import ../rules/wording
import ./ring { Arrow, Ring }

pub view OwnWeights(names: List<Text>, answers: List<Answer>) {
  <section class="card stack">
    <h2>"Your weights"</h2>
    if weights.derive(names.size, answers) is some(found) {
      <WeightBars names={names} found={found}/>
    } else {
      needed = islands.links_needed(names.size, answers)
      <p class="muted unconnected">
        "No weights yet. It takes {needed.with_noun("more answer", "more answers")} "
        "to connect every priority to the rest."
      </p>
    }
  </section>
}

pub view WeightBars(names: List<Text>, found: Weights) {
  shown = percentages(found)
  longest = shown.max() else 100

  <ol class="bars">
    for priority in heaviest_first(found) {
      <li class="tone-{priority}">
        <span style.--ems="{labels.least_room(names[priority])}">{names[priority]}</span>
        <div class="bar" style.width="{100 * shown[priority] / longest}%"></div>
        <b>"{shown[priority]}%"</b>
      </li>
    }
  </ol>
  <small class="muted ratios">
    if found.is_exact {
      terms = found.lowest_terms()
      ordered = heaviest_first(found).map(priority => "{terms[priority]}")
      "Exactly {ordered.join(" : ")} before rounding."
    } else {
      "The answers don't all agree exactly, so these are a compromise."
    }
  </small>
}

pub view AnswerMap(names: List<Text>, answers: List<Answer>, children: view()) {
  found = circles.find(names.size, answers)
  corners: List<Size> = List.filled_by(names.size, at => at)
  arrows =
    answers.map(answer => Arrow { answer, is_circular: found.any(circle => circle.has(answer)) })

  <section class="card stack map">
    <header class="heading">
      <h2>"Your map"</h2>
      <span class="badge" class.danger={not found.is_empty()} role="status">
        if found.is_empty() { "No circles" } else { {found.size.with_noun("circle", "circles")} }
      </span>
    </header>
    <Ring names={names} corners={corners} arrows={arrows} label="A map of your answers"/>
    <small class="muted">
      "Each answer draws an arrow to the priority that matters less."
      if not found.is_empty() {
        " The red ones go round in a circle, so they can't all be right."
      }
    </small>
    children()
  </section>
}

pub view OwnCircles(names: List<Text>, answers: List<Answer>) {
  found = circles.find(names.size, answers)

  if found.is_empty() { return }

  <section class="card stack">
    <h2>"Going round in circles"</h2>
    <CircleList names={names} answers={answers} found={found}/>
  </section>
}

pub view CircleList(names: List<Text>, answers: List<Answer>, found: List<Circle>) {
  <ul class="circles">
    for at, circle in found key at {
      arrows = answers
        .filter(answer => circle.has(answer))
        .map(answer => Arrow { answer, is_circular: true })
      <li>
        <Ring names={names} corners={circle.corners()} arrows={arrows} label="Circle {at + 1}"/>
        <p>{wording.circle(names, circle, answers)}</p>
      </li>
    }
  </ul>
}
