// A second look at an answer only settles the circles that were there at the time. In this file,
// `seen` lists the circles that the member has had in front of them.
import ./answers { Answer, Count }
import ./circles { Circle }

// Nobody is taken to have stood by a circle that they've never seen.
pub spec fn are_open_to_question(count: Count, answers: [Answer], seen: [Circle]) -> Bool {
  every answer in answers {
    not (answer.is_confirmed and is_in_new_circle(answer, count, answers, seen))
  }
}

// The answer is among these, and has only lost its second look if it's in a new circle.
pub spec fn is_kept(answer: Answer, count: Count, answers: [Answer], seen: [Circle]) -> Bool {
  answers.has(
    if is_in_new_circle(answer, count, answers, seen) { answer.unconfirmed() } else { answer }
  )
}

pub spec fn comes_from(answer: Answer, sources: [Answer]) -> Bool {
  any source in sources { answer == source or answer == source.unconfirmed() }
}

spec fn is_in_new_circle(answer: Answer, count: Count, answers: [Answer], seen: [Circle]) -> Bool {
  any circle in circles.find(count, answers) { circle.has(answer) and not seen.has(circle) }
}

pub fn reopened(count: Count, answers: [Answer], seen: [Circle]) -> List<Answer> {
  claim circles.have_same_tilts(answers, result)
  claim are_open_to_question(count, result, seen)
  claim every given in answers { is_kept(given, count, result, seen) }
  claim every kept in result { comes_from(kept, answers) }

  unseen = circles.find(count, answers).filter(circle => not seen.has(circle))
  made = answers.map(answer => {
    if unseen.any(circle => circle.has(answer)) { answer.unconfirmed() } else { answer }
  })

  proof circles.follow_from_tilts(count, made, answers)
  made
}
