// How a link's answer compares with one here. Two answers about a pair either agree or contradict.
// Two that agree can still differ: one may have had a second look, and a level answer can be
// written either way round. So the link's may still be worth offering, or too stale to bring in.
import ./answers { Answer }

// They give the same two priorities the same tilt. The claims go by this, and the code doesn't.
pub spec fn agree(a: Answer, b: Answer) -> Bool {
  a.times == b.times
    and a.mentions(b.heavier)
    and a.mentions(b.lighter)
    and (a.heavier == b.heavier or b.times == 1)
}

pub spec fn has_tilt(answers: [Answer], given: Answer) -> Bool {
  any answer in answers { agree(answer, given) }
}

// This decides what's listed as a change, which the chair has to tick by hand.
pub fn contradicts(sent: Answer, here: Answer) -> Bool {
  claim result == (here.is_about(sent.pair()) and not agree(sent, here))

  pair = sent.pair()
  here.is_about(pair) and sent.tilt(pair) != here.tilt(pair)
}

// This decides whether a member is offered at all. It asks for more than agreeing: the link's
// answer brings no second look, and is written the same way round.
pub fn adds_nothing(sent: Answer, here: Answer) -> Bool {
  claim result
    == (agree(sent, here)
      and sent.heavier == here.heavier
      and (here.is_confirmed or not sent.is_confirmed))

  sent == here or sent == here.unconfirmed()
}

// This decides which of the two is kept. The link's is, unless it would take back a second look.
pub fn is_stale(sent: Answer, here: Answer) -> Bool {
  claim result == (agree(sent, here) and here.is_confirmed and not sent.is_confirmed)

  here.is_confirmed
    and not sent.is_confirmed
    and here.is_about(sent.pair())
    and not contradicts(sent, here)
}
