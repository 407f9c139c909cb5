// Adds a link's answers to the decision here, as the chair has matched and ticked them.
import ./answers { Answer, Count, are_within }
import ./circles
import ./decision { Decision, Member, has_no_repeats }
import ./matching { Matches, has_a_pair, positions_in }
import ./naming { is_same_name }
import ./offers { Offer, Ticks, is_listed }
import ./repeats { contradicts, has_tilt, is_stale }
import ./second_looks { are_open_to_question, comes_from, is_kept, reopened }

// Brings in the answers of the members who are ticked.
pub fn add(edit mine: Decision, theirs: Decision, matches: Matches, ticks: Ticks) {
  claim never panics
  claim terminates
  claim mine.title == old mine.title and mine.priorities == old mine.priorities
  claim mine.options == old mine.options
  claim has_a_pair(positions_in(old mine, theirs, matches)) or mine == old mine
  claim changes_only_by_hand(old mine, mine, ticks)
  claim joins_only_by_hand(old mine, mine, ticks)
  claim adds_only_the_ticked(old mine, mine, offers.find(old mine, theirs, matches), ticks)
  claim if has_a_pair(positions_in(old mine, theirs, matches)) {
    every offer in offers.find(old mine, theirs, matches) {
      if offer.is_ticked(ticks) { has_arrived(offer.member, mine) }
    }
  }

  if not has_a_pair(positions_in(mine, theirs, matches)) { return }
  found = offers.find(mine, theirs, matches)
  for offer in found {
    invariant changes_only_by_hand(old mine, mine, ticks)
    invariant joins_only_by_hand(old mine, mine, ticks)
    invariant adds_only_the_ticked(old mine, mine, found, ticks)

    if not offer.is_ticked(ticks) { continue }

    // Whatever this offer contradicts was on show when the chair ticked it.
    prove every held in old mine.members {
      every given in held.answers {
        every sent in offer.member.answers {
          if is_same_name(held.name, offer.member.name) and contradicts(sent, given) {
            is_given_up(held.name, given, ticks)
          }
        }
      }
    }

    bring_in(edit mine, offer.member)
  }
}

// Every answer is tilted as it was, unless the chair ticked its member with that change on show.
spec fn changes_only_by_hand(was: Decision, now: Decision, ticks: Ticks) -> Bool {
  now.members.size >= was.members.size and every seat, member in was.members {
    now.members[seat].name == member.name and every given in member.answers {
      has_tilt(now.members[seat].answers, given) or is_given_up(member.name, given, ticks)
    }
  }
}

// Nobody gets a say unless the chair ticked their box herself, knowing that it would add them.
spec fn joins_only_by_hand(was: Decision, now: Decision, ticks: Ticks) -> Bool {
  every seat, member in now.members {
    seat < was.members.size or ticks.get(member.name) is some(:ticked(_, true))
  }
}

spec fn is_given_up(member: Str, given: Answer, ticks: Ticks) -> Bool {
  any name, tick in ticks {
    is_same_name(name, member)
      and tick is :ticked(shown, _)
      and any change in shown { change.here == given }
  }
}

spec fn adds_only_the_ticked(was: Decision, now: Decision, offered: [Offer], ticks: Ticks) -> Bool {
  every seat, member in now.members {
    every kept in member.answers {
      was_here(kept, seat, was) or any offer in offered {
        offer.is_ticked(ticks) and is_from(offer.member, member.name, kept)
      }
    }
  }
}

spec fn was_here(answer: Answer, seat: Int, was: Decision) -> Bool {
  seat < was.members.size and has_tilt(was.members[seat].answers, answer)
}

spec fn is_from(sent: Member, name: Str, answer: Answer) -> Bool {
  (name == sent.name or is_same_name(name, sent.name)) and has_tilt(sent.answers, answer)
}

spec fn has_arrived(sent: Member, mine: Decision) -> Bool {
  any held in mine.members {
    (held.name == sent.name or is_same_name(held.name, sent.name))
      and every given in sent.answers { has_tilt(held.answers, given) }
  }
}

fn bring_in(edit mine: Decision, member: Member) {
  proved require are_within(mine.priorities.size, member.answers) and has_no_repeats(member.answers)
  claim mine.title == old mine.title and mine.priorities == old mine.priorities
  claim mine.options == old mine.options
  claim has_arrived(member, mine)
  claim mine.members.size >= old mine.members.size
  claim every seat, now in mine.members {
    seat < old mine.members.size
      or (now.name == member.name and not is_listed(member.name, old mine))
  }

  claim every seat, was in old mine.members {
    mine.members[seat].name == was.name
      and (is_same_name(was.name, member.name) or mine.members[seat] == was)
  }

  claim every seat, was in old mine.members {
    every given in was.answers {
      has_tilt(mine.members[seat].answers, given)
        or any sent in member.answers { contradicts(sent, given) }
    }
  }

  claim every seat, now in mine.members {
    every kept in now.answers {
      was_here(kept, seat, old mine) or is_from(member, now.name, kept)
    }
  }

  claim mine.answers_of(member.name)
    == merged(mine.priorities.size, old mine.answers_of(member.name), member.answers)

  held = mine.answers_of(member.name)
  mine.set_answers_of(member.name, merged(mine.priorities.size, held, member.answers))
}

// One member's answers here, with those from a link in place of any about the same pairs.
fn merged(count: Count, held: [Answer], sent: [Answer]) -> List<Answer> {
  proved require are_within(count, held) and has_no_repeats(held)
  proved require are_within(count, sent) and has_no_repeats(sent)
  spec arriving = news_in(sent, held)
  spec seen = circles.find(count, held) + circles.find(count, arriving)
  claim never panics
  claim terminates
  claim are_within(count, result) and has_no_repeats(result)

  // They have each tilt that was sent, and each of their own that the link doesn't contradict.
  claim every given in sent { has_tilt(result, given) }
  claim every given in held {
    has_tilt(result, given) or any other in sent { contradicts(other, given) }
  }

  // They have no others, and a second look is lost just if its answer is replaced or in a new
  // circle.
  claim every kept in result { comes_from(kept, arriving) or comes_from(kept, held) }
  claim every given in arriving { is_kept(given, count, result, seen) }
  claim every given in held {
    is_kept(given, count, result, seen) or arriving.any(other => given.is_about(other.pair()))
  }

  claim are_open_to_question(count, result, seen)

  news = news_in(sent, held)
  staying = held.filter(here => not news.any(other => here.is_about(other.pair())))
  both = staying + news
  prove has_no_repeats(both)

  // A circle isn't new if the member has had it in front of them on either device.
  reopened(count, both, circles.find(count, held) + circles.find(count, news))
}

fn news_in(sent: [Answer], held: [Answer]) -> List<Answer> {
  proved require has_no_repeats(sent)
  claim has_no_repeats(result) and (every given in result { sent.has(given) })
  claim every given in sent { result.has(given) != held.any(here => is_stale(given, here)) }

  sent.filter(given => not held.any(here => is_stale(given, here)))
}
