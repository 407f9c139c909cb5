// What a link has to offer: for each member, what would come in, be left out and change.
import ./answers { Answer, are_within }
import ./decision { Decision, Member, has_no_repeats }
import ./matching { Matches, are_positions, carried_over, is_carried_over, lands_as, positions_in }
import ./naming { find_name, is_same_name }
import ./repeats { adds_nothing, contradicts }

// An answer here, and the link's about the same pair, which is tilted differently.
pub data Change { here: Answer, sent: Answer }

// A member from a link, with the answers that would come in, and a count of the rest. One who's
// new isn't on the list here, though they may be under another name.
pub data Offer { member: Member, is_new: Bool, left_out: Size, changes: List<Change> }

// What the chair last did to a member's box. A tick has what was on show: the changes, and whether
// it would add a member.
pub type Tick = cleared | ticked(shown: List<Change>, as_new: Bool)
pub type Ticks = Map<Text, Tick>

pub fn Offer.tick(self) -> Tick { :ticked(@changes, @is_new) }

pub fn Offer.is_ticked(self, ticks: Ticks) -> Bool {
  match ticks.get(@member.name) {
    none => @changes.is_empty() and not @is_new
    some(:cleared) => false
    some(:ticked(shown, as_new)) =>
      @changes.all(change => shown.has(change)) and (as_new or not @is_new)
  }
}

// What's new in a link.
pub fn find(mine: Decision, theirs: Decision, matches: Matches) -> List<Offer> {
  spec matched = positions_in(mine, theirs, matches)
  claim never panics
  claim terminates

  // Each offer accounts for all that one of their members said, and can be adopted.
  claim every offer in result {
    any member in theirs.members { accounts_for(member, matched, offer) }
  }

  claim every offer in result {
    are_within(mine.priorities.size, offer.member.answers) and has_no_repeats(offer.member.answers)
  }

  claim every offer in result { lists_its_changes(offer, mine) }
  claim every offer in result { offer.is_new != is_listed(offer.member.name, mine) }
  claim every later in 0..result.size {
    every earlier in 0..later {
      not is_same_name(result[earlier].member.name, result[later].member.name)
    }
  }

  // However the two lists differ, a member is only passed over if all their answers are here.
  claim every member in theirs.members {
    is_known(member, matched, mine) or any offer in result { offer.member.name == member.name }
  }

  positions = positions_in(mine, theirs, matches)
  var found = List<Offer>()
  for member in theirs.members {
    if offer_from(member, theirs, positions, mine) is some(offer) { found.push(offer) }
  }

  found
}

spec fn accounts_for(sent: Member, positions: [Size?], offer: Offer) -> Bool {
  offer.member.name == sent.name
    and is_carried_over(sent.answers, positions, offer.member.answers)
    and offer.member.answers.size + offer.left_out == sent.answers.size
}

spec fn lists_its_changes(offer: Offer, mine: Decision) -> Bool {
  every held in mine.members {
    if is_same_name(held.name, offer.member.name) {
      are_all_changes(offer.changes, held.answers, offer.member.answers)
    }
  }
}

pub spec fn is_listed(name: Str, mine: Decision) -> Bool {
  any held in mine.members { is_same_name(held.name, name) }
}

spec fn is_known(sent: Member, positions: [Size?], mine: Decision) -> Bool {
  any held in mine.members {
    is_same_name(held.name, sent.name) and every given in sent.answers {
      any known in held.answers {
        lands_as(given, positions, known) or lands_as(given, positions, known.unconfirmed())
      }
    }
  }
}

fn offer_from(member: Member, theirs: Decision, positions: [Size?], mine: Decision) -> Offer? {
  proved require theirs.members.has(member) and are_positions(positions, theirs, mine)
  claim if result is none { is_known(member, positions, mine) }
  claim if result is some(offer) {
    accounts_for(member, positions, offer)
      and are_within(mine.priorities.size, offer.member.answers)
      and has_no_repeats(offer.member.answers)
      and lists_its_changes(offer, mine)
      and offer.is_new != is_listed(member.name, mine)
  }

  incoming = carried_over(member, theirs, positions, mine)
  left_out = member.answers.size - incoming.size
  held = find_name(mine.member_names(), member.name).map(seat => mine.members[seat].answers)

  // An invitation, or an earlier part of the same answers, has nothing to add.
  if left_out == 0
      and held is some(known)
      and incoming.all(sent => known.any(here => adds_nothing(sent, here))) {
    return none
  }

  changes = changes_between(held else [], incoming)

  // Only one member here has that name, so these are the changes to their answers.
  prove every here in mine.members {
    not is_same_name(here.name, member.name) or are_all_changes(changes, here.answers, incoming)
  }

  Offer {
    member: Member { name: member.name, answers: incoming },
    is_new: held is none,
    left_out,
    changes,
  }
}

fn changes_between(held: [Answer], incoming: [Answer]) -> List<Change> {
  claim are_all_changes(result, held, incoming)

  held.flat_map(here => incoming
    .filter(sent => contradicts(sent, here))
    .map(sent => Change { here, sent }))
}

spec fn are_all_changes(changes: [Change], held: [Answer], incoming: [Answer]) -> Bool {
  every here in held {
    every sent in incoming {
      if contradicts(sent, here) {
        any change in changes { change.here == here and change.sent == sent }
      }
    }
  }
}
