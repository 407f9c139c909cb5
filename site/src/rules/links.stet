// Carries a decision in a link, and brings members' answers back from one.
import codec
import json { Json }
import ./answers { Answer, Times, are_within }
import ./decision { Decision, Member, find_name, has_no_repeats, is_same_name }

pub const prefix = "decision="

// Answers are tuples here, to keep the link short.
data Packed {
  title: Text,
  priorities: List<Text>,
  members: List<(Text, List<(Size, Size, Times, Bool)>)>,
}

Packed is Json

pub fn write(shared: Decision) -> Text {
  claim never panics
  claim terminates

  members = shared.members.map(member => {
    (member.name, member.answers.map(it => (it.heavier, it.lighter, it.times, it.is_confirmed)))
  })

  codec.base64_url(json.encode(Packed {
    title: shared.title,
    priorities: shared.priorities,
    members,
  }))
}

// Anyone can write a link, so its names and answers get the same checks as those that are typed.
pub fn read(code: Str) -> Decision? {
  claim never panics
  claim terminates

  bytes = try codec.from_base64(code)
  packed = try json.try_decode<Packed>(try bytes.utf8())
  var made = Decision()
  made.title = packed.title
  for name in packed.priorities {
    made.add_priority(name) catch _ { return none }
  }

  for seat, (name, sheet) in packed.members {
    made.add_member(name) catch _ { return none }
    for (heavier, lighter, times, is_confirmed) in sheet {
      if heavier == lighter or max(heavier, lighter) >= made.priorities.size { return none }
      made.record(seat, Answer { heavier, lighter, times, is_confirmed })
    }
  }

  made
}

// The chair's choices: for a name in the link, the name here that it stands for. They go by name,
// since another tab may change the list while she's choosing.
pub type Matches = Map<Text, Text>

// Where each of their priorities is in my list. It's none for one that's left out.
pub fn places_in(mine: Decision, theirs: Decision, matches: Matches) -> List<Size?> {
  claim never panics
  claim terminates
  claim are_places(result, theirs, mine)
  claim every at, name in theirs.priorities { is_no_guess(result[at], name, matches, result, mine) }

  var places = theirs.priorities.map(name => find_name(mine.priorities, name))
  for at, name in theirs.priorities {
    invariant every done in 0..at {
      is_no_guess(places[done], theirs.priorities[done], matches, places, mine)
    }

    invariant every next in at..places.size {
      places[next] == find_name(mine.priorities, theirs.priorities[next])
    }

    chosen = chosen_for(name, matches, mine)
    if places[at] is none and not places.has(chosen) { places[at] = chosen }
  }

  places
}

// A priority goes to its namesake, or else where the chair chose, unless that place is taken.
spec fn is_no_guess(
  place: Size?,
  name: Str,
  matches: Matches,
  taken: [Size?],
  mine: Decision,
) -> Bool {
  if find_name(mine.priorities, name) is some(namesake) { return place == namesake }
  chosen = matches.get(name) else return place is none
  wanted = find_name(mine.priorities, chosen)
  place == wanted or (place is none and taken.has(wanted))
}

fn chosen_for(name: Str, matches: Matches, mine: Decision) -> Size? {
  find_name(mine.priorities, try matches.get(name))
}

// No two of their priorities share a place.
spec fn are_places(places: [Size?], theirs: Decision, mine: Decision) -> Bool {
  places.size == theirs.priorities.size
    and (every later in 0..places.size {
      if places[later] is some(place) {
        place < mine.priorities.size and (every earlier in 0..later { places[earlier] != place })
      }
    })
}

pub fn has_a_pair(places: [Size?]) -> Bool { places.count(place => place is not none) >= 2 }

// An answer here, and the link's about the same pair, which is tilted differently.
pub data Change { here: Answer, sent: Answer }

// A member from a link, with the answers that would come in, and a count of the rest.
pub data Offer { member: Member, left_out: Size, changes: List<Change> }

// What the chair last did to a member's box. A tick has the changes that were on show.
pub type Tick = cleared | ticked(shown: List<Change>)
pub type Ticks = Map<Text, Tick>

pub fn Offer.is_ticked(self, ticks: Ticks) -> Bool {
  match ticks.get(@member.name) {
    none => @changes.is_empty()
    some(:cleared) => false
    some(:ticked(shown)) => @changes.all(change => shown.has(change))
  }
}

// Brings in the answers of the members who are ticked.
pub fn add(edit mine: Decision, theirs: Decision, matches: Matches, ticks: Ticks) {
  claim never panics
  claim terminates
  claim mine.title == old mine.title and mine.priorities == old mine.priorities
  claim has_a_pair(places_in(old mine, theirs, matches)) or mine == old mine
  claim changes_only_by_hand(old mine, mine, ticks)
  claim adds_only_the_ticked(old mine, mine, offers(old mine, theirs, matches), ticks)
  claim if has_a_pair(places_in(old mine, theirs, matches)) {
    every offer in offers(old mine, theirs, matches) {
      if offer.is_ticked(ticks) { has_arrived(offer.member, mine) }
    }
  }

  if not has_a_pair(places_in(mine, theirs, matches)) { return }
  found = offers(mine, theirs, matches)
  for at, offer in found {
    invariant changes_only_by_hand(old mine, mine, ticks)
    invariant adds_only_the_ticked(old mine, mine, found, ticks)
    invariant every done in found[..at] {
      if done.is_ticked(ticks) { has_arrived(done.member, mine) }
    }

    if offer.is_ticked(ticks) { bring_in(edit mine, offer.member) }
  }
}

fn bring_in(edit mine: Decision, member: Member) {
  proved require are_within(mine.priorities.size, member.answers) and has_no_repeats(member.answers)
  claim mine.title == old mine.title and mine.priorities == old mine.priorities
  claim has_arrived(member, mine)
  claim mine.members.size >= old mine.members.size
  claim every seat, was in old mine.members {
    mine.members[seat].name == was.name
      and (is_same_name(was.name, member.name) or mine.members[seat] == was)
  }

  claim every seat, was in old mine.members {
    every given in was.answers {
      has_tilt(mine.members[seat].answers, given)
        or any sent in member.answers { contradicts(sent, given) }
    }
  }

  claim every seat, now in mine.members {
    every kept in now.answers {
      was_here(kept, seat, old mine) or is_from(member, now.name, kept)
    }
  }

  spec own_seat = find_name(mine.member_names(), member.name) else mine.members.size
  spec held = mine.answers_of(member.name)
  news = Member { ..member, answers: without_stale(member.answers, mine.answers_of(member.name)) }
  mine.adopt(news)

  spec now = mine.members[own_seat].answers
  prove every sent in news.answers { has_tilt(now, sent) }
  prove every given in held {
    has_tilt(now, given) or news.answers.any(sent => given.is_about(sent.pair()))
  }

  prove every given in held {
    has_tilt(now, given) or any sent in member.answers { contradicts(sent, given) }
  }

  proof repeated_tilts_stay(held, member.answers, now)
  prove every sent in member.answers { has_tilt(now, sent) }
}

proof fn repeated_tilts_stay(held: [Answer], sheet: [Answer], now: [Answer]) {
  require has_no_repeats(sheet)
  require every given in held {
    has_tilt(now, given) or any sent in sheet { contradicts(sent, given) }
  }

  claim every sent in sheet { has_tilt(now, sent) or not has_tilt(held, sent) }

  prove every one in sheet {
    every other in sheet { not contradicts(one, other) }
  }
}

// A link's copy of an answer mustn't take the place of one that has had a second look since.
fn without_stale(sheet: [Answer], held: [Answer]) -> List<Answer> {
  proved require has_no_repeats(sheet)
  claim has_no_repeats(result) and (every sent in result { sheet.has(sent) })
  claim every sent in sheet { result.has(sent) or has_tilt(held, sent) }

  kept = held.filter(here => here.is_confirmed)
  sheet.filter(sent => sent.is_confirmed or not has_tilt(kept, sent))
}

// Every answer is tilted as it was, unless the chair ticked its member with that change on show.
spec fn changes_only_by_hand(was: Decision, now: Decision, ticks: Ticks) -> Bool {
  now.members.size >= was.members.size and every seat, member in was.members {
    now.members[seat].name == member.name and every given in member.answers {
      has_tilt(now.members[seat].answers, given) or is_given_up(member.name, given, ticks)
    }
  }
}

spec fn adds_only_the_ticked(was: Decision, now: Decision, offered: [Offer], ticks: Ticks) -> Bool {
  every seat, member in now.members {
    every kept in member.answers {
      was_here(kept, seat, was) or any offer in offered {
        offer.is_ticked(ticks) and is_from(offer.member, member.name, kept)
      }
    }
  }
}

spec fn was_here(answer: Answer, seat: Int, was: Decision) -> Bool {
  seat < was.members.size and has_tilt(was.members[seat].answers, answer)
}

spec fn is_from(sent: Member, name: Str, answer: Answer) -> Bool {
  (name == sent.name or is_same_name(name, sent.name)) and has_tilt(sent.answers, answer)
}

spec fn has_arrived(sent: Member, mine: Decision) -> Bool {
  any held in mine.members {
    (held.name == sent.name or is_same_name(held.name, sent.name))
      and every given in sent.answers { has_tilt(held.answers, given) }
  }
}

spec fn lists_its_changes(offer: Offer, mine: Decision) -> Bool {
  every held in mine.members {
    if is_same_name(held.name, offer.member.name) {
      are_all_changes(offer.changes, held.answers, offer.member.answers)
    }
  }
}

spec fn are_all_changes(changes: [Change], held: [Answer], sheet: [Answer]) -> Bool {
  every here in held {
    every sent in sheet {
      if contradicts(sent, here) {
        any change in changes { change.here == here and change.sent == sent }
      }
    }
  }
}

fn has_tilt(answers: [Answer], given: Answer) -> Bool {
  answers.any(it => {
    it.times == given.times
      and it.mentions(given.heavier)
      and it.mentions(given.lighter)
      and (it.heavier == given.heavier or given.times == 1)
  })
}

spec fn is_given_up(member: Str, given: Answer, ticks: Ticks) -> Bool {
  any name, tick in ticks {
    is_same_name(name, member)
      and tick is :ticked(shown)
      and any change in shown { change.here == given }
  }
}

// What's new in a link.
pub fn offers(mine: Decision, theirs: Decision, matches: Matches) -> List<Offer> {
  spec matched = places_in(mine, theirs, matches)
  claim never panics
  claim terminates

  // Each offer accounts for all that one of their members said, and can be adopted.
  claim every offer in result {
    any member in theirs.members { accounts_for(member, matched, offer) }
  }

  claim every offer in result {
    are_within(mine.priorities.size, offer.member.answers) and has_no_repeats(offer.member.answers)
  }

  claim every offer in result { lists_its_changes(offer, mine) }
  claim every later in 0..result.size {
    every earlier in 0..later {
      not is_same_name(result[earlier].member.name, result[later].member.name)
    }
  }

  // However the two lists differ, a member is only passed over if all their answers are here.
  claim every member in theirs.members {
    is_known(member, matched, mine) or any offer in result { offer.member.name == member.name }
  }

  places = places_in(mine, theirs, matches)
  var found = List<Offer>()
  for member in theirs.members {
    if offer_from(member, theirs, places, mine) is some(offer) { found.push(offer) }
  }

  found
}

fn offer_from(member: Member, theirs: Decision, places: [Size?], mine: Decision) -> Offer? {
  proved require theirs.members.has(member) and are_places(places, theirs, mine)
  claim if result is none { is_known(member, places, mine) }
  claim if result is some(offer) {
    accounts_for(member, places, offer)
      and are_within(mine.priorities.size, offer.member.answers)
      and has_no_repeats(offer.member.answers)
      and lists_its_changes(offer, mine)
  }

  sheet = carried_over(member, theirs, places, mine)
  left_out = member.answers.size - sheet.size
  held = find_name(mine.member_names(), member.name).map(seat => mine.members[seat].answers)

  // An invitation, or an earlier part of the same answers, has nothing to add.
  if left_out == 0 and held is some(known) and sheet.all(sent => is_among(sent, known)) {
    return none
  }

  changes = changes_between(held else [], sheet)
  Offer { member: Member { name: member.name, answers: sheet }, left_out, changes }
}

fn is_among(sent: Answer, held: [Answer]) -> Bool {
  held.any(here => sent == here or sent == here.unconfirmed())
}

fn carried_over(member: Member, theirs: Decision, places: [Size?], mine: Decision) -> List<Answer> {
  proved require theirs.members.has(member) and are_places(places, theirs, mine)
  claim is_carried_over(member.answers, places, result)
  claim are_within(mine.priorities.size, result) and has_no_repeats(result)

  var sheet = List<Answer>()
  for at, sent in member.answers {
    invariant has_no_repeats(sheet)
    invariant is_carried_over(member.answers[..at], places, sheet)

    heavier = places[sent.heavier] else continue
    lighter = places[sent.lighter] else continue
    sheet.push(Answer { ..sent, heavier, lighter })
  }

  sheet
}

fn changes_between(held: [Answer], sheet: [Answer]) -> List<Change> {
  claim are_all_changes(result, held, sheet)

  held.flat_map(here => sheet
    .filter(sent => contradicts(sent, here))
    .map(sent => Change { here, sent }))
}

fn contradicts(a: Answer, b: Answer) -> Bool {
  pair = a.pair()
  b.is_about(pair) and a.tilt(pair) != b.tilt(pair)
}

// It's the same answer, about the two priorities that its own are matched to.
spec fn lands_as(sent: Answer, places: [Size?], arrived: Answer) -> Bool {
  places.get(sent.heavier) == some(some(arrived.heavier))
    and places.get(sent.lighter) == some(some(arrived.lighter))
    and arrived.times == sent.times
    and arrived.is_confirmed == sent.is_confirmed
}

spec fn is_left_out(sent: Answer, places: [Size?]) -> Bool {
  places.get(sent.heavier) is some(none) or places.get(sent.lighter) is some(none)
}

// Each answer either comes in, once, or is left out, and nothing else comes in.
spec fn is_carried_over(sent: [Answer], places: [Size?], sheet: [Answer]) -> Bool {
  sheet.size + sent.count(given => is_left_out(given, places)) == sent.size
    and (every given in sent {
      is_left_out(given, places) or any arrived in sheet { lands_as(given, places, arrived) }
    })
    and (every arrived in sheet {
      any given in sent { lands_as(given, places, arrived) }
    })
}

spec fn accounts_for(sent: Member, places: [Size?], offer: Offer) -> Bool {
  offer.member.name == sent.name
    and is_carried_over(sent.answers, places, offer.member.answers)
    and offer.member.answers.size + offer.left_out == sent.answers.size
}

spec fn is_known(sent: Member, places: [Size?], mine: Decision) -> Bool {
  any held in mine.members {
    is_same_name(held.name, sent.name) and every given in sent.answers {
      any known in held.answers {
        lands_as(given, places, known) or lands_as(given, places, known.unconfirmed())
      }
    }
  }
}
