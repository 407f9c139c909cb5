// Whose turn it is, on the whole page.
import test_tabs { BrowserTab, css, open_tab, role }
import ./rules/samples { committee, transport }
import ./steps { add_names, answer, copy_address, link_to, rename, set_up, start_three }

with test_tabs

const three: List<Str> = ["Cost", "Speed", "Quality"]

fn is_asking(tab: BrowserTab) -> Bool {
  tab.is_visible("Who is answering?") and not tab.is_visible("Save answer")
}

test "Start weighing asks who is answering, unless someone has the turn in this tab" {
  tab = set_up(three, ["Ann", "Bo"])
  tab.click("Start weighing")
  expect is_asking(tab)
  tab.click("Answer as Bo")
  answer(tab, [1])
  for step in ["Set up", "Start weighing"] { tab.click(step) }
  expect tab.is_visible("Bo · pair 2 of 3")
  other = open_tab("/")
  other.click("Start weighing")
  expect is_asking(other)
  other.click("Answer as Bo")
  answer(other, [3])
  expect other.texts(css(".seats small")) == ["0/3", "2/3"]
}

test "someone who adds their name to a link's decision is asked who is answering" {
  tab = open_tab(link_to(transport()))
  tab.click("Set up")
  add_names(tab, "New member", ["Cy"])
  tab.click("Start weighing")
  expect is_asking(tab)
}

test "whoever opens a link to a whole committee isn't taken for its first member" {
  chair = start_three(members: ["Ann", "Bo"])
  chair.click("Share")
  phone = open_tab(copy_address(chair), browser: "phone")
  expect phone.is_visible("Who is answering?") and not phone.is_visible("Save answer")
}

test "members take turns, and a reload keeps the turn" {
  tab = start_three(members: ["Ann", "Bo"])
  answer(tab, [-2, -6, -3])
  expect tab.is_visible("You've weighed every pair.")
  tab.click("Hand over to Bo")
  tab.reload()
  answer(tab, [1])
  expect tab.texts(css(".seats small")) == ["3/3", "1/3"]
  expect tab.is_visible("Bo · pair 2 of 3")
}

test "the hand-over goes round to the next member who has pairs left" {
  tab = start_three(members: ["Ann", "Bo", "Cy"])
  answer(tab, [-2, -6, -3])
  tab.click("Answer as Cy")
  answer(tab, [1, 3, 3])
  expect tab.is_visible("Hand over to Bo")
}

test "a lone member starts at once" {
  tab = set_up(three, ["Ann"])
  tab.click("Start weighing")
  expect tab.is_visible("Ann · pair 1 of 3")
}

test "if the turn was last a removed member's, the Weigh tab asks, and Start weighing doesn't" {
  tab = set_up(three, ["Ann", "Bo"])
  for step in ["Weigh", "Answer as Bo", "Set up", "Remove Bo"] { tab.click(step) }
  if each(false, true) {
    tab.click("Weigh")
    expect is_asking(tab)
    tab.click("Set up")
  }

  tab.click("Start weighing")
  expect tab.is_visible("Ann · pair 1 of 3")
}

test "a lone member starts at once after their removal is undone" {
  tab = set_up(three, ["Ann"])
  for step in ["Weigh", "Set up", "Remove Ann", "Undo", "Weigh"] { tab.click(step) }
  expect tab.is_visible("Ann · pair 1 of 3")
}

test "a turn that an earlier version of the page saved is kept" {
  tab = set_up(three, ["Ann", "Bo"])
  tab.store(:tab, "place", `{"stage":"weigh","member":"Bo"}`)
  tab.reload()
  expect tab.is_visible("Bo · pair 1 of 3")
}

test "so is one whose name had left the list and come back" {
  tab = open_tab("/")
  tab.store(
    :unsent,
    "decision",
    `{"title":"","priorities":["Cost","Speed","Quality"],"members":[`
      + `{"name":"Ann","answers":[]},`
      + `{"name":"Bo","answers":[{"heavier":0,"lighter":1,"times":2,"is_confirmed":false}]}`
      + `],"options":[]}`,
  )
  tab.store(:unsent, "tenures", `{"replacements":0,"departures":{"bo":1,"bob":1}}`)
  tab.store(:tab, "place", `{"stage":"weigh","member":"Bo","tenure":[0,1],"is_by_default":false}`)
  tab.reload()
  expect tab.is_visible("Bo · pair 2 of 3") and tab.texts(css(".seats small")) == ["0/3", "1/3"]
}

test "a lone member who is renamed only keeps the turn when another joins if they've answered" {
  var invitation = committee([])
  invitation.add_member("Ann")
  tab = open_tab(link_to(invitation))
  has_answered = each(false, true)
  if has_answered { answer(tab, [-2]) }
  rename(tab, "Ann", "Anna")
  add_names(tab, "New member", ["Bo"])
  tab.click("Weigh")
  expect if has_answered { tab.is_visible("Anna · pair 2 of 3") } else { is_asking(tab) }
}

test "a lone member who has answered keeps the turn when another joins" {
  tab = set_up(three, ["Ann"])
  tab.click("Start weighing")
  answer(tab, [1])
  add_names(open_tab("/"), "New member", ["Bo"])
  expect tab.is_visible("Ann · pair 2 of 3")
}

// Each of these leaves a tab with A and B on its list, where neither has been chosen or answered.
type Beginning =
  | typed_in
  | new_tab
  | link
  | lone_start
  | lone_link
  | two_replies
  | lone_and_joined
  | undone_link

fn begin(beginning: Beginning) -> BrowserTab {
  both = committee([[], []])
  tab = match beginning {
    :typed_in | :new_tab | :undone_link => set_up(three, ["A", "B"])
    :lone_start | :lone_and_joined => set_up(three, ["A"])
    :link => open_tab(link_to(both))
    :lone_link | :two_replies => open_tab(link_to(both.only("A")))
  }

  match beginning {
    :typed_in | :link => {}
    :new_tab => {
      for step in ["Weigh", "Answer as B"] { tab.click(step) }
      return open_tab("/")
    }
    :lone_start | :lone_link => {
      for step in ["Set up", "Start weighing", "Set up"] { tab.click(step) }
      add_names(tab, "New member", ["B"])
    }
    :two_replies => {
      tab.visit(link_to(both.only("B")))
      tab.click(role(:checkbox))
      tab.click("Add answers")
    }
    :lone_and_joined => {
      tab.click("Weigh")
      add_names(open_tab("/"), "New member", ["B"])
    }
    :undone_link => {
      tab.visit(link_to(both.only("B")))
      for step in ["Replace my decision", "Undo"] { tab.click(step) }
    }
  }

  tab
}

test "among several members, no way of getting to Weigh gives the turn to one who wasn't chosen" {
  set_time_limit(120s)
  tab = begin(Beginning.all[each(0..Beginning.all.size)])
  (stage, button) =
    each(("Set up", "Start weighing"), ("Set up", "Weigh"), ("Results", "Go on weighing"))
  for step in [stage, button] { tab.click(step) }
  expect is_asking(tab)
  tab.reload()
  expect is_asking(tab)
  for step in ["Answer as B", stage, button] { tab.click(step) }
  expect tab.is_visible("B · pair 1 of 3")
}

test "a member keeps their turn when they, or someone else, are renamed" {
  tab = start_three(members: ["Ann", "Bo"])
  tab.click("Answer as Bo")
  rename(tab, each("Ann", "Bo"), "Robin")
  tab.click("Weigh")
  answer(tab, [2])
  expect tab.texts(css(".seats small")) == ["0/3", "1/3"]
}

test "undoing a rename doesn't give the turn to the first member" {
  tab = start_three(members: ["Ann", "Bo"])
  tab.click("Answer as Bo")
  rename(tab, "Bo", "Robin")
  for step in ["Undo", "Start weighing"] { tab.click(step) }
  expect tab.is_visible("Who is answering?") and not tab.is_visible("Save answer")
  tab.click("Answer as Bo")
  answer(tab, [2])
  expect tab.texts(css(".seats small")) == ["0/3", "1/3"]
}

test "undoing two renames doesn't pass the turn to the member whose name was borrowed" {
  tab = set_up(three, ["Ann", "Bo"])
  for step in ["Weigh", "Answer as Ann"] { tab.click(step) }
  rename(tab, "Bo", "Bob")
  rename(tab, "Ann", "Bo")
  for step in ["Undo", "Undo", "Weigh"] { tab.click(step) }
  expect tab.is_visible("Answer as Ann") and is_asking(tab)
  tab.reload()
  expect is_asking(tab)
}

// With so few names, one often passes from member to member.
type Name = a | b | c
type Edit = rename(Name, Name) | remove(Name) | add(Name) | replace | undo | redo
type Move = choose(Name) | here(Edit) | elsewhere(Edit)
type Moves = List<Move> where it.size <= 8

// The model knows who is who, whatever they're called. `people` has a number for each name, and
// `bystanders` are further members, who are never touched.
type People = Map<Name, Int>

data Model {
  people: People,
  bystanders: List<Text>,
  earlier: List<People> = [],
  later: List<People> = [],
}

fn Model.size(self) -> Int { @people.size + @bystanders.size }

fn committee_link(bystanders: [Text]) -> Text {
  var made = committee([])
  for name in ["a", "b"] { made.add_member(name) }
  for name in bystanders { made.add_member(name) }
  link_to(made)
}

fn newcomers(number: Int) -> People { Map.of([Name.a, :b], name => (name, 3 * number + Int(name))) }

// `number` is different for each edit.
fn Model.make(edit self, change: Edit, number: Int, tab: BrowserTab) {
  tab.click("Set up")
  was = copy @people
  match change {
    :rename(from, to) => if not was.has(to) and @people.swap_remove(from) is some(person) {
      rename(tab, from.name, to.name)
      @people[to] = person
    }
    :remove(name) => if @people.swap_remove(name) is not none { tab.click("Remove {name.name}") }
    :add(name) => if not was.has(name) {
      add_names(tab, "New member", [name.name])
      @people[name] = 3 * number
    }
    :replace => {
      tab.type("What are you deciding?", "Decision {number}")
      tab.press("enter")
      @earlier.push(was)
      tab.visit(committee_link(@bystanders))
      tab.click("Replace my decision")
      @people = newcomers(number)
    }
    :undo => if tab.is_enabled("Undo") {
      tab.click("Undo")
      @later.push(was)
      @people = @earlier.pop() else panic("each step is recorded")
    }
    :redo => if tab.is_enabled("Redo") {
      tab.click("Redo")
      @earlier.push(was)
      @people = @later.pop() else panic("each undone step is recorded")
    }
  }

  if change is not :undo | :redo and @people != was { @earlier.push(was) }
}

// Whom a tab last gave the turn to. They've left once their name has stopped being theirs.
data Holder { name: Name, was_chosen: Bool, has_left: Bool = false }

fn Model.follow(self, was: People, holder: Holder?) -> Holder? {
  held = try holder
  Holder { ..held, has_left: held.has_left or @people.get(held.name) != was.get(held.name) }
}

fn Model.turn(self, holder: Holder?) -> Name? {
  held = try holder
  if held.has_left or not (held.was_chosen or @size() == 1) { none } else { held.name }
}

// Coming to the Weigh tab starts a lone member, unless the turn was last under a name that's gone.
fn Model.come_to_weigh(self, holder: Holder?) -> Holder? {
  is_name_gone = holder is some(held) and not @people.has(held.name)
  if @size() != 1 or @turn(holder) is not none or is_name_gone { return holder }
  Holder { name: @people.keys()[0], was_chosen: false }
}

fn Model.expect_turn(self, holder: Holder?, tab: BrowserTab) {
  tab.click("Weigh")
  turn = @turn(holder)
  expect tab.texts(css(".caption")) == [turn].filter_map(it => "{(try it).name} · pair 1 of 3")
  expect is_asking(tab) == (turn is none and @size() > 0)
  if @size() == 0 { expect tab.is_visible("Nothing to weigh yet") }
}

fn follow_the_turn(moves: [Move], bystanders: List<Text>) {
  tab = open_tab(committee_link(bystanders))
  tab.reload()
  other = open_tab("/")
  var model = Model { people: newcomers(0), bystanders }
  var holder: Holder? = none, stored: Text? = none
  for at, move in [Move.choose(:a)] + moves {
    (was, turn) = (copy model.people, model.turn(holder))
    match move {
      :choose(name) => if was.has(name) {
        for step in ["Weigh", "Answer as {name.name}"] { tab.click(step) }
        holder = Holder { name, was_chosen: true }
      }
      :here(change) => model.make(change, at, tab)
      :elsewhere(change) => model.make(change, at, other)
    }

    // It stays while the same person has the name, and follows a rename that's made in this tab.
    holder = match move {
      :here(:rename(from, to)) if turn == from and not was.has(to) =>
        holder.map(held => Holder { ..held, name: to })
      :here(:replace) => none
      else => model.follow(was, holder)
    }

    if move is :here(_) { holder = model.come_to_weigh(holder) }
    model.expect_turn(holder, tab)
    if move is not :elsewhere(_) { stored = tab.stored(:tab, "place") }
  }

  // It's the same if the tab was asleep during the other's last edits, and only sees their sum.
  tab.store(:tab, "place", stored else panic("a member was chosen"))
  tab.reload()
  model.expect_turn(holder, tab)
}

test "a turn stays with its member, or else is nobody's, whatever becomes of their name" (
  moves: Moves,
) {
  set_time_limit(120s)
  follow_the_turn(moves, ["Y", "Z"])
}

test "so it does on a list that can shrink to one member or none" (moves: Moves) {
  set_time_limit(120s)
  follow_the_turn(moves, [])
}

test "a turn doesn't go with a name that changes hands" {
  set_time_limit(120s)
  ways: List<List<Move>> = [
    [:here(:remove(:a)), :here(:rename(:b, :a))],
    [:here(:remove(:a)), :here(:add(:a))],
    [:elsewhere(:remove(:a)), :elsewhere(:rename(:b, :a))],
    [:elsewhere(:rename(:a, :c)), :elsewhere(:rename(:b, :a)), :elsewhere(:rename(:c, :b))],
    [:elsewhere(:replace)],
    [:here(:replace), :choose(:a), :here(:undo), :choose(:a), :here(:redo)],
    [:here(:rename(:a, :c)), :here(:add(:a)), :here(:undo), :here(:undo), :choose(:a)]
      + [:here(:redo), :here(:redo)],
  ]

  follow_the_turn(ways[each(0..ways.size)], ["Y", "Z"])
}

test "a turn doesn't go to whoever is left on the list" {
  set_time_limit(120s)
  ways: List<List<Move>> = [
    [:here(:remove(:a)), :here(:remove(:b)), :here(:undo), :here(:undo)],
    [:here(:remove(:b)), :here(:remove(:a)), :here(:undo), :here(:undo), :here(:redo)],
    [:choose(:b), :elsewhere(:remove(:b)), :elsewhere(:rename(:a, :c)), :elsewhere(:remove(:c))],
    [:elsewhere(:remove(:b)), :elsewhere(:rename(:a, :c)), :elsewhere(:undo), :elsewhere(:undo)],
    [:here(:add(:c)), :choose(:c), :here(:remove(:a)), :here(:remove(:c)), :here(:undo)],
  ]

  follow_the_turn(ways[each(0..ways.size)], [])
}
