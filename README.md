# Seesaw

A web page that turns a group's this-or-that judgments into priority weights, and finds the answers
that contradict the rest. It then ranks the group's options by those weights, and says how safe the
winner is. It has no server: a decision stays in the browser, or travels in a link.
It's written in Stet, whose pages are experimental, and has only been tried in Chromium.

1. **Set up.** Name 2 to 12 priorities and the members who have a say, or open the example.
2. **Weigh.** Each member tilts a seesaw for one pair at a time, from level to 9×. Drag an end, click
   a name, or use the arrow keys and Enter. Circular preferences are drawn in red, and the page asks
   again about the worst offender.
3. **Results.** See the group's weights, where members are furthest apart, and which questions to
   talk over. The percentages can be downloaded as CSV. Each member's circles are folded under their
   heading, and open on a click.
4. **Choose.** Name up to 12 options, and score each from 0 to 10 on every priority. See which wins,
   which each member would choose, and how far one weight has to move to change the leader. The
   scores and totals can be downloaded as CSV.

Members can pass one device round, or **Share** makes a link for each, who sends one back. The
browser holds one decision at a time, so keep the link to an old one if you want it again.
[Undo may not bring it back.](#how-far-undo-reaches)

    stet run --watch                   # serves the page, and needs Node 22.15 or later
    stet prove --thorough              # proves the claims
    stet test --thorough --scripts     # runs the tests, and needs Chromium and Python 3.10 or later
    stet release                       # writes the site to site/dist

## The rules, and what's proved

These are proved of the functions in `site/src/rules`. [Where the proofs stop](#where-the-proofs-stop)
has the gaps that they share. Weights are *exact* if they fit all of the answers, and are otherwise a
*compromise*, or the group's *average*.

### Weights

- **No weights appear until the answers connect every priority to the rest,** and then they always
  do. The group counts just the members whose own answers connect, once each. (`islands`, `weights`,
  `group`)
- **Perfectly consistent answers give back exactly their ratios before rounding.** So does the group,
  if the counted members' answers all fit together. The numbers in "Exactly 6 : 3 : 1" fit those
  answers too, and have no common factor. (`exact`, `weights`, `group`)
- **If every counted member reaches the same compromise, the group has it too.** (`group`)
- **Percentages total 100,** and each is less than a point from its unrounded share. That goes for
  every column of the member table and of the weights' CSV file. A member's column, and their marks
  in "Where you disagree most", come from their own answers. (`weights`, `group`, `summary`,
  `disagreement`)
- **Equal weights show the same percentage whenever
  [the rules for rounding](#how-percentages-are-rounded) allow it.** They don't always: thirds are 34,
  33, 33. Where the usual rounding, by largest remainder, would part equal weights, the page takes the
  nearest allowed rounding that doesn't. Otherwise the usual one stands. Either way, a tie goes to the
  earlier priority. That the usual rounding picks the largest remainders is only tested. (`weights`,
  `equal_shares`)

### Contradictions and disagreements

- **Every circle of three contradictory answers is found,** once, and nothing else is called one. So
  a circle of four or more isn't reported. (`circles`)
- **The worst offender is asked about again.** Every answer in a circle is doubted. So is any other
  that's off by 3× or more from what the rest imply, except a 9× that they would push further. Once
  each pair is answered or skipped, the page asks about the doubts, worst first, until each has had a
  second look. (`doubts`, `questions`)
- **An answer that makes a new circle opens all three of its answers to question,** even those that
  have had a second look. That adding a link does the same is only tested. (`second_looks`, `decision`)
- **Disagreements between counted members are ranked, widest first.** A priority's width is from the
  lowest member's percentage to the highest. Every pair that members tilted differently is found, with
  the two who tilted it furthest each way. The page shows only the widest five pairs, or as many as
  there are priorities if that's fewer. (`disagreement`)
- **No two members get the same mark** in "Where you disagree most". (`marks`)

### Edits and links

- **Answers stay with their member and their priorities.** A member has at most one answer for a
  pair, and none about a priority that isn't on the list. Saving or forgetting an answer, or adding,
  renaming or removing a priority or a member, keeps every other answer, still about the same two
  priorities. (`decision`)
- **An answer from a link lands only on the two priorities that its own are matched to,** with its
  tilt unchanged. A priority is matched to the one here with the same name, or else to the one that
  the chair chose, and no two to the same one. The list of priorities here never changes, and nothing
  is added if fewer than two are matched. (`matching`, `replies`)
- **Each of a ticked member's answers is brought in or counted as left out,** and no other answer
  comes in. A link's member is always offered, unless all of their answers are here. (`offers`,
  `replies`)
- **Adding a link's answers adds no member unless the chair ticked them by hand,** as one who isn't on
  the list. That the page says so beside their box is only tested. (`offers`, `replies`)
- **Adding a link's answers removes no answer that's here, and changes the tilt of none,** unless
  the chair ticked its member by hand, with that answer listed as changing. (`replies`)
- **No two priorities share a name, nor do two members or two options.** A name is only refused if
  it's taken, blank or too long, or would be a thirteenth priority or option. (`decision`)
- **A score stays with its option and its priority** through every edit. Removing an option or a
  priority drops only its own scores, and a new one starts blank. Adding a link's answers changes no
  option or score, and one member's part has none. (`decision`, `replies`)

### Choosing

- **A total comes from that option's scores and the weights alone,** and is rounded to the nearest
  tenth, halves up. Just the options with no blank are ranked, each in a place that's one more than
  the number that beat it. One that scores at least as well as another on every priority never has a
  worse place. (`totals`, `ranking`)
- **An option is called the winner just if it has no blank, and beats every other however their
  blanks are filled.** So one with a blank never wins, even if it's sure to. No tie is declared while
  an option with a blank could join it. However its blanks are filled, an option's total is within
  its range. (`verdict`)
- **Each member's totals and first places come from their own weights,** by the same ranking.
  (`favorites`)
- **Each tipping point is the nearest whole percentage, up or down, at which a ranked option beats
  the leader,** and names just those who are first there. None is left out, and the smallest move
  comes first. Telling up from down, measuring a move and ordering equal moves are only tested.
  (`what_if`, `tipping`)

### Crashes

- **Nothing overflows, panics or runs forever** in working out the weights, percentages, circles,
  doubts, next question, disagreements, ranking, verdict, tipping points, tables or CSV files, in
  reading a score, in changing a decision, or in writing, reading or adding a link. That's for up to
  12 priorities and 12 options, and any number of members.

## Where the proofs stop

- **The screens, printing, saving and Undo are only tested.** That includes what's drawn, whose turn it
  is, and what's passed to the rules. (`views`, `desk`, `labels`, `wording`) A turn ends when its
  name's count changes. It's proved that the count changes just when the name leaves the list or the
  decision is replaced, and never returns, but only tested that every step is counted. (`tenures`)
- **Turning text into data, and back, is only tested.** That includes that a link reads back as it was
  written, that a typed score becomes the right number, and how a total or a CSV file is written out.
- **What floating point comes to is only tested.** That's the weights in a compromise or an average,
  how far off an answer is, and how far apart two members' tilts are. The rules above are proved to
  follow those figures, but not that the figures are right, nor that two which should be equal come
  out close enough to count as equal.
- The proofs take Stet's libraries as given, including which spellings count as one name, and suppose
  that memory doesn't run out.

These are checked at run time, on every call: that a view gives the rules at most 12 priorities, only
members, priorities and options that exist, and as many names and scores as weights. A saved decision
is checked when it's read, and isn't opened if it has a repeated name or answer, an answer about a
missing priority, or an option without one score or blank for each priority.

## What's only tested

On generated input:

- The weights of answers that don't agree, and the group's average, against a slow model that shares
  no code with them, for up to 12 priorities and 10 members.
- The size of each disagreement, on the same committees.
- What the other answers imply and how far off an answer is, against that model, for five
  priorities. Consistent answers raise no doubts.
- That a link reads back as it was written, and that two devices which edit, match, tick and swap
  links end up with the right answers. That covers who starts ticked, who is added, how many
  answers would change, and which second looks are kept.
- That adding, renaming and removing members, replacing the decision, undoing and redoing, in two tabs,
  never pass a turn to another member, even when a name changes hands or a tab sleeps through it.
- That Undo and Redo on Weigh stop at another member's answer, and at no other step.
- The percentages, against a slow model that tries every way of rounding, for up to 12 priorities.
  That covers that the largest remainders are the ones rounded up where that method stands, and that
  it then keeps a nearly whole share and puts no lighter priority ahead, apart from a tie.
- Totals, places, tipping points, and who is named in a tie, as ahead so far or as able to catch up,
  against a slow model in floating point, for up to 6 priorities, 3 members and 12 options.
- That a name's lines have its words whole, and end with "…" just if it's shortened.

On examples:

- All that the page draws and words, including that it shows the proved weights, circles and tables.
- That an answer counts as having had a second look only when the page has asked about its doubt.
- The limit on a name's length, and the order of new questions.
- That among several members nobody has the turn until they're chosen, for eight ways of coming by
  the members and three ways of getting to Weigh.
- That names stay inside their cards and clear of each other, for 3 to 12 priorities at four widths.
- Which typed scores are refused, the winner's lead, and what's in the options' CSV file.
- That no total or range shows before there are weights.
- That each of 144 scores can be reached from the keyboard, with both of its names in view, at 1280
  and 390 pixels.
- That a printout has every figure of its tables beside and under its two names, for 2 to 150 members,
  and that one for 12 members has the group's bars, spans and lines. `test/printout.py` prints them to
  PDF in Chromium, and reads the paper back.
- That each of the three ways to replace a decision warns, and offers a link to all of it.
- Saving, undo, several tabs, damaged links, and the CSV file's quoting.

## Choices where the brief is silent

- Answers that disagree get the weights that fit them best, by least squares on the logarithms of
  the ratios.
- There are 12 priorities at most, which already make 66 questions for each member.
- The group's weights are the plain average of its connected members', so answering more questions
  gives no more say. Two members' unfinished answers aren't joined to make a whole.
- A level answer can be in a circle: A over B contradicts both being level with C. Circles are
  within one member's answers, since a difference between members is a disagreement.
- The worst offender is the answer in the most circles, then the one furthest from what the others
  imply, then the gentlest tilt. An answer in no circle is questioned if it's off by 3× or more,
  counting past the seesaw's end, unless it's a 9× that the others would push further. With A 6× B,
  B 6× C and A 9× C, the others make the last 36×. It isn't questioned, but the first two are.
- A member may keep a doubted answer. The page still reports its circles, but stops asking about it
  until it's in a new one.
- Each of a link's priorities that isn't on the list here is left out, unless the chair matches it to
  one that nothing else in the link is matched to. The list here never changes. The page first says
  how many of each member's answers would come in, counting any that are here already, and how many
  are left out. With fewer than two priorities matched, nothing can be added.
- Links carry no dates and no Forget, and have no limit on members. So the page can't tell which of
  two answers is newer, and a link never takes one away. To get just what's in a link, remove its
  member first.
- Members are known by name alone, and the page doesn't guess who is who. A link's member who isn't
  on the list here starts unticked, and the page says that ticking adds another member. So **a renamed
  member's reply is only recognized if their old name is put back.** A tick lapses if another tab takes
  its member off the list.
- A member's answers from a link replace theirs here about the same pairs. If that would change a
  tilt, the page shows both answers, and the member is unticked until the chair ticks them. Her tick
  covers the changes on show, so it lapses if a match or another tab brings up a new one. An answer
  that a link only repeats keeps its second look, unless it's now in a new circle.
- Each tab has its own turn. Among several members, the page asks who is answering until someone is
  chosen in that tab, even in a decision that's just been set up. A lone member starts at once, but
  if another joins before they've answered in that tab or been chosen, the page asks.
- A turn follows its member when they're renamed in that tab. If their name goes in any other way,
  as by Undo or from another tab, the page asks who is answering, even if the name comes back. It also
  asks when the decision is replaced in any tab, or that's undone. For this the browser keeps a count
  of how often each name has left the list, until the decision is replaced.
- Typing in the title or a rename is saved on Enter or on leaving the field, so a reload before then
  loses it.
- In the circles and the map, a name wraps between words, on up to three lines, and ends with "…" if
  any is left off. A word of up to 14 letters stays whole there, on the bars and on the seesaw, in
  smaller type if need be. Widths are estimated, so a very wide font could still cut one.
- On paper, the tables of Results and Choose go on in blocks of five columns, each with the rows' names,
  in the order that's on screen. On A4, a name wraps between words, and a word of more than about 14
  letters is split. Bars, scales and marks print even with the browser's backgrounds turned off.
- Links aren't signed or secret. Whoever has one can read it, and answer under any name in it.

## How far Undo reaches

Undo is for a slip that's just been made. To be sure of keeping a decision, keep its link.

- It goes back 200 steps at most. Each saved answer, name or score is a step.
- Each tab has its own steps, and forgets them when it's reloaded or closed. Going to another site
  may do the same.
- A tab also forgets them when any other tab changes the decision, as by opening a reply, and when
  the browser brings back a change after a crash.
- On Weigh, Undo and Redo are disabled at an answer that was saved, kept or forgotten by anyone but
  the member whose turn it is, so at every answer while it's nobody's turn. Adding a link's answers
  isn't such a step, and the other stages can undo any step.
- A new step ends Redo. Neither Undo nor Redo brings back a turn, a skipped pair or unsaved typing.

So each warning about replacing a decision says that it may be gone for good, and offers its link to
copy first. A decision with no member, or fewer than two priorities, has no link, there or in Share.
An empty decision, or the example as it came, is replaced without a warning.

## How percentages are rounded

- Each share is rounded up or down by largest remainder, and a tie goes to the earlier priority. That
  stands if it shows equal weights the same, or there are none.
- Otherwise, priorities of equal weight are rounded up together or down together, so 4 : 1 : 1 is 66,
  17, 17. A share that's already whole stays as it is, and a lighter priority never shows more than a
  heavier one. Of the ways to do that which total 100, the page takes the nearest to the unrounded
  shares, by the sum of the differences. If those tie, it takes the one that gives more to the
  earliest priority on which they differ.
- **Where there's no such way, the total of 100 comes first, and equal weights show a point apart.**
  The largest remainder then stands for every priority. So thirds are 34, 33, 33, and 3 : 1 : 1 : 1 is
  50, 17, 17, 16.
- Equal means equal before rounding. In a compromise or an average, figures within a millionth of a
  point are equal, be they two shares, two remainders, two sums of differences, or a share and a
  whole number. With exact weights, they have to be the same.
- A member's own weights, the group's, the member table, "Where you disagree most" and the weights'
  CSV file all round this way. Choose goes by the unrounded weights.

## How options are scored and ranked

- A score is blank, or from 0 to 10 with one decimal at most. A comma will do for the point, since
  some phones' keypads have no other. Signs, exponents and a second decimal, even 7.50, are refused.
- A score is saved on Enter or on leaving its field. Enter and Tab go to the next score, the up and
  down arrows to the next option, and Escape drops what was typed. Choose needs no members or weights.
- A total, out of 100, is ten times the sum of each score times its priority's unrounded share.
  Totals, leads and contributions are each rounded to one decimal, halves up, so the contributions on
  show may not add up to the last digit.
- Where weights aren't exact, figures within a millionth of a point are equal. An option's place is
  one more than the number that beat it, which also settles a run of totals that are each that close
  to the next. Those that share a place are in the order entered.
- An option with a blank isn't ranked, and shows the least and the most that it could total. While it
  could equal or beat first place, there's no winner or tie. A winner's lead is over the next ranked
  option, so it has none if it's the only one.
- Members' choices and tipping points count only the ranked options, and are shown even while the
  leader is only ahead so far. A move is measured from the unrounded share. If one priority's two
  moves tie, up comes first. If several options share the lead at a tipping point, all are named.
- A link to the whole decision has the options and scores, and one member's part has neither. Adding a
  link's answers never changes them.
- Before there are weights, the CSV file has every option in the order entered, with no place or total.
- In "Where you disagree most", a member's mark is their initials. If another has the same, it's their
  first letter with the later one that the fewest names share, or failing that a number. A key says
  whose each is.
- The notice that a decision is the example is left off Choose, as it is off Set up, since it goes at
  the first edit and would move the fields.

## The code

`site/src/rules` has plain functions and their claims, `site/src/desk.stet` has the saved state, and
`site/src/views` has the screens, each beside its styles and tests.

The page uses Stet's look, icons, avatars, tabs, dialogs, toasts, tooltips, data tables and undo. It
leaves out combobox's MultiSelect for the lists of names, because a name is renamed in place and
keeps its answers, and shortcuts, because the seesaw's slider and form already have the keys it needs.
A link's priorities are matched with plain selects, and its changes are pairs of sentences, which fit
a dialog on a phone better than a table would.

The scores are fields in a data table. Its `grid` is left out because it edits a row's typed fields,
and these columns are made as the page runs, and because on a phone a score should take one tap. The
marks in "Where you disagree most" aren't avatars, which can only show initials. On paper the tables
are plain ones, since a data table that's too wide for the sheet loses columns.
