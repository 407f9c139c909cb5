# Seesaw

Seesaw is a web page that helps a group decide what matters, and then choose among its options.
People who can't put percentages on their priorities can usually say which of two matters more. So
each member tilts a seesaw for one pair of priorities at a time, and the page turns those answers
into weights. It finds the answers that contradict the rest, shows where the members disagree, and
ranks the options by the group's weights.

The page has no server. A decision stays in the browser, or travels in a link.

## Running it

You need Stet, and Node 22.15 or later. Run this in the project's folder, and open the address that
it prints.

    stet run --watch

To publish the page, run `stet release`, which writes the site to `site/dist`. Stet's pages are
experimental, and this one has only been tried in Chromium.

## A first decision

Ann and Bo have to choose between a van and a bike.

1. On **Set up**, add the priorities Cost, Speed and Quality under "What matters?". Add Ann and Bo
   under "Who has a say?", and click **Start weighing**.
2. The page asks who is answering, so click **Ann**. Each click on a priority's name tilts the seesaw
   one notch its way, as far as 9×. You can also drag an end, or use the arrow keys and Enter. Give
   Ann's three answers, and click **Save answer** after each.

   | Pair             | Ann clicks       | which says | Bo clicks      | which says |
   |------------------|------------------|------------|----------------|------------|
   | Cost, Speed      | Cost once        | Cost 2×    | They're equal  | level      |
   | Cost, Quality    | Cost five times  | Cost 6×    | Quality twice  | Quality 3× |
   | Speed, Quality   | Speed twice      | Speed 3×   | Quality twice  | Quality 3× |

   Her weights are Cost 60%, Speed 30% and Quality 10%.
3. Click **Hand over to Bo**, and give his answers in the same way.
4. Click **See the results**. The group has Cost 40%, Quality 35% and Speed 25%. The two disagree
   most about Quality, where they're 50 points apart.
5. On **Choose**, add the options Van and Bike. Score Van 9, 6 and 3 on Cost, Speed and Quality, and
   Bike 4, 7 and 9, with Enter after each score. A higher score is better.

The page says **Bike wins by 3.5**, with 65.0 to Van's 61.5. Below that, it shows that Ann alone would
choose Van, and that Van would lead if Cost went up to 44%. Results and Choose can each be printed, or
downloaded as CSV.

Ann's answers all fit together. Had she put Cost over Speed, Speed over Quality and Quality over Cost,
the page would have drawn that *circle* in red, and asked her again. To see one, click **See a
finished example** on Set up.

Members needn't share a device. Whoever keeps the decision, called *the chair* here, clicks **Share**
and sends each member a link to their own part. The member answers, and **Send my answers** makes a
link to send back. The chair opens that reply, and clicks **Add answers**.

## The rules: what's proved, and what's only tested

A proved rule holds for every input to the functions in `site/src/rules`, whose files are named in
brackets. [Where the proofs stop](#where-the-proofs-stop) has the gaps that they all share.

### Weights

Weights are *exact* if they fit all of the answers. Otherwise they're a member's *compromise*, or the
group's *average*.

Proved (`islands`, `exact`, `weights`, `group`):

- **No weights appear until the answers connect every priority to the rest,** and then they always
  do. The group counts just the members whose own answers connect, once each, so two members'
  unfinished answers aren't joined to make a whole.
- **Perfectly consistent answers give back exactly their ratios before rounding.** So does the group,
  if the counted members' answers all fit together. The numbers in "Exactly 6 : 3 : 1" fit those
  answers too, and have no common factor.
- If every counted member reaches the same compromise, the group has it too.

Only tested:

- A compromise is the best fit to the answers, by least squares on the logarithms of the ratios.
- The average is a plain one, so answering more questions gives no more say.

### Percentages

Wherever weights aren't exact, **two figures within a millionth of a point are equal,** be they
shares, remainders, sums of differences, totals, or a share and a whole number. With exact weights
they have to be the same. Equal always means equal before rounding.

Proved (`equality`, `rounding`, `summary`, `disagreement`):

- **Percentages total 100,** and each is less than a point from its unrounded share. A member's own
  weights, the group's, the member table, "Where you disagree most" and the weights' CSV file all round
  alike, and a member's figures come from their own answers.
- The usual rounding is by largest remainder, with a tie going to the earlier priority. It stands if
  it shows equal weights the same, or there are none.
- **Otherwise equal weights are rounded up together or down together,** so 4 : 1 : 1 is 66, 17, 17. A
  share that's already whole stays as it is, and a lighter priority never shows more than a heavier
  one. Of the ways to do that which total 100, the page takes the nearest to the shares, by the sum of
  the differences. If those tie, it gives more to the earliest priority on which they differ.
- Where there's no such way, the total of 100 comes first, and the usual rounding stands for every
  priority. So thirds are 34, 33, 33, and 3 : 1 : 1 : 1 is 50, 17, 17, 16.

Only tested:

- The shares that the usual rounding takes up really have the largest remainders. It keeps a nearly
  whole share, and puts no lighter priority ahead, apart from a tie.

### Contradictions

A circle is within one member's answers. A level answer can be in one, since A over B contradicts
both being level with C.

Proved (`circles`, `doubts`, `questions`, `second_looks`, `decision`):

- **Every circle of three contradictory answers is found,** once, and nothing else is called one. So
  a circle of four or more isn't reported.
- Every answer in a circle is doubted. So is any other that's off by 3× or more from what the rest
  imply, counting past the seesaw's end, unless it's a 9× that they would push further. With A 6× B,
  B 6× C and A 9× C, the others make the last 36×. It isn't doubted, but the first two are.
- **The worst offender is asked about again.** That's the answer in the most circles, then the one
  furthest from what the others imply, then the gentlest tilt. Once each pair is answered or skipped,
  the page asks about the doubts, worst first, until each has had a second look.
- A member may keep a doubted answer, and its circles are still reported. But an answer that makes a
  new circle opens all three of its answers to question, even those that have had a second look.

Only tested:

- Adding a link's answers opens a new circle to question too.
- An answer only counts as having had a second look when the page has asked about its doubt.
- New questions start with those that connect the priorities.
- On Results, each member's circles are folded under their heading, and open on a click.

### Disagreements

Proved (`disagreement`, `marks`):

- **Disagreements between counted members are ranked, widest first.** A priority's width is from the
  lowest member's percentage to the highest. Every pair that members tilted differently is found, with
  the two who tilted it furthest each way.
- No two members get the same mark in "Where you disagree most".

Only tested:

- The page shows just the widest five pairs, or as many as there are priorities if that's fewer.
- A member's mark is their initials. If another has the same, it's their first letter with the later
  one that the fewest names share, or failing that a number. A key says whose each is.

### Choosing

Proved (`totals`, `ranking`, `verdict`, `favorites`, `what_if`, `tipping`):

- **A total comes from that option's scores and the unrounded weights alone.** It's out of 100, and is
  ten times the sum of each score times its priority's share. It's rounded to one decimal, halves up.
- Just the options with no blank are ranked. An option's place is one more than the number that beat
  it, which also settles a run of totals that are each equal to the next. Those that share a place are
  in the order entered. One that scores at least as well as another on every priority never has a
  worse place.
- An option with a blank has a range, from the least to the most that it could total, however the
  blanks are filled.
- **An option is called the winner just if it has no blank, and beats every other however their
  blanks are filled.** So one with a blank never wins, even if it's sure to. Nor is a tie declared
  while an option with a blank could join it.
- Each member's totals and first places come from their own weights, by the same ranking.
- **Each tipping point is the nearest whole percentage, up or down, at which a ranked option beats
  the leader,** and names just those who are first there, however many. None is left out, and the
  smallest move comes first.

Only tested:

- A score is blank, or from 0 to 10 with one decimal at most. A comma will do for the point, since
  some phones' keypads have no other. Signs, exponents and a second decimal, even 7.50, are refused.
- A score is saved on Enter or on leaving its field. Enter and Tab go to the next score, the up and
  down arrows to the next option, and Escape drops what was typed.
- Scoring needs no members or weights. Before there are weights, no total or range shows, and the CSV
  file has every option in the order entered, with no place or total.
- A winner's lead is over the next ranked option, so it has none if it's the only one. Leads and
  contributions are rounded as totals are, so the contributions may not add up to the last digit.
- The page names who is in a tie, who is ahead so far and who could catch up. Members' choices and
  tipping points are shown even while the leader is only ahead so far.
- A move's size and direction are from the unrounded share. Equal moves are in the order of their
  priorities, and up comes before down.

### Names and edits

Proved (`naming`, `decision`):

- **No two priorities share a name, nor do two members or two options.** A name is only refused if
  it's taken, blank or too long, or would be a thirteenth priority or option. Twelve priorities
  already make 66 questions for each member.
- **Answers stay with their member and their priorities.** A member has at most one answer for a
  pair, and none about a priority that isn't on the list. Saving or forgetting an answer, or adding,
  renaming or removing a priority or a member, keeps every other answer, about the same two priorities.
- **A score stays with its option and its priority** through every edit. Removing an option or a
  priority drops only its own scores, and a new one starts blank.

Only tested:

- A name can have 40 characters. Weighing needs two priorities and a member.
- Typing in the title or a rename is saved on Enter or on leaving the field, so a reload before then
  loses it.

### Links

Links aren't signed or secret. Whoever has one can read it, and answer under any name in it. They
have no limit on members, and carry no dates and no Forget, so the page can't tell which of two
answers is newer.

Proved (`matching`, `offers`, `repeats`, `replies`, `decision`):

- **An answer from a link lands only on the two priorities that its own are matched to,** with its
  tilt unchanged. A priority is matched to the one here with the same name, or else to the one that
  the chair chose, and no two to the same one. Any other is left out. The list of priorities here
  never changes, and nothing is added if fewer than two are matched.
- Each of a ticked member's answers is brought in or counted as left out, and no other answer comes
  in. A link's member is always offered, unless all of their answers are here.
- **A link removes no answer that's here, and changes the tilt of none,** unless the chair ticked its
  member by hand, with that answer listed as changing. So to get just what's in a link, remove its
  member first.
- **A link adds no member unless the chair ticked them by hand,** as one who isn't on the list.
  Members are known by name alone, so a renamed member's reply is only recognized if their old name
  is put back.
- Adding a link's answers changes no option or score, and one member's part has none.

Only tested:

- A link reads back as it was written, with the options and scores if it's to the whole decision. A
  damaged one is refused.
- The page first says how many of each member's answers would come in, counting any that are here
  already, and how many are left out. It shows both answers wherever a tilt would change, and says
  when a tick would add a member. In those two cases the member starts unticked, and otherwise they
  start ticked.
- A tick covers just what was on show. It lapses if a match or another tab brings up a new change, or
  takes its member off the list.
- A member's answers from a link replace theirs here about the same pairs. One that the link only
  repeats keeps its second look, unless it's now in a new circle.

### Turns

Proved (`tenures`):

- The browser counts how often each name has left the list, until the decision is replaced. A name's
  count changes just when it leaves or the decision is replaced, and never returns to what it was.

Only tested (`turns`):

- Each tab has its own turn. Among several members, the page asks who is answering until someone is
  chosen in that tab, even in a decision that's just been set up.
- A lone member starts at once. If another joins before they've answered in that tab or been chosen,
  the page asks. If the turn was last under a name that's gone, only "Start weighing" starts them, and
  the Weigh tab asks.
- **A turn never passes to another member by an edit.** It follows its member when they're renamed in
  that tab, and otherwise ends when its name's count changes. So the page asks if the name goes by Undo
  or from another tab, even if it comes back, and when a decision is replaced in any tab, or that's
  undone.

### Saving, replacing and Undo

These are only tested. The browser holds one decision at a time, which its tabs share. Undo is for a
slip that's just been made, so **to be sure of keeping a decision, keep its link.**

- Each of the three ways to replace a decision warns that it may be gone for good, and offers a link
  to all of it first. A decision with no member, or fewer than two priorities, has no link, there or
  in Share. An empty decision, or the example as it came, is replaced without a warning.
- The notice that a decision is the example is left off Set up and Choose, since it goes at the first
  edit and would move the fields.
- Undo goes back 200 steps at most. Each saved answer, name or score is a step.
- Each tab has its own steps, and forgets them when it's reloaded or closed. Going to another site may
  do the same. It also forgets them when another tab changes the decision, as by opening a reply, and
  when the browser brings back a change after a crash.
- On Weigh, Undo and Redo are disabled at an answer that was saved, kept or forgotten by anyone but
  the member whose turn it is, so at every answer while it's nobody's turn. Adding a link's answers
  isn't such a step, and the other stages can undo any step.
- A new step ends Redo. Neither Undo nor Redo brings back a turn, a skipped pair or unsaved typing.

### Drawing and printing

These are only tested.

- In the circles and the map, a name wraps between words, on up to three lines, and ends with "…" just
  if any is left off. A word of up to 14 letters stays whole there, on the bars and on the seesaw, in
  smaller type if need be. Widths are estimated, so a very wide font could still cut one.
- On paper, the tables of Results and Choose go on in blocks of five columns, each with the rows' names,
  in the order that's on screen. On A4, a name wraps between words, and a word of more than about 14
  letters is split. Bars, scales and marks print even with the browser's backgrounds turned off.

### Crashes

It's proved that **nothing overflows, panics or runs forever** in working out the weights,
percentages, circles, doubts, next question, disagreements, ranking, verdict, tipping points, the
tables' figures or the CSV files. The same goes for reading a score, changing a decision, and writing,
reading or adding a link. That's for up to 12 priorities and 12 options, and any number of members.

It's checked at run time, on every call, that a view gives the rules at most 12 priorities, only
members, priorities and options that exist, and as many names and scores as weights. A saved decision
is checked when it's read, and isn't opened if it has a repeated name or answer, an answer about a
missing priority, or an option without one score or blank for each priority.

### Where the proofs stop

- **The screens are only tested.** That includes all that they draw and word, what they pass to the
  rules, and that every step is counted toward the end of a turn.
- **Turning text into data, and back, is only tested,** as in a link, a typed score, a total that's
  written out or a CSV file.
- **What floating point comes to is only tested.** That's the weights in a compromise or an average,
  how far off an answer is, and how far apart two members' tilts are. The rules above are proved to
  follow those figures, but not that the figures are right, nor that two which should be equal come
  out close enough to count as equal.
- The proofs take Stet's libraries as given, including which spellings count as one name, and suppose
  that memory doesn't run out.

## Known limits

- A reply can be dropped without a word if two open at once in a browser with no decision, or after a
  crash in a new profile.
- A reply to another decision with the same priorities starts ticked.
- A second invitation can't bring a member a new priority.
- Choose doesn't say who isn't counted, and can call an option "ahead so far" that's sure to lose.
- High contrast hides the slider and the bars.
- An Arabic name parts a percentage from its sign.
- A swipe on the seesaw tilts it, and doesn't scroll.
- "That name is already on the list" can linger, and names that only look alike count as two.

## Working on the code

    stet prove --thorough              # proves the claims
    stet test --thorough --scripts     # runs the tests, and needs Chromium and Python 3.10 or later

In `site/src`, `rules` has plain functions and their claims, and `views` has the screens, each beside
its styles and tests. The state is in three files: `desk.stet` saves the decision, `history.stet` has
Undo, and `this_tab.stet` keeps a tab's stage and turn. The tests share their helpers through
`steps.tests` and `rules/samples.tests`.

Most tests are examples, and one of them is the first decision above. These go further:

- Slow models in `rules/plain.tests`, which share no code with the rules, check generated committees.
  They cover weights and percentages for up to 12 priorities and 10 members, doubts for five
  priorities, and all of Choose for up to 6 priorities, 3 members and 12 options.
- Generated input also tries the size of each disagreement, a name's lines, two devices that edit and
  swap links, Undo on Weigh, and turns in two tabs, even when one sleeps through the other's edits.
- In Chromium, names stay inside their cards and clear of each other, for 3 to 12 priorities at four
  widths. Each of 144 scores can be reached from the keyboard, with both of its names in view, at 1280
  and 390 pixels.
- `test/printout.py` prints PDFs for 2 to 150 members, and reads back each figure of their tables by
  its two names. For 12 members it finds the group's bars, spans and lines too.

The page uses Stet's look, icons, avatars, tabs, dialogs, toasts, tooltips, data tables and undo. It
leaves out these parts:

- Combobox's MultiSelect, for the lists of names, because a name is renamed where it stands and keeps
  its answers. A link's priorities are matched with plain selects.
- Shortcuts, because the seesaw's slider and form already have the keys that it needs.
- The data table's `grid`, for the scores, because it edits a row's typed fields, and these columns
  are made as the page runs. Also, on a phone a score should take one tap.
- Data tables on paper, since one that's too wide loses columns, and for a link's changes, since pairs
  of sentences fit a phone's dialog better.
- Avatars, for the marks in "Where you disagree most", since they can only show initials.
