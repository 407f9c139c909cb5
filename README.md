# Seesaw

A web page that turns a group's this-or-that judgments into priority weights, and finds the answers
that contradict the rest. It has no server: a decision stays in the browser, or travels in a link.
It's written in Stet, whose pages are experimental, and has only been tried in Chromium.

1. **Set up.** Name 2 to 12 priorities and the members who have a say, or open the example.
2. **Weigh.** Each member tilts a seesaw for one pair at a time, from level to 9×. Drag an end, click
   a name, or use the arrow keys and Enter. Circular preferences are drawn in red, and the page asks
   again about the worst offender.
3. **Results.** See the group's weights, where members are furthest apart, and which questions to
   talk over. The percentages can be downloaded as CSV.

Members can pass one device round, or **Share** makes a link for each, who sends one back. The
browser holds one decision at a time, so keep the link to an old one if you want it again.

    stet run --watch                   # serves the page, and needs Node 22.15 or later
    stet prove --thorough              # proves the claims
    stet test --thorough --scripts     # runs the tests, some of them in Chromium
    stet release                       # writes the site to site/dist

## The rules, and what's proved

These are proved of the functions in `site/src/rules`, for every call that returns.

- **No weights appear until the answers connect every priority to the rest,** and then they always
  do. The group counts just the members whose own answers connect. (`islands`, `weights`, `group`)
- **Perfectly consistent answers give back exactly their ratios before rounding.** If any
  whole-number weights fit all of a member's answers, the page's weights do, with no floating point.
  The same goes for the group, if the counted members' answers all fit together. (`exact`, `group`)
- **Percentages total 100,** and each is less than a point from its unrounded share. (`weights`)
- **Every circle of three contradictory answers is found,** and nothing else is called one.
  (`circles`)
- A member has at most one answer for a pair, and none about a priority that isn't on the list.
  Saving an answer loses none about another pair, and none of anyone else's. (`decision`)

## What's only tested

- All that the page draws, including that it shows the proved weights and circles, and reduces the
  exact ratios to their lowest terms.
- That the arithmetic doesn't overflow, which is tried on the steepest chain of 12 priorities.
- The values of the weights when answers don't agree, and the group's average.
- That each circle is listed only once, and that rounding never puts a lighter priority ahead.
- Which answer is the worst offender, the order of the questions, and the disagreements.
- That answers follow their priorities when one is removed.
- Saving, undo, several tabs, links and the CSV file.

## Choices where the brief is silent

- Answers that disagree get the weights that fit them best, by least squares on the logarithms of
  the ratios.
- The group's weights are the average of its members', so answering more questions gives no more
  say. Two members' unfinished answers aren't joined to make a whole.
- A level answer can be in a circle: A over B contradicts both being level with C. Circles are
  within one member's answers, since a difference between members is a disagreement.
- The worst offender is the answer in the most circles, then the one furthest from what the others
  imply, then the gentlest tilt. An answer in no circle is questioned if it's off by 3× or more.
- A member may keep a doubted answer. The page then stops asking, but still reports its circles.
- Rounding is by largest remainder, and a tie goes to the earlier priority, so thirds are 34, 33, 33.
- Links aren't signed or secret. Whoever has one can read it, and answer under any name in it.

## The code

`site/src/rules` has plain functions and their claims, `site/src/desk.stet` has the saved state, and
`site/src/views` has the screens, each beside its styles and tests.

The page uses Stet's look, icons, avatars, tabs, dialogs, toasts, tooltips, data tables and undo. It
leaves out combobox's MultiSelect for the lists of names, because a name is renamed in place and
keeps its answers, and shortcuts, because the seesaw's slider and form already have the keys it needs.
