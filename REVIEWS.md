# Reviews

## 2027-01-08, at 916ae7b

I drove the released page in Chromium, by mouse and keyboard.

- **Figures.** 1,274 generated decisions, with up to 12 priorities, 5 members and 12 options, had many
  equal weights, mirrored members, chains of 9× and blanks. Their percentages, exact ratios, counts of
  circles, disagreements, totals, verdicts and tipping points all matched a separate model in
  fractions, as did a sample of the weights' CSV files. I found no bug in the ticket's rounding.
- **Handling.** Double clicks, typing and then clicking elsewhere, odd scores, odd and long names,
  damaged and repeated links, replacing and undoing, two tabs, a killed browser, and widths of 320,
  390 and 1280 pixels. With 150 members and 12 priorities, the slowest step took 1.1 seconds.

Below, the priorities are Cost, Speed and Quality. Ann's answers are Cost 2× Speed, Cost 6× Quality and
Speed 3× Quality. Bo's are Cost level with Speed, Quality 3× Cost and Quality 3× Speed.

### Bugs, worst first

1. **A decision is lost for good, though the page promised that Undo would bring it back.**
   - Input: set up Ann and Bo, and give Ann's answers. On Set up, click "See a finished example" (or
     "Start a new decision"), and then Replace. Leave that tab open, and open Bo's reply link in a new
     tab, as a click in an email would. Go back to the first tab.
   - Right: Ann's answers can be had back, or the page warns before they can't. Its dialog said "Undo
     brings them back until you leave the page", and the page was never left.
   - Seen: the link opens without a question. Undo is then disabled in the first tab, and in the second
     it only goes back to the example. Ann's answers are in neither tab, nor in the saved decision.
   - The promise also fails in one tab. After "Start a new decision" and 200 more steps, Undo stops at
     the empty decision. Three members with 12 priorities take that many. README.md gives neither limit.

2. **Undo can pass a turn to another member.**
   - Input: with members Ann and Bo, click "Answer as Ann". On Set up, rename Bo to Bob, and Ann to Bo.
     Click Undo twice, go to Weigh, and save an answer.
   - Right: it's still Ann's turn, or the page asks who is answering. README.md says that renaming and
     undoing "never pass a turn to another member", and that the page asks when Undo takes a name away.
   - Seen: the page asks nothing, shows "Bo · pair 1 of 3", and saves the answer as Bo's.

3. **The first link that's opened after a crash can be dropped without a word.**
   - Input: in a new browser profile, open a link to Ann and Bo's decision, and kill the browser 2
     seconds later. Start it again at a link with the answers of a third member, Cy.
   - Right: the page offers Cy's answers, as it does without the crash.
   - Seen, five times of five: the page has Ann and Bo, with no dialog, no message and no Cy, and the link
     is gone from the address bar. It didn't happen where the decision dated from an earlier run of the browser.

4. **An Arabic name parts a percentage from its sign.**
   - Input: Ann's answers, and Bo's under the name محمد علي. Look at "Where you disagree most".
   - Right: under Quality, "Ann 10% to", the name, and then "60%".
   - Seen, from left to right: "Ann 10% to 60", the name, and then "%".

### For the owner to decide

1. **Should the page say that a link's member is new here?** A renamed member can be counted twice.
   With Ann's and Bo's answers in, and Van (9, 6, 3), Bike (4, 7, 9) and Train (6, 10, 4), Bike wins.
   Rename Ann to Ann Lee, and open her reply again. It's ticked, and reads as any reply does: "Ann: 3
   answers coming in, none left out". Adding it makes three members, and Van wins by 0.7. A renamed
   priority gets "isn't on your list" and can be matched, but a renamed member gets neither.
2. **Which gives way, equal percentages or the total of 100?** This is README.md's open question. The
   page shows 34, 33, 33 over "Exactly 1 : 1 : 1", and 27, 27, 26, 7, 7, 6 over "Exactly 4 : 4 : 4 : 1 :
   1 : 1", with no word of why. The ticket's complaint about the minutes still holds for those.
3. **Should an option be "ahead so far" when it's sure to lose?** With Van (10, 10, blank) and Bike (1,
   1, 1), Van has 65.0 to 100.0 and Bike 10.0. The page says "Bike is ahead so far", and that Van "could
   still equal or beat first place". That follows the ticket on scoring.
4. **Should Choose say who isn't counted?** With one of six members connected, it names a winner "by
   the group's weights", and says "1 of 1 member". Only Results names the five who are missing.
5. **Should a circle of four be reported?** With Safety added, answer the first four questions Cost 9×
   Speed, Safety 9× Quality, Quality 9× Cost and Speed 9× Safety, and stop. The map says "No circles",
   and Results counts the member at 25% each, with no circle. The brief only promises circles of three.
6. **Should "Questions to talk over" say that there are more?** Two members who differ on all six pairs
   of four priorities, each by 4×, are shown the first four, and nothing says that two are left off.
7. **Should a member be able to take a new priority from a second invitation?** Bo has answered on his
   phone, and the chair adds Safety and invites him again before he has replied. He's told "You already
   have all of its answers", and can only get Safety from the link by replacing, which drops his three.

I also saw these, which README.md gives as choices. An answer that's forgotten here comes back from an
old link, already ticked. One that's forgotten on a member's device stays here after their next reply.
A score that's typed is lost by a reload before Enter.

## 2027-01-08, a second review, at 8ba29d5

The code is the same as above, so I left the arithmetic alone, and drove the released page in Chromium
where that review hadn't. I tried printing, touch, high contrast, Back and Forward, a frozen tab, a
browser restart, links opened together, storage that refuses writes, a saved decision cut short, and
sorting and paging the tables. About 4,000 random steps in two tabs, with links arriving, raised no
error. Results and Choose were compared with a fresh load 393 times along the way. 340 matched, and the
rest had the leftover message of bug 5.

The priorities, Ann's answers and Bo's are as above. Van scores 9, 6, 3, and Bike 4, 7, 9.

### Bugs, worst first

1. **In a new tab, "Start weighing" gives the turn to the first member, who then gets another's answers.**
   - Input: with members Ann and Bo, click "Answer as Bo" and save one answer. Close the browser, and
     open the page again. It's on Set up. Click "Start weighing", and save an answer.
   - Right: the page asks who is answering, as it does if the Weigh tab is clicked instead. README.md
     says that it "asks when a link or a new tab opens a decision with several members".
   - Seen: it asks nothing, shows "Ann · pair 1 of 3", and saves Bo's answer as Ann's.
   - It's the same after a link. Cy opens a link to Ann and Bo's decision, adds his name on Set up, and
     clicks "Start weighing". His answer is saved as Ann's.

2. **Of two replies that are opened together, one replaces the other without a question.**
   - Input: in a browser with no decision, or with the example, open Ann's reply and Bo's in two new
     tabs at the same moment, as "Open all" does with bookmarks.
   - Right: one opens, and the other tab offers "Add answers", as it did with 0.3 seconds between them.
   - Seen, ten times of ten: neither tab asks, and the decision has only one of the two members. The
     other's tab says "Who is answering?", with Undo disabled and the link gone from its address bar.
     Nothing was lost where the browser already had a decision of its own.

3. **A printout leaves members out, and loses the group's line.**
   - Input: a connected member for each of Amara Okafor, Ben Carter, Chloe Dubois, Dev Patel, Elena
     Rossi, Farid Khan, Grace Lee, Hugo Silva, Ines Moreno, Jack Turner, Kemi Adeyemi and Liam Murphy.
     Add Van and Bike. Print Results, and then Choose, to PDF on upright A4, with the default settings.
   - Right: every member's figures are on the paper. The page has print styles, and the ticket says
     that the percentages go into the minutes.
   - Seen: "Member by member" has figures for 10 of the 12, and its priorities run down the page a
     letter or two to a line, as "C / o / st". "Each member's choice" has figures for 8 of the 12.
   - The bars of the group's weights aren't printed either, nor are the scales in "Where you disagree
     most". That still says "The upright line is the group's", and there's no such line.

4. **In high contrast, the slider can't be seen.**
   - Input: open Weigh with forced colors on, as in a Windows contrast theme. I used Chromium's emulation.
   - Right: the slider shows above its row of numbers.
   - Seen: that space is blank until the slider has the focus. The bars of "Your weights" are gone too.

5. **"That name is already on the list" stays when it's no longer true.**
   - Input: on Set up, add Cost a second time. Then remove Cost, or start a new decision.
   - Right: the refusal goes, since the name is free.
   - Seen: it stays, even under the new decision's empty list.

### For the owner to decide

1. **Should the page say that a link is to a different decision?** "Delivery fleet" has Ann's answers
   and none of Bo's, and Van wins by 21.0. Open Bo's late reply to "Office printer", which had the same
   priorities. It's ticked, "Add answers" is the main button, and then Bike wins by 3.5. The dialog gives
   the link's title, but not that it differs. Likewise, if Bo's browser has an old decision with those
   priorities, his invitation to the new one says "You already have all of its answers".
2. **Should a swipe that starts on the seesaw scroll the page?** On a phone, tilt it to Cost 3× Speed,
   and swipe up 60 pixels from its left half. The page stays put, and the answer that's waiting to be
   saved becomes Speed 9× Cost. A notch there is about 5 pixels.
3. **Should names that look alike count as one?** "Ann Lee" can be added again with two spaces, a
   no-break space or a zero-width one. A zero-width space alone is a name too. README.md leaves
   spellings to Stet's library.
4. **Should scores with no members have a link?** README.md says that Choose needs no members, and
   that a link is how to keep an old decision. But Share is disabled until there's a member.
5. **Should Escape drop a rename, as it drops a score?** Type Price over Cost, press Escape, and click
   Results. The priority is now Price.
6. **Should a score take other keyboards' digits?** A full-width ７ and an Arabic ٧ are refused.
