# Reviews

## 2027-01-09, at 0b8b1cc

I read the rules, the generators and the page's state, and played the released site in Chromium.
I found one bug, which is rare.

### Bug: opening a roster in one tab can take back a mark in another

- **Input.** Open `?roster=8` in one tab. Pick up Rest, and keep pressing Edie's Tuesday night, so
  that it's marked and rubbed out by turns. Meanwhile, have a second tab of the same browser load
  `?roster=small-apprentice-0`, then `-1`, and so on. Make no marks there.
- **The right answer.** Every press takes effect and stays saved. README.md says that marks are kept
  and that tabs share them, and the second tab never opens roster 8.
- **What it did.** Now and then a press was lost, from both the board and the save, and the first
  tab's whole Undo history went with it. There was no notice.
- **How often.** At one press a second, 2 of 220 were lost over 633 openings. At about five a second,
  14 of 350 were lost over 362 openings. None of 350 was lost when the second tab loaded a plain
  page of the same site. So the two have to come almost at once, as they might for a player who opens
  a roster in a background tab and goes on stamping.

### For the owner to decide

README.md or a comment in the code names each of these gaps. I saw each one lose a player's work.

- **One bad value in the save blanks every roster.** With roster 2's `hints_asked` changed to -1, a
  finished daily roster came back blank. The one notice was on roster 1, and spoke only of "this
  roster". The old text stays in local storage as `mill.unread`, but the page can't bring it back.
- **Start again can't be undone once you leave the roster.** Finish roster 1, start again, open
  roster 2 and go Back: the marks are gone and Undo is off. The question doesn't warn of that.
- **A killed browser loses the latest marks.** One that was made a second before the kill was lost,
  and one from nine seconds before was kept.

### What else I tried, and found right

- **Solutions and grades.** I wrote a separate solver that reads only what the page shows. On the
  book, 56 daily rosters from 2027-01-09 and 27 graded ones, it found just one solution, the one that
  hints reach. Each graded one had at most half in ink, and its hardest hint matched its heading.
  Each daily one had its weekday's grade, and no two rosters were the same.
- **Hints from part-filled sheets.** On 1,500 graded Mill Floors, with 25 random sets of right marks
  each, none of 953,325 hints had to fall back on the steps from the ink.
- **Dates and addresses.** Midnight in Kathmandu with the menu open, a clock that jumps two days,
  the years 0000, 1969 and 9999, a leap day, the largest seed, and mistyped addresses.
- **Doing things twice, or at a bad time.** A double click, a double tap and a held Enter on "Stamp
  it in", the game's keys under a menu or a dialog, and Back during Start again's question or while
  a roster is being made.
- **Saving and loading.** Two tabs taking turns on one roster, Back from another page, full storage
  (which gets a notice), no network, and a missing worker script.
- **Screens** from 320 to 1366 pixels wide. I tried no other browser, real phone or screen reader.

## 2027-01-09, a second review, at bcefb35

I played the released site in Chromium, and looked where the first review didn't: at what the slip
says, and at other ways of seeing and steering the page. I found two small bugs, both in what the
board shows. Neither loses work or gives a wrong answer. The code hasn't changed since the first
review, so its bug and its three questions still stand.

### Bug: in high contrast, a hint doesn't show which marks are wrong

- **Input.** Turn on forced colors, as a Windows contrast theme does (I used Chromium's emulation).
  Open `?roster=1`, stamp Rest on all three workers' Wednesday and Thursday day shifts, and press Hint.
- **The right answer.** The two wrong marks stand out, as they do in the usual colors. README.md says
  that a hint points out all of the wrong marks and no others.
- **What it did.** It said "2 of your marks are wrong.", and not a pixel of the board changed. The
  only way to find them is to press "Rub out" and see what goes.
- **Also in that mode,** ink looks the same as the player's own stamps, no square is hatched, and the
  "Staffed" lamps look the same lit or unlit.

### Bug: the keyboard's focus can't be seen on a hint's dotted squares

- **Input.** Open `?roster=6` and press H 29 times, which brings up "Edie still owes 5 shifts". Use
  the arrows to go along her row, from Friday's day shift to Saturday's.
- **The right answer.** The blue ring moves with the focus, as it does on other squares. README.md
  says that the board's keys go by that square, and these are the ones that the hint says to fill.
- **What it did.** There was no ring, and the board was the same, pixel for pixel, at both squares.
  Enter still stamped Saturday's, and the ring came back only then.

### For the owner to decide

- **Nothing tells a screen reader which marks are wrong,** when there are several. In the first
  case above, in the usual colors, the hint changes no label or ARIA state on the board. README.md
  says that no screen reader was tried, and I had none either.
- **The letter keys do nothing on a Russian keyboard layout.** I tried H, R, E, D and C. Ctrl+Z works.
  C is the only way to call the roll without a pointer.

### What else I tried, and found right

- **Warnings, roll calls and hints.** I wrote a separate model of README.md's rules, which reads only
  the page, and compared the two after each of 7,587 random steps, over 83 openings of the book and of
  fresh rosters. They agreed on the warnings and their order, roll calls, hatching, contradicted
  remarks, Undo, Redo and the count of hints. Each step's explanation was true of its sheet. No hint
  that gives a rest came up, so those are unchecked.
- **Changing rosters.** Each of the book's to each other with a hint or a roll call showing, a dozen
  slow ones left while being made, and 200 ungraded addresses, which each opened within a second.
- **Saving.** Blocked storage (which gets a notice, and still plays), one roster's unreadable marks, a
  frozen tab's Undo after another tab's marks, and a save of 3,000 rosters (27 ms a press).
- **Addresses and dates.** A folder with a space in its name, `index.html`, extra parameters, broken
  escapes, and a change of time zone while the page is open.
- **Small screens.** On eight shapes, down to 320 pixels wide and 312 high, each of roster 8's hints
  had its words, its button and one of its squares in sight.
