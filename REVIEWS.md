# Reviews

Bugs 1 to 3 of each review have since been mended. README.md gives the other bugs and the questions
as limits.

## 2027-01-09, of d7d3610

I drove the page in Chromium and the simulated browser, from tests that aren't committed. I tried
odd, sparse, doubled and cut-short tables, and the largest (40 passes of an hour, or with a row each
second: under a second a step). Live, I tried Start now, Done and the keys around masts, in dialogs,
across a reload and at phone size. I also tried removing and putting back, full storage, 400 random
steps and 6,000 drawn plans. Given a table that it read right, the page never prompted a job behind
the horizon or called a frequency off the step. I didn't try real speech, paper or a hidden tab.

Below, it's 09:00 UTC on 2027-03-01. Unless another table is given, the passes and jobs are the
tests' own: the flyby at 09:01 and 10:41, Request (Transmit, 35 s) and Photo (Listen, 61 s).

### Bugs, worst first

**1. A table that says it isn't in UTC is taken as UTC.** List Request, paste this, and go live.

    Time zone: UTC +02:00
    09:01:00 172 11 2159
    09:06:00 90 53 500
    09:11:00 8 11 2159

- Right: a refusal, as README.md promises for an offset, local time, a common zone or miles. With
  `UTC+2` on that line, it is refused.
- Seen: it's accepted, and the card says "Transmit now" at 09:05:43 UTC, nearly two hours after the
  satellite has set. These first lines are accepted too: `Time zone: UTC +2`, `Time zone: GMT -5`,
  `Time zone: UTC−05:00` (with a true minus sign), `tz=CET`, `Times are 'local'` and `Units=miles`.

**2. A correct table with unevenly spaced rows gets wrong tuning calls at the peak.** Set 437.8 MHz
down and a step of 2500 Hz. Paste the flyby's rise, its peak, and a row two minutes later.

    09:01:00 171.9 10.7 2159
    09:06:00 90.0 53.1 500
    09:08:00 19.7 24.2 978

- Right: 437.8000 at 09:06:00, where the satellite is nearest and there's no shift, or else a
  refusal. At 7 km/s the shift is never over 10.3 kHz, and the downlink only falls. So this is worse
  than README.md's "rough calls", from a table that has the peak row that it asks for.
- Seen: no warning. The downlink is called *upward*, from 437.8050 at the rise to 437.8150 at
  09:05:37, and is 437.8125 at the peak, five steps off. Request is planned right there, at
  09:05:57. Adding the row `09:11:00 8.1 10.7 2159` gives the right calls.
- Likewise, the flyby's rows for 09:04, 09:06 and 09:11 give 437.7850 at 09:06:20, for 437.7975.
  Those for 09:01, 09:03, 09:09 and 09:11 give 437.8000 from 09:04:20 to 09:07:40, while the signal
  goes from 437.8075 to 437.7925.

**3. Decimal commas can be misread, and transmitting is then prompted behind the trees.** List
Request, set the horizon from 180 to 359 to a height of 60, paste this, and go live.

    Time;El;Az;Range
    09:01:00;10,7;188,1;2159
    09:06:00;53,1;270,0;500
    09:11:00;10,7;351,9;2159

- Right: a refusal, as decimal commas get in the order Az, El, Range. Or else the answer that the
  same table gets with points: "0:00 clear", and no job. SPEC.md rules out transmitting here.
- Seen: it's accepted as "N to N, up to 54° · 10:00 clear". At 09:01:05 the card says "Transmit
  now", with the antenna at 5° N, while the satellite is at 188° and behind the drawn horizon.
  `Time;Range;Az;El` and `Time;Range;El;Az` are misread too.

**4. While a pass is under way, the next pass's cue sheet leaves out a job that was carried to it.**
List Request and Photo, and go live. Press N at second 100 and Carry over at 120. The list says that
Request is "Carried to pass 2, at 10:45:43". Press Rehearse, the only way to reach pass 2's sheet.

- Right: pass 2's sheet calls Request at 10:45:43, and pass 1's no longer does. README.md says that
  the sheet gives the plan, and that a job that has started isn't planned on that pass again.
- Seen: pass 1's sheet says to transmit Request at 09:05:10, its old time, and pass 2's has no job.
  Pass 2's sheet is right once pass 1 has ended.

**5. A new job is said to be left over from a pass that ended before it was added.** List Request,
go live, finish it, and close the tab before the pass ends. At 09:31 open the page, add Photo, and
go live.

- Right: Photo isn't left over, since no pass has ended while it was on the list.
- Seen: "Left over from 1 pass". A newcomer gets this too, by trying the example live, pressing
  Rehearse, and adding her own table and jobs the next day.

**6. Putting two jobs back can swap their priority.** List A, B and C. Remove A and then B. Press
Put back for A, and then for B.

- Right: A, B, C, as it was. The order decides which job gets first pick.
- Seen: B, A, C, with no warning. Putting B back first gives A, B, C.

### For the owner to decide

README.md allows these or is silent on them, but each could hurt a user. I saw all but the last.

- **Should more of these tables be refused?** Each is accepted, and only the preview might show it.
  - `Time zone: Europe/Berlin` or `IST` is taken as UTC, and `Range (nm)` as kilometers.
  - Undated rows under `Passes for Friday, March 5` are prompted today.
  - Two undated passes that are pasted twice become four, with two made up for tomorrow.
  - Under `Zeit Azimut Höhe Bahnhöhe Entfernung`, the orbit's height stands where the distance is
    expected.
  - Rows that begin with `AOS`, `MAX` or `LOS` are dropped unannounced, which shortened a ten-minute
    pass to eight.
- **Should a slip of the finger give a job a second turn?** Start Request at second 100, and tick
  and untick it at 135. It's planned again at 09:05:10, its old time, which the ticket's "must hold"
  rules out. Pasting a table that rises a second later does the same to an every-pass job that was
  started by hand and done, so its command would be sent twice.
- **Should a tree that's drawn behind a running job stop it?** Photo was stopped with 28 seconds to
  go and a clear sky ahead, and was carried to the next pass. Start now can't restart such a job.
- **May a job lose its place to those below it?** In 6,000 drawn plans of three to seven jobs that
  happened 13 times, and never to any of the first three jobs.
- **Should a hidden tab warn her?** README.md says that "Don't transmit" may then be a minute late.

## 2027-01-09, second review, of 14bb7ff

I looked where the review above didn't, and drove the released page in Chromium 156 by real timers,
with its clock set to the tests' day. I tried the browser's own speech calls, a hidden tab, printing
to PDF, double presses, the forms, two tabs, more headings, and replacing saved work. This machine
has no voices, so I saw what the browser did with each call, but heard nothing.

These held up: a two-page cue sheet prints whole, the forms save no half-typed number, and sketching
over 40 passes takes 0.02 s a move. In 150,000 drawn passes, some with waits, the jobs
that started second by second were just those planned, at the planned times.

The day, the flyby, Request and Photo are as above. The radio is the example's, and the horizon is
flat unless I say otherwise. None of the bugs above has been mended, and I don't repeat them.

### Bugs, worst first

**1. After a reload the voice is silent, though its button is still on.** Set the horizon from 0 to
44 to a height of 80, turn on the voice, and go live. Press N at second 100, reload at 110, and then
leave the page alone, as she would with her hands on the antenna.

- Right: the calls go on, or the page says that it needs a press before it can speak. The ticket has
  a started job go on "on the card, the voice … and after a reload", and she relies on the voice to
  tell her when to stop transmitting.
- Seen: Chromium refuses every call with the error `not-allowed`, including "Hidden soon. Finish up."
  and "Hidden. Don't transmit." Nothing on the page says so. No call was refused that way before the
  reload. A click or a key lets later calls through, but the refused ones aren't said again.

**2. Under some headings the orbit's height is taken for the distance, and no tuning is called.**
Paste this.

    Time Az El Alt SlantRange Doppler(70cm)
    09:01:00 172 11 400 2159 10
    09:06:00 90 53 400 500 0
    09:11:00 8 11 400 2159 -10

- Right: a refusal that offers the name "Range", as README.md promises for a heading that lacks a
  name. It does get that without `(70cm)`. With `Range` it gets nine tunings, from 437.5150 down to
  437.4950, and Request at 09:05:10.
- Seen: it's accepted, and the preview is just the same as the good table's. The one tuning is
  437.5050, four steps off at each end. Request is planned at 09:01:38, when the signal is weak.
  `Doppler (437 MHz)` does the same.
- So does `Time Az El Orbit height Range Downlink`, with rows such as
  `09:01:00 172 11 400 2159 437.515 MHz`. That's rightly refused if the rows leave out `MHz`.

**3. An offset or a "PM" in a column of its own is ignored.** Paste this, and go live.

    Time Zone Az El Range
    09:01:00 +02:00 172 11 2159
    09:06:00 +02:00 90 53 500
    09:11:00 +02:00 8 11 2159

- Right: a refusal, as README.md promises for a table that mentions an offset. This is akin to bug 1
  above, but the offset is on the rows, with no "UTC" beside it.
- Seen: "Transmit now" at 09:05:10 UTC, nearly two hours after the satellite has set. `+0200` is
  accepted too. So are rows with `09:01:00 PM` under `Time AMPM Az El Range`, and "Transmit now"
  then comes twelve hours early.

**4. Saving an unchanged table after midnight moves it a day, and it can't be put back.** At 21:01,
paste undated rows for two passes, at 22:01 and 00:41. At 00:31, live, the card says "Rises in 9:59".
Open Paste passes, change nothing, and press Use this table.

- Right: the 00:41 pass stays on March 2, or else Put back is offered. README.md says that a table
  that you replace can be put back, and that times with no date are today's.
- Seen: the passes move to March 2 at 22:01 and March 3 at 00:41, and the card says "Rises in
  21:29:58". The preview does show the new days, but there's no Put back, and the pass that's ten
  minutes off is gone.

**5. A double click on Sketch your horizon draws a mast, and takes away the notice.** On a first
visit, in a window 1280 wide, paste the flyby and double-click that button.

- Right: the sketch opens with nothing drawn, and the notice still says that the horizon is the
  example's. She has drawn none of her trees, and the card's buttons do allow for a double press.
- Seen: a mast 84° high is saved at 244°, and the notice no longer names the horizon. It's one degree
  wide, and dark on a dark sky. It also cuts any pass on that side in two. A double tap at phone size
  drew nothing.

### For the owner to decide

I saw each of these.

- **Should a hidden tab warn her?** This is the question above, now measured, and it's worse than
  README.md says. With bug 1's horizon, I hid the tab just before the rise, and it ticked once a
  minute. "Don't transmit" came 42 seconds late, and *neither job was ever prompted*, so both were
  carried over. A browser that's really speaking may be slowed less.
- **Should the voice say that it's a rehearsal?** It says "Transmit now. Request." just as it does
  live, wherever the satellite really is. Only the screen says "Rehearsal".
- **Should a date in a note have to match the rows under it?** Undated rows under
  `Pass on 2027-03-02` are put on March 1 if any row in the table begins with a date. So are rows
  from 23:55 to 00:05 that follow a pass on March 1.
- **Should `2,400` be refused as a frequency?** It's saved as 2.4 MHz, with next to no Doppler shift,
  while the step's field on the same form reads `1,000` as a thousand.
- **Should Save say when the job has gone?** If another tab removes a job while its form is open,
  Save closes the form as if it had worked, and what she typed is lost.
