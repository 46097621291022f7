# Reviews

## 2027-01-09, of d7d3610

I drove the page in Chromium and the simulated browser, from tests that aren't committed. I tried
odd, sparse, doubled and cut-short tables, and the largest (40 passes of an hour, or with a row each
second: under a second a step). Live, I tried Start now, Done and the keys around masts, in dialogs,
across a reload and at phone size. I also tried removing and putting back, full storage, 400 random
steps and 6,000 drawn plans. Given a table that it read right, the page never prompted a job behind
the horizon or called a frequency off the step. I didn't try real speech, paper or a hidden tab.

Below, it's 09:00 UTC on 2027-03-01. Unless another table is given, the passes and jobs are the
tests' own: the flyby at 09:01 and 10:41, Request (Transmit, 35 s) and Photo (Listen, 61 s).

### Bugs, worst first

**1. A table that says it isn't in UTC is taken as UTC.** List Request, paste this, and go live.

    Time zone: UTC +02:00
    09:01:00 172 11 2159
    09:06:00 90 53 500
    09:11:00 8 11 2159

- Right: a refusal, as README.md promises for an offset, local time, a common zone or miles. With
  `UTC+2` on that line, it is refused.
- Seen: it's accepted, and the card says "Transmit now" at 09:05:43 UTC, nearly two hours after the
  satellite has set. These first lines are accepted too: `Time zone: UTC +2`, `Time zone: GMT -5`,
  `Time zone: UTC−05:00` (with a true minus sign), `tz=CET`, `Times are 'local'` and `Units=miles`.

**2. A correct table with unevenly spaced rows gets wrong tuning calls at the peak.** Set 437.8 MHz
down and a step of 2500 Hz. Paste the flyby's rise, its peak, and a row two minutes later.

    09:01:00 171.9 10.7 2159
    09:06:00 90.0 53.1 500
    09:08:00 19.7 24.2 978

- Right: 437.8000 at 09:06:00, where the satellite is nearest and there's no shift, or else a
  refusal. At 7 km/s the shift is never over 10.3 kHz, and the downlink only falls. So this is worse
  than README.md's "rough calls", from a table that has the peak row that it asks for.
- Seen: no warning. The downlink is called *upward*, from 437.8050 at the rise to 437.8150 at
  09:05:37, and is 437.8125 at the peak, five steps off. Request is planned right there, at
  09:05:57. Adding the row `09:11:00 8.1 10.7 2159` gives the right calls.
- Likewise, the flyby's rows for 09:04, 09:06 and 09:11 give 437.7850 at 09:06:20, for 437.7975.
  Those for 09:01, 09:03, 09:09 and 09:11 give 437.8000 from 09:04:20 to 09:07:40, while the signal
  goes from 437.8075 to 437.7925.

**3. Decimal commas can be misread, and transmitting is then prompted behind the trees.** List
Request, set the horizon from 180 to 359 to a height of 60, paste this, and go live.

    Time;El;Az;Range
    09:01:00;10,7;188,1;2159
    09:06:00;53,1;270,0;500
    09:11:00;10,7;351,9;2159

- Right: a refusal, as decimal commas get in the order Az, El, Range. Or else the answer that the
  same table gets with points: "0:00 clear", and no job. SPEC.md rules out transmitting here.
- Seen: it's accepted as "N to N, up to 54° · 10:00 clear". At 09:01:05 the card says "Transmit
  now", with the antenna at 5° N, while the satellite is at 188° and behind the drawn horizon.
  `Time;Range;Az;El` and `Time;Range;El;Az` are misread too.

**4. While a pass is under way, the next pass's cue sheet leaves out a job that was carried to it.**
List Request and Photo, and go live. Press N at second 100 and Carry over at 120. The list says that
Request is "Carried to pass 2, at 10:45:43". Press Rehearse, the only way to reach pass 2's sheet.

- Right: pass 2's sheet calls Request at 10:45:43, and pass 1's no longer does. README.md says that
  the sheet gives the plan, and that a job that has started isn't planned on that pass again.
- Seen: pass 1's sheet says to transmit Request at 09:05:10, its old time, and pass 2's has no job.
  Pass 2's sheet is right once pass 1 has ended.

**5. A new job is said to be left over from a pass that ended before it was added.** List Request,
go live, finish it, and close the tab before the pass ends. At 09:31 open the page, add Photo, and
go live.

- Right: Photo isn't left over, since no pass has ended while it was on the list.
- Seen: "Left over from 1 pass". A newcomer gets this too, by trying the example live, pressing
  Rehearse, and adding her own table and jobs the next day.

**6. Putting two jobs back can swap their priority.** List A, B and C. Remove A and then B. Press
Put back for A, and then for B.

- Right: A, B, C, as it was. The order decides which job gets first pick.
- Seen: B, A, C, with no warning. Putting B back first gives A, B, C.

### For the owner to decide

README.md allows these or is silent on them, but each could hurt a user. I saw all but the last.

- **Should more of these tables be refused?** Each is accepted, and only the preview might show it.
  - `Time zone: Europe/Berlin` or `IST` is taken as UTC, and `Range (nm)` as kilometers.
  - Undated rows under `Passes for Friday, March 5` are prompted today.
  - Two undated passes that are pasted twice become four, with two made up for tomorrow.
  - Under `Zeit Azimut Höhe Bahnhöhe Entfernung`, the orbit's height stands where the distance is
    expected.
  - Rows that begin with `AOS`, `MAX` or `LOS` are dropped unannounced, which shortened a ten-minute
    pass to eight.
- **Should a slip of the finger give a job a second turn?** Start Request at second 100, and tick
  and untick it at 135. It's planned again at 09:05:10, its old time, which the ticket's "must hold"
  rules out. Pasting a table that rises a second later does the same to an every-pass job that was
  started by hand and done, so its command would be sent twice.
- **Should a tree that's drawn behind a running job stop it?** Photo was stopped with 28 seconds to
  go and a clear sky ahead, and was carried to the next pass. Start now can't restart such a job.
- **May a job lose its place to those below it?** In 6,000 drawn plans of three to seven jobs that
  happened 13 times, and never to any of the first three jobs.
- **Should a hidden tab warn her?** README.md says that "Don't transmit" may then be a minute late.
