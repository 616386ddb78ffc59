# Reviews

## 2027-01-07, at a05f84b

One bug was found. The gyms below are those of the tickets, each with a 20 kg barbell: Home goes up
by 2.5 kg and Coarse by 20, while Middle stops at 80 and Small at 60. Squat has 5 repetitions and the
defaults, and a long break is 14 days and 20 percent.

### Bug: a set that's sent again after a day is logged twice, and undoes a back-off

**Input.** Squat has `start_kg` 97.5 and `round_to_nearest`. At Home:
1. Start a session, and report 5 with effort 8.
2. Send `POST /sets` with an `Idempotency-Key`, for a completed 5 at 100 with `"working": true`. It
   gets 201. Say that this reply is lost, so the lifter's app keeps the request.
3. Report 2 with effort 10, twice. That fails 100 and then 90, and the next set is 80, `back_off`.
4. 25 hours later, send the request of step 2 again, with the same key. Start a new session.

**The right answer** is 4 sets in `/progress`, and 80 kg, due 81, `back_off`. README.md says that with
a key "a repeat gets the first reply", with no time limit, and that a set is logged twice without
one. Rule 6 says that a set is recorded once. A retry at the next workout, or after a day without a
link, is ordinary at sea.

**The program** logs the set again, so `/progress` has 5 sets, and the extra one can't be removed. It
then gives 100 kg, `same_load`, to someone whose last real set was a failed 90, against rule 2. The
same happens after 48 hours, and after 23 it's right. This was seen in a scene that runs the whole
server with a simulated clock.

### For the owner to decide

Each of these follows from README.md or NOTES.md, but could hurt a lifter. All were tried. The first
five have `round_to_nearest`.

1. **A back-off can be rounded away for good, even with the defaults.** Complete 52.5 at Home. Coarse
   gives 60. Fail it with 0 repetitions, and it gives 60 again, due 54, as a `back_off`: ten times in
   a row, and in the next session too. Home then gives 55, more than the lifter ever completed.
2. **Failing a set of your own can add 20 kg.** With `start_kg` 97.5 and `max_reps` 20, Coarse gives
   12 at 80. Complete it with effort 8, and log a failed 0 at 105. The next set is 5 at 100.
3. **An easy light set can cost 20 kg.** With `max_reps` 9, an easy 95 at Home leads to 5 at 100 in
   Coarse. Do an easy 9 at 80 in Middle first, and Coarse gives 9 at 80, due 99.15, after every easy
   set. What's due rose, so rule 10 holds, but 100 is now over the largest jump.
4. **A restart may never end.** With `max_reps` 20, complete 97.5 at Home and wait 14 days. Coarse
   gives 15 at 60, due 78, `long_break`, and not 80. After a week of doing that daily with effort 8,
   it's the same set, with the same reason.
5. **Coarse plates can still stall a lifter.** Complete 80, and Coarse stays at 80, due 90, however
   many sets are easy, since 100 is over the largest jump. A `start_kg` of 97.5 also gives 80.
6. **A repeat can show a set that's no longer safe.** Send `PATCH /session` with a key, and get 97.5.
   Log a failed 60, and say that the weather is rough. A repeat of the first request still says to
   squat 97.5.
7. **A set that's reported late is lost.** Twelve hours after the session began, its report gets 404.
   If that set failed, the failure isn't known unless the lifter logs it as their own.
8. **A waiting set can miss a long break.** One that's prescribed a minute before day 14 is still 100
   eleven hours later, when planning again would give 60.
9. **A mistyped working set is followed.** Log 600 for 60, and Home gives 217.5, which is every plate.

The owner has already answered two more, which are unchanged. Someone who has only done 5 at 60 as a
light set is given a `start_kg` of 140 four weeks later. And after a restart with only light sets, a
second long break doesn't lower the load again.

### What else was tried, with no fault found
- About 18,000 random sets through the built server, against a separate search of the plates and the
  rules on failures and jumps. About 1,650 were rounded up. Without `round_to_nearest`, about 4,000
  replies had the same set as the release before it.
- Logs and open sessions from three earlier releases, opened after a kill.
- Odd numbers, wrong types, misspelled and repeated fields, and names with NUL, `&`, `ß`, combining
  accents or 80 emoji.
- A stranger, another member's ids, keys and page cursor, a keeper who leaves during someone's
  session, and joining again under the same name.
- Sixteen copies of a report at once, with a key and without. Six kills under six writers left each of
  5,006 sets in the log once. A data file that's cut short, or a second server on it, is refused.
- The largest gym and workout (74 ms a report with every setting), and a log of 100,000 sets.

## 2027-01-07, a second review, at a7c022d

No new bug was found. The code hasn't changed since the review above, so its bug is still open. This
one looked at what that one didn't, with the same gyms and defaults.

### For the owner to decide

Each of these follows from the written rules, or is a case that they leave open, and could hurt a
lifter. All were tried, and the clock was moved in a scene.

1. **An all-out set can be followed by 20 kg more.** With `start_kg` 80, `max_reps` 20 and
   `round_to_nearest`, reach five targets in Coarse with effort 6. The sixth is 10 at 80. Complete it
   with effort 10, and the next is 5 at 100, due 91.43, `same_load`. The tickets call for that, but
   NOTES.md says that such a set "keeps the load", which is only true of its worth.
2. **Changing gyms can wear a load away.** Take a gym with pound plates: a 20.41 bar, eight of 20.41,
   four of 4.54, and two each of 15.88, 11.34, 2.27 and 1.13. Complete 100 at Home, and then go back
   and forth, completing every set with effort 8. The loads go 99.81, 97.5, 95.27, and reach 75 after
   20 changes, each as `same_load`. `max_reps` makes no difference. `round_to_nearest` keeps 100.
3. **One repetition in a light set decides 86 kg.** With `max_reps` 20, complete 140 at Home, and
   Small gives 20 at 60. Manage only 5 with effort 10, and Home still gives 140. Manage 4, and
   what's due at Home is 54.
4. **A new program's `start_kg` is ignored.** Complete a single at 140. Another coach's Squat, with
   15 repetitions and `start_kg` 40, starts with 15 at 140. NOTES.md asks for different names, but
   neither coach can see the lifter's other programs.
5. **A set that's under way can be dropped, and its failure with it.** Start with 1 minute, which
   fits one set of 100. Log a working set of another exercise before reporting it. The session is then
   `finished`, and the failed 100 gets `not_the_next_set`. The same follows a `PATCH` once the keeper
   has deleted the gym. `POST /sets` then refuses that gym too, and Home gives 100 again.
6. **A failed set of your own earns no rest.** Start a session at 100, and log a failed 2 at 100. The
   next set is 90, with `rest_seconds` 0. NOTES.md says that a failed set adds a minute, and doesn't
   say that it has to be a prescribed one.
7. **A failure can be missed for a space.** Log a failed 60 for "Back squat" with two spaces, or with
   a no-break space. It's taken as another exercise, and the next set stays at 100.
8. **Putting the server's clock right upsets the plan.** Report a set, and set the clock back an
   hour. A `PATCH` with 45 minutes trims all four remaining sets, which need 12. And after a set of
   60 that was reported while the clock was 20 days fast, 28 days away gives 60, `same_load`.

### What else was tried, with no fault found
- About 25,000 random sets by 250 lifters through the built server, with up to six blocks, time
  limits, substitutes and changes of weather and plates. Separate code checked 10,400 timed plans, of
  which 3,700 were trimmed, and the bar, plates and plate changes of 6,800 sets. It also checked every
  total in `/progress`, and every page of `/sets` while more sets were being logged.
- README.md's example, as it's written. Bodies that are empty, forms or not objects, odd queries, and
  paging by names with `+`, `%`, `/`, line breaks or letters that grow in lower case.
- The first release's data, with 100 open sessions, opened directly and by way of a later release.
  An older release refuses the newer data, and leaves it usable.
- A full disk, a login that ends during a session, a repeat under a new login, and the order of the
  log after the clock goes back. The server's log had no token, exercise, or gym's or program's id.
- A data folder that's reached through a link. If it's swapped for a copy while in use, writes get 503
  a second later. One that was taken before that isn't in the copy.
- A program that's edited and then deleted during a session, and a kill just after a member with
  100,000 sets leaves.
- `/progress` for 1,000 exercises in each of 100 gyms (53 MB in 1 s), the largest gym with the longest
  names (0.12 s to start), and 24 lifters in that size of gym at once (0.74 s for the slowest report).
