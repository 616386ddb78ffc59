# Reviews

## 2027-01-07, at a05f84b

One bug was found. The gyms below are those of the tickets, each with a 20 kg barbell: Home goes up
by 2.5 kg and Coarse by 20, while Middle stops at 80 and Small at 60. Squat has 5 repetitions and the
defaults, and a long break is 14 days and 20 percent.

### Bug: a set that's sent again after a day is logged twice, and undoes a back-off

**Input.** Squat has `start_kg` 97.5 and `round_to_nearest`. At Home:
1. Start a session, and report 5 with effort 8.
2. Send `POST /sets` with an `Idempotency-Key`, for a completed 5 at 100 with `"working": true`. It
   gets 201. Say that this reply is lost, so the lifter's app keeps the request.
3. Report 2 with effort 10, twice. That fails 100 and then 90, and the next set is 80, `back_off`.
4. 25 hours later, send the request of step 2 again, with the same key. Start a new session.

**The right answer** is 4 sets in `/progress`, and 80 kg, due 81, `back_off`. README.md says that with
a key "a repeat gets the first reply", with no time limit, and that a set is logged twice without
one. Rule 6 says that a set is recorded once. A retry at the next workout, or after a day without a
link, is ordinary at sea.

**The program** logs the set again, so `/progress` has 5 sets, and the extra one can't be removed. It
then gives 100 kg, `same_load`, to someone whose last real set was a failed 90, against rule 2. The
same happens after 48 hours, and after 23 it's right. This was seen in a scene that runs the whole
server with a simulated clock.

### For the owner to decide

Each of these follows from README.md or NOTES.md, but could hurt a lifter. All were tried. The first
five have `round_to_nearest`.

1. **A back-off can be rounded away for good, even with the defaults.** Complete 52.5 at Home. Coarse
   gives 60. Fail it with 0 repetitions, and it gives 60 again, due 54, as a `back_off`: ten times in
   a row, and in the next session too. Home then gives 55, more than the lifter ever completed.
2. **Failing a set of your own can add 20 kg.** With `start_kg` 97.5 and `max_reps` 20, Coarse gives
   12 at 80. Complete it with effort 8, and log a failed 0 at 105. The next set is 5 at 100.
3. **An easy light set can cost 20 kg.** With `max_reps` 9, an easy 95 at Home leads to 5 at 100 in
   Coarse. Do an easy 9 at 80 in Middle first, and Coarse gives 9 at 80, due 99.15, after every easy
   set. What's due rose, so rule 10 holds, but 100 is now over the largest jump.
4. **A restart may never end.** With `max_reps` 20, complete 97.5 at Home and wait 14 days. Coarse
   gives 15 at 60, due 78, `long_break`, and not 80. After a week of doing that daily with effort 8,
   it's the same set, with the same reason.
5. **Coarse plates can still stall a lifter.** Complete 80, and Coarse stays at 80, due 90, however
   many sets are easy, since 100 is over the largest jump. A `start_kg` of 97.5 also gives 80.
6. **A repeat can show a set that's no longer safe.** Send `PATCH /session` with a key, and get 97.5.
   Log a failed 60, and say that the weather is rough. A repeat of the first request still says to
   squat 97.5.
7. **A set that's reported late is lost.** Twelve hours after the session began, its report gets 404.
   If that set failed, the failure isn't known unless the lifter logs it as their own.
8. **A waiting set can miss a long break.** One that's prescribed a minute before day 14 is still 100
   eleven hours later, when planning again would give 60.
9. **A mistyped working set is followed.** Log 600 for 60, and Home gives 217.5, which is every plate.

The owner has already answered two more, which are unchanged. Someone who has only done 5 at 60 as a
light set is given a `start_kg` of 140 four weeks later. And after a restart with only light sets, a
second long break doesn't lower the load again.

### What else was tried, with no fault found
- About 18,000 random sets through the built server, against a separate search of the plates and the
  rules on failures and jumps. About 1,650 were rounded up. Without `round_to_nearest`, about 4,000
  replies had the same set as the release before it.
- Logs and open sessions from three earlier releases, opened after a kill.
- Odd numbers, wrong types, misspelled and repeated fields, and names with NUL, `&`, `ß`, combining
  accents or 80 emoji.
- A stranger, another member's ids, keys and page cursor, a keeper who leaves during someone's
  session, and joining again under the same name.
- Sixteen copies of a report at once, with a key and without. Six kills under six writers left each of
  5,006 sets in the log once. A data file that's cut short, or a second server on it, is refused.
- The largest gym and workout (74 ms a report with every setting), and a log of 100,000 sets.
