# Notes

## What must always hold
1. I can build every load I'm given from a bar and plates that are in this gym, the same on each side.
2. After I fail a set, I'm not given a heavier one of that exercise.
3. After a long break, I restart lower by the amount that my coach stated, which may stop at the
   empty bar. That holds even if I've only done light sets.
4. I'm never given a bigger jump in load than my coach allows.
5. In rough weather, I'm only given exercises that my coach marked as safe for it.
6. A set that I report is recorded once, and isn't lost.
7. Nobody else sees or changes my training, or changes my gyms and programs.
8. A set that's only for the record never changes a load that I'm given.
9. I'm told `already_reported` only if that set is in my log, and it's there once.
10. Light sets that I complete never leave me due less than my other sets alone would. But if I've
    done no others, `start_kg` has a long break, which counts from the first of them.
11. A light set never counts for more than was due.
12. A write that I repeat with its key within 60 days is done once.
13. A failed set of my own never raises my next load, and no back-off is rounded up to the nearest.

A set with a bar is light if its `target_reps` is above the coach's `reps`. I have two histories: one
counts each completed light set at its worth, and the other leaves those out. Rules 3 and 4 are
measured in the one that's due more, so a load may be far above the last that was on the bar.

## Other rules
These are the ones that neither SPEC.md nor README.md gives.

### Loads
- An exercise is known by its name, ignoring case, in every gym and program.
- Weights are in kilograms, to two places, so a 45 lb plate is 20.41.
- Steps that were earned go with the lifter to another gym, so easy sets in one that's too light don't
  lose them. Unless the other history is due more, the lifter climbs back in jumps. No new step is
  earned beyond one jump above an easy set.
- A set that isn't light carries on the steps of the history that was followed, or those of the
  history without light sets if they're more.
- The two histories are compared after a failed load caps them. If it holds both down, that's a tie.

### Failed sets, and the lifter's own
- Once its session is over, a failed set only holds down the next set of that exercise, and then the
  load may climb again. A set at 0 kg doesn't count as the next after one with a bar.
- A failed prescribed set adds a minute to the rest, and a failed set of the lifter's own doesn't.
  The rest is advice, and an early report is taken.
- A set of the lifter's own counts as done now, earns no step, and doesn't count toward a block. A
  working set becomes the last set, whatever its load. A logged set can't be edited.
- After a failed set of the lifter's own, what's due is the back-off from it, or what the set before
  it calls for without a step, if that's less. It doesn't end a long break. Several in a row count as
  one, at the lightest load and the time of the first.
- A working or failed set of the lifter's own plans the session again, so plates that have been added
  since the last plan may make a heavier load. One that's only for the record doesn't, and replies
  don't say which sets those were.

### Long breaks
- A long break starts at exactly the coach's number of days, and lowers the load once, however long
  it was.
- Someone who has only done light sets and failed sets of their own has `start_kg`'s long break too.
  The load and the days are those of the program that they're following now.
- A set that was prescribed just before a long break began keeps its load until it's reported or the
  session is planned again, which can be up to 12 hours later. Once it's reported, the lifter hasn't
  had a break.

### Bars and plates
- If less is due than the lightest bar, that bar is given empty, unless it's above the starting load
  of a new exercise or would break rule 2, 3 or 4. Then the lifter gets a substitute or the exercise
  is left out, and they bring it back by logging a working set. Only the history that's followed is
  tried, so rarely a failed set of their own brings the bar back too. Say that it's 20 kg, a restart
  of 19 rules it out, and their light sets are due 18.5. Failing 20 makes both histories due 18, and
  the one with light sets allows the bar. Rule 13 only compares two loads of the same exercise.
- Of two bars that make the same load, the first listed is used. Heavy plates go on first. A load is
  on one bar, so pairs of dumbbells, and the length of a sleeve, aren't modeled.
- Plate changes start from the last prescribed set that was reported. If the bar changes, they name
  the `previous_bar` and strip it. A session starts with empty bars.
- A set whose plates were taken away can still be reported, until the session is planned again. A
  bar that the keeper has edited in any way is another bar, so its set then gets a new number.

### Sessions
- A lifter has one session at a time, and it ends 12 hours after it starts. It keeps the program as
  it was at the start, and follows the gym as it changes. A deleted gym has no equipment.
- When time is short, each block in order gets its `min_sets`, if they fit, before any gets more. A
  block that has been started keeps what fits, and the session's last set needs no rest. This is
  worked out again after each set.
- A substitute has its own history, repetitions and target, and its sets count toward the block that
  it stands in for. Its own substitutes aren't tried.
- Without a bar, the `reason` counts a long break from the last set of any kind, so it may disagree
  with the target.

### Members and limits
- Whoever writes a program is its coach, and whoever lists a gym is its keeper, so lifters can list
  their home gyms. They share it by giving out its id, which can't be taken back.
- A login ends after 30 days, even if it's in use.
- A key belongs to a member who's signed in. So a repeat of `/join` is refused as `taken`, one of
  `/login` makes another login, and one of `DELETE /me` gets 401.
- A member who leaves takes their gyms, programs and training with them. Others keep their own logs.
- A load is at most 1,000 kg. A gym has up to 20 bars and 30 weights of plate, 100 of each. A program
  has up to 100 exercises with 5 substitutes each, and 50 workouts of 20 blocks of 20 sets, in a
  request of 64 KiB.
- A member has up to 6,000,000 keys, 100 gyms, 100 programs, 1,000 exercises and 100,000 sets. Past
  the last two, a set is still prescribed, but its report is refused.

### Old data
What an earlier release stored is used as it stands, and the log isn't judged again.

| If this is what was stored | Then |
|-|-|
| Only an exercise's last set, which was completed at 0 kg | The bar starts at `start_kg`, even if the log has a lighter or a failed set with it |
| A session without the numbers that were taken in it | A repeat of one gets `not_the_next_set` |
| A body-weight set from before `max_reps` | The first target after it is `reps` |
| A history without the latest effort | That effort doesn't stop a load from being rounded up |
| Light sets without the time of the first | `start_kg`'s long break counts from the last of them |
| A key from when keys lasted a day | It still ends after that day |
| A set that's waiting | It keeps its load until it's planned again |
