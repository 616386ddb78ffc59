# Notes

## Open questions
SPEC.md is a brief, so these were decided without the owner.
- **May a failed set of the lifter's own bring back the empty bar?** Yes, rarely, since the rule for
  the lightest bar is unchanged. Say that the bar is 20 kg, a restart of 19 rules it out, and their
  light sets are due 18.5. Failing 20 makes both histories due 18, and the first allows the bar. So
  they get it in place of a substitute. Rule 13 only compares two loads of the same exercise.
- **What about stored data from before the bar had a history of its own?** Only each exercise's last
  set was kept, and the log isn't judged again. If that set was completed at 0 kg, the bar starts at
  `start_kg`, even if the log has a lighter or a failed set with the bar before it. A number that was
  taken back then gets `not_the_next_set`, though its session may still be open.
- **Do joining, logging in and leaving need keys?** A key belongs to a member who's signed in, so
  these ignore it. A repeat of the first is refused as `taken`, of the second makes another login,
  and of the third gets 401.
- **Should a login outlast a hitch?** It ends after 30 days, even if it's in use.
- **What if a rule asks for less than the lightest bar?** Unless it's a long break that the coach
  lets stop at the empty bar, the rules win: the lifter gets a substitute, or the exercise is left
  out. They bring it back by logging a working set, which later loads then follow.
- **How long does a failed set hold the load down?** For the next set of that exercise, whenever and
  wherever that is, and for the rest of the session. After that the load may climb again. A set at
  0 kg doesn't count as the next after one with a bar.
- **What is the coach's "stated amount"?** A percentage of the last load in the history that's
  followed, after a number of days that the coach also states. The days are counted for each exercise.
- **What if a long break begins while a set is waiting?** A set that was prescribed just before the
  coach's number of days keeps its load until it's reported or the session is planned again, which
  can be up to 12 hours later. Once it's reported, the lifter hasn't had a break.
- **Who is a coach or a keeper?** Whoever writes the program or lists the gym, so lifters can list
  their home gyms. They share it by giving out its id, which can't be taken back.
- **May a coach see a lifter's progress?** No. Only the lifter does.
- **Who says that the weather is rough?** The lifter does.
- **Are pounds needed?** Weights are in kilograms, to two places, so a 45 lb plate is 20.41.

## What must always hold
1. I can build every load I'm given from a bar and plates that are in this gym, the same on each side.
2. After I fail a set, I'm not given a heavier one of that exercise.
3. After a long break, I restart lower by the amount that my coach stated, which may stop at the
   empty bar. That holds even if I've only done light sets.
4. I'm never given a bigger jump in load than my coach allows.
5. In rough weather, I'm only given exercises that my coach marked as safe for it.
6. A set that I report is recorded once, and isn't lost.
7. Nobody else sees or changes my training, or changes my gyms and programs.
8. A set that's only for the record never changes a load that I'm given.
9. I'm told `already_reported` only if that set is in my log, and it's there once.
10. Light sets that I complete never leave me due less than my other sets alone would. But if I've
    done no others, `start_kg` has a long break, which counts from the first of them.
11. A light set never counts for more than was due.
12. A write that I repeat with its key within 60 days is done once.
13. A failed set of my own never raises my next load, and no back-off is rounded up to the nearest.

A set with a bar is light if its `target_reps` is above the coach's `reps`. I have two histories: one
counts each completed light set at its worth, and the other leaves those out. Rules 3 and 4 are
measured in the one that's due more, so a load may be far above the last that was on the bar.

## Other rules
- An exercise is known by its name, ignoring case, in every gym and program.
- A completed set at or above the coach's effort earns no step. Repetitions beyond the target earn
  nothing.
- A set that was stored without its effort in the history doesn't stop the next from being rounded
  up. A set that's waiting when a new release starts keeps its load until it's planned again.
- Without `round_to_nearest`, loads are rounded down to the plates. Steps that are rounded away add
  up until the plates can make them, here or in another gym, but never to more than one jump above
  an easy set.
- Rules 2 to 4 win over the nearest load, so a restart at 78 kg isn't made 80, even if the next load
  down is 60. A first set isn't rounded above `start_kg`.
- A set that isn't light carries on the steps of the history that was followed, or those of the
  history without light sets if they're more.
- The two histories are compared after a failed load caps them. If it holds both down, that's a tie.
- Once the history without light sets has had a long break, another doesn't lower it again.
- Someone who has only done light sets and failed sets of their own has `start_kg`'s long break too.
  The load and the days are those of the program that they're following now. If their light sets
  were stored before the first was kept, the days count from the last of those.
- A body-weight set from before `max_reps` isn't judged again, so the first target after it is `reps`.
- Easy sets in a gym that's too light don't lose what was earned. Unless the other history is due
  more, the lifter climbs back in jumps.
- If less is due than the lightest bar, that bar is given, unless it's above the starting load of a
  new exercise or would break rule 2, 3 or 4. The other history isn't tried.
- A body-weight target counts its long break from the last prescribed set without a bar. The `reason`
  counts from the last set of any kind, so the two may disagree.
- A long break starts at exactly the coach's number of days, and lowers the load once, however long
  it was. After a failed set too, the larger of the two reductions applies.
- Of two bars that make the same load, the first listed is used. Heavy plates go on first. A load is
  on one bar, so pairs of dumbbells, and the length of a sleeve, aren't modeled.
- Plate changes start from the last prescribed set that was reported. If the bar changes, they name
  the `previous_bar` and strip it. A session starts with empty bars.
- A failed set adds a minute to the rest. The rest is advice, and an early report is taken.
- When time is short, each block in order gets its `min_sets`, if they fit, before any gets more. A
  block that has been started keeps what fits, and the session's last set needs no rest. This is
  worked out again after each set.
- A substitute has its own history, repetitions and target, and its sets count toward the block that
  it stands in for. Its own substitutes aren't tried.
- A lifter has one session at a time, and it ends 12 hours after it starts. It keeps the program as
  it was at the start, and follows the gym as it changes. A deleted gym has no equipment.
- A set whose plates were taken away can still be reported, until the session is planned again. A
  bar that the keeper has edited in any way is another bar, so its set then gets a new number.
- A set of the lifter's own counts as done now, earns no step, and doesn't count toward a block. A
  working set becomes the last set, whatever its load. A logged set can't be edited.
- A set that's only for the record doesn't plan the session again. Replies don't say which sets were
  only for the record.
- A failed set of the lifter's own doesn't end a long break. What's due is then the back-off from it,
  or what the set before it calls for without a step, if that's less. Several in a row count as one,
  at the lightest load and the time of the first. It plans the session again, so plates that have
  been added since the last plan may still make a heavier load.
- A member may have 6,000,000 keys, which is 100,000 for each of the 60 days. A key that was first
  used while keys lasted a day still ends after that day.
- A member who leaves takes their gyms, programs and training with them. Others keep their own logs.
- A load is at most 1,000 kg. A gym has up to 20 bars and 30 weights of plate, 100 of each. A program
  has up to 100 exercises with 5 substitutes each, and 50 workouts of 20 blocks of 20 sets, in a
  request of 64 KiB. A member has up to 100 gyms, 100 programs, 1,000 exercises and 100,000 sets.
  Past the last two, a set is still prescribed, but its report is refused.
