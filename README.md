# Lifting Between Shifts

A workout service for offshore crews. A keeper lists a gym's bars and plates, and a coach writes a
program. The lifter reports repetitions and effort after each set, and gets the next load, the plate
changes and the rest. Sessions are trimmed when time is short, exercises are swapped in rough
weather, and progress follows the lifter from gym to gym.

## Running it

    stet build && tmp/main

It listens on `HOST` (127.0.0.1) and `PORT` (8080), and keeps its data in the folder `DATA` (data/).
Here one person is keeper, coach and lifter. A crew would pass the two ids around.

```sh
field() { python3 -c "import json, sys; print(json.load(sys.stdin)['$1'])"; }
api() { path=$1; shift; curl -s "127.0.0.1:8080$path" -H "Authorization: Bearer $token" "$@"; echo; }
token=$(curl -s 127.0.0.1:8080/join --json '{"name": "ann", "password": "a long password"}' | field token)

gym=$(api /gyms --json '{"name": "Rig",
  "bars": [{"name": "Olympic", "kind": "barbell", "kg": 20}],
  "plates": [{"kg": 20, "count": 4}, {"kg": 10, "count": 2}, {"kg": 1.25, "count": 2}]}' | field id)

program=$(api /programs --json '{"name": "Hitch",
  "long_break": {"days": 14, "lower_by_percent": 20},
  "exercises": [
    {"name": "Squat", "bar": "barbell", "start_kg": 60, "reps": 5, "substitutes": ["Split squat"]},
    {"name": "Split squat", "reps": 12, "safe_in_rough_weather": true}],
  "workouts": [{"name": "A", "blocks": [{"exercise": "Squat", "sets": 5}]}]}' | field id)

# There's time for three of the five sets. The first is 60 kg.
api /session --json '{"program": "'$program'", "workout": "A", "gym": "'$gym'", "minutes": 8}'
# It was easy: rest for 120 seconds, and put 1.25 kg on each side.
api /session/sets --json '{"number": 1, "reps": 5, "effort": 6}'
# The sea gets up, so split squats are next.
api /session -X PATCH --json '{"weather": "rough"}'
api /progress
```

## Routes

| Route | What it does |
|-|-|
| `POST /join`, `/login`, `/logout`, `DELETE /me` | Accounts. All the routes below need the token. |
| `POST /gyms`, `GET /gyms` | Adds a gym, or lists your own. |
| `GET`, `PUT`, `DELETE /gyms/:id` | Any member with the id may read it and train there. Only its keeper changes it. |
| `/programs`, `/programs/:id` | The same, for a coach's programs. |
| `POST /session` | Starts a `workout` of a `program` in a `gym`. It may have `minutes`, and `weather` (`calm` or `rough`). |
| `GET /session` | Shows the `next` set, and the `plan` with what was swapped or trimmed. |
| `POST /session/sets` | Reports the next set by its `number`, with `reps` and `effort` (1 to 10), and answers with the one after. |
| `PATCH /session` | Plans again, with any new `weather` or `minutes` from now. Null minutes lift the limit. |
| `DELETE /session` | Ends it. |
| `POST /sets` | Logs a set of your own: `exercise`, `gym`, `kg`, `reps`, `effort` and `failed`. It may have `working` (false). |
| `GET /sets?exercise=NAME` | Lists your sets, newest first. Pass a page's `next` as `from`. |
| `GET /progress` | Each exercise's sets, volume, best set and last set, overall and by gym. |

A session's `status` is `lifting`, `finished` or `gym_changed`. The last means that the keeper has
taken away something that the next set needs, and `PATCH /session` with `{}` gets a new one.
`per_side`, `take_off` and `put_on` are the plates for one side, in the order that they're handled.
A set's `due_kg` is the load that it's aimed at, before rounding to the plates, or 0 without a bar.
Its `reason` says which way that is from the last set: `step_up`, `same_load` or `back_off`, unless
it's the `first_time` or follows a `long_break`. Its `target_reps` is how many repetitions to try for.

When a session is planned again, the next set keeps its `number` if its block, exercise, bar, plates
and target are unchanged. Otherwise it gets a number that was never used, as it does after each report
and in each new session. A report with a wrong number changes nothing, and gets 409 with an `error`:

| `error` | Meaning |
|-|-|
| `already_reported` | That number was taken in this session, so the set is in your log. You get this even if no sets are left. |
| `not_the_next_set` | It's any other wrong number, even one from an earlier session, so don't take the set as saved. |

Later loads follow from a completed set of your own only if it has `"working": true`. Any other, such
as a warm-up or a heavy single, is only for the record. It's listed and totalled, and counts toward
the limits, but it changes no load or reason, clears no failure, and doesn't end or put off a long
break. A failed set counts whatever `working` says, and can only lower your load and what you're due.

One name may be done both with a bar and without. With a bar, the load, the reason and the days of a
break follow from your sets above 0 kg, and with none you start at `start_kg`. But a failed set at
0 kg rules out the bar, as `bar_too_heavy`, for the rest of that session, and until you next complete
a prescribed or working set of that name.

On a bad connection, send each write with an `Idempotency-Key` header, so that a repeat gets the
first reply. A key lasts 60 days from its first use, through restarts and new logins. After that, or
without one, a set that's sent twice to `POST /sets` is logged twice. `/join`, `/login` and
`DELETE /me` ignore the key.

A program's `long_break` has `days` and `lower_by_percent`, and may have `stop_at_empty_bar` (false).
If that's true, and the percentage calls for less than the gym's lightest bar of that kind, you get
that bar, empty, with the reason `long_break`. It still has to be no heavier than your last set, and
keep every other rule. Otherwise the exercise is swapped or left out, as `bar_too_heavy`.

A block has an `exercise`, `sets` and `min_sets` (1). An exercise has a `name`, `reps` and these:

| Field | Default | Meaning |
|-|-|-|
| `bar`, `start_kg` | body weight | The kind of bar, and the load for someone who has never done it |
| `max_reps` | none | The highest target, which is above `reps` and at most 1,000. Without it, the target is `reps` |
| `effort`, `step_kg` | 8, 2.5 | A set that's easier than `effort` earns a step |
| `max_jump_kg` | 10 | The most that one set may be above the last |
| `round_to_nearest` | false | Whether the load is the nearest to `due_kg`, above or below. Otherwise it's rounded down |
| `back_off_percent` | 10 | What comes off after a failed set, which is one that's short of `reps` |
| `set_seconds`, `rest_seconds` | 60, 120 | How long a set takes, and the rest after it |
| `safe_in_rough_weather` | false | Whether it may be done in rough weather |
| `substitutes` | none | Exercises to try in order, if the weather or the gym's bars rule it out |

**Programs share a load by the exercise's name, whatever their `reps`.** If your last Squat was a
single at 140 kg, another coach's Squat of 15 repetitions starts at 140 too, and not at its
`start_kg`. So give heavy and light versions of a lift different names.

NOTES.md has the finer rules.

## Rounding to the nearest load

With `round_to_nearest`, you get the load nearest to `due_kg` that the gym can build, on any bar of
the exercise's kind, or the lighter of two that are as near. If you squat 97.5 kg and the rig's plates
make 80 or 100, that's 100. `due_kg` and `reason` are from before the rounding. A set that's rounded
up has the target `reps`, and counts at the load on the bar. A substitute follows its own setting,
and without a bar the setting does nothing.

A set is rounded down, as it is without the setting, in these two cases. Both go for your own sets
too, unless they're only for the record, and in any later session or gym:
- The last set failed, in the history that you follow.
- Your latest set of that exercise above 0 kg took more than the `effort` that's now asked for,
  whichever history you follow.

It's also rounded down if the nearer load would be above any of these:
- Any set that you failed in this session.
- What the coach's percentage leaves after a long break, even with `stop_at_empty_bar`.
- The last set plus `max_jump_kg`, or `start_kg` for a `first_time`.
- 1,000 kg.

## More repetitions where the plates fall short

With `max_reps`, a set's target may be anywhere from `reps` up to that. A set still only fails if
it's short of `reps`, and `/sets` and `/progress` show the real load and repetitions. Below, *done* is
the repetitions that you report, but no more than the target.

**With a bar,** the target is `due_kg` × (30 + `reps`) ÷ `kg` − 30, rounded down. If that's above
`reps`, the set is *light*. A light set that you complete is *worth* `kg` × (30 + done) ÷ (30 +
`reps`), rounded up to 0.01 kg, and it's only easy if you reach the target below the coach's effort.
One that you fail is an ordinary failure, at the load on the bar. Your own sets are never light.

In every program, your next set with a bar is worked out from two histories:
1. Your sets, with each completed light one counted as a set at its worth.
2. Your sets, as if the completed light ones hadn't been done.

You follow whichever is due more, or the first on a tie. The step, the back-off, the largest jump,
the long break and the `reason` are measured in that one, so you may come home to far more than was
last on the bar. A load that you failed in this session still caps `due_kg`.

If you've only done light sets, the second history is due `start_kg`, as a `first_time`, until a long
break has passed since the first of them. From then on it's treated like a completed set of
`start_kg` that was a long break ago, so more light sets don't put it back up.

Say that Squat has `reps` 5 and `max_reps` 20, a long break is 14 days and 20 percent, and the rig's
plates stop at 80 kg:

| Day | Gym | `due_kg` | You're given | Why |
|-|-|-|-|-|
| 0 | Home | 100 | 5 at 100 | It's `start_kg`. You do 5 with effort 8. |
| 7 | Rig | 100 | 13 at 80 | 100 × 35 ÷ 80 − 30 is 13.75. You do 13 with effort 8, which is worth 98.29. |
| 14 | Home | 98.29 | 5 at 97.5 | The second history has had a long break, and is due 80, so you follow the first. |

Had you come home on day 8, the second history would have given you 100 again. Had the 13 been
easy, you'd be due 102.5.

**Without a bar,** the first target is `reps`. Later ones are what was done in your last prescribed
set of that name without a bar, in any program, and one more if you reached its target below the
coach's effort. If that set was a long break ago, there's no extra one, and the break's percentage
comes off, rounded down. Your own sets and sets with a bar don't move this target.

When a session is trimmed, each repetition of a target above `reps` adds 3 seconds to `set_seconds`.
All of a block's remaining sets are timed like its next one, and a substitute has its own target.

## What's proved

The numbers are those of the rules in NOTES.md. Below, *the last set* is never one that's only for the
record. With a bar, it's the last above 0 kg in the history that's due more, and a completed light set
counts at its worth.

So after light sets, jumps and long breaks aren't measured from what was last on the bar. For someone
who has only done light sets, `start_kg` counts as a completed set in the history without them, once
the first was a long break ago. If they've only done light sets since one long break, a second
doesn't lower that restart.

Whenever a set is prescribed:
- Its bar is in the gym, the gym has a pair for each plate on a side, and they add up to the load (1).
- It's no heavier than the latest set of that exercise if that one failed, whichever history is
  followed, or than any that failed earlier in the session (2).
- It has no bar if that exercise was failed at 0 kg, and no prescribed or working set of it has been
  completed since (2).
- After a long break, it's the heaviest load that the gym can build that's lower than the last set
  by the coach's percentage (3). If that set failed and the back-off is larger, the back-off is taken
  instead. If no bar is that light, it's the lightest bar, which still has to be lower by the
  break's percentage. With `stop_at_empty_bar`, that empty bar need only be no heavier than the last
  set.
- At other times, it's what the coach's start, step or back-off calls for, or a load that failed
  earlier in the session if that's less. That's rounded down to the plates, or up to the lightest bar.
- With `round_to_nearest`, it's the next load up instead, exactly when that's nearer to `due_kg` and
  is within the limits in "Rounding to the nearest load" (2 to 4). So it's never further from `due_kg`
  than rounding down would leave it. If it's rounded up, its target is `reps`.
- It's rounded down, or is the lightest bar, if it's a `back_off` (13), if the last set failed, or if
  the latest set above 0 kg took more than the `effort` that's asked for.
- For someone who has only done light sets, and none for a long break, it isn't a `first_time`. It's
  due no more than the coach's percentage leaves of `start_kg`, or of the last one's worth if that's
  more (3).
- It's no more than the coach's largest jump above the last set, or than the starting load if
  it's the first (4). That last set may be a working set of the lifter's own, at any load.
- After failed sets of the lifter's own, it may be lower than these rules say. It keeps rules 2 to 4
  for the set before them too. With the same plates and the same settings, neither its load nor its
  `due_kg` is above that of the set which was given before the failure (13). How much less is only
  tested.
- Its `due_kg` is the load before rounding, and its target is the one in "More repetitions where the
  plates fall short".
- With a bar, it's due no less than the history without light sets calls for, unless a load that
  failed in the session caps it. If it isn't light, it also keeps every step earned there (10).
  That history has the long break of `start_kg`, if light sets are all that have been done.
- If it's light, it isn't worth more than its `due_kg`, however many repetitions are reported (11).
- A `reason` of `step_up`, `same_load` or `back_off` is right about how `due_kg` compares with the
  last set.
- If the weather is rough, the coach marked the exercise as safe for it (5).
- It's from a block that has sets left, and with no time limit, from the first that can be done. It's
  that block's own exercise if some load of that would keep the rules, or else the first such
  substitute.

Planning only leaves a session `finished` if each block is done, can't be done within the rules, or is
out of time. A block is out of time if its `min_sets` and the rests between them don't fit, or once
it's been started, if one more set doesn't. Each extra repetition of its target takes 3 seconds.

For the changes that `POST /session`, `PATCH /session`, `POST /session/sets` and `POST /sets` make:
- The session's exercises, substitutes, sets and long break are those of the stored program as it
  starts, and they stay so. Its weather and deadline are what the lifter last said, and the loads
  that cap it are the ones that they failed in it.
- The next set keeps its number if its block, exercise, bar, plates and target are unchanged, and it
  wasn't just reported and isn't in a new session. Otherwise its number has never been used.
- The training rules refuse a report as `already_reported` exactly when its number was taken in this
  session. A number is taken at most once, in the change that logs its set (9). That each refusal is
  sent with its own `error` is only tested.
- A report is logged with the prescribed load and the repetitions and effort that were sent, and its
  number is used up (6). A set of the lifter's own is logged as it was sent, and is only for the
  record if it's neither failed nor `working`.
- The effort that's sent for a set above 0 kg is kept as the latest, unless it's only for the record.
- The training rules put a completed light set in the first history at its worth, and leave it out
  of the second. Any other set above 0 kg goes in both, unless it's only for the record. Only a
  prescribed set without a bar changes what the next such target follows from.

For the replies to `POST`, `PATCH` and `GET /session`, and to a report:
- The `kg`, `bar` and `per_side` are the prescription's, and can be built in the gym as it's stored
  at that moment. A set is only held back, as `gym_changed`, if it can't be.
- The `due_kg` and `target_reps` are the prescription's too.
- Taking off `take_off` and putting on `put_on` turns the last reported set's plates into `per_side`.
- Except for `GET`, the set has just been worked out, for that gym and that time.

For every route, including any that's added later:
- A logged set is never edited, and is only deleted once its lifter has left. A change logs at most
  one, which becomes that exercise's last set unless it's only for the record, and a last set moves
  in no other way (6).
- A change that logs a set for the record leaves the lifter's session and last sets as they were (8).
- No route changes another member's gyms, programs or training, or opens their sets or session (7).

Also, given the time left and each block's pace, trimming keeps only sets that end in time, and cuts
none that would, apart from a block whose `min_sets` wouldn't.

### Where the proofs stop
- A rule about what's *due* isn't one about the load on the bar. With `round_to_nearest`, a completed
  light set may lower the next load. The lightest bar may be the very load that was just failed.
- Rule 13 compares two loads of one exercise. A failed set of the lifter's own may swap an exercise
  for its substitute, or rarely bring back an empty bar (see NOTES.md).
- It's proved what `start_kg` calls for after its long break. That the days count from the first light
  set, and that it acts like a completed set for the lightest bar, is only tested.
- The proofs trust the library's sign-in, store and JSON, and say nothing of a request that panics.
- The claims on a session's route begin with the request that was read, and end with the reply's
  record. The few lines around them, which read the clock and send that record, are only tested. A
  new route of that kind needs claims of its own.
- It's proved that a report's load, and whether it failed, reach the training rules. That its effort
  and exact repetitions earn the right step or target is only tested. So is that `POST /sets` plans
  again for the session's own gym.
- The code and the claims both use `key_of` to say which names are the same, and that's only tested.
- A set is judged by the time that it was prescribed, and not by when it's shown (see NOTES.md).
- A repeat with the same `Idempotency-Key` gets the first reply, even if the gym or the weather has
  changed since, or a set has failed.
- The log is filed by member, exercise and time, and a route could read those without opening a set.
  It's only tested that none shows them to anyone else.
- A server that refused every write would meet the routes' claims. It's proved that the training
  rules take a report of the next set, and tested that the routes do.

## What's only tested

src/histories.tests takes the server through generated programs, gyms and histories, and compares
its sets, targets, reasons, plans and log with a plain model. The histories have light sets, the
lifter's own sets, changes of plates, program and weather, time limits, breaks, repeated and late
reports, and crashes. That and the other tests cover:
- That rule 10 holds over a whole history, against a replay without its light sets. The proofs take
  it one set at a time.
- That trimming is given the right time and paces, which block comes next when time is short, and
  the counts and obstacles in `plan`.
- That gyms and programs are saved as they were sent, and what `/sets` and `/progress` show.
- When the `reason` is `long_break`, which bar and plates are chosen when several make the load, and
  that plate changes leave on what can stay.
- That last sets which an earlier release stored are read as they were, and that a set which it left
  waiting gets its `due_kg`.
- That a report is logged once through races, crashes and power failures.
- That each write is done once under its key for 60 days, through restarts and new logins (12).
- That no reply lets an outsider tell that someone has trained. The access test can't make up a
  program with a `bar` and a `start_kg`, and says so in a note, so a scene covers those two.

Ranges and quotas are checked at run time. test/largest.py runs the largest gym and workout through
the built server, with and without `max_reps` and `round_to_nearest`, and slow/full_log.py fills a
lifter's log, with a key on every write.
