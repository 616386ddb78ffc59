# Lifting Between Shifts

This is a workout service for offshore crews, who spend weeks at sea and weeks at home, with
different equipment in each place. A keeper lists a gym's bars and plates, and a coach writes a
program. The lifter reports repetitions and effort after each set, and is told the next load, the
plate changes and the rest. Sessions are trimmed when time is short, exercises are swapped in rough
weather, and progress follows the lifter from gym to gym.

## A first session

Build the server and start it:

    stet build && tmp/main

It listens on `HOST` (127.0.0.1) and `PORT` (8080), and keeps its data in the folder `DATA` (data/).

Run the rest in a second terminal, with curl and Python 3. First Ann joins, lists a gym and writes a
program. In a real crew, the keeper and the coach would do that, and give her the two ids.

```sh
field() { python3 -c "import json, sys; print(json.load(sys.stdin)['$1'])"; }
api() { route=$1; shift; curl -s "127.0.0.1:8080$route" -H "Authorization: Bearer $token" "$@"; echo; }
token=$(curl -s 127.0.0.1:8080/join --json '{"name": "ann", "password": "a long password"}' | field token)

gym=$(api /gyms --json '{"name": "Rig",
  "bars": [{"name": "Olympic", "kind": "barbell", "kg": 20}],
  "plates": [{"kg": 20, "count": 4}, {"kg": 10, "count": 2}, {"kg": 1.25, "count": 2}]}' | field id)

program=$(api /programs --json '{"name": "Hitch",
  "long_break": {"days": 14, "lower_by_percent": 20},
  "exercises": [
    {"name": "Squat", "bar": "barbell", "start_kg": 60, "reps": 5, "substitutes": ["Split squat"]},
    {"name": "Split squat", "reps": 12, "safe_in_rough_weather": true}],
  "workouts": [{"name": "A", "blocks": [{"exercise": "Squat", "sets": 5}]}]}' | field id)
```

She starts a session, and has eight minutes for it:

```sh
api /session --json '{"program": "'$program'", "workout": "A", "gym": "'$gym'", "minutes": 8}'
```

The reply says to squat 60 kg, with a 20 kg plate on each side, and that there's time for three of
the five sets. Its id and times are left out here.

```json
{"status": "lifting", "gym": "…", "workout": "A", "weather": "calm", "deadline": "…",
 "next": {"number": 1, "exercise": "Squat", "reps": 5, "target_reps": 5, "effort": 8,
          "kg": 60.00, "due_kg": 60.00, "reason": "first_time", "bar": "Olympic",
          "per_side": [20.00], "changes": {"take_off": [], "put_on": [20.00]},
          "rest_seconds": 0, "rest_until": "…"},
 "plan": [{"exercise": "Squat", "sets_done": 0, "sets_left": 3, "sets_trimmed": 2}]}
```

She does her five repetitions, and reports an effort of 6 out of 10:

```sh
api /session/sets --json '{"number": 1, "reps": 5, "effort": 6}'
```

That was easier than the coach asked for, so she's told to rest for two minutes and put another
1.25 kg on each side:

```json
{"status": "lifting", "gym": "…", "workout": "A", "weather": "calm", "deadline": "…",
 "next": {"number": 2, "exercise": "Squat", "reps": 5, "target_reps": 5, "effort": 8,
          "kg": 62.50, "due_kg": 62.50, "reason": "step_up", "bar": "Olympic",
          "per_side": [20.00, 1.25], "changes": {"take_off": [], "put_on": [1.25]},
          "rest_seconds": 120, "rest_until": "…"},
 "plan": [{"exercise": "Squat", "sets_done": 1, "sets_left": 2, "sets_trimmed": 2}]}
```

If the sea gets up, she says so, and gets split squats instead. Afterward she can see her progress.

```sh
api /session -X PATCH --json '{"weather": "rough"}'
api /progress
```

## How the next load is chosen

A load follows from your last set of that exercise, in any gym and any program. The service first
works out what you're *due*, which a reply shows as `due_kg`, along with a `reason`.

- **The start.** If you've never done the exercise, you're due the coach's `start_kg`
  (`first_time`).
- **The step.** If you did all the `reps` with less than the coach's `effort`, the set was *easy*,
  and you're due `step_kg` more (`step_up`). By default, 100 kg becomes 102.5. If it took that
  effort or more, you're due the same again (`same_load`). More repetitions than were asked for earn
  nothing.
- **The back-off.** If you were short of `reps`, the set *failed*, and `back_off_percent` comes off
  (`back_off`). By default, 100 kg becomes 90. For the rest of that session, you aren't given more
  than the load that you failed.
- **The restart.** If you haven't done the exercise for the `days` of the program's `long_break`,
  its `lower_by_percent` comes off your last load (`long_break`). In Ann's program, 100 kg becomes
  80 after 14 days. If that last set failed and the back-off is larger, you get the back-off
  instead.

What's due is then rounded down to a load that the gym's plates can make, which is the reply's `kg`.
Steps that are rounded away add up until the plates can make them, but a set is never more than
`max_jump_kg` above the last. If even the lightest bar is more than is due, you get it empty, as
long as that keeps the rules in NOTES.md. Otherwise the exercise is swapped or left out, as
`bar_too_heavy`.

The sections after the routes have the exceptions, and NOTES.md has the finer rules and the limits.

## Writing a program

A program has a `name`, a `long_break`, `exercises` and `workouts`, as Ann's does. A workout's
`blocks` are done in order. Each has an `exercise` and `sets`, and may have `min_sets` (1), which is
the fewest that are worth starting when time is short. An exercise has a `name` and `reps`, and may
have these:

| Field | Default | Meaning |
|-|-|-|
| `bar`, `start_kg` | body weight | The kind of bar, and the load for someone who has never done it |
| `max_reps` | none | The highest target, which is above `reps` and at most 1,000. Without it, the target is `reps` |
| `effort`, `step_kg` | 8, 2.5 | A set that's easier than `effort` earns a step |
| `max_jump_kg` | 10 | The most that one set may be above the last |
| `round_to_nearest` | false | Whether the load is the nearest to `due_kg`, above or below. Otherwise it's rounded down |
| `back_off_percent` | 10 | What comes off after a failed set, which is one that's short of `reps` |
| `set_seconds`, `rest_seconds` | 60, 120 | How long a set takes, and the rest after it |
| `safe_in_rough_weather` | false | Whether it may be done in rough weather |
| `substitutes` | none | Exercises to try in order, if the weather or the gym's bars rule it out |

**Programs share a load by the exercise's name, whatever their `reps`.** If your last Squat was a
single at 140 kg, another coach's Squat of 15 repetitions starts at 140 too, and not at its
`start_kg`. So give heavy and light versions of a lift different names.

A `long_break` may also have `stop_at_empty_bar` (false). If that's true, and a restart is less than
the gym's lightest bar of that kind, you get that bar, empty, with the reason `long_break`. It still
has to be no heavier than your last set, and keep every other rule.

## Routes

| Route | What it does |
|-|-|
| `GET /healthz` | Answers `ok` while the server is up. It needs no token. |
| `POST /join`, `POST /login` | Takes a `name` and a `password`, and returns the `token` that the routes below need. |
| `POST /logout`, `DELETE /me` | Ends a login, or deletes your account. |
| `POST /gyms`, `GET /gyms` | Adds a gym, or lists your own. |
| `GET`, `PUT`, `DELETE /gyms/:id` | Any member with the id may read it and train there. Only its keeper changes it. |
| `/programs`, `/programs/:id` | The same, for a coach's programs. |
| `POST /session` | Starts a `workout` of a `program` in a `gym`. It may have `minutes`, and `weather` (`calm` or `rough`). |
| `GET /session` | Shows the `next` set, and the `plan` with what was swapped or trimmed. |
| `POST /session/sets` | Reports the next set by its `number`, with `reps` and `effort` (1 to 10), and answers with the one after. |
| `PATCH /session` | Plans again, with any new `weather` or `minutes` from now. Null minutes lift the limit. |
| `DELETE /session` | Ends it. |
| `POST /sets` | Logs a set of your own: `exercise`, `gym`, `kg`, `reps`, `effort` and `failed`. It may have `working` (false). |
| `GET /sets?exercise=NAME` | Lists your sets, newest first. A page has up to `limit` sets, which is 50 by default and at most 200. Pass its `next` as `from` to get the page after. |
| `GET /progress` | Shows each exercise's sets, volume, best set and last set, overall and by gym. |

A session's `status` is `lifting`, `finished` or `gym_changed`. The last means that the keeper has
taken away something that the next set needs, and `PATCH /session` with `{}` gets a new one.

In a set, `per_side`, `take_off` and `put_on` are the plates for one side, in the order that they're
handled. `target_reps` is how many repetitions to try for. Without a bar, `due_kg` is 0. A `reason`
of `step_up`, `same_load` or `back_off` always says how `due_kg` compares with the last set, so an
easy set may be followed by `same_load`, as when a failed one holds it back.

### Sending a request twice

When a session is planned again, the next set keeps its `number` if its block, exercise, bar, plates
and target are unchanged. Otherwise it gets a number that was never used, as it does after each
report and in each new session. A report with a wrong number changes nothing, and gets 409 with an
`error`:

| `error` | Meaning |
|-|-|
| `already_reported` | That number was taken in this session, so the set is in your log. You get this even if no sets are left. |
| `not_the_next_set` | It's any other wrong number, even one from an earlier session, so don't take the set as saved. |

**On a bad connection, send each write with its own `Idempotency-Key` header.** A repeat then gets
the first reply, even if the gym or the weather has changed since, or a set has failed. A different
request with the same key gets 409, `key_reused`, and changes nothing.

A key lasts 60 days from its first use, through restarts and new logins. **After that, or without
one, a set that's sent twice to `POST /sets` is logged twice.** `/join`, `/login` and `DELETE /me`
ignore the key.

## Sets of your own, and sets without a bar

Later loads follow from a completed set of your own only if it has `"working": true`. Any other,
such as a warm-up or a heavy single, is only for the record. It's listed and totalled, and counts
toward the limits, but it changes no load or reason, clears no failure, and doesn't end or put off a
long break. A failed set counts whatever `working` says, and can only lower your load and what
you're due.

One name may be done both with a bar and without. With a bar, the load, the reason and the days of a
break follow from your sets above 0 kg, and with none you start at `start_kg`. But a failed set at 0
kg rules out the bar, as `bar_too_heavy`, for the rest of that session, and until you next complete
a prescribed or working set of that name.

## Rounding to the nearest load

With `round_to_nearest`, you get the load nearest to `due_kg` that the gym can build, on any bar of
the exercise's kind, or the lighter of two that are as near. If you squat 97.5 kg and the rig's
plates make 80 or 100, that's 100. `due_kg` and `reason` are from before the rounding. A set that's
rounded up has the target `reps`, and counts at the load on the bar. A substitute follows its own
setting, and without a bar the setting does nothing.

A set is rounded down, as it is without the setting, in these two cases. Both go for your own sets
too, unless they're only for the record, and in any later session or gym:
- The last set failed, in the history that you follow.
- Your latest set of that exercise above 0 kg took more than the `effort` that's now asked for,
  whichever history you follow.

It's also rounded down if the nearer load would be above any of these:
- Any set that you failed in this session.
- What the coach's percentage leaves after a long break, even with `stop_at_empty_bar`.
- The last set plus `max_jump_kg`, or `start_kg` for a `first_time`.
- 1,000 kg.

## More repetitions where the plates fall short

With `max_reps`, a set's target may be anywhere from `reps` up to that. A set still only fails if
it's short of `reps`, and `/sets` and `/progress` show the real load and repetitions. Below, *done*
is the repetitions that you report, but no more than the target.

**With a bar,** the target is `due_kg` × (30 + `reps`) ÷ `kg` − 30, rounded down. If that's above
`reps`, the set is *light*. A light set that you complete is *worth* `kg` × (30 + done) ÷ (30 +
`reps`), rounded up to 0.01 kg, and it's only easy if you reach the target below the coach's effort.
One that you fail is an ordinary failure, at the load on the bar. Your own sets are never light.

In every program, your next set with a bar is worked out from two histories:
1. Your sets, with each completed light one counted as a set at its worth.
2. Your sets, as if the completed light ones hadn't been done.

You follow whichever is due more, or the first on a tie. The step, the back-off, the largest jump,
the long break and the `reason` are measured in that one, so you may come home to far more than was
last on the bar. A load that you failed in this session still caps `due_kg`.

If you've only done light sets, the second history is due `start_kg`, as a `first_time`, until a
long break has passed since the first of them. From then on it's treated like a completed set of
`start_kg` that was a long break ago, so more light sets don't put it back up.

Say that Squat has `reps` 5 and `max_reps` 20, a long break is 14 days and 20 percent, and the rig's
plates stop at 80 kg:

| Day | Gym | `due_kg` | You're given | Why |
|-|-|-|-|-|
| 0 | Home | 100 | 5 at 100 | It's `start_kg`. You do 5 with effort 8. |
| 7 | Rig | 100 | 13 at 80 | 100 × 35 ÷ 80 − 30 is 13.75. You do 13 with effort 8, which is worth 98.29. |
| 14 | Home | 98.29 | 5 at 97.5 | The second history has had a long break, and is due 80, so you follow the first. |

Had you come home on day 8, the second history would have given you 100 again. Had the 13 been
easy, you'd be due 102.5.

**Without a bar,** the first target is `reps`. Later ones are what was done in your last prescribed
set of that name without a bar, in any program, and one more if you reached its target below the
coach's effort. If that set was a long break ago, there's no extra one, and the break's percentage
comes off, rounded down. Your own sets and sets with a bar don't move this target.

When a session is trimmed, each repetition of a target above `reps` adds 3 seconds to `set_seconds`.
All of a block's remaining sets are timed like its next one, and a substitute has its own target.

## What's proved, and what's only tested

`stet prove --thorough` checks the proofs, and `stet test --thorough --scripts` runs the tests. The
numbers here are those of the rules in NOTES.md.

1. **Plates.** It's proved that each set that's shown can be built in the gym as it's then stored,
   and that the plate changes lead to it. Which bar and plates are chosen when several would do, and
   that plates stay on if they can, is only tested.
2. **Failed sets.** It's proved that a set is no heavier than the latest of its exercise if that
   failed, or than any that failed in the session. The lightest bar may be the very load that was
   just failed.
3. **Long breaks.** It's proved that a restart is lower by the coach's percentage, or is an empty
   bar that the coach allows, even after only light sets. That `start_kg`'s days count from the
   first of those, and that it acts like a completed set for the lightest bar, is only tested.
4. **Jumps.** It's proved that a set is at most `max_jump_kg` above the last, and that a first set
   is at most `start_kg`. The last may be a working set of your own, at any load.
5. **Weather.** It's proved that only safe exercises are prescribed in rough weather.
6. **The log.** It's proved that a report is logged once, as it was sent, and stays unchanged until
   you leave. That this holds through races, crashes and power failures is only tested.
7. **Privacy.** It's proved that no route changes another member's data, or opens their sets or
   session. A route could still read the member, exercise and time that a set is filed by. It's only
   tested that none lets an outsider tell that you've trained.
8. **Sets for the record.** It's proved that they leave your session and histories as they were.
9. **Repeated reports.** It's proved that one is refused as `already_reported` exactly when its
   number was taken, and its set logged, in this session. That each refusal has its own `error` is
   only tested.
10. **What light sets cost.** It's proved, one set at a time, that you're due no less than you would
    be without them. Whole histories are only tested. This is about `due_kg`, and with
    `round_to_nearest` a completed light set may still lower the load on the bar.
11. **What light sets earn.** It's proved that one is never worth more than its `due_kg`.
12. **Keys.** That a write is done once under its key for 60 days is only tested.
13. **Backing off.** It's proved that a back-off is rounded down, or is the lightest bar. It's also
    proved that a failed set of your own raises neither `kg` nor `due_kg`, with the same exercise,
    plates and settings. How far it lowers them is only tested. It may also swap the exercise, or
    rarely bring back an empty bar.

It's also proved that a set's exercise, `due_kg`, rounding, target and number follow from your
histories and the coach's program as this page says. A session is only `finished` when each block is
done, ruled out or out of time. Given the time left and each block's pace, trimming keeps only sets
that fit, and cuts none that would, unless its block's `min_sets` wouldn't.

### Where the proofs stop
- Rules 3 and 4 are measured in the history that you follow, and not from what was last on the bar.
  If you've only done light sets since one long break, a second doesn't lower that restart.
- A set is judged when it's prescribed. It may be shown later, by `GET /session` or under a repeated
  key.
- The proofs trust the library's sign-in, store and JSON, and say nothing of a request that panics.
- A session's routes are proved from the request that was read to the reply's record. Reading the
  clock and sending that record are only tested, and a new route of that kind needs claims of its
  own.
- A server that refused every write would meet the routes' claims. It's proved that the training
  rules take a report of the next set, and only tested that the routes do.
- It's proved that a report's load, and whether it failed, reach the training rules. That its effort
  and exact repetitions earn the right step or target is only tested. So is that `POST /sets` plans
  again for the session's own gym.
- These are only tested too: which names count as the same, when the `reason` is `long_break`, the
  time and paces that trimming is given, which block is next when time is short, the counts and
  obstacles in `plan`, saving gyms and programs, what `/sets` and `/progress` show, and reading old
  data.
- Ranges and quotas are checked at run time.

The tests compare the server with a plain model, over generated programs, gyms and histories
(src/histories.tests). The access test notes that it can't make up a program with a `bar` and a
`start_kg`, so a scene covers those. test/largest.py runs the largest gym and workout through the
built server, and slow/full_log.py, which is run by hand, fills a lifter's log.
