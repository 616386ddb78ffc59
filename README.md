# Lifting Between Shifts

A workout service for offshore crews. A keeper lists a gym's bars and plates, and a coach writes a
program. The lifter reports repetitions and effort after each set, and gets the next load, the plate
changes and the rest. Sessions are trimmed when time is short, exercises are swapped in rough
weather, and progress follows the lifter from gym to gym.

## Running it

    stet build && tmp/main

It listens on `HOST` (127.0.0.1) and `PORT` (8080), and keeps its data in the folder `DATA` (data/).
Here one person is keeper, coach and lifter. A crew would pass the two ids around.

```sh
field() { python3 -c "import json, sys; print(json.load(sys.stdin)['$1'])"; }
api() { path=$1; shift; curl -s "127.0.0.1:8080$path" -H "Authorization: Bearer $token" "$@"; echo; }
token=$(curl -s 127.0.0.1:8080/join --json '{"name": "ann", "password": "a long password"}' | field token)

gym=$(api /gyms --json '{"name": "Rig",
  "bars": [{"name": "Olympic", "kind": "barbell", "kg": 20}],
  "plates": [{"kg": 20, "count": 4}, {"kg": 10, "count": 2}, {"kg": 1.25, "count": 2}]}' | field id)

program=$(api /programs --json '{"name": "Hitch",
  "long_break": {"days": 14, "lower_by_percent": 20},
  "exercises": [
    {"name": "Squat", "bar": "barbell", "start_kg": 60, "reps": 5, "substitutes": ["Split squat"]},
    {"name": "Split squat", "reps": 12, "safe_in_rough_weather": true}],
  "workouts": [{"name": "A", "blocks": [{"exercise": "Squat", "sets": 5}]}]}' | field id)

# There's time for three of the five sets. The first is 60 kg.
api /session --json '{"program": "'$program'", "workout": "A", "gym": "'$gym'", "minutes": 8}'
# It was easy: rest for 120 seconds, and put 1.25 kg on each side.
api /session/sets --json '{"number": 1, "reps": 5, "effort": 6}'
# The sea gets up, so split squats are next.
api /session -X PATCH --json '{"weather": "rough"}'
api /progress
```

## Routes

| Route | What it does |
|-|-|
| `POST /join`, `/login`, `/logout`, `DELETE /me` | Accounts. All the routes below need the token. |
| `POST /gyms`, `GET /gyms` | Adds a gym, or lists your own. |
| `GET`, `PUT`, `DELETE /gyms/:id` | Any member with the id may read it and train there. Only its keeper changes it. |
| `/programs`, `/programs/:id` | The same, for a coach's programs. |
| `POST /session` | Starts a `workout` of a `program` in a `gym`. It may have `minutes`, and `weather` (`calm` or `rough`). |
| `GET /session` | Shows the `next` set, and the `plan` with what was swapped or trimmed. |
| `POST /session/sets` | Reports the next set by its `number`, with `reps` and `effort` (1 to 10), and answers with the one after. |
| `PATCH /session` | Plans again, with any new `weather` or `minutes` from now. Null minutes lift the limit. |
| `DELETE /session` | Ends it. |
| `POST /sets` | Logs a set of your own: `exercise`, `gym`, `kg`, `reps`, `effort` and `failed`. Later loads follow from it. |
| `GET /sets?exercise=NAME` | Lists your sets, newest first. Pass a page's `next` as `from`. |
| `GET /progress` | Each exercise's sets, volume, best set and last set, overall and by gym. |

A session's `status` is `lifting`, `finished` or `gym_changed`. The last means that the keeper has
taken away something that the next set needs, and `PATCH /session` with `{}` gets a new one.
`per_side`, `take_off` and `put_on` are the plates for one side, in the order that they're handled.
A set's `reason` says which way the load was aimed, before it was rounded down to the plates.

A block has an `exercise`, `sets` and `min_sets` (1). An exercise has a `name`, `reps` and these:

| Field | Default | Meaning |
|-|-|-|
| `bar`, `start_kg` | body weight | The kind of bar, and the load for someone who has never done it |
| `effort`, `step_kg` | 8, 2.5 | A set that's easier than `effort` earns a step |
| `max_jump_kg` | 10 | The most that one set may be above the last |
| `back_off_percent` | 10 | What comes off after a failed set, which is one that's short of `reps` |
| `set_seconds`, `rest_seconds` | 60, 120 | How long a set takes, and the rest after it |
| `safe_in_rough_weather` | false | Whether it may be done in rough weather |
| `substitutes` | none | Exercises to try in order, if the weather or the gym's bars rule it out |

NOTES.md has the finer rules.

## What's proved

Whenever a set is prescribed:
- Its bar is in the gym, the gym has a pair for each plate on a side, and they add up to the load.
  Each time that it's shown, that's checked again against the gym as it is then.
- It's no heavier than the last set of that exercise, if that one failed.
- After a long break, it's lower than the last set by at least the coach's percentage.
- It's no more than the coach's largest jump above the last set, or than the starting load if
  it's the first.
- If the session's weather is rough, the coach marked the exercise as safe for it.

Also:
- A report becomes that exercise's last set, changes no other's, and moves the set's number on.
- Given the seconds available, trimming keeps no more than fits, and cuts nothing that would
  fit, apart from a block whose `min_sets` don't.
- No route changes another member's gyms, programs or training, or opens their training. That trusts
  the library's sign-in and store.

## What's only tested

- That a set is prescribed whenever one can be, and that its load is the closest that the plates
  allow. The load is compared with a list of every possible one.
- The size of steps and back-offs, that a failure caps the rest of the session, and which names count
  as the same exercise.
- The choice of substitutes, the plate changes, the rests, how many seconds are available for
  trimming, and the totals in `/progress`.
- The routes: that they give the rules the right gym, program, weather and time, and send what the
  rules chose. That a report is logged once through races, crashes and power failures.

Ranges and quotas are checked at run time. test/largest.py runs the largest gym and workout through
the built server, and slow/full_log.py fills a lifter's log.
