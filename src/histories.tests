// Takes the server through generated programs, gyms and histories, and compares each of its
// replies with model.tests.
import json
import server/scenarios { Reply, TestClient, kill, move_clock, start }
import ./model { Bar, Done, NextSet, Gym, Lift, Load, Outcome, Program, Session }
import ./scenes { log_in, sign_up, with_server }

type Weight = Decimal(2)
type Which = Int where 0 <= it <= 1
type Offset = Int where -6 <= it <= 1
type Effort = Int where 1 <= it <= 10
type Minutes = Int where 0 <= it <= 25

table Pause | time: Duration {
  a_rest    | 2m
  a_call    | 7m
  a_shift   | 12h
  a_day     | 24h
  a_hitch   | 72h
}

type Event =
  | nothing
  | pause(Pause)
  | come_back(Pause, program: Which, gym: Which, is_rough: Bool, minutes: Minutes?)
  | own_set(Lift, Load?, Effort, failed: Bool, working: Bool)  // With no load, it's at 0 kg.
  | restock(Gym, replans: Bool)
  | rewrite(Which, Program)
  | set_weather(is_rough: Bool)
  | set_minutes(Minutes?)
  | repeat_report
  | wrong_number(Offset)  // from the newest that was given
  | crash

// How many repetitions a set that isn't failed gets.
type Reach = target | over_target | under_target | coachs_reps

// Something happens, and then the lifter does their next set, if they have one. One that's held
// takes the coach's effort, or more if it `is_too_hard`.
data Turn { event: Event, outcome: Outcome, reach: Reach, is_too_hard: Bool }

test "the server gives the model's sets, and logs each once" (
  gyms: [Gym; 2],
  programs: [Program; 2],
  turns: [Turn; 24],
) with scenarios {
  set_time_limit(5m)
  with_server(() => {
    var run = Run(gyms, programs)
    for turn in turns {
      run.let_happen(turn.event)
      if run.visit is none { run.begin(0, 0, false, none) }
      run.expect_shown()
      run.lift(turn.outcome, turn.reach, turn.is_too_hard)
    }

    run.expect_log()
  })
}

// A bar, and the plates on one side of it.
data Loaded { bar: Bar, side: List<Int> }
data Given { number: Int, block: Size, set: NextSet, loaded: Loaded? }

data Visit {
  session: Session,
  gym: Which,
  began: Moment,
  given: Given? = none,
  on_the_bar: Loaded? = none,
  reported: List<Int> = [],
}

data Run {
  ann: TestClient,
  cal: TestClient,  // He keeps the gyms and writes the programs.
  gyms: [Gym; 2],
  programs: [Program; 2],
  gym_ids: List<Text>,
  program_ids: List<Text>,
  visit: Visit? = none,
  log: List<Done> = [],
  numbers_given: List<Int> = [],
  last_reported: Int? = none,
}

fn Run.new(gyms: [Gym; 2], programs: [Program; 2]) -> Run {
  (ann, cal) = (sign_up("ann"), sign_up("cal"))
  var gym_ids = List<Text>(), program_ids = List<Text>()
  for at in 0..2 {
    gym_ids.push(cal.post("/gyms", gym_body(gyms[at])).text_at("id"))
    program_ids.push(cal.post("/programs", program_body(programs[at])).text_at("id"))
  }

  Run { ann, cal, gyms, programs, gym_ids, program_ids }
}

fn Run.let_happen(edit self, event: Event) {
  match event {
    :nothing => {}
    :pause(pause) => @let_pass(pause)
    :come_back(pause, program, gym, is_rough, minutes) => {
      @let_pass(pause)
      expect @ann.delete("/session").status() == if @visit is none { 404 } else { 204 }
      @begin(program, gym, is_rough, minutes)
    }
    :own_set(lift, load, effort, failed, working) => {
      weight = load?.weight else 0
      body = object([
        ("exercise", json.quote(lift.name.upper_ascii())),
        ("gym", json.quote(@gym_ids[0])),
        ("kg", kg(weight)),
        ("reps", "5"),
        ("effort", "{effort}"),
        ("failed", "{failed}"),
        ("working", "{working}"),
      ])

      before = @ann.get("/session")
      is_for_record = not failed and not working
      expect @ann.post("/sets", body).status() == 201
      outcome: Outcome = if failed { :failed } else { :held }
      @log.push(Done {
        lift,
        weight,
        goal: weight,
        outcome,
        at: Clock.now(),
        effort,
        is_own: true,
        is_for_record,
      })

      if @visit is none { return }
      after = @ann.get("/session")
      if is_for_record { expect after.body == before.body } else { @expect_planned(after) }
    }
    :restock(gym, replans) => {
      which = @visit?.gym else 0
      expect @cal.put("/gyms/{@gym_ids[which]}", gym_body(gym)).status() == 200
      @gyms[which] = gym
      if replans {
        @adjust([], _ => {})
      }
    }
    :rewrite(which, program) => {
      expect @cal.put("/programs/{@program_ids[which]}", program_body(program)).status() == 200
      @programs[which] = program
    }
    :set_weather(is_rough) => @adjust([weather(is_rough)], session => session.is_rough = is_rough)
    :set_minutes(minutes) => {
      deadline = deadline_in(minutes)
      @adjust([time_limit(minutes)], session => session.deadline = deadline)
    }
    :repeat_report => if @last_reported is some(number) { @expect_refused(number) }
    :wrong_number(offset) => {
      number = (@numbers_given.last() else 0) + offset
      if number != @visit?.given?.number { @expect_refused(number) }
    }
    :crash => {
      kill()
      start([])
    }
  }
}

fn Run.expect_refused(self, number: Int) {
  before = @ann.get("/session")
  reply = @ann.post("/session/sets", report_body(number, 5, 8))
  expect "{reply.status()} {reply.text_at("error")}" == match @visit {
    none => "404 no_session"
    some(visit) if visit.reported.has(number) => "409 already_reported"
    some(_) => "409 not_the_next_set"
  }

  expect @ann.get("/session").body == before.body
}

fn Run.let_pass(edit self, pause: Pause) {
  move_clock(pause.time)

  // A login doesn't last as long as a history may.
  if pause.time >= 24h {
    @ann = log_in("ann")
    @cal = log_in("cal")
  }

  if @visit is some(visit) and Clock.now() - visit.began >= 12h { @visit = none }
}

fn Run.begin(edit self, program: Which, gym: Which, is_rough: Bool, minutes: Minutes?) {
  reply = @ann.post("/session", object([
    ("program", json.quote(@program_ids[program])),
    ("workout", `"a"`),
    ("gym", json.quote(@gym_ids[gym])),
    weather(is_rough),
    time_limit(minutes),
  ]))

  expect reply.status() == 201
  session = Session {
    program: @programs[program],
    log_start: @log.size,
    is_rough,
    deadline: deadline_in(minutes),
    rest_until: Clock.now(),
  }

  @visit = Visit { session, gym, began: Clock.now() }
  @expect_planned(reply)
}

fn Run.adjust(edit self, fields: [(Text, Text)], change: fn(edit Session)) {
  reply = @ann.patch("/session", object(fields))
  expect reply.status() == if @visit is none { 404 } else { 200 }
  edit visit = @visit else return
  change(edit visit.session)
  @expect_planned(reply)
}

fn Run.lift(edit self, outcome: Outcome, reach: Reach, is_too_hard: Bool) {
  edit visit = @visit else return
  given = visit.given.take() else return
  exercise = visit.session.program.exercises[Int(given.set.lift)]
  enough = match reach {
    :target => given.set.target
    :over_target => given.set.target + 3
    :under_target => max(given.set.target - 1, exercise.range.reps)
    :coachs_reps => exercise.range.reps
  }

  (reps, effort) = match outcome {
    :failed => (exercise.range.reps - 1, 1)
    :held => (enough, exercise.effort + if is_too_hard { 1 } else { 0 })
    :easy => (enough, exercise.effort - 1)
  }

  reply = @ann.post("/session/sets", report_body(given.number, reps, effort))
  expect reply.status() == 200

  extra_minutes = if outcome is :failed { 1 } else { 0 }
  rest = 1m * (exercise.rest_minutes + extra_minutes)
  visit.session.rest_until = Clock.now() + rest
  visit.session.done[given.block] += 1
  if given.loaded is not none { visit.on_the_bar = given.loaded }
  visit.reported.push(given.number)
  @last_reported = given.number
  @log.push(visit.session.judge(given.set, reps, effort, Clock.now()))
  if reply.text_at("status") == "lifting" {
    expect reply.int_at("next.rest_seconds") == rest.seconds()
  }

  @expect_planned(reply)
}

// Checks a session that has just been planned, and notes its next set.
fn Run.expect_planned(edit self, reply: Reply) {
  edit visit = @visit else panic("only a session is planned")
  (gym, now) = (@gyms[visit.gym], Clock.now())
  next_sets = visit.session.next_sets(@log, gym, now)
  var kept = List<Int>()
  for at in 0..3 {
    kept.push(reply.int_at("plan.{at}.sets_left"))
    expect reply.int_at("plan.{at}.sets_done") == visit.session.done[at]
  }

  // The server read the clock a moment before this test did, so an exact fit may go either way.
  expect [-1s, 1s].any(moment => {
    session = Session { ..visit.session, deadline: visit.session.deadline.map(at => at + moment) }
    kept == session.sets_kept(next_sets, now)
  })

  waiting = visit.given.take()
  block = kept.find_where(sets => sets > 0) else {
    expect reply.text_at("status") == "finished"
    return
  }

  set = next_sets[block] else panic("a block with sets has something due")
  expect reply.text_at("next.exercise") == set.lift.name
  expect reply.json_at("next.kg") == kg(set.weight)
  expect reply.json_at("next.due_kg") == kg(set.due)
  expect reply.int_at("next.target_reps") == set.target
  expect reply.text_at("next.reason") == set.reason
  loaded = loaded_in(reply)
  expect loaded?.bar.kind == visit.session.program.exercises[Int(set.lift)].equipment.kind
  if loaded is some(load) {
    expect gym.has(load.bar, load.side) and load.bar.weight + 2 * load.side.sum() == set.weight
    expect side_after_changes(reply, visit.on_the_bar, load.bar) == load.side
  }

  number = reply.int_at("next.number")
  if waiting is some(was)
      and (was.block, was.set.lift, was.loaded) == (block, set.lift, loaded)
      and was.set.target == set.target {
    expect number == was.number
  } else {
    expect not @numbers_given.has(number)
    @numbers_given.push(number)
  }

  visit.given = Given { number, block, set, loaded }
}

fn loaded_in(reply: Reply) -> Loaded? {
  if reply.json_at("next.bar") == "null" { return none }
  bar = Bar.from_name(reply.text_at("next.bar")) else panic("that isn't one of the bars")
  Loaded { bar, side: weights_at(reply, "next.per_side") }
}

// Does as the reply says, and returns what's then on one side of `bar`.
fn side_after_changes(reply: Reply, before: Loaded?, bar: Bar) -> List<Int> {
  var side = copy before?.side else []
  for weight in weights_at(reply, "next.changes.take_off") { expect side.pop() == weight }
  if before?.bar != bar { expect side.is_empty() }
  side + weights_at(reply, "next.changes.put_on")
}

// The set that was given is still shown, unless its bar or plates have gone.
fn Run.expect_shown(self) {
  reply = @ann.get("/session")
  visit = @visit else panic("a turn has a session")
  given = visit.given else {
    expect reply.text_at("status") == "finished"
    return
  }

  if given.loaded is some(load) and not @gyms[visit.gym].has(load.bar, load.side) {
    expect reply.text_at("status") == "gym_changed" and reply.json_at("next") == "null"
  } else {
    expect reply.int_at("next.number") == given.number and loaded_in(reply) == given.loaded
  }
}

fn Run.expect_log(self) {
  for lift in Lift.all {
    sets = @log.filter(done => done.lift == lift).reversed()
    listed = @ann.get("/sets?exercise={lift.name}")
    expect listed.int_at("sets.size") == sets.size
    for at, done in sets {
      expect listed.json_at("sets.{at}.kg") == kg(done.weight)
      expect listed.json_at("sets.{at}.failed") == "{done.outcome is :failed}"
    }
  }
}

fn deadline_in(minutes: Minutes?) -> Moment? {
  now = Clock.now()
  minutes.map(count => now + 1m * count)
}

fn weights_at(reply: Reply, path: Str) -> List<Int> {
  json.decode<List<Weight>>(reply.json_at(path)).map(weight => weight.units)
}

fn kg(weight: Int) -> Text { "{weight / 100}.{(weight % 100).zero_pad(2)}" }

// Each field is a name and its JSON.
fn object(fields: [(Text, Text)]) -> Text {
  "\{{fields.map(((name, value)) => "{json.quote(name)}:{value}").join(",")}}"
}

fn list(items: [Text]) -> Text { "[{items.join(",")}]" }

fn weather(is_rough: Bool) -> (Text, Text) {
  ("weather", if is_rough { `"rough"` } else { `"calm"` })
}

fn time_limit(minutes: Minutes?) -> (Text, Text) {
  ("minutes", minutes.map(count => "{count}") else "null")
}

fn report_body(number: Int, reps: Int, effort: Int) -> Text {
  object([("number", "{number}"), ("reps", "{reps}"), ("effort", "{effort}")])
}

fn gym_body(gym: Gym) -> Text {
  bars = gym.bars().map(bar => object([
    ("name", json.quote(bar.name)),
    ("kind", json.quote(bar.kind.name.upper_ascii())),
    ("kg", kg(bar.weight)),
  ]))

  plates = List.filled_by(4, at => object([
    ("kg", kg(model.plate_weights[at])),
    ("count", "{gym.plates[at]}"),
  ]))
  object([("name", `"Gym"`), ("bars", list(bars)), ("plates", list(plates))])
}

fn program_body(program: Program) -> Text {
  blocks = program.blocks.map(block => object([
    ("exercise", json.quote(block.lift.name)),
    ("sets", "{block.sets()}"),
    ("min_sets", "{block.min_sets}"),
  ]))

  object([
    ("name", `"Program"`),
    (
      "long_break",
      object([
        ("days", "{program.break_days}"),
        ("lower_by_percent", "{program.lower_by.percent}"),
        ("stop_at_empty_bar", "{program.stop_at_empty_bar}"),
      ]),
    ),
    ("exercises", list(Lift.all.map(lift => exercise_body(lift, program.exercises[Int(lift)])))),
    ("workouts", list([object([("name", `"A"`), ("blocks", list(blocks))])])),
  ])
}

fn exercise_body(lift: Lift, exercise: model.Exercise) -> Text {
  kind = exercise.equipment.kind
  object([
    ("name", json.quote(lift.name)),
    ("bar", kind.map(it => json.quote(it.name)) else "null"),
    ("start_kg", if kind is none { "0" } else { kg(exercise.start.weight) }),
    ("reps", "{exercise.range.reps}"),
    ("max_reps", exercise.range.max_reps.map(most => "{most}") else "null"),
    ("effort", "{exercise.effort}"),
    ("step_kg", kg(exercise.step.weight)),
    ("max_jump_kg", kg(exercise.jump.weight)),
    ("round_to_nearest", "{exercise.round_to_nearest}"),
    ("back_off_percent", "{exercise.back_off.percent}"),
    ("set_seconds", "{model.set_seconds}"),
    ("rest_seconds", "{60 * exercise.rest_minutes}"),
    ("safe_in_rough_weather", "{exercise.is_safe}"),
    ("substitutes", list(exercise.substitutes.map(other => json.quote(other.name.upper_ascii())))),
  ])
}
