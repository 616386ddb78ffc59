// The routes by which a lifter looks back at their training.
import format { Flat }
import json { Json }
import server/http { Request, SignedIn }
import server/verbs { Verbs }
import ./access
import ./progress { ExerciseProgress, LoggedSet, Totals }
import ./state { database, State }
import ./values { Name, key_of }

pub fn add_routes(edit router: http.Router<Text>) {
  router.read("GET /progress", summarize)
  router.read("GET /sets", list_sets)
}

// A gym that's been deleted has no name.
data GymReply is Json { id: Text, name: Text?, totals: Flat<Totals> }
data ExerciseReply is Json { exercise: Text, totals: Flat<Totals>, gyms: List<GymReply> }
data ProgressReply is Json { exercises: List<ExerciseReply> }

fn summarize(caller: SignedIn<Text>, request: Request) -> ProgressReply {
  database.read(request, state => {
    viewer = access.viewer_for(caller)
    var exercises = Map<Text, ExerciseProgress>()
    for row in state.sets.all().under(caller.id) {
      (_, exercise, _) = row.key()
      exercises.get_or_insert(exercise, ExerciseProgress {}).add(viewer.own(row.value()))
    }

    ProgressReply { exercises: exercises.map((_, each) => describe(each, state)) }
  })
}

fn describe(exercise: ExerciseProgress, state: State) -> ExerciseReply {
  last = exercise.overall.last else panic("an exercise is only listed once it has a set")
  gyms = exercise.by_gym.map((id, totals) => GymReply {
    id,
    name: state.gyms.get(id)?.content.name,
    totals: Flat(totals),
  })

  ExerciseReply { exercise: last.exercise, totals: Flat(exercise.overall), gyms }
}

type PageSize = Int where 1 <= it <= 200
data Wanted is http.Query { exercise: Name, from: Text = "", limit: PageSize = 50 }

data SetsReply { sets: List<LoggedSet>, next: Text? }
SetsReply is Json { writes_null = true }

fn list_sets(caller: SignedIn<Text>, request: Request, wanted: Wanted) -> SetsReply {
  database.read(request, state => {
    viewer = access.viewer_for(caller)
    newest_first = state.sets.all().under((caller.id, key_of(wanted.exercise))).reversed()
    page =
      newest_first.page<LoggedSet>(wanted.from, wanted.limit, (_, stored) => viewer.own(stored))
    SetsReply { sets: page.items, next: page.next }
  })
}
