// The night operator's question: is this telescope ready, will it stay so, and if not, why?
import format { Flat }
import json { Json }
import server/db { Tx }
import server/http
import server/verbs { Verbs }
import ./access { Crew, PositionId, TelescopeId }
import ./blocker_rules { Blocker, Records }
import ./calibrations
import ./inputs
import ./jobs { Job }
import ./parameters
import ./positions { Position }
import ./readiness_rules { Verdict }
import ./schedules { Schedule }
import ./telescopes
import ./waivers { Waiver }

// A query reads one snapshot, so it never sees half of a swap. The reply lists every blocker,
// however many there are, so it gets more CPU time than a page does.
pub fn add_routes(edit router: http.Router<Text>) {
  router.with(http.Options { cpu: 5s }, group => {
    group.query("GET /telescopes/:id/readiness", show_readiness)
  })
}

pub const queries: List<parameters.Query> = [
  parameters.query<Question>("/telescopes/:id/readiness"),
]

data Question is http.Query { until: Moment? = none }

data Readiness is Json {
  telescope_id: TelescopeId,
  as_of: Moment,
  until: Moment?,
  ready: Bool,
  blockers: List<Explained>,
  waived: List<Excused>,
}

type Reason =
  | no_positions
  | empty_position
  | not_calibrated
  | calibration_expired
  | open_fault
  | open_check
  | overdue_schedule

// A blocker as it's shown. If it has no job, schedule or calibration, its record is the position.
data Explained {
  reason: Reason,
  message: Text,
  position_id: PositionId? = none,
  blocks_from: Moment? = none,
  job: Job? = none,
  schedule: Schedule? = none,
  calibration: calibrations.View? = none,
}

// What would be a blocker but for its waiver.
data Excused { blocker: Flat<Explained>, waiver: Waiver }

fn show_readiness(
  _: Crew,
  edit tx: Tx,
  request: http.Request,
  id: TelescopeId,
  question: Question,
) -> Readiness {
  // The reply is the verdict on what was loaded for this telescope, as of the time that it gives.
  claim before records_at(_, asked) { positions.of_telescope(_, id) returned asked }
  claim before readiness_rules.assess_until(asked, loaded, _, _) {
    records_at(_, asked) returned loaded
  }

  claim before present(_, _, decided, as_of, until) {
    until == question.until and readiness_rules.assess_until(_, _, as_of, until) returned decided
  }

  claim if succeeds { present returned result }

  if question.until is some(until) { inputs.check_until(until, Clock.now()) }
  _ = telescopes.find(edit tx, id)
  places = positions.of_telescope(edit tx, id)
  records = records_at(edit tx, places)
  now = Clock.now()

  // This tries each record at each position, which is too slow to hold a core for on a telescope
  // with thousands of both.
  verdict =
    request.compute(() => readiness_rules.assess_until(places, records, now, question.until))
  present(id, places, verdict, now, question.until)
}

fn present(
  id: TelescopeId,
  places: [Position],
  verdict: Verdict,
  now: Moment,
  until: Moment?,
) -> Readiness {
  claim result.ready == verdict.is_ready()
  claim result.ready == result.blockers.is_empty()
  claim result.as_of == now and result.until == until

  // Each blocker has the time from which it blocks, and what's waived has none.
  claim if verdict is :judged(found) {
    every at, entry in found.blockers { result.blockers[at].blocks_from == entry.blocks_from }
  }

  claim every entry in result.waived { entry.blocker.value.blocks_from is none }

  // The reply shows each of the verdict's blockers and each that it waived, and no others.
  claim match verdict {
    :no_positions =>
      result.blockers is [only] and only.reason == :no_positions and result.waived.is_empty()
    :judged(found) => result.blockers.size == found.blockers.size
      and result.waived.size == found.waived.size
      and (every at, entry in found.blockers { shows(result.blockers[at], entry.blocker) })
      and every at, entry in found.waived {
        shows(result.waived[at].blocker.value, entry.blocker)
          and result.waived[at].waiver == entry.waiver
      }
  }

  :judged(found) = verdict else {
    only = Explained { reason: :no_positions, message: "It has no positions yet." }
    return Readiness {
      telescope_id: id,
      as_of: now,
      until,
      ready: false,
      blockers: [only],
      waived: [],
    }
  }

  names = Map.of(places, place => (place.id, copy place.name))
  blockers = found.blockers.map(entry => {
    var explained = explain(entry.blocker, names[entry.blocker.position_id], now)
    explained.blocks_from = entry.blocks_from
    if entry.waiver_ends_at is some(end) { explained.message += " (its waiver ends at {end})" }
    explained
  })

  waived = found.waived.map(entry => {
    explained = explain(entry.blocker, names[entry.blocker.position_id], now)
    Excused { blocker: Flat(explained), waiver: entry.waiver }
  })

  Readiness { telescope_id: id, as_of: now, until, ready: verdict.is_ready(), blockers, waived }
}

fn records_at(edit tx: Tx, places: [Position]) -> Records {
  position_ids = places.map(place => place.id)
  part_ids = places.filter_map(place => place.part_id)
  installation_ids = places.filter_map(place => place.installation_id)
  Records {
    jobs: jobs.open_about(edit tx, part_ids, position_ids, installation_ids),
    schedules: schedules.active_about(edit tx, part_ids, position_ids),
    calibrations: calibrations.latest_of(edit tx, installation_ids),
    waivers: waivers.active_at(edit tx, position_ids),
  }
}

// Shows the record as it is at `now`, which may be before it falls due or expires.
fn explain(blocker: Blocker, place: Str, now: Moment) -> Explained {
  position_id = blocker.position_id
  match blocker.cause {
    :empty_position => Explained {
      reason: :empty_position,
      message: "{place}: no part is installed",
      position_id,
    }
    :not_calibrated => Explained {
      reason: :not_calibrated,
      message: "{place}: not calibrated since its part was installed",
      position_id,
    }
    :calibration_expired(calibration) => Explained {
      reason: :calibration_expired,
      message: if calibration.valid_until is some(end) and now < end {
        "{place}: the calibration expires at {end}"
      } else {
        "{place}: the calibration has expired"
      },
      position_id,
      calibration: calibration.view(now),
    }
    :open_job(job) => {
      (reason, what) = describe(job)
      Explained { reason, message: "{place}: {what}: {job.title}", position_id, job }
    }
    :overdue(schedule) => Explained {
      reason: :overdue_schedule,
      message: if now < schedule.due_at {
        "{place}: falls due at {schedule.due_at}: {schedule.title}"
      } else {
        "{place}: overdue since {schedule.due_at}: {schedule.title}"
      },
      position_id,
      schedule,
    }
  }
}

fn describe(job: Job) -> (Reason, Text) {
  match job.kind {
    :fault if job.about.part_id is none => (:open_fault, "fault in the position")
    :fault => (:open_fault, "fault in the part")
    :check | :calibration => (:open_check, "check not done")
  }
}

// ## What the claims mean

// It has the blocker's position, its reason and its record.
spec fn shows(shown: Explained, blocker: Blocker) -> Bool {
  shown.position_id == some(blocker.position_id) and match blocker.cause {
    :empty_position => shown.reason == :empty_position
    :not_calibrated => shown.reason == :not_calibrated
    :calibration_expired(calibration) => shown.reason == :calibration_expired
      and shown.calibration is some(view)
      and view.calibration.value == calibration
    :open_job(job) => shown.job == some(job)
      and if job.kind == :fault { shown.reason == :open_fault } else { shown.reason == :open_check }
    :overdue(schedule) => shown.reason == :overdue_schedule and shown.schedule == some(schedule)
  }
}
