import ./access { JobId, PositionId }
import ./samples { dusk, late_oil, midnight, oil_waiver }
import ./waivers { Target, Waiver }

fn start_of(blocker: Blocker, waivers: [Waiver], now: Moment) -> Moment? {
  Unwaived(blocker, ActiveWaivers(waivers), now).blocks_from
}

test "a blocker starts once it's due and its waiver has ended" {
  expect start_of(late_oil, [], midnight - 1us) == midnight
  expect start_of(late_oil, [], midnight) is none
  expect start_of(late_oil, [oil_waiver], each(dusk, oil_waiver.until - 1us)) == oil_waiver.until
  expect start_of(late_oil, [oil_waiver], oil_waiver.until) is none
  expect start_of(Blocker { ..late_oil, cause: :not_calibrated }, [oil_waiver], dusk) is none

  other = each(
    Waiver { ..oil_waiver, until: midnight - 1h },
    Waiver { ..oil_waiver, position_id: PositionId(2) },
    Waiver { ..oil_waiver, about: Target { job_id: JobId(1) } },
    Waiver { ..oil_waiver, status: :withdrawn },
  )
  expect start_of(late_oil, [other], dusk) == midnight
}
