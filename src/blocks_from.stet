// Works out when a blocker will start to stop its telescope, if nothing more is recorded.
import ./blocker_rules { Blocker, Records }
import ./positions { Position }
import ./waiver_rules { ActiveWaivers, stops }

// A blocker that no waiver excuses for all of the time that was asked about.
pub data Unwaived {
  blocker: Blocker,
  blocks_from: Moment?,     // none if it stops the telescope already
  waiver_ends_at: Moment?,  // none unless it has a waiver now
}

// A blocker starts once it has fallen due or expired, and any waiver of it has ended.
pub fn Unwaived.new(take blocker: Blocker, waivers: ActiveWaivers, now: Moment) -> Unwaived {
  waiver_ends_at = waivers.excusing(blocker, now)?.until
  start = max(blocker.cause.deadline() else now, waiver_ends_at else now)
  Unwaived { blocker, blocks_from: if now < start { start } else { none }, waiver_ends_at }
}

// ## What the claims mean

// It stops the telescope from its `blocks_from` on, and no sooner. One with none does now.
pub spec fn starts_as_shown(
  entry: Unwaived,
  positions: [Position],
  records: Records,
  now: Moment,
) -> Bool {
  (entry.blocks_from is none) == stops(entry.blocker, positions, records, now)
    and if entry.blocks_from is some(start) {
      every instant: Moment {
        if now <= instant {
          stops(entry.blocker, positions, records, instant) == (start <= instant)
        }
      }
    }
}

// Only an installation's latest calibration is loaded.
pub spec fn has_no_rivals(records: Records) -> Bool {
  records.calibrations.all_distinct(calibration => calibration.installation_id)
}

// This holds of any blocker that stops the telescope at some instant.
pub proof fn blocks_from_is_exact(
  entry: Unwaived,
  positions: [Position],
  records: Records,
  now: Moment,
  later: Moment,
) {
  require entry == Unwaived(entry.blocker, ActiveWaivers(records.waivers), now)
  require has_no_rivals(records) and stops(entry.blocker, positions, records, later)

  claim starts_as_shown(entry, positions, records, now)
}
