// One run over an archive. Each move is a single rename that replaces nothing, so wherever a run is
// cut off, every visit is whole and in exactly one place, and the next run carries on from there.
// A ruling is saved whole or not at all. The caller holds the archive's lock.
part proofs/runs

import io
import sockets { SignalQueue }
import unix { SignalKind }
import ./archive { Skipped, Survey }
import ./filing { Filing }
import ./flagged_csv
import ./flags { Flag }
import ./layout { is_counted, is_ignored }
import ./places { Place, Region }
import ./rulings { ruling_file }
import ./settling { Settlement }
import ./sheets { Sheet }
import ./visits { Totals, Visit }

pub data Outcome {
  filings: List<Filing>,
  skipped: List<Skipped>,
  is_dry_run: Bool = false,
  settled: List<Settlement> = [],
  removed: List<Text> = [],
  // What went wrong once the run had begun to make changes.
  troubles: List<Text> = [],
  stopped_by: SignalKind? = none,
}

// What a run means to do. A dry run reports it, and a real one carries it out. The visits in
// `found` have their rulings from the sheet, and those in `surveyed` don't.
data Plan {
  surveyed: ProofOnly<List<Visit>>,
  found: Survey,
  settlements: List<Settlement>,
  filings: List<Filing>,
}

fn prepare(root: io.Folder, districts: [Region], sheet: Sheet?) -> Plan {
  var found = archive.checked_survey(root, districts)
  spec surveyed = found.visits
  settlements = settling.check(sheet, found.visits, districts)
  settling.apply(settlements, edit found.visits)
  filings = filing.plan(found.visits, copy found.taken, districts)
  Plan { surveyed: proof_only(surveyed), found, settlements, filings }
}

pub fn preview(root: io.Folder, districts: [Region], sheet: Sheet?) -> Outcome {
  claim never uses files except [files.read]

  Plan { found, settlements, filings, .. } = take prepare(root, districts, sheet)
  Outcome { filings, skipped: found.skipped, is_dry_run: true, settled: settlements }
}

fn save_ruling(root: io.Folder, settlement: Settlement) {
  claim before io.Folder.save(_, _, _, _, is_durable) { is_durable }
  claim if succeeds { io.Folder.save returned _ }

  root.save("{settlement.path}/{ruling_file}", settlement.ruling.file_text())
}

// Marks each visit whose ruling isn't saved.
fn Outcome.save_rulings(
  edit self,
  root: io.Folder,
  settlements: [Settlement],
  edit found: [Visit],
  signals: SignalQueue,
) {
  claim @filings == old @filings
  claim @settled.size <= old @settled.size + settlements.size
  claim if @settled.size == old @settled.size + settlements.size { found == old found }
  claim every at in 0..found.size { settling.is_amended(found[at], (old found)[at], at, []) }

  for done, one in settlements {
    invariant @settled.size <= old @settled.size + done
    invariant if @settled.size == old @settled.size + done { found == old found }
    invariant every at in 0..found.size { settling.is_amended(found[at], (old found)[at], at, []) }

    @stopped_by = @stopped_by else signals.next(wait: 0s)
    if @stopped_by is not none {
      found[one.at].set_ruling(:unsaved("the run was stopped"))
      continue
    }

    save_ruling(root, one) catch e {
      @troubles.push("while settling {one.path}: {e}")
      found[one.at].set_ruling(:unsaved("{e.reason}"))
      continue
    }

    @settled.push(one)
  }
}

// `made` has the villages that this run has already made sure of, since that costs a sync.
fn move_folder(root: io.Folder, from: Str, to: Place, name: Str, edit made: Set<Place>) {
  claim before io.Folder.rename_new(_, source, target, is_durable, _) {
    source == from and target == "{to.district}/{to.village}/{name}" and is_durable
  }

  claim if succeeds { io.Folder.rename_new returned _ }

  if not made.has(to) {
    root.make_folders(to.path())
    _ = made.add(to)
  }

  root.rename_new(from, "{to.path()}/{name}")
}

// A rename whose sync fails has still happened. If the disk won't say, this is false.
fn has_moved(root: io.Folder, from: Str, to: Str) -> Bool {
  (root.exists(to) and not root.exists(from)) catch _ { false }
}

fn Outcome.move_visits(edit self, root: io.Folder, signals: SignalQueue) {
  claim before move_folder(_, from, to, name, _) {
    any one in old @filings { one.visit.path() == from and one.action == :move(to, name) }
  }

  claim before move_folder(_, from, to, name, _) {
    last archive.read_contents(_, path) returned contents
      and path == from
      and any one in old @filings {
        one.visit.contents == contents and one.action == :move(to, name)
      }
  }

  var made = Set<Place>()
  for edit one in @filings {
    :move(to, name) = one.action else continue
    @stopped_by = @stopped_by else signals.next(wait: 0s)
    if @stopped_by is not none {
      one.action = :flag(:not_moved(to, "the run was stopped"))
      continue
    }

    from = one.visit.path()
    contents = archive.read_contents(root, from)
    if contents != one.visit.contents {
      flag: Flag = match contents {
        :unreadable(why) => :unreadable(why)
        :record(_, :unreadable(why)) => :unreadable_ruling(why)
        :record(_, _) => :changed
      }

      @troubles.push("while moving {from}: {flag.text()}")
      one.action = :flag(flag)
      continue
    }

    move_folder(root, from, to, name, edit made) catch e {
      @troubles.push("while moving {from}: {e}")
      if not has_moved(root, from, "{to.path()}/{name}") {
        one.action = :flag(:not_moved(to, "{e.reason}"))
      }
    }
  }
}

// Counts the visits on the disk afresh, and returns the place folders that are there now.
fn Outcome.recount(edit self, root: io.Folder, districts: [Region], before: Totals) -> List<Text> {
  found = archive.survey(root, districts) catch e {
    @troubles.push("while recounting: {e}")
    return []
  }

  after = Totals.of(found.visits)
  if after != before {
    @troubles.push("the archive changed during the run, from {before.text()} to {after.text()}")
  }

  found.place_folders
}

// Whatever left the folder has to have left it on the disk too, or a power cut could lose it with
// the folder. Most folders aren't empty, so looking first saves their syncs.
fn remove_if_empty(root: io.Folder, folder: Str) -> Bool {
  names = root.list_names(folder) catch io.Error { reason: :missing, .. } { return false }
  if not names.is_empty() { return false }
  root.sync(folder)
  root.remove_folder_if_empty(folder)
}

// This includes folders that were already empty, since a run that was cut off may have left them.
// The system only removes one that has nothing in it, so a visit that has just arrived is safe.
fn Outcome.remove_empty(edit self, root: io.Folder, place_folders: [Text]) {
  for folder in place_folders {
    was_removed = remove_if_empty(root, folder) catch e {
      @troubles.push("while removing {folder}: {e}")
      continue
    }

    if was_removed { @removed.push(folder) }
  }
}

fn Outcome.save_flags(edit self, root: io.Folder, sheet: Sheet?) {
  flagged_csv.save(root, @filings, sheet) catch e { @troubles.push("while saving the flags: {e}") }
}

// This only fails before it has changed anything.
pub fn refile(root: io.Folder, districts: [Region], sheet: Sheet?) -> Outcome {
  proved require places.are_all_counted(districts)

  // Only a visit that the survey found is moved. It goes where its row on the sheet says, or else
  // where it belongs by its ruling or its circle. A copy never goes by its circle.
  claim before move_folder(_, from, to, _, _) {
    last archive.survey returned found
      and last settling.check returned settlements
      and any at, visit in found.visits {
        visit.path() == from
          and ((filing.belongs_in(visit, to, districts)
              and not filing.is_unruled_copy(found.visits, at))
            or any one in settlements { one.at == at and one.place == to })
      }
  }

  // Surveyors don't take the lock, so that has to hold of a record that has only just been read.
  claim before move_folder(_, from, to, name, _) {
    last archive.read_contents(_, path) returned contents
      and path == from
      and filing.belongs_in(Visit { place: to, name, contents }, to, districts)
  }

  // A later run looks where it's moved to.
  claim before move_folder(_, _, to, name, _) {
    is_counted(to.district) and is_counted(to.village) and not is_ignored(name)
  }

  var plan = prepare(root, districts, sheet)
  before = Totals.of(plan.found.visits)
  var outcome = Outcome { filings: take plan.filings, skipped: plan.found.skipped }

  // From here on a signal only stops the saves and moves, so that those made are still reported.
  sockets.receive_signals([:int, :term, :hup], signals => {
    outcome.save_rulings(root, plan.settlements, edit plan.found.visits, signals)

    // A visit whose ruling wasn't saved stays after all, and keeps its name from the others.
    if outcome.settled.size < plan.settlements.size {
      outcome.filings = filing.plan(plan.found.visits, copy plan.found.taken, districts)
    }

    proof moves_are_justified(
      outcome.filings, plan.found.visits, plan.surveyed, plan.settlements, districts,
    )
    outcome.move_visits(root, signals)
    outcome.save_flags(root, sheet)
    place_folders = outcome.recount(root, districts, before)
    outcome.remove_empty(root, place_folders)
    outcome.stopped_by = outcome.stopped_by else signals.next(wait: 0s)
  })

  outcome
}
