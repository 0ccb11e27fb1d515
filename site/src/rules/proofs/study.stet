// The steps from a study's runs to the starts in its log.
part of study

proof fn runs_in_span(study: Study, chiller: Int, from: Int, to: Int) {
  require 0 <= chiller < study.duties.size and 0 <= from <= to <= study.size()

  spec runs = study.duties[chiller].runs
  claim runs.filter(run => from <= run.from < to).map(run => run.from)
    == range_list(from, to).filter(at => facts.is_start(study.log, study.settings, chiller, at))

  prove every at in 0..study.size() {
    is_start(study.history.states[chiller], at)
      == facts.is_start(study.log, study.settings, chiller, at)
  }

  picks_starts(runs, at => from <= at < to)
  narrows_range(
    study.size(),
    from,
    to,
    at => facts.is_start(study.log, study.settings, chiller, at),
  )
}

proof fn short_runs_in_span(study: Study, chiller: Int, runs: [Run], from: Int, to: Int) {
  require 0 <= chiller < study.duties.size
  require every run in runs { run.is_in(study.history.states[chiller]) }
  require runs.map(run => run.from)
    == range_list(from, to).filter(at => facts.is_start(study.log, study.settings, chiller, at))

  claim runs.filter(run => run.is_short(study.min_run())).map(run => run.from)
    == range_list(from, to)
      .filter(at => facts.is_short_start(study.log, study.settings, chiller, at))

  picks_short_starts(study, chiller, runs)
  narrows_filter(
    range_list(from, to),
    at => facts.is_start(study.log, study.settings, chiller, at),
    at => facts.is_short_start(study.log, study.settings, chiller, at),
  )
}

proof fn picks_short_starts(study: Study, chiller: Int, runs: [Run]) {
  require 0 <= chiller < study.duties.size
  require every run in runs {
    run.is_in(study.history.states[chiller])
      and facts.is_start(study.log, study.settings, chiller, run.from)
  }

  claim identical(
    runs.filter(run => run.is_short(study.min_run())).map(run => run.from),
    runs
      .map(run => run.from)
      .filter(at => facts.is_short_start(study.log, study.settings, chiller, at)),
  )

  last = runs.last() else return
  picks_short_starts(study, chiller, runs[..runs.size - 1])
  short_is_under_the_minutes(study, chiller, last)
}

proof fn short_is_under_the_minutes(study: Study, chiller: Int, run: Run) {
  require 0 <= chiller < study.duties.size and run.is_in(study.history.states[chiller])
  require facts.is_start(study.log, study.settings, chiller, run.from)
  claim run.is_short(study.min_run())
    == facts.is_short_start(study.log, study.settings, chiller, run.from)
}

proof fn logged_lineups_start_as_logged(study: Study, lineups: [Lineup]) {
  claim if lineups == logged_lineups(study.history.snapshots) {
    every chiller in 0..study.duties.size {
      range_list(0, study.size()).count(at => study.history.starts_under(lineups, chiller, at))
        == range_list(0, study.size())
          .count(at => facts.is_start(study.log, study.settings, chiller, at))
    }
  }

  prove if lineups == logged_lineups(study.history.snapshots) {
    every chiller in 0..study.duties.size {
      every at in 0..study.size() {
        study.history.starts_under(lineups, chiller, at)
          == facts.is_start(study.log, study.settings, chiller, at)
      }
    }
  }
}

// Picking out runs by their starts is the same as picking out the starts.
proof fn picks_starts(runs: [Run], is_wanted: fn(Int) -> Bool) {
  claim identical(
    runs.filter(run => is_wanted(run.from)).map(run => run.from),
    runs.map(run => run.from).filter(is_wanted),
  )

  if runs.size > 0 { picks_starts(runs[..runs.size - 1], is_wanted) }
}

proof fn narrows_filter(all: [Int], is_wide: fn(Int) -> Bool, is_narrow: fn(Int) -> Bool) {
  require every at in all { is_wide(at) or not is_narrow(at) }
  claim all.filter(is_wide).filter(is_narrow) == all.filter(is_narrow)
}

proof fn narrows_range(size: Size, from: Size, to: Size, is_wanted: fn(Int) -> Bool) {
  require from <= to <= size
  claim range_list(0, size).filter(is_wanted).filter(at => from <= at < to)
    == range_list(from, to).filter(is_wanted)

  spec before = range_list(0, from).filter(is_wanted)
  spec inside = range_list(from, to).filter(is_wanted)
  spec after = range_list(to, size).filter(is_wanted)
  range_list_join(0, from, size)
  range_list_join(from, to, size)
  prove range_list(0, size).filter(is_wanted) == before + inside + after
  filter_none(before, at => from <= at < to)
  filter_all(inside, at => from <= at < to)
  filter_none(after, at => from <= at < to)
}
