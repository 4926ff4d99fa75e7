// What loading a file would change.
import ./batch { Batch }
import ./mine { Area, Plot, Year }
import ./surveys { Surveys }
import ./targets { Targets }
import ./verdicts { Verdict, judge }

pub data YearCount { key year: Year, new: Int, replaced: Int, unchanged: Int }

// Counts the file's sheets in each of its years, against the surveys that are on the page.
pub fn count_sheets(file: Batch, surveys: Surveys) -> List<YearCount> {
  claim result.map(count => count.year) == file.years()
  claim every count in result {
    count.new
        == file.sheets.count((visit, _) => visit.0 == count.year and not surveys.sheets.has(visit))
      and count.replaced == file.sheets.count(
        (visit, sheet) => visit.0 == count.year
          and surveys.sheets.get(visit) is some(was)
          and was != sheet
      )
      and count.unchanged == file.sheets.count(
        (visit, sheet) => visit.0 == count.year and surveys.sheets.get(visit) == sheet
      )
  }

  file.years().map(year => YearCount {
    year,
    new: count_where(file, surveys, year, :new),
    replaced: count_where(file, surveys, year, :replaced),
    unchanged: count_where(file, surveys, year, :unchanged),
  })
}

type Effect = new | replaced | unchanged

fn count_where(file: Batch, surveys: Surveys, year: Year, wanted: Effect) -> Int {
  file.sheets.count(
    (visit, sheet) => visit.0 == year
      and wanted == match surveys.sheets.get(visit) {
        none => Effect.new
        some(was) => if was == sheet { Effect.unchanged } else { Effect.replaced }
      }
  )
}

pub data MarkChange { area: Area, year: Year, before: Verdict, after: Verdict }

// `Batch.followed_by` and `Batch.over` are also what Load goes by.
pub fn changed_marks(
  loaded: Batch,
  file: Batch,
  built_in: Surveys,
  targets: Targets,
) -> List<MarkChange> {
  spec before = loaded.over(built_in)
  spec after = loaded.followed_by(file, built_in).over(built_in)
  claim every change in result { happens(change, before, after, targets) }
  claim every change: MarkChange {
    if happens(change, before, after, targets) { result.has(change) }
  }

  marks_between(loaded.over(built_in), loaded.followed_by(file, built_in).over(built_in), targets)
}

spec fn happens(change: MarkChange, before: Surveys, after: Surveys, targets: Targets) -> Bool {
  change.before != change.after
    and judge(before, change.area, change.year, targets) == change.before
    and judge(after, change.area, change.year, targets) == change.after
}

// A sheet can change the marks of other areas, through their reference, and those of later years,
// through their baselines. So every mark is judged both ways.
fn marks_between(before: Surveys, after: Surveys, targets: Targets) -> List<MarkChange> {
  proved require every visit, _ in before.sheets { after.sheets.has(visit) }
  claim every change in result { happens(change, before, after, targets) }
  claim every change: MarkChange {
    if happens(change, before, after, targets) { result.has(change) }
  }

  years = after.years()
  var changes = List<MarkChange>()
  for done, year in years {
    invariant every change in changes { happens(change, before, after, targets) }
    invariant every change: MarkChange {
      if years[..done].has(change.year) and happens(change, before, after, targets) {
        changes.has(change)
      }
    }

    changes.append(marks_in(year, before, after, targets))
  }

  changes
}

fn marks_in(year: Year, before: Surveys, after: Surveys, targets: Targets) -> List<MarkChange> {
  claim every change in result { happens(change, before, after, targets) }
  claim every change: MarkChange {
    if change.year == year and happens(change, before, after, targets) { result.has(change) }
  }

  var changes = List<MarkChange>()
  for done, area in Area.all {
    invariant every change: MarkChange {
      if change.year == year
          and Int(change.area) < done
          and happens(change, before, after, targets) {
        changes.has(change)
      }
    }

    was = judge(before, area, year, targets)
    now = judge(after, area, year, targets)
    if was != now {
      changes.push(MarkChange { area, year, before: was, after: now })
    }
  }

  changes
}
