// A verification judges all of a range's keys afresh, once the caller has repaired its wrong rows.

part of segment

// Whether `verify_again` is to take it up.
pub fn Segment.can_be_verified(self) -> Bool { not @findings.is_empty() or @has_taken_back() }

// Whether it has a row whose finding was taken back, and that has yet to be judged.
fn Segment.has_taken_back(self) -> Bool { @suspects.any(suspect => suspect.is_taken_back) }

// Starts the work over, whatever stage it had reached.
pub fn Segment.verify_again(edit self) {
  claim @is_verifying_after(old self)
  claim every log: List<Exchange> {
    every range: KeyRange {
      every options: Options {
        if (old self).rests_on(log, range, options) and @can_be_verified() {
          @rests_on(log, range, options)
        }
      }
    }
  }

  @start_again()
  @pass = :verification
  @survey_due = none
  @once_wrong.extend(@findings.map(finding => finding.key))
  @once_wrong.extend(@suspects.filter(suspect => suspect.is_taken_back).map(suspect => suspect.key))
}

// A verification keeps just the findings that its replies uphold. No other pass drops one.
fn Segment.verify_findings(edit self, is_upheld: fn(Finding) -> Bool) {
  proved require @stage is :summarizing(_) | :searching(_) | :reading_source(_)

  if @is_verifying() { @findings.retain(is_upheld) }
}

// Returns the keys that were once wrong, and are now neither wrong nor undecided, in order.
pub fn Segment.mended_keys(self) -> List<RowKey> {
  claim every key: RowKey {
    result.has(key) == (@once_wrong.has(key) and not @has_doubt_about(key))
  }

  if @once_wrong.is_empty() { return [] }
  @once_wrong.difference(@doubted_keys()).keys().sorted()
}
