// Verifies a migration or a replica without reading both stores in full. Start with Check.

pub module

import ./src/alteration
import ./src/check
import ./src/key
import ./src/memory_store
import ./src/options
import ./src/pattern
import ./src/query
import ./src/repair
import ./src/report
import ./src/row
import ./src/segment
import ./src/suspect

// Running a check.
pub type Check = check.Check
pub type Step = check.Step
pub type Request = check.Request
pub type UnreadableSave = check.UnreadableSave
pub type Options = options.Options
pub type Delay = suspect.Delay
pub type RowLimit = options.RowLimit
pub type FanOut = options.FanOut
pub type Positive = query.Positive

// Answering its requests.
pub type Side = query.Side
pub type Query = query.Query
pub type Reply = query.Reply
pub type Refusal = query.Refusal
pub type RowKey = key.RowKey
pub type KeyColumn = key.KeyColumn
pub type KeyRange = key.KeyRange
pub type Row = row.Row
pub type Summary = row.Summary
pub type Summarizer = row.Summarizer
pub type MemoryStore = memory_store.MemoryStore

// Reading its results.
pub type Report = report.Report
pub type Span = report.Span
pub type Status = segment.Status
pub type Finding = suspect.Finding
pub type Alteration = alteration.Alteration
pub type Group = alteration.Group
pub type Cell = pattern.Cell
pub type Pattern = pattern.Pattern

// Repairing the target.
pub type Repair = repair.Repair
pub type TooManyDeletes = repair.TooManyDeletes

// Only claims use this.
pub type Exchange = query.Exchange
