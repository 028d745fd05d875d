// Verifies a migration or a replica without reading both stores in full.

pub module

import ./src/key
import ./src/row

pub type RowKey = key.RowKey
pub type KeyColumn = key.KeyColumn
pub type KeyRange = key.KeyRange
pub type Row = row.Row
pub type Summary = row.Summary
pub type Summarizer = row.Summarizer
