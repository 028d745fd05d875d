// Verifies a migration or a replica without reading both stores in full.

pub module

import ./src/check
import ./src/key
import ./src/memory_store
import ./src/options
import ./src/query
import ./src/row
import ./src/segment
import ./src/suspect

pub type Status = segment.Status

pub type FanOut = options.FanOut

pub type RowLimit = options.RowLimit

pub type Delay = suspect.Delay

pub type Options = options.Options

pub type Positive = query.Positive

pub type RowKey = key.RowKey
pub type KeyColumn = key.KeyColumn
pub type KeyRange = key.KeyRange
pub type Row = row.Row
pub type Summary = row.Summary
pub type Summarizer = row.Summarizer
pub type Side = query.Side
pub type Query = query.Query
pub type Reply = query.Reply
pub type Refusal = query.Refusal
pub type MemoryStore = memory_store.MemoryStore
pub type Check = check.Check
pub type Step = check.Step
pub type Request = check.Request
