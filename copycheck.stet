// Verifies a migration or a replica without reading both stores in full.

pub module

import ./src/key
import ./src/memory_store
import ./src/query
import ./src/row

pub type Positive = query.Positive

pub type RowKey = key.RowKey
pub type KeyColumn = key.KeyColumn
pub type KeyRange = key.KeyRange
pub type Row = row.Row
pub type Summary = row.Summary
pub type Summarizer = row.Summarizer
pub type Side = query.Side
pub type Query = query.Query
pub type Reply = query.Reply
pub type Refusal = query.Refusal
pub type MemoryStore = memory_store.MemoryStore
