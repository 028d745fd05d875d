// Verifies a migration or a replica without reading both stores in full.

pub module

import ./src/key

pub type RowKey = key.RowKey
pub type KeyColumn = key.KeyColumn
pub type KeyRange = key.KeyRange
